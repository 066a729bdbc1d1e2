import calls { Edit }
import tasks
import test_tabs { css }
import server/scenarios { becomes_true, wait }
import ./account { joined }
import ./days
import ./hires
import ./leaving
import ./main { play }
import ./samples {
  Street, agree_now, ann_then_bo, bo_then_ann, book_now, claim_days, digger, edit_details, let_in,
  march, no_days_yet, overview, wait_until,
}

with scenarios

test "claiming a day or giving one up clears everyone's agreement, even if the total is the same" {
  play(() => {
    Street { id, ann, bo, cy } = ann_then_bo(:claimed)
    for builder in [copy ann, copy bo] { agree_now(builder, id) }
    expect overview(cy, id).agreed.size == 2
    if each(true, false) {
      claim_days(cy, id, [11])
    } else {
      ann.send(Server.days.change(id, [], [march(9)]))
    }

    expect overview(cy, id).agreed.is_empty() and overview(cy, id).quote.total == 115_000
  })
}

test "an agreement outlasts a newcomer, a refused claim and a save that changes nothing" {
  play(() => {
    Street { id, ann, bo, cy } = ann_then_bo(:claimed)
    agree_now(ann, id)
    agree_now(ann, id)
    _ = let_in(ann, id, "Di")
    expect claim_days(cy, id, [20, 8]) fails _
    claim_days(bo, id, [12])
    expect overview(cy, id).agreed == [overview(ann, id).my_id]
  })
}

test "nobody agrees to a price that they weren't shown, or without days of their own" {
  play(() => {
    Street { id, ann, bo, cy } = ann_then_bo(:claimed)
    agreeing = Server.agreement.agree(Seen.of(overview(ann, id).terms()))
    expect cy.send(agreeing) fails e and e.message.contains("You have no days")
    expect joined("Mal").send(agreeing) fails e and e.kind is :not_found
    bo.send(Server.days.change(id, [], [march(12), march(14)]))
    expect ann.send(agreeing) fails e and e.message.contains("Check the new price")
    expect overview(ann, id).agreed.is_empty()
  })
}

test "nobody agrees or books at rates that they weren't shown" {
  play(() => {
    Street { id, ann, bo, .. } = ann_then_bo(:claimed)
    seen = Seen.of(overview(ann, id).terms())
    var dearer = digger()
    dearer.rates.delivery = 150.01
    _ = ann.send(Server.hires.update(id, Edit.of(digger(), dearer)))
    expect bo.send(Server.agreement.agree(seen)) fails e
      and e.message.contains("Check the new price")
    for builder in [copy ann, copy bo] { agree_now(builder, id) }
    expect ann.send(Server.agreement.book(seen)) fails e
      and e.message.contains("Check the new price")
    expect not overview(ann, id).is_booked
  })
}

test "a price that was shown still holds once a day has been given up and claimed again" {
  play(() => {
    Street { id, ann, bo, .. } = ann_then_bo(:claimed)
    shown = overview(bo, id)
    ann.send(Server.days.change(id, [], [march(8)]))
    claim_days(ann, id, [8])
    bo.send(Server.agreement.agree(Seen.of(shown.terms())))
    expect overview(bo, id).agreed == [shown.my_id] and overview(bo, id).quote == shown.quote
  })
}

test "an agreement that races with a change of days never stands" {
  play(() => {
    Street { id, ann, cy, .. } = ann_then_bo(:claimed)
    agreeing = Server.agreement.agree(Seen.of(overview(ann, id).terms()))
    simulate(only: [], () => {
      _ = tasks.map_index(2, i => {
        if i == 0 { _ = ann.post_call(agreeing) } else { claim_days(cy, id, [20]) }
      })

      expect overview(ann, id).agreed.is_empty()
    })
  })
}

test "only the organiser books, and only when there are days and their holders have agreed" {
  play(() => {
    Street { id, ann, bo, .. } = no_days_yet()
    expect book_now(ann, id) fails e and e.message == "Nobody has claimed a day yet."
    claim_days(bo, id, [8])
    expect book_now(ann, id) fails e
      and e.message.contains("until everyone who has a day has agreed")
    agree_now(bo, id)
    expect book_now(bo, id) fails e and e.kind is :forbidden
    book_now(ann, id)
    expect overview(bo, id).is_booked
    expect bo.send(Server.agreement.reopen(id)) fails e and e.kind is :forbidden
  })
}

test "a booked hire is fixed until it's reopened" {
  play(() => {
    Street { id, ann, bo, cy } = ann_then_bo(:booked)
    var dearer = digger()
    dearer.rates.weekly = 2_000
    expect claim_days(cy, id, [11]) fails e and e.message.contains("This hire is booked")
    expect bo.send(Server.agreement.take_back(id)) fails e and e.message.contains("is booked")
    expect ann.send(Server.hires.update(id, Edit.of(digger(), dearer))) fails e
      and e.message.contains("is booked")
    ann.send(Server.agreement.reopen(id))
    expect overview(cy, id).agreed.size == 2
    claim_days(cy, id, [11])
  })
}

test "if a booking races with a change of mind, exactly one of them wins" {
  play(() => {
    Street { id, ann, bo, .. } = ann_then_bo(:booked)
    ann.send(Server.agreement.reopen(id))
    simulate(only: [], () => {
      worked = tasks.map_index(2, i => {
        if i == 0 {
          not (book_now(ann, id) fails _)
        } else {
          not (bo.send(Server.agreement.take_back(id)) fails _)
        }
      })

      expect worked[0] != worked[1] and overview(ann, id).is_booked == worked[0]
    })
  })
}

// ## Through the page

test "builders agree, see who is left, and are asked again after a change" with test_tabs {
  play(() => {
    Street { id, ann, bo, cy } = ann_then_bo(:claimed)
    (tab, cys) = (ann.open_tab("/hires/{id}"), cy.open_tab("/hires/{id}"))
    expect tab.is_visible("0 of 2 agreed. Waiting on you and Bo.")
    tab.click("Agree to $619.23")
    expect tab.is_visible("You've agreed to pay $619.23")
      and tab.is_visible("1 of 2 agreed. Waiting on Bo.")
    agree_now(bo, id)
    expect becomes_true(5s, () => cys.has_text(css(".next-step"), "Everyone has agreed."))

    // Another day and delivery make $1,600, which is split 1,050 : 900 : 450.
    wait(1s)
    cys.click("Mon 22 Mar: Free")
    expect cys.is_visible("Saving clears everyone's agreement, so Ann and Bo will be asked again.")
    cys.click("Save my days")
    cys.click("Agree to $300")
    expect becomes_true(5s, () => tab.is_visible("1 of 3 agreed. Waiting on you and Bo."))
    cys.click("Take that back")
    expect cys.is_visible("0 of 3 agreed. Waiting on Ann, Bo and you.")
  })
}

test "a press on an old price is refused, and the new one is shown" with test_tabs {
  play(() => {
    Street { id, ann, bo, .. } = ann_then_bo(:claimed)
    tab = ann.open_tab("/hires/{id}")
    tab.set_network(:late_request(2s))
    tab.click("Agree to $619.23")
    bo.send(Server.days.change(id, [], [march(12), march(14)]))
    tab.set_network(:ok)
    expect becomes_true(10s, () => tab.has_text(css("body"), "Check the new price"))
    expect overview(ann, id).agreed.is_empty()
    wait(2s)
    tab.click("Agree to $1,050")
    expect overview(ann, id).agreed.size == 1
  })
}

test "the organiser books, which fixes the days, and reopening frees them" with test_tabs {
  play(() => {
    Street { id, ann, bo, .. } = ann_then_bo(:claimed)
    agree_now(bo, id)
    tab = ann.open_tab("/hires/{id}")
    expect not tab.is_visible("Mark as booked")
    tab.click("Agree to $619.23")
    expect tab.is_visible("Book it with the supplier for $1,150")
    tab.click("Mark as booked")
    tab.click("It's booked")
    expect tab.is_visible("Booked, from Mon 8 Mar") and tab.is_disabled("Thu 11 Mar: Idle")
    tab.click("Reopen")
    tab.click("Reopen it")
    expect not tab.is_disabled("Thu 11 Mar: Idle")
  })
}

// ## The first day

// A hire that's booked from the 8th, which is the organiser's day or else Bo's, and Bo's share.
fn booked_from_the_8th() -> (Street, Text) {
  if each(true, false) {
    (ann_then_bo(:booked), "$530.77")
  } else {
    (bo_then_ann(:booked), "$479.17")
  }
}

test "until its first day it can be reopened, with a warning to put the order on hold"
    with test_tabs {
  play(() => {
    (Street { id, ann, .. }, _) = booked_from_the_8th()
    wait_until(7, 23h + 59m)
    tab = ann.open_tab("/hires/{id}")
    tab.click("Reopen")
    expect tab.has_text(css("dialog"), "drop out, so put the order on hold")
    tab.click("Reopen it")
    expect not overview(ann, id).is_booked
  })
}

test "from the start of its first day it isn't reopened, so a builder still owes their share"
    with test_tabs {
  play(() => {
    (Street { id, ann, bo, .. }, share) = booked_from_the_8th()
    (day, time_of_day) = each((8, 0h), (9, 1h))
    wait_until(day, time_of_day)
    expect ann.send(Server.agreement.reopen(id)) fails e
      and e.message.contains("first day has begun")
    tab = ann.open_tab("/hires/{id}")
    expect tab.is_visible("Booked, from Mon 8 Mar") and not tab.is_visible("Reopen")
    tab.close()

    expect bo.send(Server.leaving.leave(id)) fails e and e.message.contains("is booked")
    expect bo.send(Server.days.change(id, [], [march(8)])) fails e
      and e.message.contains("is booked")
    wait_until(10, 9h)
    expect bo.open_tab("/hires/{id}", browser: "phone").is_visible("You owe Ann {share}.")
  })
}

test "before booking, the organiser is told how long it can be reopened, or that it's for good"
    with test_tabs {
  play(() => {
    (Street { id, ann, .. }, day) = (bo_then_ann(:agreed), each(7, 8, 9))
    wait_until(day)
    tab = ann.open_tab("/hires/{id}")
    expect tab.has_text(css(".next-step"), "Some claimed days have passed.") == (day == 9)
    tab.click("Mark as booked")
    expect tab.has_text(css("dialog"), "for good") == (day >= 8)
    expect tab.has_text(css("dialog"), "can't reopen it once Mon 8 Mar has begun") == (day == 7)
  })
}

test "on its first day, it isn't moved to a state where that day hasn't begun" {
  play(() => {
    (Street { id, ann, .. }, _) = booked_from_the_8th()
    edit_details(ann, id, it => it.region = :wa)
    edit_details(ann, id, it => it.region = :nsw)

    wait_until(8, 1h)  // It's then 10 pm on the 7th in Perth.
    expect edit_details(ann, id, it => it.region = :wa) fails e
      and e.message.contains("first day has begun, but not yet in that state")
    expect ann.send(Server.agreement.reopen(id)) fails e
      and e.message.contains("first day has begun")

    wait_until(8, 4h)
    edit_details(ann, id, it => it.region = :wa)
    expect ann.send(Server.agreement.reopen(id)) fails e
      and e.message.contains("first day has begun")
  })
}
