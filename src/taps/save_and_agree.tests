// The button that saves a builder's days and agrees to their price, on both calendars.
import test_tabs { BrowserTab, css, role }
import server/scenarios { becomes_true, checkpoint, kill, start, wait }
import ../../share/rates { Rates }
import ../home
import ../main { play }
import ../samples {
  Calendar, Street, agree_now, agree_to_proposal, bo_then_ann, bo_then_cy, book_now, claim_days,
  confirm, edit_details, latest_entries, march, news_to, no_days_yet, overview, propose, wait_until,
  who_agreed,
}

with scenarios, test_tabs

fn buttons(tab: BrowserTab) -> List<Text> { tab.texts(css(".save-bar button")) }

test "one tap claims a day and agrees, and the others are asked again" {
  play(() => {
    Street { id, ann, bo, cy } = bo_then_ann(:agreed, today: 2)
    since = checkpoint()
    tab = cy.open_tab("/hires/{id}")
    tab.click("Sat 13 Mar: Spare")
    expect buttons(tab) == ["Discard", "Save my days", "Save and agree to $230"]
    tab.click("Save and agree to $230")
    expect tab.is_visible("You've agreed to pay $230") and not tab.is_visible("Agree to $230")
    expect buttons(tab).is_empty()
    wait(1m)
    if each(false, true) {
      kill()
      start([])
      tab.reload()
    }

    expect tab.is_visible("Sat 13 Mar: You") and who_agreed(ann, id) == ["Cy"]
    asked = "The days or rates have changed, so everyone has to agree again. Your share is now"
    expect news_to(since, "Bo") == ["{asked} $383.33."]
    expect news_to(since, "Ann") == ["{asked} $536.67."] and news_to(since, "Cy").is_empty()
    expect latest_entries(bo, id, 2) == ["Cy claimed Sat 13 Mar.", "Cy agreed to pay $230."]
    expect cy.send(Server.home.list())[0].standing is :waiting
    for builder in [copy ann, bo] { agree_now(builder, id) }
    book_now(ann, id)
    expect overview(cy, id).is_booked
  })
}

test "a button that only saves agrees to nothing, even for a builder who had agreed" {
  play(() => {
    calendar = each(Calendar.all)
    Street { id, cy, .. } = bo_then_ann(calendar.stage, today: 2)
    tab = cy.open_tab(calendar.address(id))
    for (day, share) in [("Sat 13 Mar: Spare", "$230"), ("Sun 14 Mar: Spare", "$338.23")] {
      tab.click(day)
      tab.click(calendar.save_button)
      expect who_agreed(cy, id).is_empty()
      tab.click("Agree to {share}")
    }
  })
}

test "the button isn't there for a builder who would hold no days" {
  play(() => {
    Street { id, bo, .. } = bo_then_ann(:agreed, today: 2)
    tab = bo.open_tab("/hires/{id}")
    tab.click("Mon 8 Mar: You")
    tab.click("Tue 9 Mar: You")
    expect buttons(tab) == ["Discard", "Save my days"]
    tab.click("Mon 8 Mar: Free")
    tab.click("Save and agree to $345")
    expect who_agreed(bo, id) == ["Bo"]
  })
}

test "the only builder's tap makes it ready to book, but doesn't book it even for the organiser" {
  play(() => {
    (Street { id, ann, bo, .. }, is_organiser) = (no_days_yet(), each(false, true))
    since = checkpoint()
    tab = (if is_organiser { copy ann } else { bo }).open_tab("/hires/{id}")
    tab.click("Mon 8 Mar: Free")
    tab.click("Tue 9 Mar: Free")
    tab.click("Save and agree to $750")
    wait(1m)
    ready = "Everyone has agreed, so you can book it with the supplier for $750."
    expect news_to(since, "Ann") == if is_organiser { [] } else { [ready] }
    expect not overview(ann, id).is_booked
    book_now(ann, id)
  })
}

test "Bo's move waits on Ann alone, and the booking stands until she confirms it" {
  play(() => {
    Street { id, ann, bo, .. } = bo_then_ann(:booked, today: 9)
    since = checkpoint()
    tab = bo.open_tab("/hires/{id}?tab=proposal")
    tab.click("Tue 9 Mar: You")
    tab.click("Sat 13 Mar: Spare")
    tab.click("Propose and agree to $530.77")
    expect tab.is_visible("You've agreed to pay $530.77 if the change is confirmed")
    expect tab.is_visible("Waiting on Ann. The last day to confirm it is Tue 9 Mar.")
    expect bo.send(Server.home.list())[0].standing is :booked
    expect latest_entries(bo, id, 2) == [
      "Bo proposed claiming Sat 13 Mar, and giving up Tue 9 Mar.",
      "Bo agreed to the proposal, and to pay $530.77.",
    ]
    wait(1m)
    expect news_to(since, "Ann") == [
      "A change to the booking has been proposed. Your share is $670.83, and would be $619.23. It needs your agreement, and the last day to confirm it is Tue 9 Mar.",
    ]
    tab.click(role(:tab, "Run sheet"))
    expect tab.texts(css(".when"))[0].starts_with("Mon 8 Mar to Tue 9 Mar")
    agree_to_proposal(ann, id)
    confirm(ann, id)
    shown = overview(bo, id)
    expect shown.days_of(shown.my_id) == [march(8), march(13)]
  })
}

test "Bo drops out by agreeing to $0, but can't agree to a change that would end the proposal" {
  play(() => {
    Street { id, ann, bo, .. } = bo_then_ann(:booked, today: 2)
    tab = bo.open_tab("/hires/{id}?tab=proposal")
    tab.click("Mon 8 Mar: You")
    tab.click("Tue 9 Mar: You")
    tab.click("Propose and agree to $0")
    expect who_agreed(bo, id) == ["Bo"]
    expect ann.open_tab("/hires/{id}").is_visible("Agree to $1,050")
    tab.click("Mon 8 Mar: Free")
    tab.click("Tue 9 Mar: Idle")
    expect buttons(tab) == ["Discard", "Propose this"]
  })
}

test "Cy's tap clears Ann's and Bo's agreement to the proposal" {
  play(() => {
    Street { id, ann, bo, cy } = bo_then_ann(:booked, today: 9)
    anns = ann.open_tab("/hires/{id}?tab=proposal")
    anns.click("Fri 12 Mar: You")
    anns.click("Propose and agree to $575")
    agree_to_proposal(bo, id)
    cys = cy.open_tab("/hires/{id}?tab=proposal")
    cys.click("Fri 12 Mar: Spare")
    cys.click("Propose and agree to $265.38")
    expect who_agreed(cy, id) == ["Cy"]
    for builder in [copy ann, copy bo] {
      expect confirm(ann, id) fails e and e.message.contains("until everyone")
      tab = builder.open_tab("/hires/{id}")
      tab.click("Agree to $442.31")
    }

    confirm(ann, id)
  })
}

test "the button isn't there for a proposal that can't be agreed, or wouldn't need that builder" {
  play(() => {
    Street { id, ann, bo, cy } = bo_then_cy(:booked)
    wait_until(11)
    tab = cy.open_tab("/hires/{id}?tab=proposal")
    tab.click("Fri 12 Mar: You")
    expect buttons(tab) == ["Discard", "Propose this"]

    propose(bo, id, [13])
    propose(ann, id, [14])
    anns = ann.open_tab("/hires/{id}?tab=proposal")
    anns.click("Sun 14 Mar: You")
    expect buttons(anns) == ["Discard", "Propose this"]
  })
}

test "a tap is stopped if someone else has changed the price, and the next agrees to the new one" {
  play(() => {
    (calendar, is_in_flight) = (each(Calendar.all), each(false, true))
    Street { id, bo, cy, .. } = bo_then_ann(calendar.stage, today: 2)
    tab = cy.open_tab(calendar.address(id))
    tab.click("Sat 13 Mar: Spare")
    if is_in_flight {
      tab.set_network(:late_request(2s))
      tab.click("{calendar.verb} and agree to $230")
    }

    // Alone, Bo would then pay $1,150, Ann $1,050 and Cy $450.
    calendar.save_days(bo, id, [14])
    tab.set_network(:ok)
    button = "{calendar.verb} and agree to $195.28"
    expect becomes_true(10s, () => tab.is_visible(button))
    wait(3s)
    if not is_in_flight { tab.click(button) }
    expect who_agreed(cy, id).is_empty() and tab.has_text(css("body"), "changed")
    wait(2s)
    tab.click(button)
    expect who_agreed(cy, id) == ["Cy"]
  })
}

test "a change from before the days were tapped doesn't cost a second tap" {
  play(() => {
    Street { id, bo, cy, .. } = bo_then_ann(:agreed, today: 2)
    tab = cy.open_tab("/hires/{id}")
    if each(false, true) {
      tab.click("Sat 13 Mar: Spare")
      tab.click("Discard")
    }

    claim_days(bo, id, [14])
    expect becomes_true(5s, () => tab.is_visible("Sun 14 Mar: Bo"))
    wait(2s)
    tab.click("Sat 13 Mar: Idle")
    tab.click("Save and agree to $195.28")
    expect who_agreed(cy, id) == ["Cy"]
  })
}

test "the bar fits a small phone, even with a share of six figures" {
  set_time_limit(2m)
  play(() => {
    Street { id, ann, bo, .. } = no_days_yet()
    edit_details(ann, id, it => it.rates = Rates {
      daily: 19_999.99,
      weekly: 19_999.99,
      delivery: 19_999.99,
    })

    claim_days(bo, id, [2, 9, 16, 23])
    agree_now(bo, id)
    book_now(ann, id)
    tab = bo.open_tab("/hires/{id}?tab=proposal")
    tab.resize(320, 640)
    tab.click("Tue 30 Mar: Free")
    expect buttons(tab) == ["Discard", "Propose this", "Propose and agree to $119,999.94"]
    expect not tab.overflows_horizontally(css("html"))
    bar = tab.bounding_box(css(".save-bar"))
    expect bar.y + bar.height <= 640 and bar.height < 640.0 / 3.0
    for button in tab.bounding_boxes(css(".save-bar button")) {
      expect bar.x < button.x and button.x + button.width < bar.x + bar.width
    }
  })
}
