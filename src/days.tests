import tasks
import test_tabs { BrowserTab, css, role }
import server/scenarios { TestClient, becomes_true, kill, start, wait }
import ../share/details { Details, Period }
import ./account { joined }
import ./main { play }
import ./samples {
  Street, agree_now, ann_then_bo, book_now, claim_days, digger, march, no_days_yet, overview,
  own_days,
}
import ./hires

with scenarios

test "claimed days are priced for everyone, and last through a restart" {
  play(() => {
    Street { id, ann, bo, cy } = ann_then_bo(:claimed)
    kill()
    start([])
    quote = overview(cy, id).quote
    expect quote.total == 115_000
    expect [ann, bo, cy].map(it => quote.due_from(overview(it, id).my_id)) == [61_923, 53_077, 0]
  })
}

test "if one day is taken, none of the change is saved" {
  play(() => {
    Street { id, bo, .. } = ann_then_bo(:claimed)
    expect bo.send(Server.days.change(id, [march(11), march(10)], [march(14)])) fails e
      and e.message == "Wed 10 Mar is held by Ann, so your days weren't changed."
    expect own_days(bo, id) == [12, 14]
  })
}

test "a day that's given up is free again, and only its holder can give it up" {
  play(() => {
    Street { id, ann, bo, cy } = ann_then_bo(:claimed)
    giving_up = Server.days.change(id, [], [march(12)])
    expect ann.send(giving_up) fails e and e.message.contains("Fri 12 Mar is held by Bo")
    bo.send(giving_up)
    claim_days(cy, id, [12, 12])
    expect own_days(bo, id) == [14] and own_days(cy, id) == [12]
    expect claim_days(joined("Mal"), id, [20]) fails e and e.kind is :not_found
  })
}

test "today can be claimed until midnight where the hire is, and no day outside its dates can" {
  play(() => {
    Street { id, ann, .. } = no_days_yet()
    april = march(31).plus_days(1) else never
    expect ann.send(Server.days.change(id, [april], [])) fails e
      and e.message.contains("is outside")

    // The scene starts at 8 pm in Sydney.
    wait(3h + 50m)
    claim_days(ann, id, [1])
    ann.send(Server.days.change(id, [], [march(1)]))
    wait(15m)
    expect claim_days(ann, id, [1]) fails e and e.message.contains("Mon 1 Mar has already passed")
  })
}

test "of three builders who race for a day, exactly one gets it" {
  play(() => {
    Street { id, ann, bo, cy } = no_days_yet()
    builders = [copy ann, bo, cy]
    simulate(only: [], () => {
      replies = tasks.map_index(3, i => {
        builders[i].post_call(Server.days.change(id, [march(20 + i), march(9)], []))
      })

      expect replies.count(reply => reply.status() == 200) == 1
      winner = replies.find_where(reply => reply.status() == 200) else never
      expect own_days(builders[winner], id) == [9, 20 + winner]
      expect overview(ann, id).holders.size == 2
    })
  })
}

test "a claim is saved whole or not at all, even if the server crashes or its disk fails" {
  play(() => {
    Street { id, ann, .. } = no_days_yet()
    was_saved = simulate(() => { not (claim_days(ann, id, [8, 9]) fails _) })

    saved = own_days(ann, id)
    expect saved == [8, 9] or (saved.is_empty() and was_saved != true)
  })
}

// ## Through the page

// What's written under the dates, in order.
fn captions(tab: BrowserTab) -> List<Text> {
  tab.texts(css(".day .caption")).filter(text => not text.is_empty())
}

test "taps are priced at once, and change nothing until they're saved" with test_tabs {
  play(() => {
    Street { id, ann, bo, .. } = no_days_yet()
    claim_days(ann, id, [8, 9, 10])
    tab = bo.open_tab("/hires/{id}")
    expect tab.is_disabled("Mon 8 Mar: Ann")
    for label in ["Fri 12 Mar: Free", "Sat 13 Mar: Spare", "Sun 14 Mar: Spare", "Sat 13 Mar: You"] {
      tab.click(label)
    }

    expect tab.is_visible("Claiming 2 days. Your share would be $530.77.")
    expect captions(tab) == ["Ann", "Ann", "Ann", "Idle", "You", "Idle", "You"]
    expect own_days(bo, id).is_empty()
    tab.click("Save my days")
    expect own_days(bo, id) == [12, 14] and not tab.is_visible("Save my days")

    tab.click("Sun 14 Mar: You")
    expect tab.is_visible("Giving up 1 day. Your share would be $345.")
    expect captions(tab) == ["Ann", "Ann", "Ann", "Idle", "You", "Spare", "Spare"]
    tab.click("Discard")
    expect tab.is_visible("Sun 14 Mar: You") and own_days(bo, id) == [12, 14]
  })
}

test "the calendar starts each week on a Monday, and days that have passed can't be tapped"
    with test_tabs {
  play(() => {
    ann = joined("Ann")
    period = Period { first: march(2), last: Date.of(2027, 4, 2) else never }
    id = ann.send(Server.hires.start(Details { ..digger(), period }))
    wait(48h)
    tab = ann.open_tab("/hires/{id}")
    expect tab.texts(css(".month h3")) == ["March 2027", "April 2027"]
    expect tab.texts(css(".day.outside")) == ["1", "3", "4"]
    expect tab.count(css(".month > span:empty")) == 4 + 3
    expect tab.is_disabled("Tue 2 Mar: Free") and not tab.is_disabled("Wed 3 Mar: Free")
  })
}

test "a builder is told if a day that they've tapped goes to someone else" with test_tabs {
  play(() => {
    Street { id, ann, bo, .. } = no_days_yet()
    tab = bo.open_tab("/hires/{id}")
    tab.click("Mon 8 Mar: Free")
    tab.click("Tue 9 Mar: Free")
    tab.set_network(:late_request(2s))
    tab.click("Save my days")
    claim_days(ann, id, [9])
    tab.set_network(:ok)
    expect becomes_true(
      10s,
      () => tab.is_visible("Tue 9 Mar is held by Ann, so your days weren't changed."),
    )
    expect becomes_true(10s, () => tab.is_visible("You can no longer have Tue 9 Mar."))
    expect own_days(bo, id).is_empty()
    wait(1s)
    tab.click("Drop Tue 9 Mar")
    tab.click("Save my days")
    expect own_days(bo, id) == [8] and own_days(ann, id) == [9]
  })
}

test "tapped days aren't lost by following a link" with test_tabs {
  play(() => {
    Street { id, ann, .. } = ann_then_bo(:claimed)
    tab = ann.open_tab("/hires/{id}")
    tab.click("Mon 22 Mar: Free")
    tab.click("Edit")  // A test's tab says no when it's asked whether to leave.
    expect tab.is_visible("Mon 22 Mar: You")
  })
}

type Exit = link | back | reload | sign_out

test "the page asks before it's left, just when there are unsaved days" with test_tabs {
  play(() => {
    tab = ann_then_bo(:claimed).bo.open_tab("/")
    tab.click(css(".hire-card"))
    tab.click(each("Mon 22 Mar: Free", "Sun 14 Mar: You"))
    ending = each(none, some("Save my days"), some("Discard"))
    if ending is some(button) { tab.click(button) }
    tab.click(role(:tab, each("Days", "Messages")))
    expect tab.browser_messages().is_empty()
    match each(Exit.all) {
      :link => tab.click("Your hires")
      :back => tab.back()
      :reload => tab.reload()
      :sign_out => tab.click("Sign out")
    }

    expect tab.browser_messages().is_empty() == (ending is not none)
  })
}

test "a builder is told if the hire is booked before they've given up a day" with test_tabs {
  play(() => {
    Street { id, ann, bo, .. } = ann_then_bo(:claimed)
    for builder in [copy ann, copy bo] { agree_now(builder, id) }
    tab = bo.open_tab("/hires/{id}")
    tab.click("Sun 14 Mar: You")
    book_now(ann, id)
    expect becomes_true(5s, () => tab.is_visible("You can no longer give up Sun 14 Mar."))
    wait(1s)
    tab.click("Discard")
    expect tab.count(css(".save-bar")) == 0 and own_days(bo, id) == [12, 14]
  })
}

test "days are saved whatever the network does" with test_tabs {
  play(() => {
    Street { id, bo, .. } = no_days_yet()
    tab = bo.open_tab("/hires/{id}")
    tab.click("Mon 8 Mar: Free")
    tab.set_network(each(:lost_request(1), :lost_reply(1), :repeat(5s)))
    tab.click("Save my days")
    wait(45s)
    expect own_days(bo, id) == [8] and not tab.is_visible("Save my days")
  })
}
