// A tapped day that it becomes too late to have, or to give up.
import test_tabs { BrowserTab, css, role }
import server/scenarios { becomes_true, wait }
import ../agreement
import ../main { play }
import ../samples {
  Street, agree_now, ann_then_bo, bo_then_ann, book_now, claim_days, latest_entries, no_days_yet,
  overview, own_days, propose, wait_until, who_agreed,
}

with scenarios, test_tabs

// ## How it comes about

test "a builder is told if a day that they've tapped goes to someone else" {
  play(() => {
    Street { id, ann, bo, .. } = no_days_yet()
    tab = bo.open_tab("/hires/{id}")
    tab.click("Mon 8 Mar: Free")
    tab.click("Tue 9 Mar: Free")
    tab.set_network(:late_request(2s))
    tab.click("Save my days")
    claim_days(ann, id, [9])
    tab.set_network(:ok)
    expect becomes_true(
      10s,
      () => tab.is_visible("Tue 9 Mar is held by Ann, so your days weren't changed."),
    )
    expect becomes_true(10s, () => tab.is_visible("You can no longer have Tue 9 Mar."))
    expect own_days(bo, id).is_empty()
    wait(1s)
    tab.click("Drop Tue 9 Mar")
    tab.click("Save my days")
    expect own_days(bo, id) == [8] and own_days(ann, id) == [9]
  })
}

test "a builder is told if the hire is booked before they've given up a day" {
  play(() => {
    Street { id, ann, bo, .. } = ann_then_bo(:claimed)
    for builder in [copy ann, copy bo] { agree_now(builder, id) }
    tab = bo.open_tab("/hires/{id}")
    tab.click("Sun 14 Mar: You")
    book_now(ann, id)
    expect becomes_true(5s, () => tab.is_visible("You can no longer give up Sun 14 Mar."))
    wait(1s)
    tab.click("Discard")
    expect tab.count(css(".save-bar")) == 0 and own_days(bo, id) == [12, 14]
  })
}

test "days that were tapped for a proposal aren't claimed outright if the hire is reopened" {
  play(() => {
    Street { id, ann, cy, .. } = bo_then_ann(:booked)
    tab = cy.open_tab("/hires/{id}?tab=proposal")
    tab.click("Sat 20 Mar: Free")
    ann.send(Server.agreement.reopen(id))
    expect becomes_true(5s, () => tab.is_visible("You can no longer have Sat 20 Mar."))
    wait(1s)
    expect tab.is_disabled("Propose this")
    tab.click("Discard")
    tab.click(role(:tab, "Days"))
    expect not tab.is_visible("Proposal") and tab.is_visible("Sat 20 Mar: Free")
  })
}

test "if a day is refused the page says why, and nothing is left to agree to" {
  play(() => {
    Street { id, bo, .. } = bo_then_ann(:agreed, today: 2)
    tab = bo.open_tab("/hires/{id}")
    tab.click("Tue 2 Mar: Free")
    wait_until(3)
    tab.click("Save and agree to $853.33")
    expect tab.is_visible("Tue 2 Mar has already passed, so your days weren't changed.")
    expect becomes_true(5s, () => tab.is_visible("You can no longer have Tue 2 Mar."))
    expect tab.texts(css(".save-bar button")) == ["Discard", "Save my days"]
      and who_agreed(bo, id) == ["Bo", "Ann"]
  })
}

// ## What it holds up

fn try_to_press(tab: BrowserTab, button: Str) {
  if tab.is_enabled(button) { tab.click(button) }
}

test "if Bo's move comes too late he keeps the 9th, and can drop the 13th for another day" {
  play(() => {
    Street { id, bo, cy, .. } = bo_then_ann(:agreed, today: 2)
    tab = bo.open_tab("/hires/{id}")
    tab.click("Tue 9 Mar: You")
    tab.click("Sat 13 Mar: Spare")
    wait(1s)
    claim_days(cy, id, [13])
    wait(each(0s, 400ms, 1m))
    try_to_press(tab, css(".save-bar button", showing: each("Save my days", "Save and agree")))
    wait(2s)
    expect own_days(bo, id) == [8, 9] and latest_entries(bo, id, 1) == ["Cy claimed Sat 13 Mar."]
    expect tab.is_visible("You can no longer have Sat 13 Mar.")
    expect not tab.is_visible("Your days are saved")

    tab.click("Drop Sat 13 Mar")
    tab.click("Sun 14 Mar: Spare")
    tab.click("Save and agree to $431.25")
    expect own_days(bo, id) == [8, 14] and who_agreed(bo, id) == ["Bo"]
    expect tab.is_visible("Your days are saved")
  })
}

test "nothing is proposed until Cy has dropped the day that Bo took" {
  play(() => {
    Street { id, bo, cy, .. } = bo_then_ann(:booked, today: 2)
    tab = cy.open_tab("/hires/{id}?tab=proposal")
    for day in 15..=17 { tab.click(css(".day-number", text: "{day}")) }
    wait(1s)
    propose(bo, id, [16])
    wait(each(0s, 400ms, 1m))
    try_to_press(tab, "Propose this")
    wait(2s)
    expect own_days(cy, id) == [] and own_days(bo, id) == [8, 9, 16]
    expect tab.is_visible("You can no longer have Tue 16 Mar.")

    tab.click("Drop Tue 16 Mar")
    tab.click("Propose this")
    expect own_days(cy, id) == [15, 17]
  })
}

test "with two late days, nothing can be saved until both have been dropped" {
  play(() => {
    Street { id, bo, cy, .. } = bo_then_ann(:agreed, today: 2)
    tab = cy.open_tab("/hires/{id}")
    for day in 15..=17 { tab.click(css(".day-number", text: "{day}")) }
    claim_days(bo, id, [15, 17])
    wait(2s)
    expect tab.is_visible("You can no longer have Mon 15 Mar and Wed 17 Mar.")
    expect tab.is_visible("Nothing can be saved until you drop them.")
    tab.click("Drop Mon 15 Mar")
    expect tab.is_visible("Nothing can be saved until you drop it.")
    expect tab.texts(css(".save-bar button:enabled")) == ["Drop Wed 17 Mar", "Discard"]
    tab.click("Drop Wed 17 Mar")
    tab.click("Save and agree to $292.86")
    expect own_days(cy, id) == [16] and overview(cy, id).quote.total == 205_000
  })
}

test "a late tap doesn't hold up agreeing to the saved price" {
  play(() => {
    Street { id, bo, cy, .. } = bo_then_ann(:agreed, today: 2)
    tab = bo.open_tab("/hires/{id}")
    tab.click("Sat 13 Mar: Spare")
    claim_days(cy, id, [13])
    wait(2s)
    expect tab.is_visible("You can no longer have Sat 13 Mar.")
    expect tab.texts(css(".save-bar button")) == ["Discard", "Save my days"]
    expect tab.texts(css(".save-bar button:enabled")) == ["Discard"]
    tab.click("Agree to $383.33")
    expect who_agreed(bo, id) == ["Bo"] and own_days(bo, id) == [8, 9]
  })
}

test "a late tap doesn't hold up saving on the other calendar" {
  play(() => {
    Street { id, ann, cy, .. } = bo_then_ann(:agreed, today: 2)
    tab = cy.open_tab("/hires/{id}")
    tab.click("Sat 20 Mar: Free")
    book_now(ann, id)
    wait(2s)
    tab.click(role(:tab, "Proposal"))
    tab.click("Sat 13 Mar: Spare")
    tab.click("Propose and agree to $230")
    expect latest_entries(cy, id, 2)
      == ["Cy proposed claiming Sat 13 Mar.", "Cy agreed to the proposal, and to pay $230."]
    tab.click(role(:tab, "Days"))
    expect tab.is_visible("You can no longer have Sat 20 Mar.")
  })
}
