// Changing a booked hire, through the page.
import test_tabs { css, role }
import server/scenarios { becomes_true, wait }
import ./agreement
import ./main { play }
import ./samples {
  Street, agree_to_proposal, cy_street, hill_street, overview, paid_street, propose, put_through,
  wait_until,
}

with scenarios, test_tabs

test "taps on the proposal's calendar are priced at once, and the booking's tabs don't change" {
  play(() => {
    Street { id, bo, cy, .. } = paid_street()
    wait_until(9)
    tab = bo.open_tab("/hires/{id}")
    tab.click("Propose a change")
    expect tab.is_disabled("Mon 8 Mar: You") and tab.is_disabled("Wed 10 Mar: Ann")
    tab.click("Tue 9 Mar: You")
    tab.click("Sat 13 Mar: Spare")
    expect tab.is_visible("Claiming 1 day and giving up 1 day. Your share would be $530.77.")
    tab.click(role(:tab, "Run sheet"))
    expect tab.has_text(css(".alert"), "Save or discard them under Proposal.")
    expect overview(bo, id).proposal is none
    tab.click(role(:tab, "Proposal"))
    tab.click("Propose this")
    expect tab.count(css(".save-bar")) == 0

    cys = cy.open_tab("/hires/{id}?tab=proposal")
    expect cys.texts(css(".changed-days small")) == ["Bo gives it up", "Bo claims it"]
    expect cys.texts(css(".day.changed .day-number")) == ["9", "13"]
    expect cys.texts(css(".shares td"))
      == ["Ann", "$670.83", "$619.23", "$1,050", "Bo", "$479.17", "$530.77", "$900"]
    expect cys.has_text(css(".order"), "Collect after Sat 13 Mar from Bo at Lot 2.")
    cys.click(role(:tab, "Run sheet"))
    expect cys.texts(css(".when"))[0].starts_with("Mon 8 Mar to Tue 9 Mar")
    expect cys.has_text(css(".order"), "Collect after Fri 12 Mar from Ann.")
    expect tab.is_visible("You've paid your $479.17.")
  })
}

test "a tap on a spare day is priced by whether the machine has gone back" {
  play(() => {
    (Street { id, cy, .. }, day) = (paid_street(), each(13, 14))
    wait_until(day)
    tab = cy.open_tab("/hires/{id}?tab=proposal")
    tab.click("Sun 14 Mar: Spare")
    expect tab.has_text(
      css(".save-bar"),
      if day == 13 { "would be $230." } else { "would be $320." },
    )
    expect tab.count(css(".day.arriving")) == if day == 13 { 1 } else { 2 }
  })
}

test "before saving, a builder hears whom it clears, and if it ends the proposal or can't be agreed" {
  play(() => {
    Street { id, bo, cy, .. } = cy_street()
    wait_until(11)
    tab = cy.open_tab("/hires/{id}?tab=proposal")
    tab.click("Fri 12 Mar: You")
    expect tab.has_text(css(".save-bar"), "Bo would pay $1,050, which is more than $750 alone.")
    expect not tab.has_text(css(".save-bar"), "clears")
    tab.click("Sat 13 Mar: Free")
    tab.click("Propose this")
    agree_to_proposal(bo, id)
    wait(2s)
    tab.click("Fri 12 Mar: Idle")
    tab.click("Sat 13 Mar: You")
    expect tab.has_text(css(".save-bar"), "so Bo will be asked again.")
    expect tab.has_text(css(".save-bar"), "so it ends the proposal.")
  })
}

test "days that were tapped for a proposal aren't claimed outright if the hire is reopened" {
  play(() => {
    Street { id, ann, cy, .. } = hill_street()
    tab = cy.open_tab("/hires/{id}?tab=proposal")
    tab.click("Sat 20 Mar: Free")
    ann.send(Server.agreement.reopen(id))
    expect becomes_true(5s, () => tab.is_visible("You can no longer have Sat 20 Mar."))
    wait(1s)
    expect tab.is_disabled("Propose this")
    tab.click("Discard")
    tab.click(role(:tab, "Days"))
    expect not tab.is_visible("Proposal") and tab.is_visible("Sat 20 Mar: Free")
  })
}

test "after a second delivery, the run sheet prices no choice for the gap that had passed" {
  play(() => {
    people = paid_street()
    Street { id, ann, bo, cy } = copy people
    wait_until(14)
    propose(cy, id, [14])
    put_through(people, [ann, copy bo, cy])
    tab = bo.open_tab("/hires/{id}?tab=run_sheet")
    expect tab.texts(css(".what > span")) == ["Bo (you)", "Ann", "Back at the yard for 1 day", "Cy"]
    expect tab.texts(css(".gap small")) == ["This had begun when the booking was changed."]
    tab.click(role(:tab, "Days"))
    expect tab.texts(css(".bill .number")) == ["$1,150", "$450", "$1,600"]
  })
}
