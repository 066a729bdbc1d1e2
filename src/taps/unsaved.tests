// Tapping days on either calendar, and what the page shows until they're saved.
import test_tabs { BrowserTab, css, role }
import time { Date }
import server/scenarios { wait }
import ../../share/details { Details, Period }
import ../account { joined }
import ../hires
import ../main { play }
import ../samples {
  Street, agree_to_proposal, ann_then_bo, bo_then_ann, bo_then_cy, claim_days, digger, march,
  no_days_yet, overview, own_days, wait_until,
}

with scenarios, test_tabs

// What's written under the dates, in order.
fn captions(tab: BrowserTab) -> List<Text> {
  tab.texts(css(".day .caption")).filter(text => not text.is_empty())
}

test "taps are priced at once, and change nothing until they're saved" {
  play(() => {
    Street { id, ann, bo, .. } = no_days_yet()
    claim_days(ann, id, [8, 9, 10])
    tab = bo.open_tab("/hires/{id}")
    expect tab.is_disabled("Mon 8 Mar: Ann")
    for label in ["Fri 12 Mar: Free", "Sat 13 Mar: Spare", "Sun 14 Mar: Spare", "Sat 13 Mar: You"] {
      tab.click(label)
    }

    expect tab.is_visible("Claiming 2 days. Your share would be $530.77.")
    expect captions(tab) == ["Ann", "Ann", "Ann", "Idle", "You", "Idle", "You"]
    expect own_days(bo, id).is_empty()
    tab.click("Save my days")
    expect own_days(bo, id) == [12, 14] and not tab.is_visible("Save my days")

    tab.click("Sun 14 Mar: You")
    expect tab.is_visible("Giving up 1 day. Your share would be $345.")
    expect captions(tab) == ["Ann", "Ann", "Ann", "Idle", "You", "Spare", "Spare"]
    tab.click("Discard")
    expect tab.is_visible("Sun 14 Mar: You") and own_days(bo, id) == [12, 14]
  })
}

test "the calendar starts each week on a Monday, and days that have passed can't be tapped" {
  play(() => {
    ann = joined("Ann")
    period = Period { first: march(2), last: Date.of(2027, 4, 2) else never }
    id = ann.send(Server.hires.start(Details { ..digger(), period }))
    wait(48h)
    tab = ann.open_tab("/hires/{id}")
    expect tab.texts(css(".month h3")) == ["March 2027", "April 2027"]
    expect tab.texts(css(".day.outside")) == ["1", "3", "4"]
    expect tab.count(css(".month > span:empty")) == 4 + 3
    expect tab.is_disabled("Tue 2 Mar: Free") and not tab.is_disabled("Wed 3 Mar: Free")
  })
}

test "nobody can agree while the page shows the price of unsaved days" {
  play(() => {
    Street { id, ann, .. } = ann_then_bo(:claimed)
    tab = ann.open_tab("/hires/{id}")
    tab.click("Mon 22 Mar: Free")
    expect tab.is_disabled("Agree to $619.23")
    tab.click("Builders")
    expect tab.has_text(css(".alert"), "You've picked days that aren't saved yet.")
    tab.click("Days")
    tab.click("Discard")
    expect not tab.is_disabled("Agree to $619.23")
  })
}

// ## In a proposal

test "taps on the proposal's calendar are priced at once, and the booking's tabs don't change" {
  play(() => {
    Street { id, bo, cy, .. } = bo_then_ann(:paid)
    wait_until(9)
    tab = bo.open_tab("/hires/{id}")
    tab.click("Propose a change")
    expect tab.is_disabled("Mon 8 Mar: You") and tab.is_disabled("Wed 10 Mar: Ann")
    tab.click("Tue 9 Mar: You")
    tab.click("Sat 13 Mar: Spare")
    expect tab.is_visible("Claiming 1 day and giving up 1 day. Your share would be $530.77.")
    tab.click(role(:tab, "Run sheet"))
    expect tab.has_text(css(".alert"), "Save or discard them under Proposal.")
    expect overview(bo, id).proposal is none
    tab.click(role(:tab, "Proposal"))
    tab.click("Propose this")
    expect tab.count(css(".save-bar")) == 0

    cys = cy.open_tab("/hires/{id}?tab=proposal")
    expect cys.texts(css(".changed-days small")) == ["Bo gives it up", "Bo claims it"]
    expect cys.texts(css(".day.changed .day-number")) == ["9", "13"]
    expect cys.texts(css(".shares td"))
      == ["Ann", "$670.83", "$619.23", "$1,050", "Bo", "$479.17", "$530.77", "$900"]
    expect cys.has_text(css(".order"), "Collect after Sat 13 Mar from Bo at Lot 2.")
    cys.click(role(:tab, "Run sheet"))
    expect cys.texts(css(".when"))[0].starts_with("Mon 8 Mar to Tue 9 Mar")
    expect cys.has_text(css(".order"), "Collect after Fri 12 Mar from Ann.")
    expect tab.is_visible("You've paid your $479.17.")
  })
}

test "a tap on a spare day is priced by whether the machine has gone back" {
  play(() => {
    (Street { id, cy, .. }, day) = (bo_then_ann(:paid), each(13, 14))
    wait_until(day)
    tab = cy.open_tab("/hires/{id}?tab=proposal")
    tab.click("Sun 14 Mar: Spare")
    expect tab.has_text(
      css(".save-bar"),
      if day == 13 { "would be $230." } else { "would be $320." },
    )
    expect tab.count(css(".day.arriving")) == if day == 13 { 1 } else { 2 }
  })
}

test "before saving, a builder hears whom it clears, and if it ends the proposal or can't be agreed" {
  play(() => {
    Street { id, bo, cy, .. } = bo_then_cy(:booked)
    wait_until(11)
    tab = cy.open_tab("/hires/{id}?tab=proposal")
    tab.click("Fri 12 Mar: You")
    expect tab.has_text(css(".save-bar"), "Bo would pay $1,050, which is more than $750 alone.")
    expect not tab.has_text(css(".save-bar"), "clears")
    tab.click("Sat 20 Mar: Free")
    expect tab.has_text(css(".save-bar"), "$750 alone. 1 other builder would be worse off too.")
    tab.click("Sat 20 Mar: You")
    tab.click("Sat 13 Mar: Free")
    tab.click("Propose this")
    agree_to_proposal(bo, id)
    wait(2s)
    tab.click("Fri 12 Mar: Idle")
    tab.click("Sat 13 Mar: You")
    expect tab.has_text(css(".save-bar"), "so Bo will be asked again.")
    expect tab.has_text(css(".save-bar"), "so it ends the proposal.")
  })
}

// ## Leaving the page

test "tapped days aren't lost by following a link" {
  play(() => {
    Street { id, ann, .. } = ann_then_bo(:claimed)
    tab = ann.open_tab("/hires/{id}")
    tab.click("Mon 22 Mar: Free")
    tab.click("Edit")  // A test's tab says no when it's asked whether to leave.
    expect tab.is_visible("Mon 22 Mar: You")
  })
}

type Exit = link | back | reload | sign_out

test "the page asks before it's left, just when there are unsaved days" {
  play(() => {
    tab = ann_then_bo(:claimed).bo.open_tab("/")
    tab.click(css(".hire-card"))
    tab.click(each("Mon 22 Mar: Free", "Sun 14 Mar: You"))
    ending = each(none, some("Save my days"), some("Discard"))
    if ending is some(button) { tab.click(button) }
    tab.click(role(:tab, each("Days", "Messages")))
    expect tab.browser_messages().is_empty()
    match each(Exit.all) {
      :link => tab.click("Your hires")
      :back => tab.back()
      :reload => tab.reload()
      :sign_out => tab.click("Sign out")
    }

    expect tab.browser_messages().is_empty() == (ending is not none)
  })
}
