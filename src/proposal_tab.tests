// Deciding on a proposal through the page. Tapping its days is in taps/.
import test_tabs { css, role }
import server/scenarios { becomes_true, wait }
import ./main { play }
import ./samples {
  Street, agree_to_proposal, bo_then_ann, bo_then_cy, overview, propose, proposed, put_through,
  wait_until,
}

with scenarios, test_tabs

const banner = css(".next-step.proposal")

test "builders agree and the organiser confirms, and the page then follows the new booking" {
  play(() => {
    Street { id, ann, bo, cy } = bo_then_ann(:paid)
    wait_until(9)
    propose(bo, id, [13], giving_up: [9])
    [anns, bos, cys] = [ann, bo, cy].map(builder => builder.open_tab("/hires/{id}")) else never
    expect cys.is_visible("Waiting on Ann and Bo. The last day to confirm it is Tue 9 Mar.")
    expect cys.texts(css(".next-step.proposal button")) == ["See the change"]
    anns.click("See the change")
    anns.click("Mon 22 Mar: Free")
    expect anns.is_disabled("Agree to $619.23")
    anns.click("Discard")
    anns.click("Agree to $619.23")
    expect anns.is_visible("You've agreed to pay $619.23 if the change is confirmed")
    wait(3s)
    bos.click("Agree to $530.77")
    expect bos.has_text(banner, "Ann can now confirm it.")
      and not bos.is_visible("Confirm the change")
    wait(3s)
    expect anns.is_visible("Check the change with the supplier, for $1,150 in all")
    anns.click("Confirm the change")
    anns.click("Confirm it")
    expect anns.count(banner) == 0 and anns.is_visible("$51.60 is still to come in.")
    expect becomes_true(5s, () => bos.is_visible("You owe Ann $51.60."))
    expect bos.is_visible("Tue 9 Mar: Idle")
    bos.click(role(:tab, "Run sheet"))
    expect bos.has_text(css(".order"), "Collect after Sat 13 Mar from Bo at Lot 2.")
  })
}

test "after a second delivery, the run sheet prices no choice for the gap that had passed" {
  play(() => {
    people = bo_then_ann(:paid)
    Street { id, ann, bo, cy } = copy people
    wait_until(14)
    propose(cy, id, [14])
    put_through(people, [ann, copy bo, cy])
    tab = bo.open_tab("/hires/{id}?tab=run_sheet")
    expect tab.texts(css(".what > span")) == ["Bo (you)", "Ann", "Back at the yard for 1 day", "Cy"]
    expect tab.texts(css(".gap small")) == ["This had begun when the booking was changed."]
    tab.click(role(:tab, "Days"))
    expect tab.texts(css(".bill .number")) == ["$1,150", "$450", "$1,600"]
  })
}

test "a page that was left open can't confirm a lapsed proposal, and then says that it lapsed" {
  play(() => {
    Street { id, ann, bo, .. } = bo_then_ann(:paid)
    wait_until(12)
    propose(ann, id, [15])
    for builder in [copy ann, bo] { agree_to_proposal(builder, id) }
    wait_until(13, 23h + 59m)
    tab = ann.open_tab("/hires/{id}")
    expect tab.has_text(banner, "The last day to confirm it is Sat 13 Mar.")
    tab.click("Confirm the change")
    wait_until(14)
    tab.click("Confirm it")
    expect tab.has_text(css("body"), "That proposal has lapsed.")
    lapsed = "A proposed change lapsed, since it wasn't confirmed by Sat 13 Mar."
    expect becomes_true(5s, () => tab.is_visible(lapsed)) and tab.count(banner) == 0
    expect tab.texts(css(".bill .number")) == ["$1,150", "$1,150"]
  })
}

test "a press on an old proposal's price is refused, and the new one is shown" {
  play(() => {
    Street { id, ann, bo, cy } = bo_then_ann(:paid)
    wait_until(9)
    propose(ann, id, giving_up: [12])
    tab = bo.open_tab("/hires/{id}")
    tab.set_network(:late_request(2s))
    tab.click("Agree to $575")
    propose(cy, id, [12])
    tab.set_network(:ok)
    expect becomes_true(10s, () => tab.is_visible("Agree to $442.31"))
    expect proposed(bo, id).agreed.is_empty()
  })
}

test "the page says why a proposal can't be agreed, and it can still be turned down" {
  play(() => {
    Street { id, bo, cy, .. } = bo_then_cy(:booked)
    wait_until(11)
    propose(cy, id, giving_up: [12])
    tab = bo.open_tab("/hires/{id}?tab=proposal")
    expect tab.has_text(banner, "Bo would pay $1,050, which is more than $750 alone.")
    expect tab.texts(css(".next-step.proposal button")) == ["Turn down"]
    expect tab.has_text(css(".order"), "Collect after Wed 10 Mar from Bo at Lot 2.")
    tab.click("Turn down")
    tab.click("Turn it down")
    expect tab.count(banner) == 0 and overview(cy, id).proposal is none
  })
}

test "with no days left, everyone agrees to $0 and the hire is no longer booked" {
  play(() => {
    Street { id, ann, bo, .. } = bo_then_ann(:paid)
    wait_until(8)
    propose(bo, id, giving_up: [8, 9])
    propose(ann, id, giving_up: [10, 11, 12])
    agree_to_proposal(bo, id)
    tab = ann.open_tab("/hires/{id}?tab=proposal")
    expect tab.has_text(css("aside"), "There would be nothing to order")
    tab.click("Agree to $0")
    tab.click("Confirm the change")
    expect tab.has_text(css("dialog"), "no longer be booked")
    tab.click("Confirm it")
    tab.click(role(:tab, "Payments"))
    expect tab.is_visible("Is owed $479.17") and tab.is_visible("Pick the days that you need")
  })
}

test "reopening and removing each warn of what they do to the proposal" {
  play(() => {
    Street { id, ann, cy, .. } = bo_then_ann(:booked)
    propose(cy, id, [20])
    tab = ann.open_tab("/hires/{id}?tab=builders")
    (button, warning) =
      each(("Reopen", "ends the proposal"), ("Remove Cy", "takes 1 day out of the proposal"))
    tab.click(button)
    expect tab.has_text(css("dialog"), warning)
  })
}

test "with a proposal, the page fits a phone and stands up to random clicks" {
  set_time_limit(2m)
  play(() => {
    Street { id, ann, cy, .. } = bo_then_ann(:paid)
    wait_until(14)
    propose(cy, id, [14, 20])
    tab = ann.open_tab("/hires/{id}?tab=proposal")
    tab.resize(375, 800)
    expect not tab.overflows_horizontally(css("html"))
    tab.run_random_steps(60)
  })
}
