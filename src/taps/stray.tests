// A tap that comes straight after one on a day, and so may have been meant for another day.
import test_tabs { BoundingBox, BrowserTab, css }
import server/scenarios { checkpoint, wait }
import ../main { play }
import ../samples {
  Calendar, Street, agree_now, agree_to_proposal, bo_then_ann, claim_days, confirm, let_in,
  overview, propose, who_agreed,
}

with scenarios, test_tabs

// Touches the middle of this part of the window, whatever is there now.
fn touch(tab: BrowserTab, place: BoundingBox) {
  screen = tab.bounding_box(css("main"))
  (x, y) = (place.x + place.width / 2.0, place.y + place.height / 2.0)
  tab.finger_down(css("main"), x - screen.x, y - screen.y)
  tab.finger_up()
}

test "if the second of two quick taps lands on the bar, it saves nothing" {
  set_time_limit(2m)
  play(() => {
    Street { id, ann, cy, .. } = bo_then_ann(:agreed, today: 2)
    since = checkpoint()
    (width, height, first, second) =
      each((360, 740, "Sat 20 Mar", "Sun 21 Mar"), (390, 844, "Mon 29 Mar", "Tue 30 Mar"))
    tab = cy.open_tab("/hires/{id}")
    tab.resize(width, height)
    next_day = tab.bounding_box("{second}: Free")
    touch(tab, tab.bounding_box("{first}: Free"))
    expect tab.bounding_boxes(css(".save-bar button")).any(button => button.overlaps(next_day))
    wait(each(150ms, 400ms, 600ms))
    touch(tab, next_day)
    wait(5s)
    expect overview(cy, id).holders.size == 5 and who_agreed(ann, id) == ["Bo", "Ann"]
    expect since.outgoing_calls("MAIL").is_empty() and tab.is_visible("{first}: You")

    // The bar has covered that day, but it can be scrolled to.
    tab.scroll_by(css(".month h3"), 0.0, 300.0)
    touch(tab, tab.bounding_box("{second}: Free"))
    expect tab.has_text(css(".save-bar"), "Claiming 2 days.")
  })
}

test "a second after tapping a day, the first press saves and agrees" {
  set_time_limit(2m)
  play(() => {
    Street { id, cy, .. } = bo_then_ann(:agreed, today: 2)
    tab = cy.open_tab("/hires/{id}")
    tab.resize(360, 740)
    touch(tab, tab.bounding_box("Sat 20 Mar: Free"))
    wait(1s)
    touch(tab, tab.bounding_box("Save and agree to $320"))
    wait(1s)
    expect who_agreed(cy, id) == ["Cy"]
  })
}

test "two quick taps leave a proposal as it was, and it can be confirmed" {
  set_time_limit(2m)
  play(() => {
    Street { id, ann, bo, cy } = bo_then_ann(:booked, today: 2)
    propose(bo, id, [13])
    for builder in [copy ann, bo] { agree_to_proposal(builder, id) }
    before = overview(ann, id).proposal
    tab = cy.open_tab("/hires/{id}?tab=proposal")
    tab.resize(360, 740)
    tab.tap("Mon 22 Mar: Free")
    wait(400ms)
    touch(tab, tab.bounding_boxes(css(".save-bar button"))[each(0..3)])
    wait(5s)
    expect tab.is_visible("Mon 22 Mar: You") and overview(ann, id).proposal == before
    confirm(ann, id)
  })
}

test "however much the bar has to say, the days that it covers can be reached" {
  set_time_limit(2m)
  play(() => {
    Street { id, ann, cy, .. } = bo_then_ann(:agreed)
    others = [1, 2, 3, 4, 5].map(n => let_in(ann, id, "Builder{n}{"abcdefghij".repeat(5)}"))
    for i, builder in others { claim_days(builder, id, [13 + i]) }
    for builder in others { agree_now(builder, id) }
    tab = cy.open_tab("/hires/{id}")
    tab.resize(320, 480)
    tab.tap("Sat 20 Mar: Free")
    (header, bar) = (tab.bounding_box(css(".shell > header")), tab.bounding_box(css(".save-bar")))
    expect bar.y - header.height > tab.bounding_box("Sun 21 Mar: Spare").height
    tab.tap("Sun 21 Mar: Spare")
    expect tab.has_text(css(".save-bar"), "Claiming 2 days.")
  })
}

// ## Whatever is under the finger

type Situation = agreed | asked_again | booked | proposed | ready_to_confirm

// These ask first, or only copy. Any other may save, agree or discard.
const harmless: List<Text> = [
  "Reopen",
  "Turn down",
  "Mark as booked",
  "Confirm the change",
  "Copy proposed order",
]

// Those that can be pressed, but for the days, the tabs and the headings that sort a table.
fn live_buttons(tab: BrowserTab) -> List<Text> {
  tab.texts(css("main button:enabled:not(.day):not([role=tab]):not(th *)"))
}

test "for 0.7 seconds after a day is tapped no button acts, and after a second they all do" {
  set_time_limit(2m)
  play(() => {
    situation = each(Situation.all)
    calendar: Calendar = if situation is :agreed | :asked_again { :days } else { :proposal }
    Street { id, ann, bo, cy } = bo_then_ann(calendar.stage)
    if situation is :asked_again { claim_days(bo, id, [13]) }
    if situation is :proposed | :ready_to_confirm { propose(bo, id, [13]) }
    if situation is :ready_to_confirm {
      for builder in [copy ann, copy bo] { agree_to_proposal(builder, id) }
    }

    tab = each(ann, cy).open_tab(calendar.address(id))

    // The last tap leaves nothing unsaved, so that the buttons above the calendar come back.
    for day in ["22", "23", "22", "23"] {
      tab.click(css(".day-number", text: day))
      for pause in [0ms, 350ms, 349ms] {
        wait(pause)
        expect live_buttons(tab).filter(label => not harmless.has(label)) == []
      }

      wait(301ms)
      after_a_second = live_buttons(tab)
      wait(5s)
      expect live_buttons(tab) == after_a_second
    }
  })
}

test "the 0.7 seconds start again with each day that's tapped" {
  play(() => {
    Street { id, cy, .. } = bo_then_ann(:agreed)
    tab = cy.open_tab("/hires/{id}")
    for day in 20..=24 {
      tab.click(css(".day-number", text: "{day}"))
      wait(600ms)
      expect live_buttons(tab) == []
    }
  })
}

test "nor can a stray tap drop a day that it's too late for" {
  play(() => {
    Street { id, bo, cy, .. } = bo_then_ann(:agreed)
    tab = cy.open_tab("/hires/{id}")
    tab.click("Sat 20 Mar: Free")
    claim_days(bo, id, [20])
    wait(2s)
    tab.click("Mon 29 Mar: Free")
    expect live_buttons(tab) == []
    wait(1s)
    expect live_buttons(tab) == ["Drop Sat 20 Mar", "Discard"]
  })
}
