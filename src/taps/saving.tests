// Saving tapped days over a network that's slow, lossy or dead.
import test_server { every_time }
import test_tabs { BrowserTab, css, role }
import server/scenarios { becomes_true, wait }
import ../days
import ../main { play }
import ../samples {
  Calendar, Street, bo_then_ann, claim_days, latest_entries, march, no_days_yet, own_days, propose,
  turn_down, who_agreed,
}

with scenarios, test_tabs

test "days are saved whatever the network does" {
  play(() => {
    Street { id, bo, .. } = no_days_yet()
    tab = bo.open_tab("/hires/{id}")
    tab.click("Mon 8 Mar: Free")
    tab.set_network(each(:lost_request(1), :lost_reply(1), :repeat(5s)))
    tab.click("Save my days")
    wait(45s)
    expect own_days(bo, id) == [8] and not tab.is_visible("Save my days")
  })
}

test "one tap is saved once, whatever the network does" {
  play(() => {
    Street { id, cy, .. } = bo_then_ann(:agreed, today: 2)
    tab = cy.open_tab("/hires/{id}")
    tab.click("Sat 13 Mar: Spare")
    tab.set_network(each(:lost_request(1), :lost_reply(1), :repeat(5s)))
    tab.click("Save and agree to $230")
    wait(45s)
    expect tab.is_visible("You've agreed to pay $230") and tab.count(css(".save-bar button")) == 0
    expect latest_entries(cy, id, 2) == ["Cy claimed Sat 13 Mar.", "Cy agreed to pay $230."]
  })
}

// ## Once they're saved

test "after changing tabs during a save, the day isn't unsaved again when the proposal is turned down" {
  play(() => {
    Street { id, bo, cy, .. } = bo_then_ann(:booked, today: 2)
    tab = cy.open_tab("/hires/{id}?tab=proposal")
    tab.click("Sat 13 Mar: Spare")
    tab.set_network(:late_reply(1s))
    tab.click("Propose and agree to $230")
    tab.click(role(:tab, "Messages"))
    wait(2s)
    expect own_days(cy, id) == [13]
    turn_down(bo, id)
    propose(bo, id, [14])
    wait(2s)
    expect tab.count(css(".alert")) == 0
    if each(false, true) {
      tab.click("Your hires")
      expect tab.browser_messages().is_empty() and tab.address() == "/"
    } else {
      tab.click(role(:tab, "Proposal"))
      tab.click("Mon 22 Mar: Free")
      expect tab.has_text(css(".save-bar"), "Claiming 1 day.")
      expect tab.is_visible("Propose and agree to $271.70")
    }
  })
}

type Route = quickly | slow_reply | slow_request | lost_reply | no_replies | offline | other_device

// Saves the 13th, which Cy has tapped on this page. It may not have got there when this returns.
fn start_saving(people: Street, tab: BrowserTab, calendar: Calendar, button: Str, route: Route) {
  Street { id, cy, .. } = people
  match route {
    :quickly => {}
    :slow_reply => tab.set_network(:late_reply(1s))
    :slow_request => tab.set_network(:late_request(1s))
    :lost_reply => tab.set_network(:lost_reply(1))
    :no_replies => tab.set_network(:lost_reply(every_time))
    :offline => tab.set_network(:offline)
    :other_device => return calendar.save_days(cy, id, [13])
  }

  tab.click(button)
}

test "however a tapped day comes to be saved, and wherever she is by then, it's never unsaved again" {
  set_time_limit(2m)
  play(() => {
    (calendar, button) =
      each((Calendar.days, "Save my days"), (Calendar.proposal, "Propose and agree to $230"))
    route = each(Route.all)
    people = bo_then_ann(calendar.stage, today: 2)
    Street { id, bo, cy, .. } = copy people
    tab = cy.open_tab("/hires/{id}")
    tab.click(role(:tab, calendar.tab))
    tab.click("Sat 13 Mar: Spare")
    start_saving(people, tab, calendar, button, route)
    if each(false, true) { tab.click(role(:tab, "Messages")) }
    if each(false, true) { tab.click(role(:tab, calendar.tab)) }
    wait(if route is :no_replies { 1m } else { 3s })
    tab.set_network(:ok)
    wait(20s)
    expect own_days(cy, id) == [13]

    match calendar {
      :days => cy.send(Server.days.change(id, [], [march(13)]))
      :proposal => turn_down(bo, id)
    }

    wait(5s)
    tab.click(role(:tab, "Run sheet"))
    expect tab.count(css("main .alert")) == 0
    tab.click(role(:tab, calendar.tab))
    expect tab.count(css(".save-bar")) == 0 and tab.is_visible("Sat 13 Mar: Spare")
    tab.reload()
    expect tab.browser_messages().is_empty()
  })
}

// ## While they're saving

test "with no signal, Cy can't discard a save that may go through, but can once it's refused" {
  play(() => {
    (calendar, is_taken) = (each(Calendar.all), each(false, true))
    Street { id, bo, cy, .. } = bo_then_ann(calendar.stage, today: 2)
    tab = cy.open_tab("/hires/{id}")
    tab.click(role(:tab, calendar.tab))
    tab.click("Sat 13 Mar: Spare")
    tab.set_network(:offline)
    tab.click("{calendar.verb} and agree to $230")
    wait(3s)
    expect tab.is_disabled("Discard") and tab.has_text(css(".save-bar"), "still saving")
    tab.click(role(:tab, "Messages"))
    expect tab.texts(css("main .alert")) == ["Your days are still saving."]
    tab.click("Your hires")  // A test's tab says no when it's asked whether to leave.
    expect tab.browser_messages()
      == ["Your days are still saving, and leaving won't stop that. Leave anyway?"]
    tab.click(role(:tab, calendar.tab))
    expect tab.is_disabled("Discard") and tab.has_text(css(".save-bar"), "still saving")
    if is_taken { calendar.save_days(bo, id, [13]) }
    wait(4s)
    tab.set_network(:ok)
    wait(5s)
    if is_taken {
      expect own_days(cy, id) == [] and who_agreed(cy, id) == []
      expect tab.has_text(css("body"), "Sat 13 Mar is held by Bo")
      tab.click("Discard")
    } else {
      expect own_days(cy, id) == [13] and who_agreed(cy, id) == ["Cy"]
      expect latest_entries(cy, id, 3).count(entry => entry.starts_with("Cy ")) == 2
    }

    expect tab.count(css(".save-bar")) == 0
  })
}

test "if the signal stays away the save is given up, and pressing again saves it once" {
  play(() => {
    Street { id, cy, .. } = bo_then_ann(:agreed, today: 2)
    tab = cy.open_tab("/hires/{id}")
    tab.click("Sat 13 Mar: Spare")
    tab.set_network(:offline)
    tab.click("Save and agree to $230")
    wait(5m)
    expect tab.has_text(css(".save-bar"), "The server can't be reached. Please try again.")
    expect tab.texts(css(".save-bar button:enabled"))
      == ["Discard", "Save my days", "Save and agree to $230"]
    tab.set_network(:ok)
    wait(1m)
    expect own_days(cy, id) == [] and who_agreed(cy, id) == ["Bo", "Ann"]
    tab.click("Save and agree to $230")
    expect latest_entries(cy, id, 3)
      == ["Ann agreed to pay $670.83.", "Cy claimed Sat 13 Mar.", "Cy agreed to pay $230."]
  })
}

test "a builder who has opened another tab is told there that their save was refused" {
  play(() => {
    Street { id, bo, cy, .. } = bo_then_ann(:agreed, today: 2)
    tab = cy.open_tab("/hires/{id}")
    tab.click("Sat 13 Mar: Spare")
    tab.set_network(:offline)
    tab.click("Save my days")
    tab.click(role(:tab, "Messages"))
    claim_days(bo, id, [13])
    wait(4s)
    tab.set_network(:ok)
    refusal = "Sat 13 Mar is held by Bo, so your days weren't changed."
    expect becomes_true(10s, () => tab.is_visible(refusal))
    expect tab.address() == "/hires/{id}?tab=messages"
  })
}

test "on a phone, a refusal doesn't cover the buttons for dealing with it" {
  set_time_limit(2m)
  play(() => {
    Street { id, bo, cy, .. } = bo_then_ann(:agreed, today: 2)
    tab = cy.open_tab("/hires/{id}")
    tab.resize(360, 740)
    tab.click("Sat 13 Mar: Spare")
    tab.set_network(:offline)
    tab.click("Save and agree to $230")
    claim_days(bo, id, [13])
    tab.set_network(:ok)
    wait(5s)
    expect tab.has_text(role(:alert), "Sat 13 Mar is held by Bo")
    expect not tab.bounding_box(role(:alert)).overlaps(tab.bounding_box("Discard"))
    tab.tap("Discard")
    expect tab.count(css(".save-bar")) == 0 and tab.count(role(:alert)) == 0
  })
}

test "a day that's tapped during a save isn't part of it, and stays tapped" {
  play(() => {
    Street { id, cy, .. } = bo_then_ann(:agreed, today: 2)
    tab = cy.open_tab("/hires/{id}")
    tab.click("Sat 13 Mar: Spare")
    tab.set_network(:late_reply(1.5s))
    tab.click("Save my days")
    tab.click("Sun 14 Mar: Spare")
    wait(1s)
    expect tab.count(css(".save-bar button:enabled")) == 0
    wait(1s)
    expect own_days(cy, id) == [13] and tab.texts(css(".day.unsaved .day-number")) == ["14"]
    tab.click("Discard")
    expect tab.is_visible("Sat 13 Mar: You") and tab.is_visible("Sun 14 Mar: Spare")
  })
}

test "if no reply comes for a minute, the page says at last that the days are saved" {
  play(() => {
    Street { id, cy, .. } = bo_then_ann(:agreed, today: 2)
    tab = cy.open_tab("/hires/{id}")
    tab.click("Sat 13 Mar: Spare")
    press_over(tab, "Save and agree to $230", :lost_replies)
    wait(1m)
    tab.set_network(:ok)
    expect becomes_true(30s, () => tab.is_visible("Your days are saved"))
    expect latest_entries(cy, id, 2) == ["Cy claimed Sat 13 Mar.", "Cy agreed to pay $230."]
  })
}

// With `held_up`, the first try arrives after the page has stopped waiting, and the rest are lost.
type Fault = offline | lost_requests | lost_replies | slow_request | slow_reply | held_up

fn press_over(tab: BrowserTab, button: Str, fault: Fault) {
  tab.set_network(match fault {
    :offline => :offline
    :lost_requests => :lost_request(every_time)
    :lost_replies => :lost_reply(every_time)
    :slow_request => :late_request(1.5s)
    :slow_reply => :late_reply(1.5s)
    :held_up => :late_request(100s)
  })

  tab.click(button)
  if fault is :held_up { tab.set_network(:lost_request(every_time), optional: true) }
}

test "whatever the network does to a save, a tap that can be taken back is never saved" {
  set_time_limit(2m)
  play(() => {
    calendar = each(Calendar.all)
    Street { id, cy, .. } = bo_then_ann(calendar.stage, today: 2)
    tab = cy.open_tab("/hires/{id}")
    tab.click(role(:tab, calendar.tab))
    tab.click("Sat 13 Mar: Spare")
    press_over(tab, calendar.save_button, each(Fault.all))
    (before, after) = each((1s, 3s), (70s, 1m))
    wait(before)

    // She tries Discard, or tapping the day again.
    way_back = each(css(".save-bar button", text: "Discard"), css(".day.unsaved"))
    is_saving = tab.count(css(".save-bar"), showing: "still saving") == 1
    can_take_back = tab.count(way_back) == 1 and tab.is_enabled(way_back)
    if can_take_back { tab.click(way_back) }
    wait(after)
    tab.set_network(:ok)
    wait(100s)

    is_saved = own_days(cy, id) == [13]
    expect not (can_take_back and is_saved)
    expect not (can_take_back and is_saving)

    // In the end the page knows, and a tap that wasn't saved is still there to discard.
    expect tab.is_visible("Sat 13 Mar: You") == not can_take_back
    expect tab.count(css(".save-bar")) == if is_saved or can_take_back { 0 } else { 1 }
    if not is_saved and not can_take_back { tab.click("Discard") }
  })
}
