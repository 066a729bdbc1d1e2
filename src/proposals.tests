// The ticket's cases for changing a booked hire, through the server.
import calls { Seen }
import server/scenarios { TestClient }
import ../share/wording { money }
import ./account { joined }
import ./agreement
import ./history
import ./leaving
import ./main { play }
import ./samples {
  Street, cy_street, edit_details, hill_street, march, overview, paid_street, propose, proposed,
  wait_until,
}

with scenarios

// The proposal's total, and then Ann's, Bo's and Cy's shares.
fn prices(viewer: TestClient, id: Str) -> List<Text> {
  hire = proposed(viewer, id)
  ([hire.quote.total] + hire.builders.map(builder => hire.quote.due_from(builder.id))).map(money)
}

fn latest_entries(viewer: TestClient, id: Str, count: Int) -> List<Text> {
  entries = viewer.send(Server.history.list(id, none)).entries
  entries[..count].reversed().map(entry => "{entry.author} {entry.text}")
}

test "today can change but no passed day, and the booking stays as it is meanwhile" {
  play(() => {
    Street { id, bo, cy, .. } = paid_street()
    wait_until(9, 23h)
    booked = overview(bo, id)
    expect propose(bo, id, giving_up: [8, 9]) fails e
      and e.message == "Mon 8 Mar has already passed, so nothing was proposed."
    expect propose(cy, id, [7]) fails e and e.message.contains("Sun 7 Mar has already passed")
    propose(bo, id, [13], giving_up: [9])
    expect prices(cy, id) == ["$1,150", "$619.23", "$530.77", "$0"]
    shown = overview(bo, id)
    expect shown.proposal?.last_day == march(9)
    expect shown.holders == booked.holders and shown.quote == booked.quote
    expect shown.agreed == booked.agreed and shown.balances[0].owing() == 0
  })
}

test "builders only propose their own days, within the dates, and only while it's booked" {
  play(() => {
    Street { id, ann, cy, .. } = hill_street()
    expect propose(cy, id, [11]) fails e and e.message.contains("Thu 11 Mar is held by Ann")
    expect propose(cy, id, giving_up: [11]) fails e and e.message.contains("is held by Ann")
    expect cy.send(Server.proposals.change(id, [march(31).plus_days(1) else never], [])) fails e
      and e.message.contains("is outside")
    expect propose(joined("Mal"), id, [20]) fails e and e.kind is :not_found
    propose(ann, id, [11])
    expect overview(ann, id).proposal is none
    ann.send(Server.agreement.reopen(id))
    expect propose(cy, id, [20]) fails e and e.message.contains("isn't booked")
  })
}

test "a proposal is gone once its days match the booking's, and the history has each step" {
  play(() => {
    Street { id, ann, cy, .. } = hill_street()
    propose(ann, id, [13], giving_up: [12])
    propose(cy, id, [12])
    propose(cy, id, giving_up: [12])
    propose(ann, id, [12], giving_up: [13])
    expect overview(cy, id).proposal is none and overview(cy, id).lapsed_after is none
    expect latest_entries(cy, id, 4) == [
      "Ann proposed claiming Sat 13 Mar, and giving up Fri 12 Mar.",
      "Cy changed the proposal by claiming Fri 12 Mar.",
      "Cy changed the proposal by giving up Fri 12 Mar.",
      "Ann changed the proposal by claiming Fri 12 Mar, and giving up Sat 13 Mar. That left the days as they're booked, so it's gone.",
    ]
  })
}

test "a spare day is free until the machine has gone back" {
  play(() => {
    (Street { id, cy, .. }, day) = (paid_street(), each(13, 14))
    wait_until(day)
    propose(cy, id, [14])
    shown = prices(cy, id)
    expect (shown[0], shown[3]) == if day == 13 { ("$1,150", "$230") } else { ("$1,600", "$320") }
  })
}

test "a proposal lapses once the machine has gone back, and the next starts from the booking" {
  play(() => {
    Street { id, ann, cy, .. } = paid_street()
    wait_until(12)
    propose(ann, id, [15])
    wait_until(13, 23h + 59m)
    expect prices(cy, id) == ["$1,450", "$877.63", "$572.37", "$0"]
    expect overview(cy, id).proposal?.last_day == march(13)
    wait_until(14)
    expect overview(cy, id).proposal is none and overview(cy, id).lapsed_after == march(13)
    propose(cy, id, [15])
    expect proposed(cy, id).holders.size == 6 and overview(cy, id).lapsed_after is none
    expect latest_entries(cy, id, 2)
      == ["Ann proposed claiming Mon 15 Mar.", "Cy proposed claiming Mon 15 Mar."]
  })
}

test "passed idle days are still paid for" {
  play(() => {
    (Street { id, cy, .. }, day) = (cy_street(), each(10, 11))
    wait_until(day)
    propose(cy, id, giving_up: [12])
    total = if day == 10 { "$750" } else { "$1,050" }
    expect prices(cy, id) == [total, "$0", total, "$0"]
    expect overview(cy, id).proposal?.last_day == march(day)
  })
}

// ## Other ways that it ends

// Cy leaves, or Ann removes her.
fn lose_cy(people: Street) {
  shown = overview(people.cy, people.id)
  if each(true, false) {
    people.cy.send(Server.leaving.leave(people.id))
  } else {
    people.ann.send(Server.leaving.remove(Seen.of(shown.terms()), shown.my_id))
  }
}

test "someone who leaves or is removed loses their proposed days, and the rest stand" {
  play(() => {
    (people, has_others) = (paid_street(), each(false, true))
    Street { id, bo, cy, .. } = copy people
    wait_until(each(13, 14))
    propose(cy, id, [14])
    if has_others { propose(bo, id, [20]) }
    lose_cy(people)
    expect latest_entries(bo, id, 1)[0].contains("took Sun 14 Mar out of the proposal.")
    if has_others {
      expect prices(bo, id) == ["$1,600", "$746.67", "$853.33"]
      expect overview(bo, id).proposal?.last_day == march(20)
    } else {
      expect overview(bo, id).proposal is none and overview(bo, id).lapsed_after is none
    }
  })
}

test "a lapsed proposal holds up nothing, and doesn't come back when its first day's holder goes" {
  play(() => {
    people = hill_street()
    Street { id, ann, bo, cy } = copy people
    propose(cy, id, [3])
    propose(bo, id, [20])
    wait_until(4)
    if each(true, false) { edit_details(ann, id, it => it.period.last = march(19)) }
    lose_cy(people)
    expect overview(bo, id).proposal is none and overview(bo, id).lapsed_after == march(3)
    ann.send(Server.agreement.reopen(id))
    expect overview(bo, id).lapsed_after is none
    expect latest_entries(bo, id, 1) == ["Ann reopened the hire."]
  })
}

test "the dates include every proposed day, and reopening ends the proposal but not the agreement" {
  play(() => {
    Street { id, ann, cy, .. } = paid_street()
    wait_until(2)
    propose(cy, id, [20])
    expect edit_details(ann, id, it => it.period.last = march(19)) fails e
      and e.message == "Sat 20 Mar is proposed, so the dates have to include it."
    ann.send(Server.agreement.reopen(id))
    shown = overview(cy, id)
    expect shown.proposal is none and not shown.holders.has(march(20))
    expect shown.has_everyone_agreed() and shown.quote.total == 115_000
    expect latest_entries(cy, id, 1) == ["Ann reopened the hire, which ended the proposal."]
  })
}

test "moving west just after midnight doesn't bring back a passed day or a lapsed proposal" {
  play(() => {
    (Street { id, ann, cy, .. }, day) = (hill_street(), each(4, 14))
    propose(cy, id, [day])
    wait_until(day, 1h)
    expect edit_details(ann, id, it => it.region = :wa) fails e
      and e.message.contains("still yesterday")
    wait_until(day + 1, if day == 4 { 1h } else { 3h })
    edit_details(ann, id, it => it.region = :wa)
    expect overview(ann, id).proposal is none
  })
}
