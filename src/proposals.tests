// The server's side of changing a booked hire. The page's side is in proposal_tab.tests and taps/.
import calls { Seen }
import tasks
import server/scenarios { TestClient, checkpoint, kill, start, wait }
import ../share/wording { money }
import ./account { joined }
import ./agreement
import ./home
import ./leaving
import ./main { play }
import ./samples {
  Street, agree_to_proposal, bo_then_ann, bo_then_cy, confirm, edit_details, latest_entries, let_in,
  march, overview, propose, propose_and_agree, proposed, put_through, terms_after, turn_down,
  wait_until,
}

with scenarios

// The proposal's total, and then Ann's, Bo's and Cy's shares.
fn prices(viewer: TestClient, id: Str) -> List<Text> {
  hire = proposed(viewer, id)
  ([hire.quote.total] + hire.builders.map(builder => hire.quote.due_from(builder.id))).map(money)
}

test "today can change but no passed day, and the booking stays as it is meanwhile" {
  play(() => {
    Street { id, bo, cy, .. } = bo_then_ann(:paid)
    wait_until(9, 23h)
    booked = overview(bo, id)
    expect propose(bo, id, giving_up: [8, 9]) fails e
      and e.message == "Mon 8 Mar has already passed, so nothing was proposed."
    expect propose(cy, id, [7]) fails e and e.message.contains("Sun 7 Mar has already passed")
    propose(bo, id, [13], giving_up: [9])
    expect prices(cy, id) == ["$1,150", "$619.23", "$530.77", "$0"]
    shown = overview(bo, id)
    expect shown.proposal?.last_day == march(9)
    expect shown.holders == booked.holders and shown.quote == booked.quote
    expect shown.agreed == booked.agreed and shown.balances[0].owing() == 0
  })
}

test "builders only propose their own days, within the dates, and only while it's booked" {
  play(() => {
    Street { id, ann, cy, .. } = bo_then_ann(:booked)
    expect propose(cy, id, [11]) fails e and e.message.contains("Thu 11 Mar is held by Ann")
    expect propose(cy, id, giving_up: [11]) fails e and e.message.contains("is held by Ann")
    expect cy.send(Server.proposals.change(id, [march(31).plus_days(1) else never], [])) fails e
      and e.message.contains("is outside")
    expect propose(joined("Mal"), id, [20]) fails e and e.kind is :not_found
    propose(ann, id, [11])
    expect overview(ann, id).proposal is none
    ann.send(Server.agreement.reopen(id))
    expect propose(cy, id, [20]) fails e and e.message.contains("isn't booked")
  })
}

test "a proposal is gone once its days match the booking's, and the history has each step" {
  play(() => {
    Street { id, ann, cy, .. } = bo_then_ann(:booked)
    propose(ann, id, [13], giving_up: [12])
    propose(cy, id, [12])
    propose(cy, id, giving_up: [12])
    propose(ann, id, [12], giving_up: [13])
    expect overview(cy, id).proposal is none and overview(cy, id).lapsed_after is none
    expect latest_entries(cy, id, 4) == [
      "Ann proposed claiming Sat 13 Mar, and giving up Fri 12 Mar.",
      "Cy changed the proposal by claiming Fri 12 Mar.",
      "Cy changed the proposal by giving up Fri 12 Mar.",
      "Ann changed the proposal by claiming Fri 12 Mar, and giving up Sat 13 Mar. That left the days as they're booked, so it's gone.",
    ]
  })
}

test "a spare day is free until the machine has gone back" {
  play(() => {
    (Street { id, cy, .. }, day) = (bo_then_ann(:paid), each(13, 14))
    wait_until(day)
    propose(cy, id, [14])
    shown = prices(cy, id)
    expect (shown[0], shown[3]) == if day == 13 { ("$1,150", "$230") } else { ("$1,600", "$320") }
  })
}

test "a proposal lapses once the machine has gone back, and the next starts from the booking" {
  play(() => {
    Street { id, ann, cy, .. } = bo_then_ann(:paid)
    wait_until(12)
    propose(ann, id, [15])
    wait_until(13, 23h + 59m)
    expect prices(cy, id) == ["$1,450", "$877.63", "$572.37", "$0"]
    expect overview(cy, id).proposal?.last_day == march(13)
    wait_until(14)
    expect overview(cy, id).proposal is none and overview(cy, id).lapsed_after == march(13)
    propose(cy, id, [15])
    expect proposed(cy, id).holders.size == 6 and overview(cy, id).lapsed_after is none
    expect latest_entries(cy, id, 2)
      == ["Ann proposed claiming Mon 15 Mar.", "Cy proposed claiming Mon 15 Mar."]
  })
}

test "passed idle days are still paid for" {
  play(() => {
    (Street { id, cy, .. }, day) = (bo_then_cy(:booked), each(10, 11))
    wait_until(day)
    propose(cy, id, giving_up: [12])
    total = if day == 10 { "$750" } else { "$1,050" }
    expect prices(cy, id) == [total, "$0", total, "$0"]
    expect overview(cy, id).proposal?.last_day == march(day)
  })
}

// ## Agreeing and confirming

fn owing(viewer: TestClient, id: Str) -> List<Text> {
  overview(viewer, id).balances.map(balance => money(balance.owing()))
}

test "once both have agreed, only the organiser confirms it, and the difference is owed" {
  play(() => {
    Street { id, ann, bo, cy } = bo_then_ann(:paid)
    wait_until(9)
    propose(bo, id, [13], giving_up: [9])
    expect agree_to_proposal(cy, id) fails e and e.message.contains("You have no days")
    for builder in [copy ann, copy bo, copy bo] { agree_to_proposal(builder, id) }
    kill()
    start([])
    expect proposed(cy, id).agreed.size == 2 and owing(cy, id) == ["$0"]
    expect confirm(bo, id) fails e and e.kind is :forbidden
    confirming = Server.proposals.confirm(Seen.of(proposed(ann, id).terms()))
    ann.send(confirming)
    expect ann.send(confirming) fails e and e.message == "That proposal has ended."
    shown = overview(bo, id)
    expect shown.is_booked and shown.has_everyone_agreed() and shown.proposal is none
    expect shown.days_of(shown.my_id) == [march(8), march(13)] and owing(cy, id) == ["$51.60"]
  })
}

test "a proposal can be confirmed until its last day ends, and not from an older page" {
  play(() => {
    (Street { id, ann, bo, .. }, is_late) = (bo_then_ann(:paid), each(false, true))
    wait_until(12)
    propose(ann, id, [15])
    for builder in [copy ann, copy bo] { agree_to_proposal(builder, id) }
    confirming = Server.proposals.confirm(Seen.of(proposed(ann, id).terms()))
    if is_late {
      wait_until(14)
      expect ann.send(confirming) fails e and e.message == "That proposal has lapsed."
    } else {
      wait_until(13, 23h + 59m)
      ann.send(confirming)
    }

    expect overview(bo, id).quote.total == if is_late { 115_000 } else { 145_000 }
  })
}

test "once the machine has gone back a second delivery is paid for, and the price then stays put" {
  play(() => {
    people = bo_then_ann(:paid)
    Street { id, ann, bo, cy } = copy people
    wait_until(14)
    propose(ann, id, [15])
    expect prices(cy, id) == ["$1,600", "$968.42", "$631.58", "$0"]
    put_through(people, [copy ann, copy bo])
    wait_until(16)
    propose(cy, id, [16])
    expect prices(cy, id)[0] == "$1,900" and proposed(cy, id).quote.plan.size == 2
    turn_down(ann, id)
    expect latest_entries(cy, id, 4) == [
      "Bo agreed to the proposal, and to pay $631.58.",
      "Ann confirmed the proposal. The total was $1,150, and is now $1,600.",
      "Cy proposed claiming Tue 16 Mar.",
      "Ann turned down the proposal.",
    ]
    wait_until(31)
    kill()
    start([])
    expect overview(bo, id).quote.total == 160_000
      and bo.send(Server.home.list())[0].share == 63_158
  })
}

test "nobody agrees from a page that has the same days at an earlier day's price" {
  play(() => {
    Street { id, bo, cy, .. } = bo_then_ann(:paid)
    wait_until(13)
    propose(cy, id, [14])
    agreeing = Server.proposals.agree(Seen.of(proposed(bo, id).terms()))
    wait_until(14)
    propose(cy, id, [14])
    expect bo.send(agreeing) fails e and e.message.contains("Check the new price")
  })
}

test "any change clears all agreement, and everyone before and after has to agree" {
  play(() => {
    Street { id, ann, bo, cy } = bo_then_ann(:paid)
    wait_until(9)
    propose(ann, id, giving_up: [12])
    older = Seen.of(proposed(bo, id).terms())
    agree_to_proposal(bo, id)
    expect propose(cy, id, [11]) fails _
    propose(cy, id, [12])
    expect latest_entries(cy, id, 2) == [
      "Bo agreed to the proposal, and to pay $575.",
      "Cy changed the proposal by claiming Fri 12 Mar. That cleared everyone's agreement to it.",
    ]
    expect bo.send(Server.proposals.agree(older)) fails e and e.code == "changed_elsewhere"
    expect bo.send(Server.proposals.turn_down(older)) fails e and e.code == "changed_elsewhere"
    expect prices(cy, id) == ["$1,150", "$442.31", "$442.31", "$265.38"]
    for builder in [copy ann, copy cy, copy bo] {
      expect confirm(ann, id) fails e and e.message.contains("until everyone")
      agree_to_proposal(builder, id)
    }

    confirm(ann, id)
    expect owing(cy, id) == ["−$36.86", "$265.38"]
  })
}

test "dropping out in time needs the builder who drops out to agree too" {
  play(() => {
    Street { id, ann, bo, cy } = bo_then_cy(:booked)
    wait_until(10)
    propose(cy, id, giving_up: [12])
    agree_to_proposal(bo, id)
    expect confirm(ann, id) fails e and e.message.contains("until everyone")
    agree_to_proposal(cy, id)
    confirm(ann, id)
    expect owing(cy, id) == ["$750"] and overview(cy, id).agreed == [overview(bo, id).my_id]
    cy.send(Server.leaving.leave(id))
  })
}

test "nobody can agree while someone would pay more than alone" {
  play(() => {
    people = bo_then_cy(:booked)
    Street { id, ann, bo, cy } = copy people
    wait_until(11)
    propose(cy, id, giving_up: [12])
    reason = "This proposal can't go ahead. Bo would pay $1,050, which is more than $750 alone."
    for builder in [copy bo, copy cy] {
      expect agree_to_proposal(builder, id) fails e and e.message == reason
    }

    expect confirm(ann, id) fails e and e.message == reason
    propose(ann, id, [12])
    expect prices(cy, id) == ["$1,150", "$431.25", "$718.75", "$0"]
    put_through(people, [ann, bo, cy])
  })
}

test "the organiser or anyone who has to agree can turn it down, and nobody else" {
  play(() => {
    Street { id, ann, bo, cy } = bo_then_cy(:booked)
    di = let_in(ann, id, "Di")
    for builder in [ann, copy bo, copy cy] {
      propose(cy, id, giving_up: [12])
      expect turn_down(di, id) fails e and e.kind is :forbidden
      turn_down(builder, id)
      expect overview(bo, id).proposal is none and overview(bo, id).lapsed_after is none
    }
  })
}

test "with no days left, the hire isn't booked and Bo is owed his money" {
  play(() => {
    people = bo_then_ann(:paid)
    Street { id, ann, bo, .. } = copy people
    wait_until(8)
    propose(bo, id, giving_up: [8, 9])
    turn_down(ann, id)
    expect overview(bo, id).balances[0].due == 47_917
    expect bo.send(Server.leaving.leave(id)) fails e and e.message.contains("is booked")
    propose(bo, id, giving_up: [8, 9])
    propose(ann, id, giving_up: [10, 11, 12])
    expect prices(bo, id) == ["$0", "$0", "$0", "$0"]
    put_through(people, [ann, copy bo])
    expect not overview(bo, id).is_booked and owing(bo, id) == ["−$479.17"]
  })
}

test "a hire whose first day has been put off can be reopened, and its agreement stands" {
  play(() => {
    people = bo_then_ann(:booked)
    Street { id, ann, bo, .. } = copy people
    wait_until(8)
    propose(bo, id, [13], giving_up: [8])
    put_through(people, [copy ann, copy bo])
    confirmed = overview(bo, id).quote
    ann.send(Server.agreement.reopen(id))
    expect overview(bo, id).has_everyone_agreed() and overview(bo, id).quote == confirmed
  })
}

test "if a confirmation races with a change and a refusal, only what all agreed to is booked" {
  play(() => {
    Street { id, ann, bo, cy } = bo_then_ann(:booked)
    propose(bo, id, [13])
    for builder in [copy ann, copy bo] { agree_to_proposal(builder, id) }
    seen = Seen.of(proposed(ann, id).terms())
    simulate(only: [], () => {
      worked = tasks.map_index(3, i => match i {
        0 => not (ann.send(Server.proposals.confirm(seen)) fails _)
        1 => not (bo.send(Server.proposals.turn_down(seen)) fails _)
        else => not (propose(cy, id, [20]) fails _)
      })

      expect worked[2] and not (worked[0] and worked[1])
      expect overview(ann, id).holders.size == if worked[0] { 6 } else { 5 }
      expect proposed(ann, id).holders.size == if worked[1] { 6 } else { 7 }
      expect proposed(ann, id).agreed.is_empty()
    })
  })
}

// ## Proposing and agreeing in one call

test "nothing is proposed if the day is refused, or someone would pay more than alone" {
  play(() => {
    Street { id, cy, .. } = bo_then_cy(:booked)
    wait_until(11)
    (before, since) = (overview(cy, id), checkpoint())
    expect propose_and_agree(cy, id, [10]) fails e
      and e.message == "Wed 10 Mar has already passed, so nothing was proposed."
    expect propose_and_agree(cy, id, giving_up: [12]) fails e
      and e.message.contains("Bo would pay $1,050, which is more than $750 alone.")
    wait(1m)
    expect overview(cy, id) == before and since.outgoing_calls("MAIL").is_empty()
  })
}

test "a proposal stays as it is if the change would end it, or leave the builder out of it" {
  play(() => {
    (Street { id, bo, cy, .. }, has_others) = (bo_then_ann(:booked), each(false, true))
    if has_others { propose(bo, id, [21]) }
    propose_and_agree(cy, id, [20])
    before = overview(cy, id)
    expect propose_and_agree(cy, id, giving_up: [20]) fails e
      and e.message.contains(if has_others { "You have no days" } else { "as they're booked" })
    expect overview(cy, id) == before
  })
}

test "nobody proposes and agrees from a page that has yesterday's price" {
  play(() => {
    Street { id, cy, .. } = bo_then_ann(:booked)
    wait_until(13, 23h + 59m)
    seen = terms_after(overview(cy, id), [march(14)], [])
    wait_until(14)
    expect cy.send(Server.proposals.change_and_agree(seen, [march(14)], [])) fails e
      and e.message.contains("Check the new price")
    expect overview(cy, id).proposal is none
  })
}

// ## Other ways that it ends

// Cy leaves, or Ann removes her.
fn lose_cy(people: Street) {
  shown = overview(people.cy, people.id)
  if each(true, false) {
    people.cy.send(Server.leaving.leave(people.id))
  } else {
    people.ann.send(Server.leaving.remove(Seen.of(shown.terms()), shown.my_id))
  }
}

test "someone who leaves or is removed loses their proposed days, and the rest stand" {
  play(() => {
    (people, has_others) = (bo_then_ann(:paid), each(false, true))
    Street { id, bo, cy, .. } = copy people
    wait_until(each(13, 14))
    propose(cy, id, [14])
    if has_others { propose(bo, id, [20]) }
    lose_cy(people)
    expect latest_entries(bo, id, 1)[0].contains("took Sun 14 Mar out of the proposal.")
    if has_others {
      expect prices(bo, id) == ["$1,600", "$746.67", "$853.33"]
      expect overview(bo, id).proposal?.last_day == march(20)
    } else {
      expect overview(bo, id).proposal is none and overview(bo, id).lapsed_after is none
    }
  })
}

test "a lapsed proposal holds up nothing, and doesn't come back when its first day's holder goes" {
  play(() => {
    people = bo_then_ann(:booked)
    Street { id, ann, bo, cy } = copy people
    propose(cy, id, [3])
    propose(bo, id, [20])
    wait_until(4)
    if each(true, false) { edit_details(ann, id, it => it.period.last = march(19)) }
    lose_cy(people)
    expect overview(bo, id).proposal is none and overview(bo, id).lapsed_after == march(3)
    ann.send(Server.agreement.reopen(id))
    expect overview(bo, id).lapsed_after is none
    expect latest_entries(bo, id, 1) == ["Ann reopened the hire."]
  })
}

test "the dates include every proposed day, and reopening ends the proposal but not the agreement" {
  play(() => {
    Street { id, ann, cy, .. } = bo_then_ann(:paid)
    wait_until(2)
    propose(cy, id, [20])
    expect edit_details(ann, id, it => it.period.last = march(19)) fails e
      and e.message == "Sat 20 Mar is proposed, so the dates have to include it."
    ann.send(Server.agreement.reopen(id))
    shown = overview(cy, id)
    expect shown.proposal is none and not shown.holders.has(march(20))
    expect shown.has_everyone_agreed() and shown.quote.total == 115_000
    expect latest_entries(cy, id, 1) == ["Ann reopened the hire, which ended the proposal."]
  })
}

test "moving west just after midnight doesn't bring back a passed day or a lapsed proposal" {
  play(() => {
    (Street { id, ann, cy, .. }, day) = (bo_then_ann(:booked), each(4, 14))
    propose(cy, id, [day])
    wait_until(day, 1h)
    expect edit_details(ann, id, it => it.region = :wa) fails e
      and e.message.contains("still yesterday")
    wait_until(day + 1, if day == 4 { 1h } else { 3h })
    edit_details(ann, id, it => it.region = :wa)
    expect overview(ann, id).proposal is none
  })
}
