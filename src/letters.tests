// Who is mailed about each change, and in what words, when nothing holds the mail up.
import calls { Seen }
import server/scenarios { checkpoint, wait }
import ./agreement
import ./days
import ./history
import ./leaving
import ./main { play }
import ./samples {
  Street, agree_now, agree_to_proposal, ann_then_bo, bo_then_ann, book_now, claim_days, confirm,
  edit_details, latest_mail, mail_count, mail_to, march, news_to, once_mail_has_gone, overview,
  propose, record_payment, turn_down, undo_payment, wait_until,
}

with scenarios

pub const reopened =
  "It's been reopened, so it's no longer booked, and the days and shares may change."

pub const days_have_gone =
  "That ended the proposal, so any proposed days have gone and have to be claimed again."

test "a builder whose agreement is cleared is mailed their new share, once" {
  play(() => {
    Street { id, ann, bo, cy } = ann_then_bo(:claimed)
    agree_now(bo, id)
    since = checkpoint()
    claim_days(cy, id, [22])
    wait(1m)
    expect latest_mail(since, "Bo").contains("Your share is now $600.")
    expect latest_mail(since, "Bo").contains("https://app.example/hires/{id}")
    agree_now(ann, id)
    claim_days(ann, id, [23])
    wait(1m)
    expect ["Ann", "Bo", "Cy"].map(name => mail_count(since, name)) == [0, 1, 0]
  })
}

test "the organiser hears when everyone has agreed, and those with days hear when it's booked" {
  play(() => {
    Street { id, ann, bo, .. } = ann_then_bo(:claimed)
    since = checkpoint()
    for builder in [copy ann, bo] { agree_now(builder, id) }
    wait(1m)
    expect latest_mail(since, "Ann").contains("book it with the supplier for $1,150.")
    book_now(ann, id)
    wait(1m)
    expect latest_mail(since, "Bo").contains("It's booked, and your share is $530.77.")
    expect ["Ann", "Bo", "Cy"].map(name => mail_count(since, name)) == [1, 1, 0]
  })
}

test "a builder who holds a day is mailed when the hire is reopened, and when it's deleted" {
  play(() => {
    Street { id, ann, .. } = bo_then_ann(:booked)
    since = once_mail_has_gone()
    ann.send(Server.agreement.reopen(id))
    wait(1m)
    ann.send(Server.leaving.delete(Seen.of(overview(ann, id).terms())))
    wait(1h)
    expect mail_to(since, "Bo") == [
      ["1.7 t digger", reopened, "https://app.example/hires/{id}"],
      ["1.7 t digger, organised by Ann", "It's been deleted, and your days with it."],
    ]
    expect since.outgoing_calls("MAIL").size == 2
  })
}

test "a new machine and supplier come in one mail and clear nothing, and notes aren't mailed" {
  play(() => {
    Street { id, ann, .. } = bo_then_ann(:booked)
    since = once_mail_has_gone()
    edit_details(ann, id, it => {
      it.machine = "1 t digger"
      it.supplier = "Vale Hire"
    })

    wait(1m)
    expect overview(ann, id).is_booked and overview(ann, id).agreed.size == 2
    edit_details(ann, id, it => it.notes = "Bring fuel")
    wait(1h)
    expect mail_to(since, "Bo") == [
      [
        "1 t digger",
        `The machine is now "1 t digger".`,
        `The supplier is now "Vale Hire".`,
        "https://app.example/hires/{id}",
      ],
    ]
    expect since.outgoing_calls("MAIL").size == 1
  })
}

test "an undone refund is called a refund, in the mail and in the history" {
  play(() => {
    Street { id, ann, bo, .. } = bo_then_ann(:booked)
    since = once_mail_has_gone()
    record_payment(ann, id)
    ann.send(Server.agreement.reopen(id))
    wait(1m)
    bo.send(Server.days.change(id, [], [march(8), march(9)]))
    record_payment(ann, id)
    undo_payment(ann, id)
    wait(1m)
    expect mail_to(since, "Bo").map(mail => mail[1])
      == [reopened, "The record of your refund of $479.17 was undone."]
    expect ann.send(Server.history.list(id, none)).entries[0].text
      == "undid the record of a refund of $479.17 to Bo."
  })
}

test "someone who has been removed is told only that, and isn't asked to agree again" {
  play(() => {
    Street { id, ann, bo, .. } = ann_then_bo(:claimed)
    agree_now(bo, id)
    (since, seen) = (checkpoint(), overview(bo, id))
    ann.send(Server.leaving.remove(Seen.of(seen.terms()), seen.my_id))
    wait(1m)
    expect mail_to(since, "Bo")
      == [["1.7 t digger, organised by Ann", "You were removed from this hire."]]
  })
}

test "someone with no days is told that they're removed, unless they had already left" {
  play(() => {
    has_left = each(true, false)
    Street { id, ann, cy, .. } = bo_then_ann(:booked)
    since = once_mail_has_gone()
    shown = overview(cy, id)
    if has_left { cy.send(Server.leaving.leave(id)) }
    ann.send(Server.leaving.remove(Seen.of(shown.terms()), shown.my_id))
    wait(1h)
    expect mail_to(since, "Cy").size == if has_left { 0 } else { 1 }
  })
}

// ## Proposals

test "those who have to agree hear of a proposal, and the organiser hears when they all have" {
  play(() => {
    Street { id, ann, bo, .. } = bo_then_ann(:booked)
    since = once_mail_has_gone()
    wait_until(9)
    propose(bo, id, [13], giving_up: [9])
    for builder in [copy ann, bo] {
      wait(1m)
      agree_to_proposal(builder, id)
    }

    wait(1m)
    confirm(ann, id)
    wait(1h)
    expect news_to(since, "Ann") == [
      "A change to the booking has been proposed. Your share is $670.83, and would be $619.23. It needs your agreement, and the last day to confirm it is Tue 9 Mar.",
      "Everyone has agreed to the proposal, which comes to $1,150. Check with the supplier, and confirm it by Tue 9 Mar.",
    ]
    expect news_to(since, "Bo") == ["A proposal was confirmed, and your share is now $530.77."]
    expect news_to(since, "Cy").is_empty()
  })
}

test "a builder is mailed when their proposal is turned down" {
  play(() => {
    Street { id, ann, bo, .. } = bo_then_ann(:booked)
    since = once_mail_has_gone()
    wait_until(8)
    propose(bo, id, giving_up: [8, 9])
    turn_down(ann, id)
    wait(1h)
    expect news_to(since, "Bo")
      == ["A proposal was turned down, so the booking stands. Your share is still $479.17."]
  })
}

test "a reopening is mailed to someone who only had proposed days, unless those had lapsed" {
  play(() => {
    (Street { id, ann, cy, .. }, has_lapsed) = (bo_then_ann(:booked), each(false, true))
    wait_until(2)
    propose(cy, id, [if has_lapsed { 2 } else { 20 }])
    wait_until(if has_lapsed { 3 } else { 2 }, 9h)
    since = checkpoint()
    ann.send(Server.agreement.reopen(id))
    wait(1h)
    told: Text = if has_lapsed { reopened } else { "{reopened} {days_have_gone}" }
    expect news_to(since, "Bo") == [told] and news_to(since, "Ann").is_empty()
    expect news_to(since, "Cy") == if has_lapsed { [] } else { [told] }
  })
}
