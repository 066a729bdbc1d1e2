// What a builder is mailed when their booking changes or goes.
import calls { Edit, Seen }
import tasks
import server/scenarios { Checkpoint, checkpoint, kill, set_peer, start, wait }
import ./agreement
import ./crew
import ./days
import ./history
import ./leaving
import ./main { play }
import ./samples {
  Street, agree_now, agree_to_proposal, bo_then_ann, bo_then_cy, book_now, claim_days, confirm,
  edit_details, mail_to, march, news_to, once_mail_has_gone, overview, propose, record_payment,
  turn_down, undo_payment, wait_until,
}

with scenarios

// A booked hire, about which Bo has just had his five mails.
fn at_the_mail_limit() -> (Street, Checkpoint) {
  people = bo_then_ann(:booked)
  since = once_mail_has_gone()
  while mail_to(since, "Bo").size < 4 {
    people.ann.send(Server.agreement.reopen(people.id))
    wait(1s)
    book_now(people.ann, people.id)
    wait(1s)
  }

  (people, checkpoint())
}

const reopened = "It's been reopened, so it's no longer booked, and the days and shares may change."

test "a builder who holds a day is mailed when the hire is reopened, and when it's deleted" {
  play(() => {
    Street { id, ann, .. } = bo_then_ann(:booked)
    since = once_mail_has_gone()
    ann.send(Server.agreement.reopen(id))
    wait(1m)
    ann.send(Server.leaving.delete(Seen.of(overview(ann, id).terms())))
    wait(1h)
    expect mail_to(since, "Bo") == [
      ["1.7 t digger", reopened, "https://app.example/hires/{id}"],
      ["1.7 t digger, organised by Ann", "It's been deleted, and your days with it."],
    ]
    expect since.outgoing_calls("MAIL").size == 2
  })
}

test "a new machine and supplier come in one mail and clear nothing, and notes aren't mailed" {
  play(() => {
    Street { id, ann, .. } = bo_then_ann(:booked)
    since = once_mail_has_gone()
    edit_details(ann, id, it => {
      it.machine = "1 t digger"
      it.supplier = "Vale Hire"
    })

    wait(1m)
    expect overview(ann, id).is_booked and overview(ann, id).agreed.size == 2
    edit_details(ann, id, it => it.notes = "Bring fuel")
    wait(1h)
    expect mail_to(since, "Bo") == [
      [
        "1 t digger",
        `The machine is now "1 t digger".`,
        `The supplier is now "Vale Hire".`,
        "https://app.example/hires/{id}",
      ],
    ]
    expect since.outgoing_calls("MAIL").size == 1
  })
}

test "news that had to wait comes together, less what's no longer true" {
  play(() => {
    (Street { id, ann, .. }, since) = at_the_mail_limit()
    edit_details(ann, id, it => it.pay_to = "PayID 0400 000 000")
    edit_details(ann, id, it => it.machine = "1 t digger")
    edit_details(ann, id, it => it.machine = "2 t digger")
    ann.send(Server.agreement.reopen(id))
    wait(30s)
    book_now(ann, id)
    wait(8m)
    expect mail_to(since, "Bo").is_empty()
    wait(2m)
    expect mail_to(since, "Bo") == [
      [
        "2 t digger",
        "How to pay has changed, so check the link before you pay.",
        `The machine is now "2 t digger".`,
        "It's booked, and your share is $479.17. The link has your days, and how to pay.",
        "https://app.example/hires/{id}",
      ],
    ]
    wait(1h)
    expect since.outgoing_calls("MAIL").size == 1
  })
}

test "an undone record and a removal outlast a restart, and nothing later is told" {
  play(() => {
    (Street { id, ann, bo, .. }, since) = at_the_mail_limit()
    record_payment(ann, id)
    undo_payment(ann, id)
    ann.send(Server.agreement.reopen(id))
    ann.send(Server.leaving.remove(Seen.of(overview(ann, id).terms()), overview(bo, id).my_id))
    edit_details(ann, id, it => it.machine = "2 t digger")
    kill()
    start([])
    wait(1h)
    expect mail_to(since, "Bo") == [
      [
        "1.7 t digger, organised by Ann",
        "The record of your payment of $479.17 was undone.",
        "You were removed from this hire.",
      ],
    ]
    expect ann.send(Server.history.list(id, none)).entries
      .any(entry => entry.text == "undid the record of a payment of $479.17 from Bo.")
  })
}

test "an undone refund is called a refund, in the mail and in the history" {
  play(() => {
    Street { id, ann, bo, .. } = bo_then_ann(:booked)
    since = once_mail_has_gone()
    record_payment(ann, id)
    ann.send(Server.agreement.reopen(id))
    wait(1m)
    bo.send(Server.days.change(id, [], [march(8), march(9)]))
    record_payment(ann, id)
    undo_payment(ann, id)
    wait(1m)
    expect mail_to(since, "Bo").map(mail => mail[1])
      == [reopened, "The record of your refund of $479.17 was undone."]
    expect ann.send(Server.history.list(id, none)).entries[0].text
      == "undid the record of a refund of $479.17 to Bo."
  })
}

test "someone with no days is told that they're removed, unless they had already left" {
  play(() => {
    has_left = each(true, false)
    Street { id, ann, cy, .. } = bo_then_ann(:booked)
    since = once_mail_has_gone()
    shown = overview(cy, id)
    if has_left { cy.send(Server.leaving.leave(id)) }
    ann.send(Server.leaving.remove(Seen.of(shown.terms()), shown.my_id))
    wait(1h)
    expect mail_to(since, "Cy").size == if has_left { 0 } else { 1 }
  })
}

test "news from several people at once all arrives, even across a crash" {
  set_time_limit(2m)
  play(() => {
    Street { id, ann, bo, cy } = bo_then_ann(:agreed)
    claim_days(cy, id, [13])
    for builder in [copy ann, copy bo, copy cy] { agree_now(builder, id) }
    book_now(ann, id)
    wait(1h)
    (since, crashes) = (checkpoint(), each(false, true))
    simulate(only: [], () => {
      _ = tasks.map_index(3, i => match i {
        0 => edit_details(ann, id, it => it.machine = "1 t digger")
        1 => _ = bo.send(Server.crew.set_site(id, Edit.of("Lot 2", "Lot 9")))
        else => _ = cy.send(Server.crew.set_site(id, Edit.of("Lot 3", "Lot 8")))
      })

      if crashes {
        kill()
        start([])
      }

      wait(1m)
      for (name, news) in [("Ann", "Lot 9"), ("Ann", "Lot 8"), ("Bo", "is now"), ("Cy", "is now")] {
        times = mail_to(since, name).count(mail => mail.any(line => line.contains(news)))

        // A crash just after the relay has taken a mail can repeat it.
        expect times == 1 or (crashes and times == 2)
      }
    })
  })
}

// ## Proposals

test "those who have to agree hear of a proposal, and the organiser hears when they all have" {
  play(() => {
    Street { id, ann, bo, .. } = bo_then_ann(:booked)
    since = once_mail_has_gone()
    wait_until(9)
    propose(bo, id, [13], giving_up: [9])
    for builder in [copy ann, bo] {
      wait(1m)
      agree_to_proposal(builder, id)
    }

    wait(1m)
    confirm(ann, id)
    wait(1h)
    expect news_to(since, "Ann") == [
      "A change to the booking has been proposed. Your share is $670.83, and would be $619.23. It needs your agreement, and the last day to confirm it is Tue 9 Mar.",
      "Everyone has agreed to the proposal, which comes to $1,150. Check with the supplier, and confirm it by Tue 9 Mar.",
    ]
    expect news_to(since, "Bo") == ["A proposal was confirmed, and your share is now $530.77."]
    expect news_to(since, "Cy").is_empty()
  })
}

test "a builder is mailed when their proposal is turned down" {
  play(() => {
    Street { id, ann, bo, .. } = bo_then_ann(:booked)
    since = once_mail_has_gone()
    wait_until(8)
    propose(bo, id, giving_up: [8, 9])
    turn_down(ann, id)
    wait(1h)
    expect news_to(since, "Bo")
      == ["A proposal was turned down, so the booking stands. Your share is still $479.17."]
  })
}

const days_have_gone =
  "That ended the proposal, so any proposed days have gone and have to be claimed again."

test "a reopening is mailed to someone who only had proposed days, unless those had lapsed" {
  play(() => {
    (Street { id, ann, cy, .. }, has_lapsed) = (bo_then_ann(:booked), each(false, true))
    wait_until(2)
    propose(cy, id, [if has_lapsed { 2 } else { 20 }])
    wait_until(if has_lapsed { 3 } else { 2 }, 9h)
    since = checkpoint()
    ann.send(Server.agreement.reopen(id))
    wait(1h)
    told: Text = if has_lapsed { reopened } else { "{reopened} {days_have_gone}" }
    expect news_to(since, "Bo") == [told] and news_to(since, "Ann").is_empty()
    expect news_to(since, "Cy") == if has_lapsed { [] } else { [told] }
  })
}

test "news that proposed days have gone outlasts a restart, but not a new booking" {
  play(() => {
    (Street { id, ann, cy, .. }, is_booked_again) = (bo_then_ann(:booked), each(false, true))
    propose(cy, id, [20])
    since = once_mail_has_gone()
    set_peer("smtp", :down)
    ann.send(Server.agreement.reopen(id))
    if is_booked_again { book_now(ann, id) }
    kill()
    start([])
    set_peer("smtp", :ok)
    wait(1h)
    expect news_to(since, "Cy")
      == if is_booked_again { [] } else { ["{reopened} {days_have_gone}"] }
  })
}

test "of two reopenings that had to wait, each builder hears of the latest that was for them" {
  play(() => {
    Street { id, ann, cy, .. } = bo_then_ann(:booked)
    since = once_mail_has_gone()
    set_peer("smtp", :down)
    propose(cy, id, [20])
    ann.send(Server.agreement.reopen(id))
    book_now(ann, id)
    ann.send(Server.agreement.reopen(id))
    set_peer("smtp", :ok)
    wait(1h)
    link = "https://app.example/hires/{id}"
    expect mail_to(since, "Bo") == [["1.7 t digger", reopened, link]]
    expect mail_to(since, "Cy") == [["1.7 t digger", "{reopened} {days_have_gone}", link]]
    expect mail_to(since, "Ann").is_empty()
  })
}

test "the mail says if a proposal can't be agreed, and isn't sent once it has lapsed" {
  play(() => {
    (Street { id, cy, .. }, is_late) = (bo_then_cy(:booked), each(false, true))
    wait_until(11, 23h + 58m)
    since = checkpoint()
    if is_late { set_peer("smtp", :down) }
    propose(cy, id, giving_up: [12])
    wait(3m)
    set_peer("smtp", :ok)
    wait(1h)
    told = "A change to the booking has been proposed. Your share is $718.75, and would be $1,050. It can't be agreed as it is, since someone would pay more than they would have alone."
    expect news_to(since, "Bo") == if is_late { [] } else { [told] }
    expect news_to(since, "Ann").is_empty()
  })
}
