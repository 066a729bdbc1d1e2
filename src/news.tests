// What becomes of news that has to wait: what goes out together, and what's replaced or dropped.
import calls { Seen }
import server/scenarios { Checkpoint, checkpoint, kill, set_peer, start, wait }
import ./agreement
import ./days
import ./history
import ./leaving
import ./letters { days_have_gone, reopened }
import ./main { play }
import ./samples {
  Street, agree_now, ann_then_bo, bo_then_ann, bo_then_cy, book_now, claim_days, edit_details,
  latest_mail, mail_count, mail_to, march, news_to, once_mail_has_gone, overview, propose,
  record_payment, undo_payment, wait_until,
}

with scenarios

// A booked hire, about which Bo has just had his five mails.
fn at_the_mail_limit() -> (Street, Checkpoint) {
  people = bo_then_ann(:booked)
  since = once_mail_has_gone()
  while mail_to(since, "Bo").size < 4 {
    people.ann.send(Server.agreement.reopen(people.id))
    wait(1s)
    book_now(people.ann, people.id)
    wait(1s)
  }

  (people, checkpoint())
}

test "news that had to wait comes together, less what's no longer true" {
  play(() => {
    (Street { id, ann, .. }, since) = at_the_mail_limit()
    edit_details(ann, id, it => it.pay_to = "PayID 0400 000 000")
    edit_details(ann, id, it => it.machine = "1 t digger")
    edit_details(ann, id, it => it.machine = "2 t digger")
    ann.send(Server.agreement.reopen(id))
    wait(30s)
    book_now(ann, id)
    wait(8m)
    expect mail_to(since, "Bo").is_empty()
    wait(2m)
    expect mail_to(since, "Bo") == [
      [
        "2 t digger",
        "How to pay has changed, so check the link before you pay.",
        `The machine is now "2 t digger".`,
        "It's booked, and your share is $479.17. The link has your days, and how to pay.",
        "https://app.example/hires/{id}",
      ],
    ]
    wait(1h)
    expect since.outgoing_calls("MAIL").size == 1
  })
}

test "an undone record and a removal outlast a restart, and nothing later is told" {
  play(() => {
    (Street { id, ann, bo, .. }, since) = at_the_mail_limit()
    record_payment(ann, id)
    undo_payment(ann, id)
    ann.send(Server.agreement.reopen(id))
    ann.send(Server.leaving.remove(Seen.of(overview(ann, id).terms()), overview(bo, id).my_id))
    edit_details(ann, id, it => it.machine = "2 t digger")
    kill()
    start([])
    wait(1h)
    expect mail_to(since, "Bo") == [
      [
        "1.7 t digger, organised by Ann",
        "The record of your payment of $479.17 was undone.",
        "You were removed from this hire.",
      ],
    ]
    expect ann.send(Server.history.list(id, none)).entries
      .any(entry => entry.text == "undid the record of a payment of $479.17 from Bo.")
  })
}

// Ends a round of changes with a reason to mail someone. Returns who, and what they're to be told.
// Cy's day comes and goes, and the price with it.
fn cause(occasion: Occasion, people: Street) -> (Text, Text) {
  Street { id, ann, bo, cy } = people
  ann.send(Server.agreement.reopen(id))
  cy_has_day = overview(cy, id).holders.has(march(22))
  if cy_has_day { agree_now(cy, id) }
  for builder in [copy ann, copy bo] { agree_now(builder, id) }
  match occasion {
    :ready_to_book => {
      bo.send(Server.agreement.take_back(id))
      agree_now(bo, id)
      ("Ann", "with the supplier for {if cy_has_day { "$1,600" } else { "$1,150" }}.")
    }
    :booked => {
      book_now(ann, id)
      ("Bo", "It's booked, and your share is {if cy_has_day { "$600" } else { "$530.77" }}.")
    }
    :agree_again if cy_has_day => {
      cy.send(Server.days.change(id, [], [march(22)]))
      ("Bo", "Your share is now $530.77.")
    }
    :agree_again => {
      claim_days(cy, id, [22])
      ("Bo", "Your share is now $600.")
    }
  }
}

test "however often there's news, a builder gets a few mails, and then just the latest" {
  set_time_limit(2m)
  play(() => {
    (people, repeated) = (ann_then_bo(:claimed), each(Occasion.all))
    var since = checkpoint()
    for _ in 0..7 {
      _ = cause(repeated, people)
      wait(1s)
    }

    (name, news) = cause(each(Occasion.all), people)
    expect ["Ann", "Bo"].all(it => mail_count(since, it) <= 5)
    wait(11m, jumps: 20)
    expect mail_count(since, name) <= 6 and latest_mail(since, name).contains(news)
    since = checkpoint()
    wait(1h, jumps: 10)
    expect since.outgoing_calls("MAIL").is_empty()
  })
}

test "news that piled up while the relay was down is mailed once" {
  set_time_limit(2m)
  play(() => {
    (people, occasion) = (ann_then_bo(:claimed), each(Occasion.all))
    set_peer("smtp", :down)
    _ = cause(occasion, people)
    (name, news) = cause(occasion, people)
    wait(5m, jumps: 20)
    since = checkpoint()
    set_peer("smtp", :ok)
    wait(30m, jumps: 30)
    expect mail_count(since, name) == 1 and latest_mail(since, name).contains(news)
  })
}

// ## Proposals

test "news that proposed days have gone outlasts a restart, but not a new booking" {
  play(() => {
    (Street { id, ann, cy, .. }, is_booked_again) = (bo_then_ann(:booked), each(false, true))
    propose(cy, id, [20])
    since = once_mail_has_gone()
    set_peer("smtp", :down)
    ann.send(Server.agreement.reopen(id))
    if is_booked_again { book_now(ann, id) }
    kill()
    start([])
    set_peer("smtp", :ok)
    wait(1h)
    expect news_to(since, "Cy")
      == if is_booked_again { [] } else { ["{reopened} {days_have_gone}"] }
  })
}

test "of two reopenings that had to wait, each builder hears of the latest that was for them" {
  play(() => {
    Street { id, ann, cy, .. } = bo_then_ann(:booked)
    since = once_mail_has_gone()
    set_peer("smtp", :down)
    propose(cy, id, [20])
    ann.send(Server.agreement.reopen(id))
    book_now(ann, id)
    ann.send(Server.agreement.reopen(id))
    set_peer("smtp", :ok)
    wait(1h)
    link = "https://app.example/hires/{id}"
    expect mail_to(since, "Bo") == [["1.7 t digger", reopened, link]]
    expect mail_to(since, "Cy") == [["1.7 t digger", "{reopened} {days_have_gone}", link]]
    expect mail_to(since, "Ann").is_empty()
  })
}

test "the mail says if a proposal can't be agreed, and isn't sent once it has lapsed" {
  play(() => {
    (Street { id, cy, .. }, is_late) = (bo_then_cy(:booked), each(false, true))
    wait_until(11, 23h + 58m)
    since = checkpoint()
    if is_late { set_peer("smtp", :down) }
    propose(cy, id, giving_up: [12])
    wait(3m)
    set_peer("smtp", :ok)
    wait(1h)
    told = "A change to the booking has been proposed. Your share is $718.75, and would be $1,050. It can't be agreed as it is, since someone would pay more than they would have alone."
    expect news_to(since, "Bo") == if is_late { [] } else { [told] }
    expect news_to(since, "Ann").is_empty()
  })
}
