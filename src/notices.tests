import calls { Seen }
import server/scenarios {
  Checkpoint, becomes_true, checkpoint, last_as_reply, set_peer, stored_rows, wait,
}
import ../share/details { ShortText }
import ./agreement
import ./days
import ./leaving
import ./main { play }
import ./samples {
  Street, agree_now, ann_then_bo, bo_then_ann, book_now, claim_days, edit_details, mail_to, march,
  once_mail_has_gone, overview,
}

with scenarios

fn mail_count(since: Checkpoint, name: Str) -> Int {
  since.outgoing_calls("MAIL {name}@example.com").size
}

fn latest_mail(since: Checkpoint, name: Str) -> Text {
  copy last_as_reply(since.outgoing_calls("MAIL {name}@example.com")).body
}

test "a builder whose agreement is cleared is mailed their new share, once" {
  play(() => {
    Street { id, ann, bo, cy } = ann_then_bo(:claimed)
    agree_now(bo, id)
    since = checkpoint()
    claim_days(cy, id, [22])
    wait(1m)
    expect latest_mail(since, "Bo").contains("Your share is now $600.")
    expect latest_mail(since, "Bo").contains("https://app.example/hires/{id}")
    agree_now(ann, id)
    claim_days(ann, id, [23])
    wait(1m)
    expect ["Ann", "Bo", "Cy"].map(name => mail_count(since, name)) == [0, 1, 0]
  })
}

test "the organiser hears when everyone has agreed, and those with days hear when it's booked" {
  play(() => {
    Street { id, ann, bo, .. } = ann_then_bo(:claimed)
    since = checkpoint()
    for builder in [copy ann, bo] { agree_now(builder, id) }
    wait(1m)
    expect latest_mail(since, "Ann").contains("book it with the supplier for $1,150.")
    book_now(ann, id)
    wait(1m)
    expect latest_mail(since, "Bo").contains("It's booked, and your share is $530.77.")
    expect ["Ann", "Bo", "Cy"].map(name => mail_count(since, name)) == [1, 1, 0]
  })
}

test "someone who has been removed is told only that, and isn't asked to agree again" {
  play(() => {
    Street { id, ann, bo, .. } = ann_then_bo(:claimed)
    agree_now(bo, id)
    (since, seen) = (checkpoint(), overview(bo, id))
    ann.send(Server.leaving.remove(Seen.of(seen.terms()), seen.my_id))
    wait(1m)
    expect mail_to(since, "Bo")
      == [["1.7 t digger, organised by Ann", "You were removed from this hire."]]
  })
}

test "a builder who keeps changing their mind doesn't flood the organiser with mail" {
  play(() => {
    Street { id, ann, bo, .. } = ann_then_bo(:claimed)
    agree_now(ann, id)
    since = checkpoint()
    for _ in 0..30 {
      agree_now(bo, id)
      wait(1s)
      bo.send(Server.agreement.take_back(id))
    }

    expect 1 <= mail_count(since, "Ann") <= 6

    // The mail that's waiting for Ann holds up nobody else's.
    agree_now(bo, id)
    wait(1s)
    book_now(ann, id)
    expect becomes_true(5s, () => mail_count(since, "Bo") == 1)
  })
}

// Ends a round of changes with a reason to mail someone. Returns who, and what they're to be told.
// Cy's day comes and goes, and the price with it.
fn cause(occasion: Occasion, people: Street) -> (Text, Text) {
  Street { id, ann, bo, cy } = people
  ann.send(Server.agreement.reopen(id))
  cy_has_day = overview(cy, id).holders.has(march(22))
  if cy_has_day { agree_now(cy, id) }
  for builder in [copy ann, copy bo] { agree_now(builder, id) }
  match occasion {
    :ready_to_book => {
      bo.send(Server.agreement.take_back(id))
      agree_now(bo, id)
      ("Ann", "with the supplier for {if cy_has_day { "$1,600" } else { "$1,150" }}.")
    }
    :booked => {
      book_now(ann, id)
      ("Bo", "It's booked, and your share is {if cy_has_day { "$600" } else { "$530.77" }}.")
    }
    :agree_again if cy_has_day => {
      cy.send(Server.days.change(id, [], [march(22)]))
      ("Bo", "Your share is now $530.77.")
    }
    :agree_again => {
      claim_days(cy, id, [22])
      ("Bo", "Your share is now $600.")
    }
  }
}

test "however often there's news, a builder gets a few mails, and then just the latest" {
  set_time_limit(2m)
  play(() => {
    (people, repeated) = (ann_then_bo(:claimed), each(Occasion.all))
    var since = checkpoint()
    for _ in 0..7 {
      _ = cause(repeated, people)
      wait(1s)
    }

    (name, news) = cause(each(Occasion.all), people)
    expect ["Ann", "Bo"].all(it => mail_count(since, it) <= 5)
    wait(11m, jumps: 20)
    expect mail_count(since, name) <= 6 and latest_mail(since, name).contains(news)
    since = checkpoint()
    wait(1h, jumps: 10)
    expect since.outgoing_calls("MAIL").is_empty()
  })
}

test "news that piled up while the relay was down is mailed once" {
  set_time_limit(2m)
  play(() => {
    (people, occasion) = (ann_then_bo(:claimed), each(Occasion.all))
    set_peer("smtp", :down)
    _ = cause(occasion, people)
    (name, news) = cause(occasion, people)
    wait(5m, jumps: 20)
    since = checkpoint()
    set_peer("smtp", :ok)
    wait(30m, jumps: 30)
    expect mail_count(since, name) == 1 and latest_mail(since, name).contains(news)
  })
}

test "news that comes while a mail is going is sent next, and the first isn't sent again" {
  play(() => {
    Street { id, ann, .. } = bo_then_ann(:booked)
    since = once_mail_has_gone()
    set_peer("smtp", :slow(5s))
    edit_details(ann, id, it => it.machine = "1 t digger")
    edit_details(ann, id, it => it.pay_to = "PayID 0400 000 000")
    wait(1s)
    edit_details(ann, id, it => it.machine = "2 t digger")
    wait(5m)
    expect mail_to(since, "Bo").map(lines => lines[1..lines.size - 1].join(" ")) == [
      `The machine is now "1 t digger".`,
      `How to pay has changed, so check the link before you pay. The machine is now "2 t digger".`,
    ]
    expect stored_rows("mailboxes").is_empty()
  })
}

test "news outlasts a relay that's down for days" {
  set_time_limit(2m)
  play(() => {
    Street { id, ann, .. } = bo_then_ann(:booked)
    wait(1m)
    set_peer("smtp", :down)
    ann.send(Server.agreement.reopen(id))
    wait(4 * 24h, jumps: 40)
    since = checkpoint()
    set_peer("smtp", :ok)
    wait(30m, jumps: 30)
    expect mail_count(since, "Bo") == 1 and latest_mail(since, "Bo").contains("reopened")
  })
}

test "a mail that the relay refuses for good is logged, and isn't kept" {
  play(() => {
    Street { id, ann, .. } = bo_then_ann(:booked)
    since = once_mail_has_gone()
    set_peer("smtp", :status(550))
    ann.send(Server.agreement.reopen(id))
    wait(1m)
    expect since.was_logged("the relay refused it") and stored_rows("mailboxes").is_empty()
  })
}

test "whatever is typed as the supplier, the mail goes" (supplier: ShortText) {
  play(() => {
    Street { id, ann, .. } = bo_then_ann(:booked)
    since = once_mail_has_gone()
    typed: ShortText = each(copy supplier, " ", "a\r.\r\n.\n\u{0}é")
    edit_details(ann, id, it => it.supplier = typed)
    wait(1m)
    expect mail_count(since, "Bo") == if typed == "Hill Hire" { 0 } else { 1 }
  })
}

test "a job that an earlier release queued is still sent, along with any later news" {
  notice = json.decode_saved<Notice>(`{"hire_id":"1","builder_id":"bo","occasion":"booked"}`)
  var db = state.with_booked_hire()
  (site_url, booked): (Href, Text) = (
    "https://app.example",
    "It's booked, and your share is $450. The link has your days, and how to pay.",
  )

  expect compose(db, site_url, notice).1?.text
    == "1.7 t digger\n\n{booked}\n\nhttps://app.example/hires/1\n"

  items: List<Item> = [Item { id: "a", news: each(News.new_machine, :next_step(:booked)) }]
  db.mailboxes.put(("1", "bo"), Mailbox { items })
  lines = (compose(db, site_url, notice).1?.text else "").lines()
  expect lines.count(line => line == booked) == 1
  expect lines.has(`The machine is now "1.7 t digger".`) == (items[0].news is :new_machine)
}
