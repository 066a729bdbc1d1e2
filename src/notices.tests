// Getting a mail sent, whatever it says: the limit on how often, the relay's failures, and crashes.
import calls { Edit }
import tasks
import server/scenarios { becomes_true, checkpoint, kill, set_peer, start, stored_rows, wait }
import ../share/details { ShortText }
import ./agreement
import ./crew
import ./main { play }
import ./samples {
  Street, agree_now, ann_then_bo, bo_then_ann, book_now, claim_days, edit_details, latest_mail,
  mail_count, mail_to, once_mail_has_gone,
}

with scenarios

test "a builder who keeps changing their mind doesn't flood the organiser with mail" {
  play(() => {
    Street { id, ann, bo, .. } = ann_then_bo(:claimed)
    agree_now(ann, id)
    since = checkpoint()
    for _ in 0..30 {
      agree_now(bo, id)
      wait(1s)
      bo.send(Server.agreement.take_back(id))
    }

    expect 1 <= mail_count(since, "Ann") <= 6

    // The mail that's waiting for Ann holds up nobody else's.
    agree_now(bo, id)
    wait(1s)
    book_now(ann, id)
    expect becomes_true(5s, () => mail_count(since, "Bo") == 1)
  })
}

test "news that comes while a mail is going is sent next, and the first isn't sent again" {
  play(() => {
    Street { id, ann, .. } = bo_then_ann(:booked)
    since = once_mail_has_gone()
    set_peer("smtp", :slow(5s))
    edit_details(ann, id, it => it.machine = "1 t digger")
    edit_details(ann, id, it => it.pay_to = "PayID 0400 000 000")
    wait(1s)
    edit_details(ann, id, it => it.machine = "2 t digger")
    wait(5m)
    expect mail_to(since, "Bo").map(lines => lines[1..lines.size - 1].join(" ")) == [
      `The machine is now "1 t digger".`,
      `How to pay has changed, so check the link before you pay. The machine is now "2 t digger".`,
    ]
    expect stored_rows("mailboxes").is_empty()
  })
}

test "news outlasts a relay that's down for days" {
  set_time_limit(2m)
  play(() => {
    Street { id, ann, .. } = bo_then_ann(:booked)
    wait(1m)
    set_peer("smtp", :down)
    ann.send(Server.agreement.reopen(id))
    wait(4 * 24h, jumps: 40)
    since = checkpoint()
    set_peer("smtp", :ok)
    wait(30m, jumps: 30)
    expect mail_count(since, "Bo") == 1 and latest_mail(since, "Bo").contains("reopened")
  })
}

test "a mail that the relay refuses for good is logged, and isn't kept" {
  play(() => {
    Street { id, ann, .. } = bo_then_ann(:booked)
    since = once_mail_has_gone()
    set_peer("smtp", :status(550))
    ann.send(Server.agreement.reopen(id))
    wait(1m)
    expect since.was_logged("the relay refused it") and stored_rows("mailboxes").is_empty()
  })
}

test "news from several people at once all arrives, even across a crash" {
  set_time_limit(2m)
  play(() => {
    Street { id, ann, bo, cy } = bo_then_ann(:agreed)
    claim_days(cy, id, [13])
    for builder in [copy ann, copy bo, copy cy] { agree_now(builder, id) }
    book_now(ann, id)
    wait(1h)
    (since, crashes) = (checkpoint(), each(false, true))
    simulate(only: [], () => {
      _ = tasks.map_index(3, i => match i {
        0 => edit_details(ann, id, it => it.machine = "1 t digger")
        1 => _ = bo.send(Server.crew.set_site(id, Edit.of("Lot 2", "Lot 9")))
        else => _ = cy.send(Server.crew.set_site(id, Edit.of("Lot 3", "Lot 8")))
      })

      if crashes {
        kill()
        start([])
      }

      wait(1m)
      for (name, news) in [("Ann", "Lot 9"), ("Ann", "Lot 8"), ("Bo", "is now"), ("Cy", "is now")] {
        times = mail_to(since, name).count(mail => mail.any(line => line.contains(news)))

        // A crash just after the relay has taken a mail can repeat it.
        expect times == 1 or (crashes and times == 2)
      }
    })
  })
}

test "whatever is typed as the supplier, the mail goes" (supplier: ShortText) {
  play(() => {
    Street { id, ann, .. } = bo_then_ann(:booked)
    since = once_mail_has_gone()
    typed: ShortText = each(copy supplier, " ", "a\r.\r\n.\n\u{0}é")
    edit_details(ann, id, it => it.supplier = typed)
    wait(1m)
    expect mail_count(since, "Bo") == if typed == "Hill Hire" { 0 } else { 1 }
  })
}

test "a job that an earlier release queued is still sent, along with any later news" {
  notice = json.decode_saved<Notice>(`{"hire_id":"1","builder_id":"bo","occasion":"booked"}`)
  var db = state.with_booked_hire()
  (site_url, booked): (Href, Text) = (
    "https://app.example",
    "It's booked, and your share is $450. The link has your days, and how to pay.",
  )

  expect compose(db, site_url, notice).1?.text
    == "1.7 t digger\n\n{booked}\n\nhttps://app.example/hires/1\n"

  items: List<Item> = [Item { id: "a", news: each(News.new_machine, :next_step(:booked)) }]
  db.mailboxes.put(("1", "bo"), Mailbox { items })
  lines = (compose(db, site_url, notice).1?.text else "").lines()
  expect lines.count(line => line == booked) == 1
  expect lines.has(`The machine is now "1.7 t digger".`) == (items[0].news is :new_machine)
}
