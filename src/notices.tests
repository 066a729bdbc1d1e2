import calls { Seen }
import server/scenarios { Checkpoint, checkpoint, last_as_reply, wait }
import ./agreement
import ./leaving
import ./main { play }
import ./samples { Street, agree_now, book_now, busy_street, claim_days, overview }

with scenarios

fn mail_count(since: Checkpoint, name: Str) -> Int {
  since.outgoing_calls("MAIL {name}@example.com").size
}

fn latest_mail(since: Checkpoint, name: Str) -> Text {
  copy last_as_reply(since.outgoing_calls("MAIL {name}@example.com")).body
}

test "a builder whose agreement is cleared is mailed their new share, once" {
  play(() => {
    Street { id, ann, bo, cy } = busy_street()
    agree_now(bo, id)
    since = checkpoint()
    claim_days(cy, id, [22])
    wait(1m)
    expect latest_mail(since, "Bo").contains("Your share is now $600.")
    expect latest_mail(since, "Bo").contains("https://app.example/hires/{id}")
    agree_now(ann, id)
    claim_days(ann, id, [23])
    wait(1m)
    expect ["Ann", "Bo", "Cy"].map(name => mail_count(since, name)) == [0, 1, 0]
  })
}

test "the organiser hears when everyone has agreed, and those with days hear when it's booked" {
  play(() => {
    Street { id, ann, bo, .. } = busy_street()
    since = checkpoint()
    for builder in [copy ann, bo] { agree_now(builder, id) }
    wait(1m)
    expect latest_mail(since, "Ann").contains("book it with the supplier for $1,150.")
    book_now(ann, id)
    wait(1m)
    expect latest_mail(since, "Bo").contains("It's booked, and your share is $530.77.")
    expect ["Ann", "Bo", "Cy"].map(name => mail_count(since, name)) == [1, 1, 0]
  })
}

test "someone who has been removed is mailed nothing" {
  play(() => {
    Street { id, ann, bo, .. } = busy_street()
    agree_now(bo, id)
    (since, seen) = (checkpoint(), overview(bo, id))
    ann.send(Server.leaving.remove(Seen.of(seen.terms()), seen.my_id))
    wait(1m)
    expect mail_count(since, "Bo") == 0
  })
}

test "a builder who keeps changing their mind doesn't flood the organiser with mail" {
  play(() => {
    Street { id, ann, bo, .. } = busy_street()
    agree_now(ann, id)
    since = checkpoint()
    for _ in 0..30 {
      agree_now(bo, id)
      wait(1s)
      bo.send(Server.agreement.take_back(id))
    }

    expect 1 <= mail_count(since, "Ann") <= 6
  })
}
