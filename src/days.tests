import tasks
import server/scenarios { TestClient, kill, start, wait }
import ./account { joined }
import ./main { play }
import ./samples { Street, busy_street, claim_days, march, overview, street }

with scenarios

fn own_days(builder: TestClient, id: Str) -> List<Int> {
  hire = overview(builder, id)
  hire.days_of(hire.my_id).map(day => Int(day.day))
}

test "claimed days are priced for everyone, and last through a restart" {
  play(() => {
    Street { id, ann, bo, cy } = busy_street()
    kill()
    start([])
    quote = overview(cy, id).quote
    expect quote.total == 115_000
    expect [ann, bo, cy].map(it => quote.due_from(overview(it, id).my_id)) == [61_923, 53_077, 0]
  })
}

test "if one day is taken, none of the change is saved" {
  play(() => {
    Street { id, bo, .. } = busy_street()
    expect bo.send(Server.days.change(id, [march(11), march(10)], [march(14)])) fails e
      and e.message == "Wed 10 Mar is held by Ann, so your days weren't changed."
    expect own_days(bo, id) == [12, 14]
  })
}

test "a day that's given up is free again, and only its holder can give it up" {
  play(() => {
    Street { id, ann, bo, cy } = busy_street()
    giving_up = Server.days.change(id, [], [march(12)])
    expect ann.send(giving_up) fails e and e.message.contains("Fri 12 Mar is held by Bo")
    bo.send(giving_up)
    claim_days(cy, id, [12, 12])
    expect own_days(bo, id) == [14] and own_days(cy, id) == [12]
    expect claim_days(joined("Mal"), id, [20]) fails e and e.kind is :not_found
  })
}

test "today can be claimed until midnight where the hire is, and no day outside its dates can" {
  play(() => {
    Street { id, ann, .. } = street()
    april = march(31).plus_days(1) else never
    expect ann.send(Server.days.change(id, [april], [])) fails e
      and e.message.contains("is outside")

    // The scene starts at 8 pm in Sydney.
    wait(3h + 50m)
    claim_days(ann, id, [1])
    ann.send(Server.days.change(id, [], [march(1)]))
    wait(15m)
    expect claim_days(ann, id, [1]) fails e and e.message.contains("Mon 1 Mar has already passed")
  })
}

test "of three builders who race for a day, exactly one gets it" {
  play(() => {
    Street { id, ann, bo, cy } = street()
    builders = [copy ann, bo, cy]
    simulate(only: [], () => {
      replies = tasks.map_index(3, i => {
        builders[i].post_call(Server.days.change(id, [march(20 + i), march(9)], []))
      })

      expect replies.count(reply => reply.status() == 200) == 1
      winner = replies.find_where(reply => reply.status() == 200) else never
      expect own_days(builders[winner], id) == [9, 20 + winner]
      expect overview(ann, id).holders.size == 2
    })
  })
}

test "a claim is saved whole or not at all, even if the server crashes or its disk fails" {
  play(() => {
    Street { id, ann, .. } = street()
    was_saved = simulate(() => { not (claim_days(ann, id, [8, 9]) fails _) })

    saved = own_days(ann, id)
    expect saved == [8, 9] or (saved.is_empty() and was_saved != true)
  })
}
