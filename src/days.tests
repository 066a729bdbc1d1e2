// The server's side of claiming days and giving them up. The page's side is in taps/.
import tasks
import server/scenarios { TestClient, checkpoint, kill, start, wait }
import ../share/overview as views { Overview }
import ../share/quote { Holders }
import ./account { joined }
import ./history
import ./main { play }
import ./proposals
import ./samples {
  Calendar, Street, ann_then_bo, bo_then_ann, claim_days, edit_details, latest_entries, march,
  no_days_yet, overview, own_days, save_and_agree, terms_after, wait_until, who_agreed,
}

with scenarios

test "claimed days are priced for everyone, and last through a restart" {
  play(() => {
    Street { id, ann, bo, cy } = ann_then_bo(:claimed)
    kill()
    start([])
    quote = overview(cy, id).quote
    expect quote.total == 115_000
    expect [ann, bo, cy].map(it => quote.due_from(overview(it, id).my_id)) == [61_923, 53_077, 0]
  })
}

test "if one day is taken, none of the change is saved" {
  play(() => {
    Street { id, bo, .. } = ann_then_bo(:claimed)
    expect bo.send(Server.days.change(id, [march(11), march(10)], [march(14)])) fails e
      and e.message == "Wed 10 Mar is held by Ann, so your days weren't changed."
    expect own_days(bo, id) == [12, 14]
  })
}

test "a day that's given up is free again, and only its holder can give it up" {
  play(() => {
    Street { id, ann, bo, cy } = ann_then_bo(:claimed)
    giving_up = Server.days.change(id, [], [march(12)])
    expect ann.send(giving_up) fails e and e.message.contains("Fri 12 Mar is held by Bo")
    bo.send(giving_up)
    claim_days(cy, id, [12, 12])
    expect own_days(bo, id) == [14] and own_days(cy, id) == [12]
    expect claim_days(joined("Mal"), id, [20]) fails e and e.kind is :not_found
  })
}

test "today can be claimed until midnight where the hire is, and no day outside its dates can" {
  play(() => {
    Street { id, ann, .. } = no_days_yet()
    april = march(31).plus_days(1) else never
    expect ann.send(Server.days.change(id, [april], [])) fails e
      and e.message.contains("is outside")

    wait_until(1, 23h + 50m)
    claim_days(ann, id, [1])
    ann.send(Server.days.change(id, [], [march(1)]))
    wait_until(2, 5m)
    expect claim_days(ann, id, [1]) fails e and e.message.contains("Mon 1 Mar has already passed")
  })
}

test "of three builders who race for a day, exactly one gets it" {
  play(() => {
    Street { id, ann, bo, cy } = no_days_yet()
    builders = [copy ann, bo, cy]
    simulate(only: [], () => {
      replies = tasks.map_index(3, i => {
        builders[i].post_call(Server.days.change(id, [march(20 + i), march(9)], []))
      })

      expect replies.count(reply => reply.status() == 200) == 1
      winner = replies.find_where(reply => reply.status() == 200) else never
      expect own_days(builders[winner], id) == [9, 20 + winner]
      expect overview(ann, id).holders.size == 2
    })
  })
}

test "a claim is saved whole or not at all, even if the server crashes or its disk fails" {
  play(() => {
    Street { id, ann, .. } = no_days_yet()
    was_saved = simulate(() => { not (claim_days(ann, id, [8, 9]) fails _) })

    saved = own_days(ann, id)
    expect saved == [8, 9] or (saved.is_empty() and was_saved != true)
  })
}

// ## Saving and agreeing in one call

test "a builder who had agreed to the old price has then agreed to the new one, and nobody else has" {
  play(() => {
    Street { id, bo, .. } = bo_then_ann(:agreed)
    save_and_agree(bo, id, giving_up: [9])
    expect who_agreed(bo, id) == ["Bo"]
    expect latest_entries(bo, id, 2) == ["Bo gave up Tue 9 Mar.", "Bo agreed to pay $345."]
  })
}

type Mishap = day_taken | other_day_claimed | new_rates

test "if the day or the price has gone meanwhile, nothing is saved, recorded or mailed" {
  play(() => {
    Street { id, ann, bo, cy } = bo_then_ann(:agreed)
    seen = terms_after(overview(cy, id), [march(13)], [])
    mishap = each(Mishap.all)
    match mishap {
      :day_taken => save_and_agree(bo, id, [13])
      :other_day_claimed => save_and_agree(bo, id, [14])
      :new_rates => edit_details(ann, id, it => it.rates.delivery = 200)
    }

    wait(1m)
    (before, entries, since) = (overview(cy, id), latest_entries(cy, id, 2), checkpoint())
    reason = if mishap is :day_taken {
      "Sat 13 Mar is held by Bo, so your days weren't changed."
    } else {
      "The days or rates have just changed. Check the new price, and try again."
    }

    expect cy.send(Server.days.change_and_agree(seen, [march(13)], [])) fails e
      and e.message == reason
    wait(1m)
    expect overview(cy, id) == before and latest_entries(cy, id, 2) == entries
    expect since.outgoing_calls("MAIL").is_empty()
  })
}

test "the days aren't saved if they'd leave nothing to agree to, or the hire is booked" {
  play(() => {
    is_booked = each(false, true)
    Street { id, bo, .. } = bo_then_ann(if is_booked { :booked } else { :agreed })
    before = overview(bo, id)
    expect save_and_agree(bo, id, giving_up: [8, 9]) fails e
      and e.message.contains(if is_booked { "This hire is booked" } else { "You have no days" })
    expect overview(bo, id) == before
  })
}

fn latest_days(viewer: TestClient, id: Str) -> Holders {
  hire = overview(viewer, id)
  hire.proposal?.holders else hire.holders
}

// Claims a day and agrees, on whichever calendar is open on a page that shows this hire.
fn is_accepted(builder: TestClient, shown: Overview, day: Int) -> Bool {
  seen = terms_after(shown, [march(day)], [])
  if shown.is_booked {
    not (builder.send(Server.proposals.change_and_agree(seen, [march(day)], [])) fails _)
  } else {
    not (builder.send(Server.days.change_and_agree(seen, [march(day)], [])) fails _)
  }
}

test "of three builders who save and agree at once, only the one who saw the price is saved" {
  play(() => {
    Street { id, ann, bo, cy } = bo_then_ann(each(Calendar.all).stage)
    builders = [copy ann, bo, cy]
    shown = builders.map(builder => overview(builder, id))
    simulate(only: [], () => {
      worked = tasks.map_index(3, i => is_accepted(builders[i], shown[i], 20 + i))
      expect worked.count(it => it) == 1
      winner = worked.find(true) else never
      expect latest_days(ann, id).keys().filter(day => day.day >= 20) == [march(20 + winner)]
      expect who_agreed(ann, id) == [["Ann", "Bo", "Cy"][winner]]
    })
  })
}

test "both the days and the agreement are saved or neither is, even in a crash or a failed write" {
  play(() => {
    Street { id, cy, .. } = bo_then_ann(each(Calendar.all).stage)
    shown = overview(cy, id)
    was_saved = simulate(() => is_accepted(cy, shown, 13))
    has_day = latest_days(cy, id).has(march(13))
    expect who_agreed(cy, id).join(", ") == if has_day { "Cy" } else { "Bo, Ann" }
    expect has_day or was_saved != true
  })
}

test "with room for one more entry that day, the days aren't saved without the agreement" {
  set_time_limit(2m)
  play(() => {
    Street { id, cy, .. } = bo_then_ann(:agreed)
    for _ in 1..499 { cy.send(Server.history.post(id, "Hello")) }  // Joining was her first.
    expect save_and_agree(cy, id, [13]) fails e and e.message.contains("Try again tomorrow")
    expect not overview(cy, id).holders.has(march(13))
    claim_days(cy, id, [13])
  })
}
