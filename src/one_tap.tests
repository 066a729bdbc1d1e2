// Saving days and agreeing to their price in one call.
import tasks
import server/scenarios { TestClient, checkpoint, wait }
import ../share/overview as views { Overview }
import ../share/quote { Holders }
import ./days
import ./history
import ./main { play }
import ./proposals
import ./samples {
  Calendar, Street, bo_then_ann, bo_then_cy, claim_days, edit_details, latest_entries, march,
  overview, propose, propose_and_agree, save_and_agree, terms_after, wait_until, who_agreed,
}

with scenarios

test "a builder who had agreed to the old price has then agreed to the new one, and nobody else has" {
  play(() => {
    Street { id, bo, .. } = bo_then_ann(:agreed)
    save_and_agree(bo, id, giving_up: [9])
    expect who_agreed(bo, id) == ["Bo"]
    expect latest_entries(bo, id, 2) == ["Bo gave up Tue 9 Mar.", "Bo agreed to pay $345."]
  })
}

type Mishap = day_taken | other_day_claimed | new_rates

test "if the day or the price has gone meanwhile, nothing is saved, recorded or mailed" {
  play(() => {
    Street { id, ann, bo, cy } = bo_then_ann(:agreed)
    seen = terms_after(overview(cy, id), [march(13)], [])
    mishap = each(Mishap.all)
    match mishap {
      :day_taken => save_and_agree(bo, id, [13])
      :other_day_claimed => save_and_agree(bo, id, [14])
      :new_rates => edit_details(ann, id, it => it.rates.delivery = 200)
    }

    wait(1m)
    (before, entries, since) = (overview(cy, id), latest_entries(cy, id, 2), checkpoint())
    reason = if mishap is :day_taken {
      "Sat 13 Mar is held by Bo, so your days weren't changed."
    } else {
      "The days or rates have just changed. Check the new price, and try again."
    }

    expect cy.send(Server.days.change_and_agree(seen, [march(13)], [])) fails e
      and e.message == reason
    wait(1m)
    expect overview(cy, id) == before and latest_entries(cy, id, 2) == entries
    expect since.outgoing_calls("MAIL").is_empty()
  })
}

test "the days aren't saved if they'd leave nothing to agree to, or the hire is booked" {
  play(() => {
    is_booked = each(false, true)
    Street { id, bo, .. } = bo_then_ann(if is_booked { :booked } else { :agreed })
    before = overview(bo, id)
    expect save_and_agree(bo, id, giving_up: [8, 9]) fails e
      and e.message.contains(if is_booked { "This hire is booked" } else { "You have no days" })
    expect overview(bo, id) == before
  })
}

fn latest_days(viewer: TestClient, id: Str) -> Holders {
  hire = overview(viewer, id)
  hire.proposal?.holders else hire.holders
}

// Claims a day and agrees, on whichever calendar is open on a page that shows this hire.
fn is_accepted(builder: TestClient, shown: Overview, day: Int) -> Bool {
  seen = terms_after(shown, [march(day)], [])
  if shown.is_booked {
    not (builder.send(Server.proposals.change_and_agree(seen, [march(day)], [])) fails _)
  } else {
    not (builder.send(Server.days.change_and_agree(seen, [march(day)], [])) fails _)
  }
}

test "of three builders who save and agree at once, only the one who saw the price is saved" {
  play(() => {
    Street { id, ann, bo, cy } = bo_then_ann(each(Calendar.all).stage)
    builders = [copy ann, bo, cy]
    shown = builders.map(builder => overview(builder, id))
    simulate(only: [], () => {
      worked = tasks.map_index(3, i => is_accepted(builders[i], shown[i], 20 + i))
      expect worked.count(it => it) == 1
      winner = worked.find(true) else never
      expect latest_days(ann, id).keys().filter(day => day.day >= 20) == [march(20 + winner)]
      expect who_agreed(ann, id) == [["Ann", "Bo", "Cy"][winner]]
    })
  })
}

test "both the days and the agreement are saved or neither is, even in a crash or a failed write" {
  play(() => {
    Street { id, cy, .. } = bo_then_ann(each(Calendar.all).stage)
    shown = overview(cy, id)
    was_saved = simulate(() => is_accepted(cy, shown, 13))
    has_day = latest_days(cy, id).has(march(13))
    expect who_agreed(cy, id).join(", ") == if has_day { "Cy" } else { "Bo, Ann" }
    expect has_day or was_saved != true
  })
}

test "with room for one more entry that day, the days aren't saved without the agreement" {
  set_time_limit(2m)
  play(() => {
    Street { id, cy, .. } = bo_then_ann(:agreed)
    for _ in 1..499 { cy.send(Server.history.post(id, "Hello")) }  // Joining was her first.
    expect save_and_agree(cy, id, [13]) fails e and e.message.contains("Try again tomorrow")
    expect not overview(cy, id).holders.has(march(13))
    claim_days(cy, id, [13])
  })
}

// ## Proposals

test "nothing is proposed if the day is refused, or someone would pay more than alone" {
  play(() => {
    Street { id, cy, .. } = bo_then_cy(:booked)
    wait_until(11)
    (before, since) = (overview(cy, id), checkpoint())
    expect propose_and_agree(cy, id, [10]) fails e
      and e.message == "Wed 10 Mar has already passed, so nothing was proposed."
    expect propose_and_agree(cy, id, giving_up: [12]) fails e
      and e.message.contains("Bo would pay $1,050, which is more than $750 alone.")
    wait(1m)
    expect overview(cy, id) == before and since.outgoing_calls("MAIL").is_empty()
  })
}

test "a proposal stays as it is if the change would end it, or leave the builder out of it" {
  play(() => {
    (Street { id, bo, cy, .. }, has_others) = (bo_then_ann(:booked), each(false, true))
    if has_others { propose(bo, id, [21]) }
    propose_and_agree(cy, id, [20])
    before = overview(cy, id)
    expect propose_and_agree(cy, id, giving_up: [20]) fails e
      and e.message.contains(if has_others { "You have no days" } else { "as they're booked" })
    expect overview(cy, id) == before
  })
}

test "nobody proposes and agrees from a page that has yesterday's price" {
  play(() => {
    Street { id, cy, .. } = bo_then_ann(:booked)
    wait_until(13, 23h + 59m)
    seen = terms_after(overview(cy, id), [march(14)], [])
    wait_until(14)
    expect cy.send(Server.proposals.change_and_agree(seen, [march(14)], [])) fails e
      and e.message.contains("Check the new price")
    expect overview(cy, id).proposal is none
  })
}
