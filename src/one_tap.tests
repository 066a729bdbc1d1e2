// Saving days and agreeing to their price in one call.
import tasks
import server/scenarios { TestClient, checkpoint, wait }
import ./days
import ./main { play }
import ./samples {
  Street, claim_days, edit_details, hill_street, latest_entries, march, overview, save_and_agree,
  terms_after,
}

with scenarios

// The names of those who have agreed to the proposal, or to the hire if it has none.
fn who_agreed(viewer: TestClient, id: Str) -> List<Text> {
  hire = overview(viewer, id)
  (hire.proposal?.agreed else hire.agreed).map(builder_id => hire.name_of(builder_id))
}

test "a builder who had agreed to the old price has then agreed to the new one, and nobody else has" {
  play(() => {
    Street { id, bo, .. } = hill_street(is_booked: false)
    save_and_agree(bo, id, giving_up: [9])
    expect who_agreed(bo, id) == ["Bo"]
    expect latest_entries(bo, id, 2) == ["Bo gave up Tue 9 Mar.", "Bo agreed to pay $345."]
  })
}

type Mishap = day_taken | other_day_claimed | new_rates

test "if the day or the price has gone meanwhile, nothing is saved, recorded or mailed" {
  play(() => {
    Street { id, ann, bo, cy } = hill_street(is_booked: false)
    seen = terms_after(overview(cy, id), [march(13)], [])
    mishap = each(Mishap.all)
    match mishap {
      :day_taken => save_and_agree(bo, id, [13])
      :other_day_claimed => save_and_agree(bo, id, [14])
      :new_rates => edit_details(ann, id, it => it.rates.delivery = 200)
    }

    wait(1m)
    (before, entries, since) = (overview(cy, id), latest_entries(cy, id, 2), checkpoint())
    reason = if mishap is :day_taken {
      "Sat 13 Mar is held by Bo, so your days weren't changed."
    } else {
      "The days or rates have just changed. Check the new price, and try again."
    }

    expect cy.send(Server.days.change_and_agree(seen, [march(13)], [])) fails e
      and e.message == reason
    wait(1m)
    expect overview(cy, id) == before and latest_entries(cy, id, 2) == entries
    expect since.outgoing_calls("MAIL").is_empty()
  })
}

test "the days aren't saved if they'd leave nothing to agree to, or the hire is booked" {
  play(() => {
    is_booked = each(false, true)
    Street { id, bo, .. } = hill_street(is_booked: is_booked)
    before = overview(bo, id)
    expect save_and_agree(bo, id, giving_up: [8, 9]) fails e
      and e.message.contains(if is_booked { "This hire is booked" } else { "You have no days" })
    expect overview(bo, id) == before
  })
}

test "of three builders who save and agree at once, only the one who saw the price is saved" {
  play(() => {
    Street { id, ann, bo, cy } = hill_street(is_booked: false)
    builders = [copy ann, bo, cy]
    seen = List.filled_by(3, i => terms_after(overview(builders[i], id), [march(20 + i)], []))
    simulate(only: [], () => {
      worked = tasks.map_index(3, i => {
        not (builders[i].send(Server.days.change_and_agree(seen[i], [march(20 + i)], [])) fails _)
      })

      expect worked.count(it => it) == 1
      winner = worked.find(true) else never
      expect overview(ann, id).terms() == seen[winner].value
      expect who_agreed(ann, id) == [["Ann", "Bo", "Cy"][winner]]
    })
  })
}

test "both the days and the agreement are saved or neither is, even in a crash or a failed write" {
  play(() => {
    Street { id, cy, .. } = hill_street(is_booked: false)
    saving =
      Server.days.change_and_agree(terms_after(overview(cy, id), [march(13)], []), [march(13)], [])

    was_saved = simulate(() => { not (cy.send(saving) fails _) })

    has_day = overview(cy, id).holders.has(march(13))
    expect who_agreed(cy, id).join(", ") == if has_day { "Cy" } else { "Bo, Ann" }
    expect has_day or was_saved != true
  })
}
