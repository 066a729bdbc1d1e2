// Leaving a hire, removing someone from it, and deleting it.
import calls { Seen }
import time { Date }
import server/backend { Tx, User }
import ../share/overview { Terms }
import ./access
import ./changes
import ./clock
import ./hire { Hire }
import ./notices
import ./proposal { Freed }
import ./proposals
import ./rules
import ./state { State }

export mutation leave(user: User, edit db: State, edit tx: Tx, id: Text) {
  var hire = access.hire(db, user, id)
  spec saved = hire
  (cleared, freed) = take_out(edit hire, user.id, clock.today_in(hire.details.region, tx.now))
  prove rules.may_be_edited(saved, hire, user.id)
  changes.save(edit db, edit tx, id, hire, :left, cleared: cleared)
  proposals.record_freed(edit db, edit tx, id, hire, freed)
}

// This replaces the link too, even if they've just left, or they could use it to come straight
// back.
export mutation remove(
  user: User,
  edit db: State,
  edit tx: Tx,
  seen: Seen<Terms>,
  builder_id: Text,
) {
  // Once it has succeeded, they're out of the hire and its link is a new one.
  claim if succeeds {
    access.find_hire(db, user.id, seen.value.id) is some(left)
      and not left.has_builder(builder_id)
      and Tx.new_id returned left.invite_code
  }

  id = seen.value.id
  var hire = access.organised_hire(db, user, id)
  spec saved = hire
  if not hire.has_builder(builder_id) {
    hire.invite_code = tx.new_id()
    db.save_hire(id, hire)
    return
  }

  hire.check_terms(seen)
  (cleared, freed) = take_out(edit hire, builder_id, clock.today_in(hire.details.region, tx.now))
  hire.invite_code = tx.new_id()
  prove rules.may_be_edited(saved, hire, user.id)
  changes.save(edit db, edit tx, id, hire, :removed(builder_id), cleared: cleared)
  notices.queue(edit db, edit tx, id, [copy builder_id], :lasting(:removed, hire.label()))
  proposals.record_freed(edit db, edit tx, id, hire, freed)
}

// Returns the builders whose agreement this clears, and any proposed days that it frees.
fn take_out(edit hire: Hire, builder_id: Str, today: Date) -> (List<Text>, Freed?) {
  spec was = old hire
  claim if succeeds {
    builder_id != was.organiser_id
      and was.paid_by(builder_id) == 0
      and not (was.is_booked and was.has_days(builder_id))
  }

  // They and their days go, and nothing else does but the agreement to a price that they were in.
  claim if succeeds {
    identical(hire, Hire {
      ..was,
      builders: was.builders.filter(builder => builder.id != builder_id),
      holders: if was.has_days(builder_id) { hire.holders } else { was.holders },
      agreed: if was.has_days(builder_id) { [] } else { was.agreed },
      proposal: hire.proposal,
      lapsed_after: hire.lapsed_after,
    })
  }

  claim if hire.proposal is some(left) {
    was.proposal is some(earlier) and (identical(left, earlier) or left.agreed.is_empty())
  }

  claim every day, holder in was.holders { holder == builder_id or hire.holders.get(day) == holder }
  claim if succeeds {
    every day, holder in hire.holders { holder != builder_id and was.holders.get(day) == holder }
  }

  claim if succeeds and rules.is_whole(was) { rules.is_whole(hire) }

  if builder_id == hire.organiser_id {
    fail calls.invalid("The organiser can't leave a hire, but can delete it.")
  }

  has_days = hire.has_days(builder_id)
  if has_days { hire.check_not_booked() }
  if hire.paid_by(builder_id) != 0 {
    fail calls.invalid(
      "Nobody can leave while the organiser has their money. Give up the days, and have the refund recorded first."
    )
  }

  freed = hire.free_proposed_days_of(builder_id, today)
  hire.builders.retain(builder => builder.id != builder_id)
  prove if rules.is_whole(was) and not has_days { rules.proposal_belongs(hire) }
  if not has_days { return ([], freed) }
  prove if rules.is_whole(was) { hire.proposal is none and hire.past.is_empty() }
  hire.free_days_of(builder_id)
  prove if rules.is_whole(was) { rules.days_belong(hire) }
  (hire.clear_agreement(), freed)
}

export mutation delete(user: User, edit db: State, edit tx: Tx, seen: Seen<Terms>) {
  id = seen.value.id
  hire = access.organised_hire(db, user, id)
  hire.check_terms(seen)
  if hire.is_booked {
    fail calls.invalid("A booked hire can't be deleted, since it's everyone's record.")
  }

  if hire.payments.any(payment => hire.paid_by(payment.builder_id) != 0) {
    fail calls.invalid("You still have someone's money. Give it back and undo their payment first.")
  }

  db.remove_hire(id)
  for key in db.events.all().under(id).keys() { db.events.remove(key) }
  notices.queue(edit db, edit tx, id, hire.holder_ids(), :lasting(:deleted, hire.label()))
}
