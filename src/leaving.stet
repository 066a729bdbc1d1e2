// Leaving a hire, removing someone from it, and deleting it.
import calls { Seen }
import time { Date }
import server/backend { Tx, User }
import ../share/overview { Terms }
import ./access
import ./changes
import ./clock
import ./event { Happening }
import ./hire { Hire }
import ./holdings
import ./notices
import ./proposal { Freed, free_proposed_days_of }
import ./proposals
import ./rules
import ./state { State }

export mutation leave(user: User, edit db: State, edit tx: Tx, id: Text) {
  var hire = access.hire(db, user, id)
  spec saved = hire
  send_off(edit db, edit tx, id, edit hire, user.id)
  db.save_hire(id, hire)
  prove (old db).holds(id, saved) and db.hires.differs_only_at(old db.hires, id)
  prove rules.may_be_edited(saved, hire, user.id)
}

// This replaces the link too, even if they've just left, or they could use it to come straight
// back.
export mutation remove(
  user: User,
  edit db: State,
  edit tx: Tx,
  seen: Seen<Terms>,
  builder_id: Text,
) {
  // Once it has succeeded, they're out of the hire and its link is a new one.
  claim if succeeds {
    access.find_hire(db, user.id, seen.value.id) is some(left)
      and not left.has_builder(builder_id)
      and Tx.new_id returned left.invite_code
  }

  id = seen.value.id
  var hire = access.organised_hire(db, user, id)
  spec saved = hire
  if hire.has_builder(builder_id) {
    hire.check_terms(seen)
    send_off(edit db, edit tx, id, edit hire, builder_id)
  }

  spec rest = hire
  hire.invite_code = tx.new_id()
  proof removal_is_allowed(saved, rest, hire, builder_id)
  prove identical(db.hires, old db.hires) and db.holds(id, saved)
  prove rules.may_be_edited(saved, hire, user.id)
  prove if rules.is_whole(saved) { rules.is_whole(hire) }
  prove hire.has_builder(user.id) and not hire.has_builder(builder_id)
  db.save_hire(id, hire)
  prove identical(access.find_hire(db, user.id, id), some(hire))
}

// Takes a builder out of the hire, with the history and mail for that. The caller then saves it.
fn send_off(edit db: State, edit tx: Tx, id: Str, edit hire: Hire, builder_id: Str) {
  claim identical(db.hires, old db.hires) and identical(db.names, old db.names)
  claim if succeeds { is_without(hire, old hire, builder_id) }
  claim if succeeds and rules.is_whole(old hire) { rules.is_whole(hire) }
  claim if succeeds {
    today = clock.today_in((old hire).details.region, old tx.now)
    rules.is_proposed_fairly(old hire, hire, builder_id, today)
      and rules.is_proposed_fairly(old hire, hire, hire.organiser_id, today)
  }

  claim if succeeds and (old hire).has_builder(builder_id) {
    rules.may_be_edited(old hire, hire, builder_id)
  }

  (cleared, freed) = take_out(edit hire, builder_id, clock.today_in(hire.details.region, tx.now))
  what: Happening = if builder_id == tx.user_id { :left } else { :removed(builder_id) }
  changes.record(edit db, edit tx, id, what, cleared: cleared)
  notices.queue(edit db, edit tx, id, [Text(builder_id)], :lasting(:removed, hire.label()))
  proposals.record_freed(edit db, edit tx, id, hire, freed)
}

// They were free to go. They and their days have gone, and nothing else has but the agreement to a
// price that they were in.
spec fn is_without(hire: Hire, was: Hire, builder_id: Str) -> Bool {
  builder_id != was.organiser_id
    and was.paid_by(builder_id) == 0
    and not (was.is_booked and was.has_days(builder_id))
    and identical(hire, Hire {
      ..was,
      builders: was.builders.filter(builder => builder.id != builder_id),
      holders: if was.has_days(builder_id) { hire.holders } else { was.holders },
      agreed: if was.has_days(builder_id) { [] } else { was.agreed },
      proposal: hire.proposal,
      lapsed_after: hire.lapsed_after,
    })
    and (every day, holder in was.holders {
      holder == builder_id or hire.holders.get(day) == holder
    })
    and (every day, holder in hire.holders {
      holder != builder_id and was.holders.get(day) == holder
    })
    and if hire.proposal is some(left) {
      was.proposal is some(earlier) and (identical(left, earlier) or left.agreed.is_empty())
    }
}

// `rest` is the hire once they've gone, and `now` is that with its new link.
proof fn removal_is_allowed(was: Hire, rest: Hire, now: Hire, builder_id: Str) {
  require was.has_builder(was.organiser_id)
  require identical(rest, was) or is_without(rest, was, builder_id)
  require identical(now, Hire { ..rest, invite_code: now.invite_code })
  claim rules.may_be_edited(was, now, was.organiser_id)

  user = was.organiser_id
  prove not rules.changes_a_booking(was, now)
  prove rules.each_sets_their_own_site(was, now, user)
  prove rules.each_agrees_to_a_proposal_themselves(was, now, user)
  prove rules.days_are_kept(was, now, user)
  prove rules.each_speaks_for_themselves(was, now, user)
}

// Returns the builders whose agreement this clears, and any proposed days that it frees.
fn take_out(edit hire: Hire, builder_id: Str, today: Date) -> (List<Text>, Freed?) {
  spec was = old hire
  claim if succeeds { is_without(hire, was, builder_id) }
  claim if succeeds and rules.is_whole(was) { rules.is_whole(hire) }
  claim if succeeds {
    rules.a_proposal_is_ended_fairly(was, hire, builder_id, today)
  }

  claim if succeeds {
    every user: Text { rules.only_own_days_are_proposed(was, hire, user, today) }
  }

  claim if succeeds and was.has_builder(builder_id) { rules.may_be_edited(was, hire, builder_id) }

  if builder_id == hire.organiser_id {
    fail calls.invalid("The organiser can't leave a hire, but can delete it.")
  }

  has_days = hire.has_days(builder_id)
  if has_days { hire.check_not_booked() }
  if hire.paid_by(builder_id) != 0 {
    fail calls.invalid(
      "Nobody can leave while the organiser has their money. Give up the days, and have the refund recorded first."
    )
  }

  // Only a booked hire has a proposal, and nobody leaves one of those with days.
  if not has_days {
    freed = free_proposed_days_of(edit hire, builder_id, today)
    hire.builders.retain(builder => builder.id != builder_id)
    prove not rules.is_in(hire, builder_id)
    prove if hire.proposal is some(left) {
      rules.open_proposal(was, today) is some(open)
        and (every day, holder in left.holders { open.holders.get(day) == holder })
        and every day, holder in open.holders {
          left.holders.get(day) == holder or not rules.is_in(hire, holder)
        }
    }

    prove every user: Text { rules.only_own_days_are_proposed(was, hire, user, today) }
    prove if rules.is_whole(was) { rules.proposal_belongs(hire) }
    return ([], freed)
  }

  hire.builders.retain(builder => builder.id != builder_id)
  holdings.free_days_of(edit hire, builder_id)
  cleared = hire.clear_agreement()
  prove hire.proposal?.holders == was.proposal?.holders
    and hire.proposal?.past == was.proposal?.past
  prove if rules.is_whole(was) { hire.proposal is none and hire.past.is_empty() }
  prove if rules.is_whole(was) { rules.days_belong(hire) }
  prove if rules.is_whole(was) { rules.money_belongs(hire) }
  prove if rules.is_whole(was) { rules.is_nobody_in_twice(hire) }
  (cleared, none)
}

export mutation delete(user: User, edit db: State, edit tx: Tx, seen: Seen<Terms>) {
  id = seen.value.id
  hire = access.organised_hire(db, user, id)
  hire.check_terms(seen)
  if hire.is_booked {
    fail calls.invalid("A booked hire can't be deleted, since it's everyone's record.")
  }

  if hire.payments.any(payment => hire.paid_by(payment.builder_id) != 0) {
    fail calls.invalid("You still have someone's money. Give it back and undo their payment first.")
  }

  db.remove_hire(id)
  for key in db.events.all().under(id).keys() { db.events.remove(key) }
  notices.queue(edit db, edit tx, id, hire.holder_ids(), :lasting(:deleted, hire.label()))
}
