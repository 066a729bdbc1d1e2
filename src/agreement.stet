// Agreeing to the price, and booking the hire once everyone has.
import calls { Seen }
import server/backend { Tx, User }
import ../share/overview { Terms }
import ./access
import ./changes
import ./clock
import ./event { Happening }
import ./hire { Hire }
import ./news { News }
import ./notices
import ./proposal { open_proposal }
import ./rules
import ./state { State }

export mutation agree(user: User, edit db: State, edit tx: Tx, seen: Seen<Terms>) {
  // They have then agreed to the days that they saw, and nothing else has changed.
  claim if succeeds {
    db.hires.differs_only_at(old db.hires, seen.value.id)
      and (old db).saved_hire(seen.value.id) is some(was)
      and db.saved_hire(seen.value.id) is some(now)
      and identical(now, Hire { ..was, agreed: now.agreed })
      and seen.value.holders == now.holders
      and now.agreed.has(user.id)
      and (identical(now, was) or (not was.is_booked and now.agreed == was.agreed + [user.id]))
      and (not rules.is_whole(was) or rules.is_whole(now))
  }

  id = seen.value.id
  var hire = access.hire(db, user, id)
  hire.check_terms(seen)
  if not hire.has_days(user.id) {
    fail calls.invalid("You have no days, so there's nothing for you to agree to.")
  }

  if hire.agreed.has(user.id) { return }
  hire.check_not_booked()
  hire.agreed.push(user.id)
  changes.save(edit db, edit tx, id, hire, :agreed(hire.quote().due_from(user.id)), seen: seen)
  if hire.has_everyone_agreed() {
    notices.queue(edit db, edit tx, id, [copy hire.organiser_id], :next_step(:ready_to_book))
  }
}

export mutation take_back(user: User, edit db: State, edit tx: Tx, id: Text) {
  var hire = access.hire(db, user, id)
  if not hire.agreed.has(user.id) { return }
  hire.check_not_booked()
  hire.agreed.retain(builder_id => builder_id != user.id)
  changes.save(edit db, edit tx, id, hire, :took_back)
}

// The organiser says that they've ordered this plan from the supplier.
export mutation book(user: User, edit db: State, edit tx: Tx, seen: Seen<Terms>) {
  id = seen.value.id
  var hire = access.organised_hire(db, user, id)
  hire.check_terms(seen)
  if hire.is_booked { return }
  if hire.holders.is_empty() { fail calls.invalid("Nobody has claimed a day yet.") }
  if not hire.has_everyone_agreed() {
    fail calls.invalid("It can't be booked until everyone who has a day has agreed.")
  }

  hire.is_booked = true
  changes.save(edit db, edit tx, id, hire, :booked(hire.quote().total), seen: seen)
  notices.queue(edit db, edit tx, id, hire.agreed, :next_step(:booked))
}

// Everyone's agreement stands until something changes.
export mutation reopen(user: User, edit db: State, edit tx: Tx, id: Text) {
  var hire = access.organised_hire(db, user, id)
  if not hire.is_booked { return }
  today = clock.today_in(hire.details.region, tx.now)
  if hire.has_begun(today) {
    fail calls.invalid(
      "Its first day has begun, so it can't be reopened. Propose a change instead."
    )
  }

  ended = open_proposal(hire, today)
  what: Happening = if ended is none { :reopened } else { :reopened_over_proposal }
  told: News = if ended is none { :reopened } else { :reopened_over_proposal }
  readers = if ended is some(proposal) { proposal.deciders(hire) } else { hire.holder_ids() }
  hire.is_booked = false
  hire.proposal = none
  hire.lapsed_after = none
  changes.save(edit db, edit tx, id, hire, what)
  notices.queue(edit db, edit tx, id, readers, told)
}
