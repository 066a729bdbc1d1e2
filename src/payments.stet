// The organiser pays the supplier, and keeps a record of what the others have paid them. No money
// passes through the app.
import calls { Seen }
import server/backend { Tx, User }
import ../share/overview { Balance }
import ./access
import ./balances
import ./changes
import ./hire { Hire, Payment }
import ./notices
import ./rules
import ./state { State }

// Records whatever makes a builder square, which is a refund if their share has dropped.
export mutation settle(user: User, edit db: State, edit tx: Tx, seen: Seen<Balance>) {
  id = seen.value.hire_id
  var hire = access.organised_hire(db, user, id)
  balance = as_seen(hire, seen)
  if not balance.can_settle(hire.is_booked) {
    fail calls.invalid("Nothing is due from them at the moment.")
  }

  hire.payments.push(Payment { builder_id: balance.builder_id, cents: balance.owing() })
  changes.save(edit db, edit tx, id, hire, :recorded_payment(balance.builder_id, balance.owing()))
}

// Removes the latest record for a builder.
export mutation undo(user: User, edit db: State, edit tx: Tx, seen: Seen<Balance>) {
  id = seen.value.hire_id
  var hire = access.organised_hire(db, user, id)
  balance = as_seen(hire, seen)
  at = hire.payments.find_last_where(payment => payment.builder_id == balance.builder_id)
    else fail calls.invalid("No payment has been recorded for them.")
  proof rules.undoing_keeps_whole(hire, at)
  Payment { builder_id, cents } = hire.payments.remove(at)
  changes.save(edit db, edit tx, id, hire, :undid_record(builder_id, cents))
  notices.queue(edit db, edit tx, id, [builder_id], :lasting(:undone(cents), hire.label()))
}

// The saved balance, if it's still what the organiser saw. That stops a payment being recorded
// twice.
fn as_seen(hire: Hire, seen: Seen<Balance>) -> Balance {
  claim if succeeds { hire.has_builder(result.builder_id) }

  balance = balances.of(hire, seen.value.hire_id)
      .first_where(it => it.builder_id == seen.value.builder_id)
    else fail calls.invalid("They have nothing to pay in this hire.")
  seen.check_unchanged(balance, message: "What they owe has just changed. Check it, and try again.")
  balance
}
