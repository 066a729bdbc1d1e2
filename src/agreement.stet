// Agreeing to the price.
import calls { Seen }
import server/backend { User }
import ../share/overview { Terms }
import ./access
import ./hire { Hire }
import ./state { State }

// The terms come from the browser, so they're only compared with the saved ones.
export mutation agree(user: User, edit db: State, seen: Seen<Terms>) {
  id = seen.value.id
  var hire = access.hire(db, user, id)
  check_terms(hire, seen)
  if not hire.has_days(user.id) {
    fail calls.invalid("You have no days, so there's nothing for you to agree to.")
  }

  if hire.agreed.has(user.id) { return }
  hire.agreed.push(user.id)
  db.save_hire(id, hire)
}

export mutation take_back(user: User, edit db: State, id: Text) {
  var hire = access.hire(db, user, id)
  if not hire.agreed.has(user.id) { return }
  hire.agreed.retain(builder_id => builder_id != user.id)
  db.save_hire(id, hire)
}

fn check_terms(hire: Hire, seen: Seen<Terms>) {
  seen.check_unchanged(
    Terms { id: seen.value.id, rates: hire.details.rates, holders: hire.holders },
    message: "The days or rates have just changed. Check the new price, and try again.",
  )
}
