// How a mutation saves a hire, along with a line in its history.
import server/backend { Tx }
import server/private_rows { Private }
import ./access
import ./event { Event, Happening }
import ./hire { Hire }
import ./state { State }

pub fn save(edit db: State, edit tx: Tx, id: Str, hire: Hire, take what: Happening) {
  was = access.find_hire(db, tx.user_id, id)
  db.save_hire(id, hire)
  cleared =
    was is some(earlier) and not earlier.agreed.is_empty() and earlier.terms(id) != hire.terms(id)
  record(edit db, edit tx, id, what, cleared_agreement: cleared)
}

pub fn record(
  edit db: State,
  edit tx: Tx,
  id: Str,
  take what: Happening,
  cleared_agreement: Bool = false,
) {
  event = Event { author_id: tx.user_id, at: tx.now, what, cleared_agreement }
  db.events.insert((id, tx.new_id()), Private(id, event))
}
