// How a mutation saves a hire, along with a line in its history.
import calls { Seen }
import server/backend { Tx }
import server/private_rows { Private }
import ../share/overview { Terms }
import ./event { Event, Happening }
import ./hire { Hire }
import ./notices
import ./state { State }

// To agree or to book takes the terms that were `seen`.
pub fn save(
  edit db: State,
  edit tx: Tx,
  id: Str,
  hire: Hire,
  take what: Happening,
  cleared: [Text] = [],
  seen: Seen<Terms>? = none,
) {
  proved require db.decides_only_on(seen, id, hire)
  claim if succeeds {
    db.holds(id, hire)
      and db.hires.differs_only_at(old db.hires, id)
      and identical(db.names, old db.names)
  }

  db.save_hire(id, hire, seen: seen)
  record(edit db, edit tx, id, what, cleared: cleared)
}

// `cleared` are the builders whose agreement the change has cleared. Those who stay are mailed.
pub fn record(edit db: State, edit tx: Tx, id: Str, take what: Happening, cleared: [Text] = []) {
  claim identical(db.hires, old db.hires) and identical(db.names, old db.names)

  cleared_agreement = not cleared.is_empty()
  staying = cleared.filter(builder_id => what != :removed(builder_id))
  event = Event { author_id: tx.user_id, at: tx.now, what, cleared_agreement }
  db.events.insert((id, tx.new_id()), Private(id, event))
  notices.queue(edit db, edit tx, id, staying, :next_step(:agree_again))
}
