// Starting a hire, and the list of someone's own.
import calls
import server/backend { Now, Tx, User }
import server/private_rows { Private }
import ../share/details { Details }
import ./access
import ./account
import ./clock
import ./hire { Builder, Hire }
import ./state { State }

pub data ListedHire { key id: Text, details: Details, organiser: Text }

export query mine(user: User, db: State) -> List<ListedHire> {
  access.own_hires(db, user).map(((id, hire)) => ListedHire {
    id,
    details: hire.details,
    organiser: account.name_of(db, hire.organiser_id),
  })
}

// Returns the new hire's id.
export mutation start(user: User, edit db: State, edit tx: Tx, now: Now, details: Details) -> Text {
  if details.period.last < clock.today_in(details.region, now) {
    fail calls.invalid("Those dates have already passed.")
  }

  id = tx.new_id()
  hire = Hire { organiser_id: user.id, details, builders: [Builder { id: user.id }] }
  db.hires.insert(id, Private(id, hire))
  id
}
