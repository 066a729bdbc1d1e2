// Who is in a hire.
import calls
import server/backend { Tx, User }
import ../share/details { Period, ShortText }
import ../share/rates { Rates }
import ./access
import ./account
import ./changes
import ./event { Swap }
import ./hire { Builder }
import ./notices
import ./rules
import ./state { State }

const max_builders = 30

// All that a link shows. `joined_id` is the hire's id if the user is already in it.
pub data Invitation {
  machine: Text,
  organiser: Text,
  period: Period,
  rates: Rates,
  joined_id: Text?,
}

export query invitation(user: User, db: State, code: Text) -> Invitation {
  (id, hire) = access.invited_to(db, code)
  Invitation {
    machine: hire.details.machine,
    organiser: account.name_of(db, hire.organiser_id),
    period: hire.details.period,
    rates: hire.details.rates,
    joined_id: if hire.has_builder(user.id) { id } else { none },
  }
}

// Returns the hire's id.
export mutation join(user: User, edit db: State, edit tx: Tx, code: Text, site: ShortText) -> Text {
  claim if succeeds {
    access.find_hire(db, user.id, result) is some(joined) and joined.invite_code == code
  }

  (id, found) = access.invited_to(db, code)
  if found.has_builder(user.id) { return id }
  if found.builders.size >= max_builders {
    fail calls.invalid("This hire is full, since it already has {max_builders} builders.")
  }

  var hire = copy found
  hire.builders.push(Builder { id: user.id, site })
  prove rules.may_be_edited(found, hire, user.id)
  changes.save(edit db, edit tx, id, hire, :joined)
  id
}

export mutation set_site(
  user: User,
  edit db: State,
  edit tx: Tx,
  id: Text,
  site: calls.Edit<ShortText>,
) -> ShortText {
  var hire = access.hire(db, user, id)
  at = hire.builders.find_where(builder => builder.id == user.id) else panic("they're in the hire")
  new_site = site.over(hire.builders[at].site)
  change = Swap.between(hire.builders[at].site, new_site)
  hire.builders[at].site = new_site
  db.save_hire(id, hire)

  // The order has gone to the supplier with the old site.
  if change is some(swap) and hire.is_booked and hire.has_days(user.id) {
    changes.record(edit db, edit tx, id, :changed_site(swap))
    notices.queue(edit db, edit tx, id, [copy hire.organiser_id], :new_site(user.id))
  }

  new_site
}

// The old link stops working.
export mutation replace_link(user: User, edit db: State, edit tx: Tx, id: Text) {
  var hire = access.organised_hire(db, user, id)
  hire.invite_code = tx.new_id()
  db.save_hire(id, hire)
}
