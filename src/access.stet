// Who may see and do what. Queries and mutations get their rows from these functions, and don't
// test the user themselves.
import calls
import server/backend { User }
import server/private_rows
import server/store
import ./event { Event }
import ./hire { Hire }
import ./proposal { Proposal }
import ./state { State }

// Returns none unless this person is in the hire.
pub fn find_hire(db: State, user_id: Str, id: Str) -> Hire? {
  claim if result is some(found) { found.builders.any(builder => builder.id == user_id) }

  claim if result is some(found) { db.holds(id, found) }

  stored = try db.hires.get(id)
  hire = try stored.read(private_rows.read_as(id))
  if hire.has_builder(user_id) { hire } else { none }
}

// The hires that the user is in, by id, newest first.
pub fn own_hires(db: State, user: User) -> List<(Text, Hire)> {
  claim every own in result { identical(find_hire(db, user.id, own.0), some(own.1)) }

  ids = db.hires.all_with_key(it => it.builder, user.id).keys()
  ids.reversed().filter_map(id => (id, try find_hire(db, user.id, id)))
}

// An outsider gets the same answer whether or not there's such a hire.
pub fn hire(db: State, user: User, id: Str) -> Hire {
  claim if succeeds { db.holds(id, result) and result.has_builder(user.id) }

  find_hire(db, user.id, id)
    else fail calls.not_found("That hire has been deleted, or you're not in it.")
}

pub fn may_organise(user: User, found: Hire) -> Bool { found.organiser_id == user.id }

pub fn organised_hire(db: State, user: User, id: Str) -> Hire {
  claim if succeeds {
    db.holds(id, result) and result.has_builder(user.id) and result.organiser_id == user.id
  }

  found = hire(db, user, id)
  if not may_organise(user, found) { fail calls.forbidden("Only the organiser can do that.") }
  found
}

pub fn may_turn_down(user: User, found: Hire, proposal: Proposal) -> Bool {
  may_organise(user, found) or proposal.deciders(found).has(user.id)
}

pub fn invite_code(user: User, found: Hire) -> Text? {
  if may_organise(user, found) { found.invite_code } else { none }
}

// The hire that a link invites people to, and its id.
pub fn invited_to(db: State, code: Str) -> (Text, Hire) {
  claim if succeeds {
    result.1.invite_code == code and db.holds(result.0, result.1)
  }

  for id in db.hires.all_with_key(it => it.invite_code, code).keys() {
    stored = db.hires.get(id) else continue
    found = stored.read(private_rows.read_as(id)) else continue
    if found.invite_code == code { return (id, found) }
  }

  fail calls.not_found("That invitation no longer works. Ask the organiser for a new link.")
}

const page_size = 50

// A page of a hire's history, newest first, with each event's id.
pub fn events(db: State, user: User, id: Str, cursor: Str) -> store.Page<(Text, Event)> {
  claim if succeeds { find_hire(db, user.id, id) is not none }

  _ = hire(db, user, id)
  reader = private_rows.read_as(id)
  newest_first = db.events.all().under(id).reversed()
  newest_first.page(
    cursor,
    page_size,
    (key, stored) => (copy key.1, copy (try stored.read(reader))),
  )
}
