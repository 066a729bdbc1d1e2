// Who may see and do what. Queries and mutations get their rows from these functions, and don't
// test the user themselves.
import server/backend { User }
import server/private_rows
import ./hire { Hire }
import ./state { State }

// Returns none unless this person is in the hire.
pub fn find_hire(db: State, user_id: Str, id: Str) -> Hire? {
  claim if result is some(found) { found.builders.any(builder => builder.id == user_id) }

  stored = try db.hires.get(id)
  hire = try stored.read(private_rows.read_as(id))
  if hire.has_builder(user_id) { hire } else { none }
}

// The hires that the user is in, by id, newest first.
pub fn own_hires(db: State, user: User) -> List<(Text, Hire)> {
  ids = db.hires.all_with_key(it => it.builder, user.id).keys()
  ids.reversed().filter_map(id => (id, try find_hire(db, user.id, id)))
}
