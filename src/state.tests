// These tests break each rule in `State.rules` on purpose. The mutations never do, so nothing else
// would notice if a rule were weakened or removed.
import ./hire { Builder }
import ./samples { digger }

// Returns the name of the rule that refuses `user_id` this edit, or none if it's allowed.
fn broken_rule(before: State, user_id: Str, role: Int = 0, make_edit: fn(edit State)) -> Text? {
  var after = copy before, tx = saved_state.fake_tx(user_id, Moment.epoch(), role)
  make_edit(edit after)
  saved_state.run_rules(before, after, edit tx)
  tx.broken_rule.map(error => "{error.text()}")
}

test "only staff can set someone else's name" {
  expect broken_rule(State {}, "ann", db => db.names.put("ann", "Ann")) is none
  expect broken_rule(State {}, "bo", db => db.names.put("ann", "Ann")) is not none
  expect broken_rule(State {}, "bo", Role.staff.rank(), db => db.names.put("ann", "Ann")) is none
}

test "nobody starts a hire in someone else's name" {
  anns = Hire { organiser_id: "ann", details: digger(), builders: [Builder { id: "ann" }] }
  expect broken_rule(State {}, "ann", db => db.hires.put("1", Private("1", anns))) is none
  expect broken_rule(State {}, "bo", db => db.hires.put("1", Private("1", anns))) is not none
}
