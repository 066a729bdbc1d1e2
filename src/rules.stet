// What each change to a hire has to obey, where `was` is the hire before it, `now` is the hire
// after it, and `user` made it. State.rules applies these. They don't call the mutations' helpers,
// since a mistake in one would then be in the rule too.
import ./hire { Hire }

fn is_in(hire: Hire, id: Str) -> Bool { hire.builders.any(builder => builder.id == id) }

pub fn starts_fresh(now: Hire, user: Str) -> Bool {
  now.organiser_id == user and now.builders.all(builder => builder.id == user)
}

pub fn is_by_a_builder(was: Hire, now: Hire, user: Str) -> Bool {
  is_in(was, user) or is_in(now, user)
}

pub fn nobody_is_signed_up(was: Hire, now: Hire, user: Str) -> Bool {
  now.builders.all(builder => builder.id == user or is_in(was, builder.id))
}

pub fn only_organiser_manages(was: Hire, now: Hire, user: Str) -> Bool {
  is_untouched = now.details == was.details
    and now.invite_code == was.invite_code
    and was.builders.all(builder => builder.id == user or is_in(now, builder.id))
  now.organiser_id == was.organiser_id and (user == was.organiser_id or is_untouched)
}
