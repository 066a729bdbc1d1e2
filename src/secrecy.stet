// Proves that a hire's page and its mail give away nothing that they shouldn't, even by a refusal.
// Each function asks for one, changes the secret, and asks again. Nothing calls them.
import server/backend { Now, User }
import ./access
import ./hires
import ./letters
import ./news { News }
import ./state { State }

type Outcome<T, E> = replied(T) | refused(E)

fn outcome<T, E>(ask: fn() -> T fails E) -> Outcome<T, E> {
  :replied(ask() catch failure { return :refused(failure) })
}

// A builder who isn't the organiser is sent the same, whatever the link is.
pub fn hides_the_link(
  edit db: State,
  user: User,
  now: Now,
  id: Text,
  other_code: Text,
) -> ProofOnly<Bool> fails nothing {
  claim result

  var hire = access.find_hire(db, user.id, id) else return proof_only(true)
  if hire.organiser_id == user.id { return proof_only(true) }
  before = outcome(() => hires.one(user, db, now, id))
  hire.invite_code = other_code
  db.save_hire(id, hire)
  after = outcome(() => hires.one(user, db, now, id))
  prove before is :replied(_) and after is :replied(_)
  prove if before is :replied(was) and after is :replied(is_now) {
    identical(was.builders, is_now.builders) and identical(was.balances, is_now.balances)
  }

  proof_only(identical(before, after))
}

// An outsider is sent the same as if there were no such hire.
pub fn hides_the_hire(
  edit db: State,
  user: User,
  now: Now,
  id: Text,
  member_id: Text,
) -> ProofOnly<Bool> fails nothing {
  claim result

  hire = access.find_hire(db, member_id, id) else return proof_only(true)
  if hire.builders.any(builder => builder.id == user.id) { return proof_only(true) }
  before = outcome(() => hires.one(user, db, now, id))
  db.remove_hire(id)
  after = outcome(() => hires.one(user, db, now, id))
  proof_only(identical(before, after))
}

// Someone who is out of a hire is mailed the same as if there were no such hire.
pub fn mail_hides_the_hire(
  edit db: State,
  site_url: Href,
  id: Text,
  reader_id: Text,
  waiting: List<News>,
  now: Moment,
  member_id: Text,
) -> ProofOnly<Bool> fails nothing {
  claim result

  hire = access.find_hire(db, member_id, id) else return proof_only(true)
  if hire.builders.any(builder => builder.id == reader_id) { return proof_only(true) }
  before = letters.write(db, site_url, id, reader_id, waiting, now)
  db.remove_hire(id)
  proof_only(identical(before, letters.write(db, site_url, id, reader_id, waiting, now)))
}
