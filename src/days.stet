// The calls for claiming days and giving them up, in a hire that isn't booked.
import calls { Seen }
import time { Date }
import server/backend { Tx, User }
import ../share/overview { Terms }
import ./access
import ./agreement
import ./changes
import ./clock
import ./event { Happening }
import ./holdings
import ./rules
import ./state { State }

// All of it is saved or none is, since half of someone's days may be no use to them.
export mutation change(
  user: User,
  edit db: State,
  edit tx: Tx,
  id: Text,
  claiming: List<Date>,
  giving_up: List<Date>,
) {
  saved = access.hire(db, user, id)
  saved.check_not_booked()
  var hire = copy saved
  today = clock.today_in(saved.details.region, tx.now)
  holdings.change(edit hire, user.id, claiming, giving_up, today) catch refusal {
    fail calls.invalid("{holdings.explain(db, refusal)}, so your days weren't changed.")
  }

  if hire.holders == saved.holders { return }
  cleared = hire.clear_agreement()
  what = Happening.changed_days(
    holdings.only_in(hire.holders, saved.holders),
    holdings.only_in(saved.holders, hire.holders),
  )
  prove rules.may_be_edited(saved, hire, user.id)
  prove every day, _ in hire.holders {
    saved.holders.has(day) or (hire.details.period.has(day) and today <= day)
  }

  prove if rules.is_whole(saved) { rules.days_belong(hire) }
  prove if rules.is_whole(saved) { rules.is_whole(hire) }
  changes.save(edit db, edit tx, id, hire, what, cleared: cleared)
}

// `seen` are the terms as the page showed them with this change made. If the agreement is refused,
// the days aren't saved either.
export mutation change_and_agree(
  user: User,
  edit db: State,
  edit tx: Tx,
  seen: Seen<Terms>,
  claiming: List<Date>,
  giving_up: List<Date>,
) {
  claim if succeeds {
    db.saved_hire(seen.value.id) is some(saved)
      and seen.value.holders == saved.holders
      and saved.agreed.has(user.id)
  }

  change(user, edit db, edit tx, seen.value.id, claiming, giving_up)
  agreement.agree(user, edit db, edit tx, seen)
}
