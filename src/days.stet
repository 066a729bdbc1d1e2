// Claiming days and giving them up.
import calls
import time { Date }
import server/backend { Tx, User }
import ../share/wording
import ./access
import ./account
import ./changes
import ./clock
import ./event { Happening }
import ./hire { DayRefusal, Hire }
import ./rules
import ./state { State }

// All of it is saved or none is, since half of someone's days may be no use to them.
export mutation change(
  user: User,
  edit db: State,
  edit tx: Tx,
  id: Text,
  claiming: List<Date>,
  giving_up: List<Date>,
) {
  saved = access.hire(db, user, id)
  saved.check_not_booked()
  var hire = copy saved
  today = clock.today_in(saved.details.region, tx.now)
  hire.change_days(user.id, claiming, giving_up, today) catch refusal {
    fail calls.invalid("{explain(db, refusal)}, so your days weren't changed.")
  }

  if hire.holders == saved.holders { return }
  cleared = hire.clear_agreement()
  what = Happening.changed_days(days_only_in(hire, saved), days_only_in(saved, hire))
  prove rules.may_be_edited(saved, hire, user.id)
  prove if rules.is_whole(saved) { rules.days_belong(hire) }
  prove if rules.is_whole(saved) { rules.is_whole(hire) }
  changes.save(edit db, edit tx, id, hire, what, cleared: cleared)
}

fn days_only_in(hire: Hire, other: Hire) -> List<Date> {
  hire.holders.keys().filter(day => not other.holders.has(day)).sorted()
}

fn explain(db: State, refusal: DayRefusal) -> Text {
  match refusal {
    :held(day, holder) => "{wording.date(day)} is held by {account.name_of(db, holder)}"
    :passed(day) => "{wording.date(day)} has already passed"
    :outside_period(day) => "{wording.date(day)} is outside this hire's dates"
  }
}
