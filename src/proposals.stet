// Changing a booked hire, which takes a proposal that everyone it touches has agreed to.
import calls
import time { Date }
import server/backend { Tx, User }
import ./access
import ./changes
import ./clock
import ./days
import ./event { Happening }
import ./hire { Hire }
import ./state { State }

// Claims days and gives them up in the proposal, which starts from the booked days. This is apart
// from days.change, so that a page that's behind can't do one when it meant the other.
export mutation change(
  user: User,
  edit db: State,
  edit tx: Tx,
  id: Text,
  claiming: List<Date>,
  giving_up: List<Date>,
) {
  var hire = access.hire(db, user, id)
  if not hire.is_booked {
    fail calls.invalid("This hire isn't booked, so you can change your days without a proposal.")
  }

  today = clock.today_in(hire.details.region, tx.now)
  hire.note_lapse(today)
  earlier = hire.proposed_days()
  later = hire.proposed_days_after(user.id, claiming, giving_up, today) catch refusal {
    fail calls.invalid("{days.explain(db, refusal)}, so nothing was proposed.")
  }

  if later == earlier { return }
  outcome = hire.propose(later, today, tx.new_id())
  what = Happening.proposed(days.only_in(later, earlier), days.only_in(earlier, later), outcome)
  changes.save(edit db, edit tx, id, hire, what)
}

// For a builder who is on their way out of the hire, which the caller then saves.
pub fn free_days_of(edit db: State, edit tx: Tx, id: Str, edit hire: Hire, builder_id: Str) {
  if hire.proposal is none { return }
  today = clock.today_in(hire.details.region, tx.now)
  hire.note_lapse(today)
  earlier = hire.proposal?.holders else return
  later = earlier.filter((_, holder) => holder != builder_id)
  if later == earlier { return }
  outcome = hire.propose(later, today, tx.new_id())
  changes.record(edit db, edit tx, id, :freed_proposed(days.only_in(earlier, later), outcome))
}
