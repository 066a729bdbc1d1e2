// Changing a booked hire, which takes a proposal that everyone it touches has agreed to.
import calls
import time { Date }
import server/backend { Tx, User }
import ./access
import ./changes
import ./clock
import ./days
import ./event { Happening }
import ./state { State }

// Claims days and gives them up in the proposal, which starts from the booked days. This is apart
// from days.change, so that a page that's behind can't do one when it meant the other.
export mutation change(
  user: User,
  edit db: State,
  edit tx: Tx,
  id: Text,
  claiming: List<Date>,
  giving_up: List<Date>,
) {
  var hire = access.hire(db, user, id)
  if not hire.is_booked {
    fail calls.invalid("This hire isn't booked, so you can change your days without a proposal.")
  }

  today = clock.today_in(hire.details.region, tx.now)
  hire.note_lapse(today)
  earlier = hire.proposed_days()
  later = hire.proposed_days_after(user.id, claiming, giving_up, today) catch refusal {
    fail calls.invalid("{days.explain(db, refusal)}, so nothing was proposed.")
  }

  if later == earlier { return }
  outcome = hire.propose(later, today, tx.new_id())
  what = Happening.proposed(days.only_in(later, earlier), days.only_in(earlier, later), outcome)
  changes.save(edit db, edit tx, id, hire, what)
}
