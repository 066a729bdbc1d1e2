// The changes that a builder has tapped on the calendar, but hasn't saved. Saving them clears
// everyone's agreement, so a stray tap mustn't.
import time { Date }
import ../../share/overview { Overview }
import ../../share/past { Past }
import ../../share/quote { quote }

// Whether the builder wants each day that they've tapped.
pub type Picks = Map<Date, Bool>

// A booked hire's days only change by a proposal, which has a calendar and picks of its own.
pub type Aim = days | proposal

pub fn can_pick(hire: Overview, day: Date, aim: Aim) -> Bool {
  if hire.is_booked != (aim is :proposal) or (hire.is_booked and day < hire.today) { return false }
  if hire.holders.get(day) is some(holder) { return holder == hire.my_id }
  hire.details.period.has(day) and hire.today <= day
}

pub fn toggle(edit picks: Picks, hire: Overview, day: Date) {
  is_mine = hire.is_mine(day)
  is_wanted = not (picks.get(day) else is_mine)
  if is_wanted == is_mine { picks.swap_remove(day) } else { picks[day] = is_wanted }
}

// The picks, as they apply to the hire now. `missed` can no longer be had, or be given up.
pub data Change { claiming: List<Date>, giving_up: List<Date>, missed: List<Date> }

pub fn Change.new(hire: Overview, picks: Picks, aim: Aim) -> Change {
  // Each tap that would change something is either sent or reported, and nothing else is.
  claim every day: Date {
    is_mine = hire.holders.get(day) == hire.my_id
    is_sent = if is_mine { result.giving_up.has(day) } else { result.claiming.has(day) }
    (picks.get(day) == (not is_mine)) == (is_sent or result.missed.has(day))
  }

  // Half of someone's days may be no use to them, so a save has all of those taps.
  claim every day: Date {
    if result.can_be_saved() and picks.get(day) == (hire.holders.get(day) != hire.my_id) {
      result.claiming.has(day) or result.giving_up.has(day)
    }
  }

  changed = picks.filter((day, is_wanted) => is_wanted != hire.is_mine(day)).keys().sorted()
  prove every day: Date {
    changed.has(day) == (picks.get(day) == (not hire.is_mine(day)))
  }

  Change {
    claiming: changed.filter(day => can_pick(hire, day, aim) and not hire.is_mine(day)),
    giving_up: changed.filter(day => can_pick(hire, day, aim) and hire.is_mine(day)),
    missed: changed.filter(day => not can_pick(hire, day, aim)),
  }
}

pub fn Change.is_empty(self) -> Bool { @claiming.is_empty() and @giving_up.is_empty() }

pub fn Change.can_be_saved(self) -> Bool { not @is_empty() and @missed.is_empty() }

// The hire as it would be once the change was saved, and priced on this past.
pub fn preview(hire: Overview, change: Change, past: Past) -> Overview {
  claim if hire.has_sound_plan() and result.past.suits(result.holders) { result.has_sound_plan() }

  var changed = copy hire
  if change.is_empty() { return changed }
  for day in change.giving_up { changed.holders.swap_remove(day) }
  for day in change.claiming { changed.holders[day] = hire.my_id }
  changed.past = past
  changed.quote = quote(hire.details.rates, changed.holders, past)
  changed
}
