// What a builder's taps on a calendar would do to their days. Saving them clears everyone's
// agreement, so a tap alone saves nothing. day_editor.stet keeps them until they're saved.
import time { Date }
import ../../share/overview { Overview }
import ../../share/past { Past }
import ../../share/quote { quote }

// A booked hire's days only change by a proposal, which has a calendar and taps of its own.
pub table Aim | noun: Str       | verb: Str | save_label: Str {
  days        | "days"          | "Save"    | "Save my days"
  proposal    | "proposed days" | "Propose" | "Propose this"
}

// Whether the builder wants each day that they've tapped.
pub type Wanted = Map<Date, Bool>

pub fn can_tap(hire: Overview, day: Date, aim: Aim) -> Bool {
  if hire.is_booked != (aim is :proposal) or (hire.is_booked and day < hire.today) { return false }
  if hire.holders.get(day) is some(holder) { return holder == hire.my_id }
  hire.details.period.has(day) and hire.today <= day
}

pub fn toggle(edit wanted: Wanted, hire: Overview, day: Date) {
  is_mine = hire.is_mine(day)
  is_wanted = not (wanted.get(day) else is_mine)
  if is_wanted == is_mine { wanted.swap_remove(day) } else { wanted[day] = is_wanted }
}

// The tapped days, as they apply to the hire now. A `late` one can no longer be had, or be given
// up.
pub data Taps { claiming: List<Date>, giving_up: List<Date>, late: List<Date> }

pub fn Taps.new(hire: Overview, wanted: Wanted, aim: Aim) -> Taps {
  // Each tap that would change something is either sent or reported, and nothing else is.
  claim every day: Date {
    is_mine = hire.holders.get(day) == hire.my_id
    is_sent = if is_mine { result.giving_up.has(day) } else { result.claiming.has(day) }
    (wanted.get(day) == (not is_mine)) == (is_sent or result.late.has(day))
  }

  // Half of someone's days may be no use to them, so a save has all of those taps.
  claim every day: Date {
    if result.can_be_saved() and wanted.get(day) == (hire.holders.get(day) != hire.my_id) {
      result.claiming.has(day) or result.giving_up.has(day)
    }
  }

  changed = wanted.filter((day, is_wanted) => is_wanted != hire.is_mine(day)).keys().sorted()
  prove every day: Date {
    changed.has(day) == (wanted.get(day) == (not hire.is_mine(day)))
  }

  Taps {
    claiming: changed.filter(day => can_tap(hire, day, aim) and not hire.is_mine(day)),
    giving_up: changed.filter(day => can_tap(hire, day, aim) and hire.is_mine(day)),
    late: changed.filter(day => not can_tap(hire, day, aim)),
  }
}

pub fn Taps.any_in_time(self) -> Bool { not (@claiming.is_empty() and @giving_up.is_empty()) }

pub fn Taps.can_be_saved(self) -> Bool { @any_in_time() and @late.is_empty() }

// The hire as it would be once the taps were saved, and priced on this past.
pub fn preview(hire: Overview, taps: Taps, past: Past) -> Overview {
  claim if hire.has_sound_plan() and result.past.suits(result.holders) { result.has_sound_plan() }

  var changed = copy hire
  if not taps.any_in_time() { return changed }
  for day in taps.giving_up { changed.holders.swap_remove(day) }
  for day in taps.claiming { changed.holders[day] = hire.my_id }
  changed.past = past
  changed.quote = quote(hire.details.rates, changed.holders, past)
  changed
}
