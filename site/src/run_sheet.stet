// The plan as a list of who has the machine when, and why it's kept or sent back over each gap.
import time { Date }
import ../../share/overview { Overview }
import ../../share/plan { booking_for }
import ../../share/quote { Holders }
import ../../share/rates { Rates }
import ../../share/wording { money }
import ./stays { Stay, stays_of }

// A gap's `saving` is how much more the other choice would cost, if nothing else were changed.
// There was no choice about a gap that had begun when the booking was changed.
pub type Use = turn(builder_id: Text) | kept(saving: Int?) | sent_back(saving: Int?)

pub data Leg {
  key first: Date,
  last: Date,
  use: Use,
  is_delivered: Bool = false,
  is_collected: Bool = false,
}

pub fn Leg.length(self) -> Int { time.days_between(@first, @last) + 1 }

// It's a turn of the builder who holds all of its days, or a gap whose days nobody holds.
spec fn Leg.is_true_to(self, holders: Holders) -> Bool {
  @first.day_number() <= @last.day_number() and every day: Date {
    if @has(day) {
      if @use is :turn(id) { holders.get(day) == id } else { not holders.has(day) }
    }
  }
}

spec fn Leg.has(self, day: Date) -> Bool {
  @first.day_number() <= day.day_number() <= @last.day_number()
}

// Each leg is true, and starts the day after the one before.
spec fn are_true_to(legs: [Leg], holders: Holders) -> Bool {
  (every leg in legs { leg.is_true_to(holders) }) and every i in 1..legs.size {
    legs[i].first.day_number() == legs[i - 1].last.day_number() + 1
  }
}

spec fn span(legs: [Leg], first: Date, last: Date) -> Bool {
  legs.size > 0 and legs[0].first == first and legs[legs.size - 1].last == last
}

pub fn legs_of(hire: Overview) -> List<Leg> {
  claim if hire.has_sound_plan() { are_true_to(result, hire.holders) }
  claim if hire.has_sound_plan() {
    every day, _ in hire.holders {
      result.size > 0
        and result[0].first.day_number()
          <= day.day_number()
          <= result[result.size - 1].last.day_number()
    }
  }

  claim if hire.has_sound_plan() and result.size > 0 {
    hire.holders.has(result[0].first) and hire.can_end_on(result[result.size - 1].last)
  }

  (stays, rates) = (stays_of(hire), hire.details.rates)
  var legs = List<Leg>()
  spec is_sound = hire.has_sound_plan()
  for i, stay in stays {
    invariant if is_sound { are_true_to(legs, hire.holders) }
    invariant if is_sound {
      if i == 0 { legs.is_empty() } else { span(legs, stays[0].first, stays[i - 1].last) }
    }

    if i > 0 {
      earlier = stays[i - 1]
      apart = earlier.booking.price(rates) + stay.booking.price(rates)
      saving = price(rates, earlier.first, stay.last) - apart
      legs.push(gap(earlier.last, stay.first, :sent_back(if_chosen(hire, earlier.last, saving))))
    }

    legs.append(legs_in(hire, stay))
  }

  legs
}

fn legs_in(hire: Overview, stay: Stay) -> List<Leg> {
  claim if stay.is_true_to(hire.holders) {
    are_true_to(result, hire.holders) and span(result, stay.first, stay.last)
  }

  rates = hire.details.rates
  var legs = List<Leg>()
  for i, day in stay.days {
    invariant if stay.is_true_to(hire.holders) { are_true_to(legs, hire.holders) }
    invariant if i == 0 { legs.is_empty() } else { span(legs, stay.days[0], stay.days[i - 1]) }

    if i > 0 and time.days_between(stay.days[i - 1], day) > 1 {
      previous = stay.days[i - 1]
      proof none_is_held_between(stay, hire.holders, i)
      apart = price(rates, stay.first, previous) + price(rates, day, stay.last)
      saving = apart - stay.booking.price(rates)
      legs.push(gap(previous, day, :kept(if_chosen(hire, previous, saving))))
    }

    turn = Use.turn(copy hire.holders[day])
    if legs.last()?.use == turn {
      legs[legs.size - 1].last = day
    } else {
      legs.push(Leg { first: day, last: day, use: turn, is_delivered: i == 0 })
    }
  }

  if stay.last_claimed() != stay.last {
    proof none_is_held_between(stay, hire.holders, stay.days.size)
    first_idle = stay.last_claimed().plus_days(1) else panic("the stay goes on after it")
    legs.push(Leg { first: first_idle, last: stay.last, use: :kept(none) })
  }

  legs[legs.size - 1].is_collected = true
  legs
}

// No day of a stay is held after the one at `i - 1`, until the one at `i` if there is one.
proof fn none_is_held_between(stay: Stay, holders: Holders, i: Int) {
  require 0 < i <= stay.days.size
  claim if stay.is_true_to(holders) {
    every day, _ in holders {
      day.day_number() <= stay.days[i - 1].day_number()
        or day.day_number()
          >= if i < stay.days.size { stay.days[i].day_number() } else { stay.last.day_number() + 1 }
    }
  }

  prove if stay.is_true_to(holders) { stay.days.has(stay.days[i - 1]) }
  prove if stay.is_true_to(holders) and i < stay.days.size { stay.days.has(stay.days[i]) }
}

// Returns none if the gap that follows `before` had already begun.
fn if_chosen(hire: Overview, before: Date, saving: Int) -> Int? {
  if before.day_number() + 1 < hire.past.today { none } else { saving }
}

// The days between these two.
fn gap(before: Date, after: Date, take use: Use) -> Leg {
  claim result.use == old use
  claim if before.day_number() < after.day_number() {
    result.first.day_number() == before.day_number() + 1
      and result.last.day_number() == after.day_number() - 1
  }

  Leg { first: before.plus_days(1) else after, last: after.plus_days(-1) else before, use }
}

fn price(rates: Rates, first: Date, last: Date) -> Int {
  booking_for(rates, first.day_number(), last.day_number()).price(rates)
}

// What the organiser asks the supplier for.
pub fn order_text(hire: Overview) -> Text {
  var lines: List<Text> = [copy hire.details.machine]
  for stay in stays_of(hire) {
    cost = money(stay.booking.price(hire.details.rates))
    lines.push("")
    lines.push("Deliver on {wording.date(stay.first)} to {address(hire, stay.first)}.")
    lines.push("Collect after {wording.date(stay.last)} from {address(hire, stay.last_claimed())}.")
    lines.push("{stay.terms()} + delivery: {cost}")
  }

  lines.push("\nTotal: {money(hire.quote.total)}")
  lines.join("\n")
}

fn address(hire: Overview, day: Date) -> Text {
  builder = hire.builder(hire.holders[day]) else panic("a day's holder is in the hire")
  if builder.site.is_blank() { builder.name } else { "{builder.name} at {builder.site}" }
}
