// When the machine is on site, and the cheapest plan once some days have passed and can't change.
import time { DayNumber }
import ./plan { Booking, Rival, charge, cheapest, cost, covers_all, includes }
import ./rates { Rates }

// The machine is on site from its booking's first day through `last`. A weekly rate may have paid
// for longer, but once it has gone back, that booking is over.
pub data Visit { booking: Booking, last: DayNumber }
  where booking.first <= last < booking.first + 7 * booking.weeks + booking.days

pub fn Visit.has(self, day: Int) -> Bool { @booking.first <= day <= @last }

pub fn is_on_site(plan: [Visit], day: Int) -> Bool {
  claim result == is_there(plan, day)

  plan.any(visit => visit.has(day))
}

pub fn days_on_site(plan: [Visit]) -> List<DayNumber> {
  claim every day: DayNumber { result.has(day) == is_there(plan, day) }

  plan.flat_map(visit => {
    first = visit.booking.first
    List.filled_by(visit.last - first + 1, i => DayNumber(first + i))
  })
}

// ## What "cheapest" means

pub spec fn is_there(plan: [Visit], day: Int) -> Bool {
  any visit in plan { visit.booking.first <= day <= visit.last }
}

pub spec fn cost_of(rates: Rates, plan: [Visit]) -> Int {
  plan.sum(visit => charge(rates, visit.booking))
}

// The machine is on site on each of `days`, and on no other day before `today`.
pub spec fn keeps_to(plan: [Visit], days: [DayNumber], today: Int) -> Bool {
  (every day in days { is_there(plan, day) }) and every day: DayNumber {
    if day < today and is_there(plan, day) { days.has(day) }
  }
}

// Any visits at all, however many, and in any order or overlap.
pub spec data OtherPlan { visits: [Visit] }

pub spec fn none_is_cheaper(rates: Rates, days: [DayNumber], today: Int, price: Int) -> Bool {
  every other: OtherPlan {
    if keeps_to(other.visits, days, today) { price <= cost_of(rates, other.visits) }
  }
}

// They're in order, and the machine is away for at least a day between them.
pub spec fn are_apart(plan: [Visit]) -> Bool {
  every j in 0..plan.size {
    every i in 0..j { plan[i].last + 1 < plan[j].booking.first }
  }
}

spec fn start_and_end_on(plan: [Visit], days: [DayNumber]) -> Bool {
  every visit in plan { days.has(visit.booking.first) and days.has(visit.last) }
}

pub proof fn no_dearer_for_the_same_days(
  rates: Rates,
  days: [DayNumber],
  same_days: [DayNumber],
  today: Int,
  price: Int,
  plan: [Visit],
) {
  require none_is_cheaper(rates, days, today, price) and keeps_to(plan, same_days, today)
  require every day: DayNumber { days.has(day) == same_days.has(day) }
  claim price <= cost_of(rates, plan)

  prove keeps_to(OtherPlan { visits: plan }.visits, days, today)
}

// ## The search

// `days` are those that the machine is needed on, and those before `today` that it was on site for.
pub fn cheapest_from(rates: Rates, days: [DayNumber], today: DayNumber) -> List<Visit> {
  claim terminates
  claim keeps_to(result, days, today)
  claim none_is_cheaper(rates, days, today, cost_of(rates, result))
  claim are_apart(result) and start_and_end_on(result, days)

  // Until a day has passed, it's the usual plan.
  claim if days.all(day => today <= day) {
    result.map(visit => visit.booking) == cheapest(rates, days)
  }

  // No visit can span a day that the machine was away, so each side of one is planned by itself.
  away = first_day_away(days, today) else return visits_for(rates, days)
  (before, after) = (days.filter(day => day < away), days.filter(day => day > away))

  // allow(deep-input): It goes one deeper for each passed visit, and a hire has at most 366 days.
  (earlier, later) = (cheapest_from(rates, before, today), cheapest_from(rates, after, today))
  spec price = cost_of(rates, earlier) + cost_of(rates, later)
  prove every other: OtherPlan {
    if keeps_to(other.visits, days, today) { price <= cost_of(rates, other.visits) }
  } by {
    // Any other plan falls into two parts there as well.
    first_part = OtherPlan { visits: other.visits.filter(visit => visit.last < away) }
    second_part = OtherPlan { visits: other.visits.filter(visit => not (visit.last < away)) }
    prove not is_there(other.visits, away)
    prove keeps_to(first_part.visits, before, today)
    prove keeps_to(second_part.visits, after, today)
    prove cost_of(rates, other.visits)
      == cost_of(rates, first_part.visits) + cost_of(rates, second_part.visits)
  }

  earlier + later
}

// The first passed day that isn't one of `days`, but is between two of them.
fn first_day_away(days: [DayNumber], today: DayNumber) -> DayNumber? {
  claim if result is some(away) {
    away < today and not days.has(away) and days.any(day => day < away)
  }

  claim if result is none {
    every day: DayNumber {
      if day < today and days.any(it => it <= day) and days.any(it => it >= day) { days.has(day) }
    }
  }

  (first, last) = (try days.min(), try days.max())
  for day in first..min(last, today) {
    if not days.has(DayNumber(day)) { return DayNumber(day) }
  }

  none
}

// The machine goes back after the last of the days that each booking pays for.
fn visits_for(rates: Rates, days: [DayNumber]) -> List<Visit> {
  claim result.map(visit => visit.booking) == cheapest(rates, days)
  claim every day in days { is_there(result, day) }
  claim are_apart(result) and start_and_end_on(result, days)
  claim every other: OtherPlan {
    if (every day in days { is_there(other.visits, day) }) {
      cost_of(rates, result) <= cost_of(rates, other.visits)
    }
  }

  bookings = cheapest(rates, days)
  prove every other: OtherPlan {
    if (every day in days { is_there(other.visits, day) }) {
      cost(rates, bookings) <= cost_of(rates, other.visits)
    }
  } by {
    rival = Rival { bookings: other.visits.map(visit => visit.booking) }
    prove covers_all(rival.bookings, days)
  }

  bookings.map(booking => visit_for(booking, days))
}

fn visit_for(booking: Booking, days: [DayNumber]) -> Visit {
  claim result.booking == booking and days.has(result.last)
  claim every day in days { result.has(day) == includes(booking, day) }

  paid_for = days.filter(day => booking.first <= day <= booking.last())
  Visit { booking, last: paid_for.max() else panic("a booking starts on one of the days") }
}
