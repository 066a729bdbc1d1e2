// The cheapest way to have the machine on a set of days. Days are numbered as by Date.day_number,
// and prices are in cents.
import time { DayNumber }
import ./rates { Rates }

// One delivery, and the weeks and single days that are paid for from that day on.
pub data Booking { first: DayNumber, weeks: Size, days: Size }

// The last day that's paid for.
pub fn Booking.last(self) -> Int { @first + 7 * @weeks + @days - 1 }

pub fn Booking.price(self, rates: Rates) -> Int {
  rates.delivery.units + @weeks * rates.weekly.units + @days * rates.daily.units
}

// ## What "cheapest" means
// These only use the supplier's terms, and nothing from the search below.

pub spec fn charge(rates: Rates, booking: Booking) -> Int {
  rates.delivery.units + booking.weeks * rates.weekly.units + booking.days * rates.daily.units
}

pub spec fn cost(rates: Rates, plan: [Booking]) -> Int { plan.sum(it => charge(rates, it)) }

spec fn length_of(booking: Booking) -> Int { 7 * booking.weeks + booking.days }

pub spec fn includes(booking: Booking, day: Int) -> Bool {
  booking.first <= day < booking.first + length_of(booking)
}

pub spec fn covers(plan: [Booking], day: Int) -> Bool {
  any booking in plan { includes(booking, day) }
}

pub spec fn covers_all(plan: [Booking], days: [DayNumber]) -> Bool {
  every day in days { covers(plan, day) }
}

// Any bookings at all, however many, and in any order or overlap.
pub spec data Rival { bookings: [Booking] }

// Nothing that covers these days costs less than `price`.
pub spec fn is_unbeatable(rates: Rates, days: [DayNumber], price: Int) -> Bool {
  every rival: Rival {
    if covers_all(rival.bookings, days) { price <= cost(rates, rival.bookings) }
  }
}

// ## What the run sheet relies on

pub spec fn starts_on_days(plan: [Booking], days: [DayNumber]) -> Bool {
  every booking in plan { days.has(booking.first) and includes(booking, booking.first) }
}

// Each booking ends before the next, with at least a day between them that isn't paid for.
pub spec fn is_apart(plan: [Booking]) -> Bool {
  every j in 0..plan.size {
    every i in 0..j { plan[i].first + length_of(plan[i]) < plan[j].first }
  }
}

// No one booking could take the place of two of these for the same money or less.
pub spec fn only_goes_back_to_save(rates: Rates, plan: [Booking], days: [DayNumber]) -> Bool {
  every j in 0..plan.size {
    every i in 0..j { beats_keeping(rates, plan[i], plan[j], days) }
  }
}

spec fn beats_keeping(rates: Rates, earlier: Booking, later: Booking, days: [DayNumber]) -> Bool {
  earlier.first <= later.first and any day in days {
    includes(later, day)
      and is_under_one_booking(
        rates,
        charge(rates, earlier) + charge(rates, later),
        earlier.first,
        day,
      )
  }
}

// Any one booking that's long enough to run from `first` to `last` costs more than `price`.
spec fn is_under_one_booking(rates: Rates, price: Int, first: Int, last: Int) -> Bool {
  every other: Booking {
    if length_of(other) > last - first { price < charge(rates, other) }
  }
}

// ## The search

// The cheapest single booking that runs from `first` to `last`, or beyond if that's cheaper.
pub fn booking_for(rates: Rates, first: DayNumber, last: DayNumber) -> Booking {
  require first <= last
  claim result.first == first and includes(result, last)
  claim every other: Booking {
    if length_of(other) > last - first { charge(rates, result) <= charge(rates, other) }
  }

  length = last - first + 1
  if rates.weekly > rates.daily * 7 { return Booking { first, weeks: 0, days: length } }
  (weeks, days) = (length / 7, length % 7)
  if rates.daily * days >= rates.weekly { return Booking { first, weeks: weeks + 1, days: 0 } }
  Booking { first, weeks, days }
}

// The end of the cheapest plan for the days up to some day: `booking` starts on the day at `start`,
// and the whole plan costs `price`.
data Ending { start: Size, booking: Booking, price: Int }

// Returns the bookings in order. Where keeping the machine and sending it back cost the same, it's
// kept, which saves a truck.
pub fn cheapest(rates: Rates, days: [DayNumber]) -> List<Booking> {
  claim covers_all(result, days)
  claim is_unbeatable(rates, days, cost(rates, result))
  claim starts_on_days(result, days) and is_apart(result)
  claim only_goes_back_to_save(rates, result, days)

  in_order = days.sorted()

  // plans[n] is the cheapest for the first n days, and prices[n] is its cost.
  var plans: List<List<Booking>> = [[]], prices: List<Int> = [0]
  for at in 0..in_order.size {
    invariant plans.size == at + 1 and prices.size == at + 1
    invariant every n in 0..=at { prices[n] == cost(rates, plans[n]) }
    invariant every n in 0..=at { covers_all(plans[n], in_order[..n]) }
    invariant every n in 0..=at { is_unbeatable(rates, in_order[..n], prices[n]) }
    invariant every n in 0..=at { starts_on_days(plans[n], in_order[..n]) }
    invariant every n in 0..=at { only_goes_back_to_save(rates, plans[n], in_order) }

    ending = best_ending(rates, in_order[..at + 1], prices)
    proof ending_beats_keeping(rates, in_order, at, prices, plans[ending.start], ending)
    plans.push(plans[ending.start] + [ending.booking])
    prices.push(ending.price)
  }

  proof touching_saves_nothing(rates, plans[in_order.size], in_order)
  plans[in_order.size]
}

// Tries starting the last booking on each of the days, after the cheapest plan for those before it.
fn best_ending(rates: Rates, days: [DayNumber], prices: [Int]) -> Ending {
  proved require days.size > 0 and prices.size == days.size and is_in_order(days)
  proved require every n in 0..days.size { is_unbeatable(rates, days[..n], prices[n]) }
  claim result.start < days.size
  claim every i in result.start..days.size { includes(result.booking, days[i]) }
  claim result.price == prices[result.start] + charge(rates, result.booking)
  claim is_unbeatable(rates, days, result.price)
  claim result.booking.first == days[result.start]
  claim every i in 0..result.start {
    is_under_one_booking(rates, result.price - prices[i], days[i], days[days.size - 1])
  }

  last = days[days.size - 1]
  bookings = days.map(first => booking_for(rates, first, last))
  endings = List.filled_by(days.size, start => {
    Ending { start, booking: bookings[start], price: prices[start] + bookings[start].price(rates) }
  })

  best = endings.min_by(ending => ending.price) else never
  prove every rival: Rival {
    if covers_all(rival.bookings, days) { best.price <= cost(rates, rival.bookings) }
  } by {
    other = rival.bookings
    if covers_all(other, days) {
      // Some booking has the last day, and the rest have to cover the days before that one begins.
      at = other.find_where(it => includes(it, last)) else never
      start = days.find_where(day => day >= other[at].first) else never
      rest_covers_earlier_days(other, at, days, start)
      rest = Rival { bookings: other.without(at) }
      prove prices[start] <= cost(rates, rest.bookings)
      prove charge(rates, bookings[start]) <= charge(rates, other[at])
      prove best.price <= endings[start].price
    }
  }

  best
}

spec fn is_in_order(days: [DayNumber]) -> Bool {
  every j in 0..days.size {
    every i in 0..j { days[i] <= days[j] }
  }
}

proof fn rest_covers_earlier_days(plan: [Booking], at: Int, days: [DayNumber], count: Int) {
  require covers_all(plan, days) and 0 <= at < plan.size and 0 <= count <= days.size
  require every i in 0..count { days[i] < plan[at].first }
  claim covers_all(plan.without(at), days[..count])
}

// If keeping the machine from an earlier booking were as cheap, best_ending would have chosen that.
proof fn ending_beats_keeping(
  rates: Rates,
  days: [DayNumber],
  at: Int,
  prices: [Int],
  plan: [Booking],
  ending: Ending,
) {
  require is_in_order(days) and ending.start <= at < days.size and prices.size == at + 1
  require every n in 0..=at { is_unbeatable(rates, days[..n], prices[n]) }
  require covers_all(plan, days[..ending.start]) and starts_on_days(plan, days[..ending.start])
  require only_goes_back_to_save(rates, plan, days)
  require ending.booking.first == days[ending.start] and includes(ending.booking, days[at])
  require ending.price == cost(rates, plan) + charge(rates, ending.booking)
  require every i in 0..ending.start {
    is_under_one_booking(rates, ending.price - prices[i], days[i], days[at])
  }

  claim only_goes_back_to_save(rates, plan + [ending.booking], days)

  prove every i in 0..plan.size { beats_keeping(rates, plan[i], ending.booking, days) } by {
    start = days[..ending.start].find_where(day => day >= plan[i].first) else never
    prove days[start] == plan[i].first
    rest_covers_earlier_days(plan, i, days[..ending.start], start)
    rest = Rival { bookings: plan.without(i) }
    prove covers_all(rest.bookings, days[..start])
    prove prices[start] <= cost(rates, rest.bookings)
    prove is_under_one_booking(
      rates,
      charge(rates, plan[i]) + charge(rates, ending.booking),
      plan[i].first,
      days[at],
    )
  }
}

// Two bookings that touch or overlap could be one, with all of their weeks and days.
proof fn touching_saves_nothing(rates: Rates, plan: [Booking], days: [DayNumber]) {
  require only_goes_back_to_save(rates, plan, days)
  claim is_apart(plan)

  prove every j in 0..plan.size {
    every i in 0..j { plan[i].first + length_of(plan[i]) < plan[j].first }
  } by {
    (earlier, later) = (plan[i], plan[j])

    // No two dates are ten million days apart.
    both = Booking {
      first: earlier.first,
      weeks: min(earlier.weeks + later.weeks, 10_000_000),
      days: min(earlier.days + later.days, 10_000_000),
    }

    prove charge(rates, both) <= charge(rates, earlier) + charge(rates, later)
  }
}
