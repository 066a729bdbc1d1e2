// The cheapest way to have the machine on a set of days. Days are numbered as by Date.day_number,
// and prices are in cents.
import time { DayNumber }
import ./rates { Rates }

// One delivery, and the weeks and single days that are paid for from that day on.
pub data Booking { first: DayNumber, weeks: Size, days: Size }

// The last day that's paid for.
pub fn Booking.last(self) -> Int { @first + 7 * @weeks + @days - 1 }

pub fn Booking.price(self, rates: Rates) -> Int {
  rates.delivery.units + @weeks * rates.weekly.units + @days * rates.daily.units
}

// ## What "cheapest" means
// These only use the supplier's terms, and nothing from the search below.

pub spec fn charge(rates: Rates, booking: Booking) -> Int {
  rates.delivery.units + booking.weeks * rates.weekly.units + booking.days * rates.daily.units
}

pub spec fn cost(rates: Rates, plan: [Booking]) -> Int { plan.sum(it => charge(rates, it)) }

spec fn length_of(booking: Booking) -> Int { 7 * booking.weeks + booking.days }

pub spec fn includes(booking: Booking, day: Int) -> Bool {
  booking.first <= day < booking.first + length_of(booking)
}

pub spec fn covers(plan: [Booking], day: Int) -> Bool {
  any booking in plan { includes(booking, day) }
}

pub spec fn covers_all(plan: [Booking], days: [DayNumber]) -> Bool {
  every day in days { covers(plan, day) }
}

// Any bookings at all, however many, and in any order or overlap.
pub spec data Rival { bookings: [Booking] }

// Nothing that covers these days costs less than `price`.
pub spec fn is_unbeatable(rates: Rates, days: [DayNumber], price: Int) -> Bool {
  every rival: Rival {
    if covers_all(rival.bookings, days) { price <= cost(rates, rival.bookings) }
  }
}

// ## The search

// The cheapest single booking that runs from `first` to `last`, or beyond if that's cheaper.
pub fn booking_for(rates: Rates, first: DayNumber, last: DayNumber) -> Booking {
  require first <= last
  claim result.first == first and includes(result, last)
  claim every other: Booking {
    if length_of(other) > last - first { charge(rates, result) <= charge(rates, other) }
  }

  length = last - first + 1
  if rates.weekly > rates.daily * 7 { return Booking { first, weeks: 0, days: length } }
  (weeks, days) = (length / 7, length % 7)
  if rates.daily * days >= rates.weekly { return Booking { first, weeks: weeks + 1, days: 0 } }
  Booking { first, weeks, days }
}

// The end of the cheapest plan for the days up to some day: `booking` starts on the day at `start`,
// and the whole plan costs `price`.
data Ending { start: Size, booking: Booking, price: Int }

// Returns the bookings in order. Where keeping the machine and sending it back cost the same, it's
// kept, which saves a truck.
pub fn cheapest(rates: Rates, days: [DayNumber]) -> List<Booking> {
  claim covers_all(result, days)
  claim is_unbeatable(rates, days, cost(rates, result))

  in_order = days.sorted()

  // plans[n] is the cheapest for the first n days, and prices[n] is its cost.
  var plans: List<List<Booking>> = [[]], prices: List<Int> = [0]
  for at in 0..in_order.size {
    invariant plans.size == at + 1 and prices.size == at + 1
    invariant every n in 0..=at { prices[n] == cost(rates, plans[n]) }
    invariant every n in 0..=at { covers_all(plans[n], in_order[..n]) }
    invariant every n in 0..=at { is_unbeatable(rates, in_order[..n], prices[n]) }

    ending = best_ending(rates, in_order[..at + 1], prices)
    plans.push(plans[ending.start] + [ending.booking])
    prices.push(ending.price)
  }

  plans[in_order.size]
}

// Tries starting the last booking on each of the days, after the cheapest plan for those before it.
fn best_ending(rates: Rates, days: [DayNumber], prices: [Int]) -> Ending {
  proved require days.size > 0 and prices.size == days.size and is_in_order(days)
  proved require every n in 0..days.size { is_unbeatable(rates, days[..n], prices[n]) }
  claim result.start < days.size
  claim every i in result.start..days.size { includes(result.booking, days[i]) }
  claim result.price == prices[result.start] + charge(rates, result.booking)
  claim is_unbeatable(rates, days, result.price)

  last = days[days.size - 1]
  bookings = days.map(first => booking_for(rates, first, last))
  endings = List.filled_by(days.size, start => {
    Ending { start, booking: bookings[start], price: prices[start] + bookings[start].price(rates) }
  })

  best = endings.min_by(ending => ending.price) else never
  prove every rival: Rival {
    if covers_all(rival.bookings, days) { best.price <= cost(rates, rival.bookings) }
  } by {
    other = rival.bookings
    if covers_all(other, days) {
      // Some booking has the last day, and the rest have to cover the days before that one begins.
      at = other.find_where(it => includes(it, last)) else never
      start = days.find_where(day => day >= other[at].first) else never
      rest_covers_earlier_days(other, at, days, start)
      rest = Rival { bookings: other.without(at) }
      prove prices[start] <= cost(rates, rest.bookings)
      prove charge(rates, bookings[start]) <= charge(rates, other[at])
      prove best.price <= endings[start].price
    }
  }

  best
}

spec fn is_in_order(days: [DayNumber]) -> Bool {
  every j in 0..days.size {
    every i in 0..j { days[i] <= days[j] }
  }
}

proof fn rest_covers_earlier_days(plan: [Booking], at: Int, days: [DayNumber], count: Int) {
  require covers_all(plan, days) and 0 <= at < plan.size and 0 <= count <= days.size
  require every i in 0..count { days[i] < plan[at].first }
  claim covers_all(plan.without(at), days[..count])
}
