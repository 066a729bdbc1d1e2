import ./rates { Dollars }

const usual = Rates { daily: 300, weekly: 1_000, delivery: 150 }

// Each visit as its first day, its last day and its price in dollars.
fn outline(days: [DayNumber], today: DayNumber) -> List<(Int, Int, Int)> {
  cheapest_from(usual, days, today)
    .map(visit => (Int(visit.booking.first), Int(visit.last), visit.booking.price(usual) / 100))
}

test "no days need no visits" { expect outline([], 9).is_empty() }

test "a machine that was on site yesterday stays with no new fee, and is priced afresh" {
  expect outline([8, 9, 10, 11, 12, 15], 13) == [(8, 15, 1_450)]
  expect outline([8, 9, 10, 11], 11) == [(8, 11, 1_150)]
}

test "a machine that was on site yesterday can go back now" {
  expect outline([8, 9, 10, 20], 11) == [(8, 10, 1_050), (20, 20, 450)]
}

test "a machine that was away yesterday needs a new delivery, even on a spare day" {
  expect outline([8, 9, 10, 11, 12, 14], 13) == [(8, 14, 1_150)]
  expect outline([8, 9, 10, 11, 12, 14], 14) == [(8, 12, 1_150), (14, 14, 450)]
}

test "the days can come in any order, and twice" {
  expect outline([5, 1, 3, 1], 9) == [(1, 1, 450), (3, 3, 450), (5, 5, 450)]
}

type SmallDay = Int where 0 <= it < 30
type SmallPrice = Int where 1 <= it <= 12

// A slow model that works back through the calendar. from[d] is the cost from day d on, if the
// machine was away the day before. It tries every stay, with every number of weeks.
fn model_price(rates: Rates, days: [DayNumber], today: Int) -> Int {
  var from = List.filled(32, 0)
  for first in reverse 0..30 {
    var prices = List<Int>()
    if not days.any(it => it == first) { prices.push(from[first + 1]) }
    for last in first..30 {
      if last < today and not days.any(it => it == last) { break }
      if days.any(it => it == last + 1) { continue }
      for weeks in 0..=5 {
        hire = weeks * rates.weekly.units + max(last - first + 1 - 7 * weeks, 0) * rates.daily.units
        prices.push(rates.delivery.units + hire + from[last + 2])
      }
    }

    from[first] = prices.min() else panic("there's always a way")
  }

  from[0]
}

test "the plan keeps to the passed days, and costs what a slow model finds" (
  picked: List<SmallDay>,
  today: SmallDay,
  daily: SmallPrice,
  weekly: SmallDay,
  delivery: SmallPrice,
) {
  rates = Rates {
    daily: Dollars(daily),
    weekly: Dollars(weekly + 1),
    delivery: Dollars(delivery - 1),
  }

  days = picked.map(day => DayNumber(day))
  plan = cheapest_from(rates, days, today)
  expect plan.sum(visit => visit.booking.price(rates)) == model_price(rates, days, today)
  for day in 0..today { expect is_on_site(plan, day) == days.any(it => it == day) }
  for day in days { expect is_on_site(plan, day) }
}
