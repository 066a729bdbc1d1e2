import ./rates { Dollars }

const usual = Rates { daily: 300, weekly: 1_000, delivery: 150 }

// Each booking as its first day, its weeks and its single days.
fn outline(rates: Rates, days: [DayNumber]) -> List<(Int, Int, Int)> {
  cheapest(rates, days).map(booking => (Int(booking.first), Int(booking.weeks), Int(booking.days)))
}

test "no days need no bookings" { expect outline(usual, []).is_empty() }

test "three days go at the daily rate, and four at the weekly one" {
  expect outline(usual, [1, 2, 3]) == [(1, 0, 3)]
  expect outline(usual, [1, 2, 3, 4]) == [(1, 1, 0)]
  expect outline(usual, [1, 2, 3, 4, 5, 6, 7, 8, 9]) == [(1, 1, 2)]
}

test "the machine is kept over a gap only if that's no dearer than another delivery" {
  expect outline(usual, [1, 3]) == [(1, 0, 1), (3, 0, 1)]
  expect outline(Rates { ..usual, delivery: 300 }, [1, 3]) == [(1, 0, 3)]
  expect outline(usual, [1, 2, 6, 7]) == [(1, 1, 0)]
}

test "a week starts on the day that suits the most days, and not just on the first" {
  expect outline(usual, [1, 7, 8, 9, 12, 13]) == [(1, 0, 1), (7, 1, 0)]
}

test "a weekly rate that's no saving isn't used, and one under a day's always is" {
  expect outline(Rates { ..usual, weekly: 2_200 }, [1, 2, 3, 4, 5, 6, 7]) == [(1, 0, 7)]
  expect outline(Rates { ..usual, weekly: 250 }, [4]) == [(4, 1, 0)]
}

test "the days can come in any order, and twice" {
  expect outline(usual, [30, 2, 1, 2]) == [(1, 0, 2), (30, 0, 1)]
}

type SmallDay = Int where 0 <= it < 40
type SmallPrice = Int where 1 <= it <= 12

// A slow model that works back through the calendar, buying a day or a week at a time. here[d] is
// the cost from day d on if the machine is on site that morning, and away[d] if it isn't.
fn model_price(rates: Rates, days: [DayNumber]) -> Int {
  var here = List.filled(50, 0), away = List.filled(50, 0)
  for day in reverse 0..40 {
    keep = min(rates.daily.units + here[day + 1], rates.weekly.units + here[day + 7])
    is_needed = days.any(it => it == day)
    here[day] = if is_needed { keep } else { min(keep, away[day + 1]) }
    delivered = keep + rates.delivery.units
    away[day] = if is_needed { delivered } else { min(delivered, away[day + 1]) }
  }

  away[0]
}

test "the plan costs what a slow model finds, and its bookings are in order and apart" (
  picked: List<SmallDay>,
  daily: SmallPrice,
  weekly: SmallDay,
  delivery: SmallPrice,
) {
  rates = Rates {
    daily: Dollars(daily),
    weekly: Dollars(weekly + 1),
    delivery: Dollars(delivery - 1),
  }

  days = picked.map(day => DayNumber(day))
  plan = cheapest(rates, days)
  expect plan.sum(booking => booking.price(rates)) == model_price(rates, days)
  for i in 1..plan.size { expect plan[i - 1].last() + 1 < plan[i].first }
  for booking in plan { expect days.has(booking.first) }
}
