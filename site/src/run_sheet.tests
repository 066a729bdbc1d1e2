// These compare the run sheet of any small hire with a slow model, which walks the calendar a day
// at a time and prices a booking by trying each number of weeks.
import ../../share/details { Details, Period }
import ../../share/overview { Neighbour }
import ../../share/past { Past }
import ../../share/quote { quote }
import ../../share/rates { Dollars }
import ./stays { Whereabouts, whereabouts }

type Holder = ann | bo | cy
type SmallDay = Int where 0 <= it < 40
type SmallPrice = Int where 1 <= it <= 12
data Prices { daily: SmallPrice, weekly: SmallDay, delivery: SmallPrice }

// The days run across a new year.
fn date_at(day: Int) -> Date {
  Date.of(2027, 12, 15)?.plus_days(day) else panic("that's a date")
}

fn hire_of(claims: [(SmallDay, Holder)], prices: Prices) -> Overview {
  rates = Rates {
    daily: Dollars(prices.daily),
    weekly: Dollars(prices.weekly + 1),
    delivery: Dollars(prices.delivery - 1),
  }

  var holders = Holders()
  for (day, holder) in claims { holders[date_at(day)] = holder.name }
  Overview {
    id: "1",
    details: Details {
      machine: "Digger",
      rates,
      period: Period { first: date_at(0), last: date_at(39) },
    },
    today: date_at(0),
    builders: Holder.all.map(it => Neighbour { id: it.name, name: it.name, site: "", colour: 0 }),
    quote: quote(rates, holders, Past {}),
    holders,
    past: Past {},
    agreed: [],
    is_booked: false,
    has_begun: false,
    balances: [],
    my_id: "ann",
    organiser_id: "ann",
    may_organise: true,
    invite_code: none,
  }
}

// The lowest price for one delivery that stays from `first` to `last`.
fn model_price(hire: Overview, first: Int, last: Int) -> Int {
  Rates { daily, weekly, delivery } = hire.details.rates
  totals = List.filled_by(
    7,
    weeks => weeks * weekly.units + max(last - first + 1 - 7 * weeks, 0) * daily.units,
  )
  delivery.units + (totals.min() else never)
}

// The claimed days from each of the plan's deliveries until the next.
fn model_visits(hire: Overview) -> List<List<Int>> {
  var visits = List<List<Int>>()
  for day in 0..40 {
    if hire.quote.plan.any(visit => visit.booking.first == date_at(day).day_number()) {
      visits.push([])
    }

    if hire.holders.has(date_at(day)) { visits[visits.size - 1].push(day) }
  }

  visits
}

fn ends_of(visit: [Int]) -> (Int, Int) { (visit[0], visit[visit.size - 1]) }

// What the machine is doing on a day, or none before its first delivery and after its last pick-up.
fn model_use(hire: Overview, visits: [List<Int>], day: Int) -> Use? {
  if hire.holders.get(date_at(day)) is some(holder) { return Use.turn(copy holder) }
  earlier = try visits.last_where(visit => visit[0] < day)
  (first, last) = ends_of(earlier)
  if earlier.first_where(it => it > day) is some(next) {
    previous = try earlier.last_where(it => it < day)
    split = model_price(hire, first, previous) + model_price(hire, next, last)
    return Use.kept(split - model_price(hire, first, last))
  }

  (back, end) = ends_of(try visits.first_where(visit => visit[0] > day))
  apart = model_price(hire, first, last) + model_price(hire, back, end)
  Use.sent_back(model_price(hire, first, end) - apart)
}

test "each day's turn or gap, what a gap saves and where the trucks come match a slow model" (
  claims: List<(SmallDay, Holder)>,
  prices: Prices,
) {
  hire = hire_of(claims, prices)
  (legs, visits) = (legs_of(hire), model_visits(hire))
  for day in 0..40 {
    leg = legs.first_where(it => it.first <= date_at(day) <= it.last)
    expect leg?.use == model_use(hire, visits, day)
  }

  for i in 1..legs.size { expect legs[i - 1].use != legs[i].use }
  for leg in legs { expect leg.length() == leg.first.through(leg.last).size }
  expect legs.filter(leg => leg.is_delivered).map(leg => leg.first)
    == visits.map(visit => date_at(ends_of(visit).0))
  expect legs.filter(leg => leg.is_collected).map(leg => leg.last)
    == visits.map(visit => date_at(ends_of(visit).1))
}

test "no gap is said to save less than nothing, and the machine never goes back for nothing" (
  claims: List<(SmallDay, Holder)>,
  prices: Prices,
) {
  for leg in legs_of(hire_of(claims, prices)) {
    if leg.use is :kept(some(saving)) { expect saving >= 0 }
    if leg.use is :sent_back(some(saving)) { expect saving > 0 }
  }
}

test "the order names each delivery and pick-up, and its prices add up to its total" (
  claims: List<(SmallDay, Holder)>,
  prices: Prices,
) {
  hire = hire_of(claims, prices)
  var expected = "Digger\n", total = 0
  for i, visit in model_visits(hire) {
    (first, last) = ends_of(visit)
    (delivery, pick_up) = (date_at(first), date_at(last))
    expected += "\nDeliver on {wording.date(delivery)} to {hire.holders[delivery]}."
    expected += "\nCollect after {wording.date(pick_up)} from {hire.holders[pick_up]}.\n"
    booking = hire.quote.plan[i].booking
    if booking.weeks > 0 { expected += "{booking.weeks.with_noun("week", "weeks")} + " }
    if booking.days > 0 { expected += "{booking.days.with_noun("day", "days")} + " }
    expected += "delivery: {money(model_price(hire, first, last))}\n"
    total += model_price(hire, first, last)
  }

  expect order_text(hire) == "{expected}\nTotal: {money(total)}"
}

test "the calendar shows the machine on site, and idle, on the same days as the model" (
  claims: List<(SmallDay, Holder)>,
  prices: Prices,
) {
  hire = hire_of(claims, prices)
  (stays, visits) = (stays_of(hire), model_visits(hire))
  var idle = 0
  for day in 0..50 {
    use = model_use(hire, visits, day)
    if use is some(:kept(_)) { idle += 1 }
    number = date_at(day).day_number()
    is_paid_for = hire.quote.plan
      .map(it => it.booking)
      .any(it => it.first <= number < it.first + 7 * it.weeks + it.days)
    expected: Whereabouts = match use {
      some(:turn(_)) if visits.any(visit => visit[0] == day) => :arriving
      some(:turn(_) | :kept(_)) => :on_site
      else => if is_paid_for { :spare } else { :away }
    }

    expect whereabouts(stays, date_at(day)) == expected
  }

  expect stays.sum(stay => stay.idle_days()) == idle
}

// ## Once a booking has been changed

// The hire once its days from `today` on have become `later`.
fn changed(booked: Overview, today: Int, later: [(SmallDay, Holder)]) -> Overview {
  var hire = copy booked
  hire.holders.retain((day, _) => day < date_at(today))
  for (day, holder) in later {
    if day >= today { hire.holders[date_at(day)] = holder.name }
  }

  hire.past = Past.of(booked.quote.plan, date_at(today))
  hire.quote = quote(hire.details.rates, hire.holders, hire.past)
  hire
}

fn is_here(hire: Overview, day: Int) -> Bool {
  leg = legs_of(hire).first_where(it => it.first <= date_at(day) <= it.last) else return false
  leg.use is not :sent_back(_)
}

test "a change leaves the passed days as they were, and only prices a gap that's still to come" (
  claims: List<(SmallDay, Holder)>,
  today: SmallDay,
  later: List<(SmallDay, Holder)>,
  prices: Prices,
) {
  booked = hire_of(claims, prices)
  hire = changed(booked, today, later)
  for day in 0..today { expect is_here(hire, day) == is_here(booked, day) }
  for day in 0..40 {
    expect (whereabouts(stays_of(hire), date_at(day)) is :arriving | :on_site) == is_here(hire, day)
  }

  for leg in legs_of(hire) {
    if leg.use is :kept(saving) | :sent_back(saving) {
      expect (saving is none) == (leg.first < date_at(today))
    }

    if leg.use is :kept(some(saving)) { expect saving >= 0 }
    if leg.use is :sent_back(some(saving)) { expect saving > 0 }
  }
}

test "a machine that goes back after an idle day is collected from whoever had it last" {
  booked = hire_of([(0, :ann), (1, :bo), (4, :cy)], Prices { daily: 3, weekly: 9, delivery: 3 })
  hire = changed(booked, 3, [])
  expect legs_of(hire).last()
    == Leg { first: date_at(2), last: date_at(2), use: :kept(none), is_collected: true }
  expect order_text(hire) == """
    Digger

    Deliver on Wed 15 Dec to ann.
    Collect after Fri 17 Dec from bo.
    3 days + delivery: $11

    Total: $11
    """
}
