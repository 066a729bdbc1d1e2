// What a hire costs, and each builder's share of that, in cents. The server's quote is the one
// that counts, and the page uses the same code to show what a change would do.
import decimal
import time { Date, DayNumber }
import ./past { Past }
import ./plan {
  Booking, Rival, cheapest, cost, covers, covers_all, is_apart, is_unbeatable,
  only_goes_back_to_save,
}
import ./rates { Rates }
import ./visits { Visit, are_apart, cheapest_from, cost_of, is_there, keeps_to, none_is_cheaper }

// The id of the builder who holds each claimed day. A day can't have two.
pub type Holders = Map<Date, Text>

// `alone` is what the builder would have paid for their days with nobody to share with.
pub data Share { key builder_id: Text, alone: Int, pays: Int }

// There's a share for each builder who holds a day.
pub data Quote { plan: List<Visit>, total: Int, shares: List<Share> }

pub fn quote(rates: Rates, holders: Holders, past: Past) -> Quote {
  // The plan covers every claimed day and keeps to the past, and nothing that does so costs less.
  claim every day, _ in holders { is_there(result.plan, day.day_number()) }
  claim keeps_to(result.plan, needed_days(holders, past), past.today)
  claim result.total == cost_of(rates, result.plan)
  claim none_is_cheaper(rates, needed_days(holders, past), past.today, result.total)

  // Its visits are in order and apart, and each starts on a claimed day.
  claim if past.suits(holders) { fits(result.plan, holders, past) }

  // With no past, no bookings at all cost less, and the machine only goes back if that's cheaper
  // than keeping it.
  spec bookings = result.plan.map(visit => visit.booking)
  claim if past.is_empty() {
    is_unbeatable(rates, all_days(holders), result.total)
      and is_apart(bookings)
      and only_goes_back_to_save(rates, bookings, all_days(holders))
  }

  // The shares add up to the total, and those who hold a day have one each.
  claim if past.is_empty() or not holders.is_empty() {
    result.shares.sum(share => share.pays) == result.total
  }

  claim result.shares.map(share => share.builder_id) == builders_of(holders)

  // Each is less than a cent from its exact proportion.
  spec all_alone = result.shares.sum(share => share.alone)
  claim every share in result.shares {
    is_lowest_price(rates, days_of(holders, share.builder_id), share.alone)
  }

  claim every share in result.shares {
    -all_alone < share.pays * all_alone - result.total * share.alone < all_alone
  }

  // Nobody is paid to take part, and only the past can leave someone worse off for sharing.
  claim every share in result.shares { 0 <= share.pays }
  claim if past.is_empty() or result.total <= all_alone {
    every share in result.shares { share.pays <= share.alone }
  }

  plan = plan_for(rates, holders, past)
  booked = plan.map(visit => visit.booking)
  total = price_of(rates, booked)
  prove total == cost_of(rates, plan)
  proof covering_costs(rates, booked)
  Quote { plan, total, shares: shares_of(rates, holders, total) }
}

fn plan_for(rates: Rates, holders: Holders, past: Past) -> List<Visit> {
  claim every day, _ in holders { is_there(result, day.day_number()) }
  claim keeps_to(result, needed_days(holders, past), past.today)
  claim none_is_cheaper(rates, needed_days(holders, past), past.today, cost_of(rates, result))
  claim if past.suits(holders) { fits(result, holders, past) }
  claim if past.is_empty() {
    result.map(visit => visit.booking) == cheapest(rates, all_days(holders))
  }

  days = needed_days(holders, past)
  plan = cheapest_from(rates, days, past.today)

  // An idle day follows another on site, so a visit that began on one would touch the one before.
  prove every visit in plan { not is_there(plan, visit.booking.first - 1) }
  prove every visit in plan {
    if past.suits(holders) { holders.has(Date.from_day_number(visit.booking.first)) }
  } by {
    prove days.has(visit.booking.first)
    prove every day in past.on_site { days.has(day) and is_there(plan, day) }
    prove every day in past.on_site { day != visit.booking.first - 1 }
  }

  plan
}

fn shares_of(rates: Rates, holders: Holders, total: Int) -> List<Share> {
  proved require total >= 0
  spec all_alone = result.sum(share => share.alone)
  claim result.map(share => share.builder_id) == builders_of(holders)
  claim holders.is_empty() or result.sum(share => share.pays) == total
  claim every share in result {
    is_lowest_price(rates, days_of(holders, share.builder_id), share.alone)
  }

  claim every share in result {
    -all_alone < share.pays * all_alone - total * share.alone < all_alone
  }

  claim every share in result {
    0 <= share.pays and (total > all_alone or share.pays <= share.alone)
  }

  claim if is_unbeatable(rates, all_days(holders), total) { total <= all_alone }

  ids = builders_of(holders)
  own_plans = ids.map(id => cheapest(rates, days_of(holders, id)))
  alone = own_plans.map(own => price_of(rates, own))

  // Everyone's own plans together are one way to cover the days, so the cheapest costs no more.
  prove every day, _ in holders {
    any own in own_plans { covers(own, day.day_number()) }
  }

  prove if is_unbeatable(rates, all_days(holders), total) { total <= alone.sum() } by {
    no_dearer_than_apart(rates, all_days(holders), total, own_plans)
  }

  prove every i in 0..ids.size { alone[i] > 0 } by { covering_costs(rates, own_plans[i]) }

  pays = split(total, alone)
  shares =
    List.filled_by(ids.size, i => Share { builder_id: ids[i], alone: alone[i], pays: pays[i] })
  prove shares.sum(share => share.alone) == alone.sum()
  shares
}

pub fn Quote.share_of(self, builder_id: Str) -> Share? {
  claim if result is some(found) { @shares.has(found) and found.builder_id == builder_id }
  claim if result is none {
    every share in @shares { share.builder_id != builder_id }
  }

  @shares.first_where(share => share.builder_id == builder_id)
}

// What a builder pays, which is nothing if they hold no days.
pub fn Quote.due_from(self, builder_id: Str) -> Int {
  claim if are_distinct(@shares.map(share => share.builder_id)) {
    result == share_in(@shares, builder_id)
  }

  @share_of(builder_id)?.pays else 0
}

pub spec fn share_in(shares: [Share], builder_id: Str) -> Int {
  shares.sum(share => if share.builder_id == builder_id { share.pays } else { 0 })
}

pub spec fn are_distinct(ids: [Text]) -> Bool {
  every j in 0..ids.size {
    every i in 0..j { ids[i] != ids[j] }
  }
}

// Those who would pay more than they would have alone.
pub fn Quote.worse_off(self) -> List<Share> { @shares.filter(share => share.pays > share.alone) }

pub fn Quote.saving(self) -> Int { @shares.sum(share => share.alone) - @total }

// All that the run sheet takes for granted about a plan.
pub spec fn fits(plan: [Visit], holders: Holders, past: Past) -> Bool {
  are_apart(plan)
    and (every day, _ in holders { is_there(plan, day.day_number()) })
    and every visit in plan {
      holders.has(Date.from_day_number(visit.booking.first))
        and (holders.has(Date.from_day_number(visit.last)) or past.on_site.has(visit.last))
    }
}

spec fn is_lowest_price(rates: Rates, days: [DayNumber], price: Int) -> Bool {
  is_unbeatable(rates, days, price)
    and (any own: List<Booking> { covers_all(own, days) and cost(rates, own) == price })
}

fn price_of(rates: Rates, plan: [Booking]) -> Int {
  claim result == cost(rates, plan)

  plan.sum(booking => booking.price(rates))
}

fn all_days(holders: Holders) -> List<DayNumber> {
  claim every day, _ in holders { result.has(day.day_number()) }
  claim every number in result {
    any day, _ in holders { day.day_number() == number }
  }

  holders.keys().map(day => day.day_number())
}

// The claimed days, and the passed ones on which the machine stood idle.
pub fn needed_days(holders: Holders, past: Past) -> List<DayNumber> {
  claim every day: DayNumber {
    result.has(day) == (holders.has(Date.from_day_number(day)) or past.on_site.has(day))
  }

  claim if past.is_empty() { result == all_days(holders) }

  all_days(holders) + past.on_site.filter(day => not holders.has(Date.from_day_number(day)))
}

fn days_of(holders: Holders, id: Str) -> List<DayNumber> {
  claim every day, holder in holders {
    if holder == id { result.has(day.day_number()) }
  }

  claim every number in result {
    any day, holder in holders { holder == id and day.day_number() == number }
  }

  all_days(holders.filter((_, holder) => holder == id))
}

// These are sorted so that who gets an odd cent doesn't depend on who claimed first.
fn builders_of(holders: Holders) -> List<Text> {
  claim every _, holder in holders { result.has(holder) }
  claim every id in result {
    any _, holder in holders { holder == id }
  }

  claim are_distinct(result)

  without_repeats(holders.values().sorted())
}

fn without_repeats(ids: [Text]) -> List<Text> {
  claim every id in ids { result.has(id) }
  claim every id in result { ids.has(id) }
  claim are_distinct(result)

  var kept = List<Text>()
  for id in ids {
    if not kept.has(id) { kept.push(id) }
  }

  kept
}

// The odd cents go to the shares that rounding down cut the most.
fn split(total: Int, weights: [Int]) -> List<Int> {
  proved require weights.all(weight => weight > 0) and 0 <= total
  claim result.size == weights.size and (weights.is_empty() or result.sum() == total)
  spec whole = weights.sum()
  claim every i in 0..weights.size { -whole < result[i] * whole - total * weights[i] < whole }
  claim every i in 0..weights.size {
    0 <= result[i] and (total > whole or result[i] <= weights[i])
  }

  if weights.is_empty() { return [] }
  decimal.split_by_weights(total, weights) else never
}

proof fn covering_costs(rates: Rates, plan: [Booking]) {
  claim cost(rates, plan) >= 0
  claim every day: Int {
    if covers(plan, day) { cost(rates, plan) > 0 }
  }
}

proof fn no_dearer_than_apart(rates: Rates, days: [DayNumber], price: Int, plans: [List<Booking>]) {
  require is_unbeatable(rates, days, price)
  require every day in days {
    any own in plans { covers(own, day) }
  }

  claim price <= plans.sum(own => cost(rates, own))

  costs_add_up(rates, plans)
  together = Rival { bookings: plans.flat_map(own => own) }
  prove covers_all(together.bookings, days)
}

proof fn costs_add_up(rates: Rates, plans: [List<Booking>]) {
  claim cost(rates, plans.flat_map(own => own)) == plans.sum(own => cost(rates, own))

  if plans.size > 0 {
    rest = plans[1..]
    costs_add_up(rates, rest)
    prove plans.flat_map(own => own) == plans[0] + rest.flat_map(own => own)
  }
}

// Going by the people and going by the shares come to the same total.
pub proof fn shares_are_all_counted(shares: [Share], ids: [Text]) {
  require are_distinct(ids)
  require every share in shares { ids.has(share.builder_id) }
  claim ids.sum(id => share_in(shares, id)) == shares.sum(share => share.pays)

  if shares.last() is some(last) {
    shares_are_all_counted(shares[..shares.size - 1], ids)
    counted_once(ids, last)
  }
}

proof fn counted_once(ids: [Text], share: Share) {
  require are_distinct(ids)
  claim ids.sum(id => if share.builder_id == id { share.pays } else { 0 })
    == if ids.has(share.builder_id) { share.pays } else { 0 }
}

// Two sets of terms are compared with `==`, which ignores the order that days were claimed in. So
// that order mustn't move a cent.
pub proof fn same_days_cost_the_same(rates: Rates, shown: Holders, saved: Holders, past: Past) {
  require shown == saved
  claim quote(rates, shown, past).total == quote(rates, saved, past).total
  claim quote(rates, shown, past).shares == quote(rates, saved, past).shares

  (first, second) = (quote(rates, shown, past), quote(rates, saved, past))
  permutation_of_equal_maps(shown, saved)
  prove identical(shown.values().sorted(), saved.values().sorted())
  prove identical(builders_of(shown), builders_of(saved))
  (days, same_days) = (needed_days(shown, past), needed_days(saved, past))
  prove every day: DayNumber { days.has(day) == same_days.has(day) }
  visits.no_dearer_for_the_same_days(rates, days, same_days, past.today, first.total, second.plan)
  visits.no_dearer_for_the_same_days(rates, same_days, days, past.today, second.total, first.plan)
  prove every i in 0..first.shares.size { first.shares[i].alone == second.shares[i].alone } by {
    id = builders_of(shown)[i]
    one_lowest_price(
      rates,
      days_of(shown, id),
      first.shares[i].alone,
      days_of(saved, id),
      second.shares[i].alone,
    )
  }

  prove identical(first.shares.map(share => share.alone), second.shares.map(share => share.alone))
  prove identical(first.shares.map(share => share.pays), second.shares.map(share => share.pays))
}

proof fn one_lowest_price(
  rates: Rates,
  days: [DayNumber],
  price: Int,
  same_days: [DayNumber],
  other_price: Int,
) {
  require is_lowest_price(rates, days, price) and is_lowest_price(rates, same_days, other_price)
  require (every day in days { same_days.has(day) }) and every day in same_days { days.has(day) }
  claim price == other_price

  prove every own: List<Booking> {
    if covers_all(own, days) { other_price <= cost(rates, Rival { bookings: own }.bookings) }
  }

  prove every own: List<Booking> {
    if covers_all(own, same_days) { price <= cost(rates, Rival { bookings: own }.bookings) }
  }
}
