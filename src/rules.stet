// What each change to a hire has to obey, where `was` is the hire before it, `now` is the hire
// after it, and `user` made it. State.rules applies these. They don't call the mutations' helpers,
// since a mistake in one would then be in the rule too. They do share the quote, which has its own
// claims, and the clock.
import time { Date, DayNumber }
import ../share/past { Past }
import ../share/quote { Holders, needed_days, quote }
import ../share/visits { OtherPlan, Visit, cost_of, days_on_site, is_on_site, is_there, keeps_to }
import ./clock
import ./event { Happening, Revision, Swap }
import ./hire { Hire, Payment }
import ./proposal { Proposal }

pub fn is_in(hire: Hire, id: Str) -> Bool { hire.builders.any(builder => builder.id == id) }

pub fn starts_fresh(now: Hire, user: Str) -> Bool {
  now.organiser_id == user
    and now.holders.is_empty()
    and now.past.is_empty()
    and now.proposal is none
    and now.agreed.is_empty()
    and not now.is_booked
    and now.payments.is_empty()
    and now.builders.all(builder => builder.id == user)
}

// Where a mutation has a `prove` line that names this, that helps the proof for every mutation.
pub fn may_be_edited(was: Hire, now: Hire, user: Str) -> Bool {
  is_by_a_builder(was, now, user)
    and nobody_is_signed_up(was, now, user)
    and each_sets_their_own_site(was, now, user)
    and only_organiser_manages(was, now, user)
    and each_agrees_to_a_proposal_themselves(was, now, user)
    and if changes_a_booking(was, now) {
      is_confirmed_by_consent(was, now, user)
    } else {
      only_free_days_are_claimed(was, now, user)
        and days_are_kept(was, now, user)
        and a_change_clears_agreement(was, now, user)
        and each_speaks_for_themselves(was, now, user)
        and is_only_booked_by_consent(was, now)
        and (not was.is_booked or now.agreed == was.agreed)
    }
}

pub fn may_be_deleted(was: Hire, user: Str) -> Bool {
  was.organiser_id == user
    and not was.is_booked
    and was.payments.all(payment => paid(was, payment.builder_id) == 0)
}

// Its parts agree with one another.
pub fn is_whole(hire: Hire) -> Bool {
  is_in(hire, hire.organiser_id)
    and is_nobody_in_twice(hire)
    and days_belong(hire)
    and hire.agreed.all(id => hire.holders.any((_, holder) => holder == id))
    and money_belongs(hire)
    and past_belongs(hire)
    and proposal_belongs(hire)
}

pub fn days_belong(hire: Hire) -> Bool {
  hire.holders.all((day, holder) => is_in(hire, holder) and hire.details.period.has(day))
}

fn past_belongs(hire: Hire) -> Bool {
  hire.past.is_empty()
    or (hire.is_booked and not hire.holders.is_empty() and hire.past.suits(hire.holders))
}

pub fn proposal_belongs(hire: Hire) -> Bool {
  proposal = hire.proposal else return true
  hire.is_booked
    and proposal.holders != hire.holders
    and proposal.holders.all((day, holder) => is_in(hire, holder) and hire.details.period.has(day))
    and proposal.past.suits(proposal.holders)
    and (proposal.past.is_empty() or not proposal.holders.is_empty())
}

pub fn money_belongs(hire: Hire) -> Bool {
  hire.payments.all(it => is_in(hire, it.builder_id) or paid(hire, it.builder_id) == 0)
}

// ## People

pub fn is_nobody_in_twice(hire: Hire) -> Bool {
  every j in 0..hire.builders.size {
    every i in 0..j { hire.builders[i].id != hire.builders[j].id }
  }
}

fn is_by_a_builder(was: Hire, now: Hire, user: Str) -> Bool { is_in(was, user) or is_in(now, user) }

fn nobody_is_signed_up(was: Hire, now: Hire, user: Str) -> Bool {
  now.builders.all(builder => builder.id == user or is_in(was, builder.id))
}

// A site is where the supplier is told to deliver.
pub fn each_sets_their_own_site(was: Hire, now: Hire, user: Str) -> Bool {
  now.builders.all(builder => {
    builder.id == user or was.builders.any(it => it.id == builder.id and it.site == builder.site)
  })
}

fn only_organiser_manages(was: Hire, now: Hire, user: Str) -> Bool {
  is_untouched = now.details == was.details
    and now.invite_code == was.invite_code
    and now.is_booked == was.is_booked
    and now.payments == was.payments
    and was.builders.all(builder => builder.id == user or is_in(now, builder.id))
  now.organiser_id == was.organiser_id and (user == was.organiser_id or is_untouched)
}

// ## Days

// A day is only claimed by its new holder, and only if nobody had it.
fn only_free_days_are_claimed(was: Hire, now: Hire, user: Str) -> Bool {
  now.holders.all((day, holder) => {
    was.holders.get(day) == holder or (holder == user and not was.holders.has(day))
  })
}

// A builder who stays in the hire only loses a day by giving it up.
pub fn days_are_kept(was: Hire, now: Hire, user: Str) -> Bool {
  was.holders.all((day, holder) => {
    now.holders.get(day) == holder or holder == user or not is_in(now, holder)
  })
}

// A confirmed change has its own rule about passed days, and `is_whole` covers its dates.
pub fn new_days_are_open(was: Hire, now: Hire, moment: Moment) -> Bool {
  if changes_a_booking(was, now) { return true }
  period = now.details.period
  now.holders.all((day, _) => {
    was.holders.has(day)
      or (period.first <= day <= period.last and clock.today_in(was.details.region, moment) <= day)
  })
}

// ## Agreement

fn has_same_terms(was: Hire, now: Hire) -> Bool {
  now.holders == was.holders and now.past == was.past and now.details.rates == was.details.rates
}

fn a_change_clears_agreement(was: Hire, now: Hire, user: Str) -> Bool {
  has_same_terms(was, now) or is_cleared(now.agreed, was, now, user)
}

// Nobody has agreed, unless it's a builder who has just changed their own days. With the same rates
// and builders, the other rules leave no other way to change the price.
fn is_cleared(agreed: [Text], was: Hire, now: Hire, user: Str) -> Bool {
  is_own_change = now.details.rates == was.details.rates and now.builders == was.builders
  agreed.is_empty() or (is_own_change and agreed.all(id => id == user))
}

pub fn each_speaks_for_themselves(was: Hire, now: Hire, user: Str) -> Bool {
  none_added = now.agreed.all(id => id == user or was.agreed.has(id))
  none_removed = was.agreed.all(id => id == user or now.agreed.has(id))
  none_added and (none_removed or not has_same_terms(was, now))
}

fn is_only_booked_by_consent(was: Hire, now: Hire) -> Bool {
  if was.is_booked or not now.is_booked { return true }
  not now.holders.is_empty() and now.holders.all((_, holder) => now.agreed.has(holder))
}

fn has_begun(hire: Hire, moment: Moment) -> Bool {
  today = clock.today_in(hire.details.region, moment)
  hire.holders.any((day, _) => day <= today)
}

// From the start of a booked day, the hire isn't reopened, or moved to a state where it could be.
// A confirmed change can still give up today.
pub fn a_begun_booking_stands(was: Hire, now: Hire, moment: Moment) -> Bool {
  if changes_a_booking(was, now) { return true }
  not (was.is_booked and has_begun(was, moment)) or (now.is_booked and has_begun(now, moment))
}

// ## Changing a booked hire

pub fn changes_a_booking(was: Hire, now: Hire) -> Bool {
  was.is_booked and not has_same_terms(was, now)
}

// The organiser makes the proposal the booking, once everyone who holds a day before or after has
// agreed to it, and only if nobody then pays more than they would have alone.
pub fn is_confirmed_by_consent(was: Hire, now: Hire, user: Str) -> Bool {
  proposal = was.proposal else return false
  user == was.organiser_id
    and now.details == was.details
    and now.holders == proposal.holders
    and now.past == proposal.past
    and now.proposal is none
    and was.holders.all((_, holder) => proposal.agreed.has(holder))
    and now.holders.all((_, holder) => proposal.agreed.has(holder) and now.agreed.has(holder))
    and now.is_booked == (not now.holders.is_empty())
    and quote(now.details.rates, now.holders, now.past).shares.all(it => it.pays <= it.alone)
}

// Any change to a proposal clears the agreement to it, and nobody agrees for someone else.
pub fn each_agrees_to_a_proposal_themselves(was: Hire, now: Hire, user: Str) -> Bool {
  later = now.proposal else return true
  earlier = was.proposal else return is_cleared(later.agreed, was, now, user)
  if later.holders != earlier.holders or later.past != earlier.past {
    return is_cleared(later.agreed, was, now, user)
  }

  later.agreed.all(id => id == user or earlier.agreed.has(id))
}

// A confirmed change alters no passed day, and isn't priced as if a later one had passed.
pub fn a_change_keeps_the_past(was: Hire, now: Hire, moment: Moment) -> Bool {
  if not changes_a_booking(was, now) { return true }
  today = clock.today_in(was.details.region, moment)
  keeps_passed_days(was, now.holders, now.past, today) and now.past.today <= today.day_number()
}

// So no plan costs less, of all that cover the new days and have the machine where the booking's
// run sheet had it on each passed day.
pub proof fn a_change_is_cheapest(was: Hire, now: Hire, today: Date) {
  require is_whole(now) and now.details.rates == was.details.rates
  require keeps_passed_days(was, now.holders, now.past, today)
    and now.past.today <= today.day_number()

  spec booked = quote(was.details.rates, was.holders, was.past)
  spec changed = quote(was.details.rates, now.holders, now.past)
  claim every other: OtherPlan {
    if (every day, _ in now.holders { is_there(other.visits, day.day_number()) })
        and every day: DayNumber {
          day >= today.day_number() or is_there(other.visits, day) == is_there(booked.plan, day)
        } {
      changed.total <= cost_of(was.details.rates, other.visits)
    }
  } by {
    days = needed_days(now.holders, now.past)
    prove keeps_passed_visits(booked.plan, changed.plan, today)
    prove every day: DayNumber {
      day >= today.day_number() or is_there(other.visits, day) == is_there(changed.plan, day)
    }

    prove every day in now.past.on_site { day < now.past.today }
    prove every day in now.past.on_site { days.has(day) and is_there(other.visits, day) }
    prove every day in days { is_there(other.visits, day) }
    prove keeps_to(other.visits, days, now.past.today)
  }
}

// With these days and this past, each day before today has the holder that it has in the booking,
// and the machine is on site on the same ones.
pub fn keeps_passed_days(booked: Hire, holders: Holders, past: Past, today: Date) -> Bool {
  plan = quote(booked.details.rates, booked.holders, booked.past).plan
  new_plan = quote(booked.details.rates, holders, past).plan
  keeps_passed_holders(booked.holders, holders, today)
    and keeps_passed_visits(plan, new_plan, today)
}

pub fn keeps_passed_visits(earlier: [Visit], later: [Visit], today: Date) -> Bool {
  claim result == every day: DayNumber {
    today.day_number() <= day or is_there(earlier, day) == is_there(later, day)
  }

  days_on_site(earlier).all(day => today.day_number() <= day or is_on_site(later, day))
    and days_on_site(later).all(day => today.day_number() <= day or is_on_site(earlier, day))
}

pub fn keeps_passed_holders(earlier: Holders, later: Holders, today: Date) -> Bool {
  earlier.all((day, holder) => today <= day or later.get(day) == holder)
    and later.all((day, holder) => today <= day or earlier.get(day) == holder)
}

// Returns none if there's no proposal, or it has lapsed.
pub fn open_proposal(hire: Hire, today: Date) -> Proposal? {
  proposal = try hire.proposal
  if keeps_passed_days(hire, proposal.holders, proposal.past, today) { proposal } else { none }
}

pub fn is_proposed_fairly(was: Hire, now: Hire, user: Str, today: Date) -> Bool {
  only_own_days_are_proposed(was, now, user, today)
    and a_proposal_is_ended_fairly(was, now, user, today)
}

// A proposal starts from the open one, or else from the booking. Nobody claims a day in it for
// someone else, takes theirs, or changes one that has passed.
pub fn only_own_days_are_proposed(was: Hire, now: Hire, user: Str, today: Date) -> Bool {
  later = now.proposal?.holders else return true
  if was.proposal?.holders == later and was.proposal?.past == now.proposal?.past { return true }
  earlier = open_proposal(was, today)?.holders else was.holders
  later.all((day, holder) => {
    earlier.get(day) == holder or (holder == user and not earlier.has(day) and today <= day)
  })
    and earlier.all((day, holder) => {
      later.get(day) == holder or (holder == user and today <= day) or not is_in(now, holder)
    })
}

// Only the organiser or someone who has to agree to a proposal can end it.
pub fn a_proposal_is_ended_fairly(was: Hire, now: Hire, user: Str, today: Date) -> Bool {
  if now.proposal is not none or user == was.organiser_id { return true }
  ended = open_proposal(was, today) else return true
  was.holders.any((_, holder) => holder == user) or ended.holders.any((_, holder) => holder == user)
}

// Once a booking has begun or while it has a proposal, a new state doesn't bring back yesterday.
pub fn passed_days_stay_passed(was: Hire, now: Hire, moment: Moment) -> Bool {
  not (was.is_booked and (has_begun(was, moment) or now.proposal is not none))
    or clock.today_in(was.details.region, moment) <= clock.today_in(now.details.region, moment)
}

// ## History

// A change to the machine, the supplier or a booked day's site comes with an `entry` in the history
// that gives the old and the new.
pub fn swaps_are_recorded(was: Hire, now: Hire, entry: Happening?) -> Bool {
  revision = if entry is some(:revised(it)) { it } else { Revision {} }
  site = if entry is some(:changed_site(it)) { some(it) } else { none }
  is_recorded(was.details.machine, now.details.machine, revision.machine)
    and is_recorded(was.details.supplier, now.details.supplier, revision.supplier)
    and was.builders.all(builder => {
      is_on_order = was.is_booked and was.holders.any((_, holder) => holder == builder.id)
      later = now.builders.first_where(it => it.id == builder.id) else return true
      not is_on_order or later.site == builder.site or is_recorded(builder.site, later.site, site)
    })
}

fn is_recorded(was: Str, now: Str, swap: Swap?) -> Bool {
  if swap is some(recorded) { recorded.was == was and recorded.now == now } else { was == now }
}

// ## Money

// How much of this builder's money the organiser has.
fn paid(hire: Hire, id: Str) -> Int {
  hire.payments.filter(payment => payment.builder_id == id).sum(payment => payment.cents)
}

// One payment is recorded or undone at a time, and never along with a new price.
pub fn payments_are_in_order(was: Hire, now: Hire) -> Bool {
  now.payments == was.payments
    or (has_same_terms(was, now) and (is_settlement(was, now) or is_undoing(was, now)))
}

// A new record leaves a builder having paid exactly their share. Until the hire is booked, it can
// only be a refund.
fn is_settlement(was: Hire, now: Hire) -> Bool {
  Payment { builder_id: id, cents } = now.payments.last() else return false
  now.payments[..now.payments.size - 1] == was.payments
    and is_in(was, id)
    and id != was.organiser_id
    and (cents < 0 or (cents > 0 and was.is_booked))
    and paid(was, id) + cents == quote(was.details.rates, was.holders, was.past).due_from(id)
}

// Only a builder's latest record can go.
fn is_undoing(was: Hire, now: Hire) -> Bool {
  was.builders.any(builder => {
    at = was.payments.find_last_where(it => it.builder_id == builder.id) else return false
    now.payments == was.payments[..at] + was.payments[at + 1..]
  })
}

// Undoing a payment leaves alone what was paid by those who have since left.
pub proof fn undoing_keeps_whole(was: Hire, at: Int) {
  require 0 <= at < was.payments.size and is_in(was, was.payments[at].builder_id)
  claim every now: Hire {
    if is_whole(was)
        and identical(now, Hire { ..was, payments: now.payments })
        and now.payments == was.payments.without(at) {
      is_whole(now)
    }
  }
}
