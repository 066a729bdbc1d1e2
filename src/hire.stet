// One shared hire, as it's saved.
import calls { Seen }
import time { Date }
import ../share/details { Details, ShortText }
import ../share/overview { Balance, Terms }
import ../share/past { Past }
import ../share/quote { Holders, Quote, are_distinct, share_in }
import ./news { Label }
import ./proposal { Freed, Outcome, Proposal, Schedule, lapses_after }
import ./rules

// `site` is where the machine has to go on their days, such as a lot number.
pub data Builder { id: Text, site: ShortText = "" }

// Money that the organiser has had from a builder. It's negative for a refund.
pub data Payment { builder_id: Text, cents: Int }

pub data Hire {
  organiser_id: Text,
  details: Details,
  invite_code: Text,        // Anyone who has this can join.
  builders: List<Builder>,  // in the order that they joined, so the organiser is first
  holders: Holders = Map(),
  agreed: List<Text> = [],  // the ids of those who have agreed to the price as it stands
  is_booked: Bool = false,
  payments: List<Payment> = [],
  past: Past = Past {},  // what the latest confirmed change had to keep to

  // Time alone makes a proposal lapse, so a saved one may have. Read it with `open_proposal`.
  proposal: Proposal? = none,
  lapsed_after: Date? = none,  // the last day of a lapsed one that has been cleared away
}

pub fn Hire.has_builder(self, id: Str) -> Bool { @builders.any(builder => builder.id == id) }

pub fn Hire.has_days(self, id: Str) -> Bool { @holders.any((_, holder) => holder == id) }

pub fn Hire.holder_ids(self) -> List<Text> {
  @builders.map(builder => builder.id).filter(id => @has_days(id))
}

pub fn Hire.label(self) -> Label {
  Label { machine: @details.machine, organiser_id: @organiser_id }
}

pub fn Hire.has_everyone_agreed(self) -> Bool {
  not @holders.is_empty() and @holders.all((_, holder) => @agreed.has(holder))
}

// The price is never saved, so it can't fall behind the days or the rates.
pub fn Hire.quote(self) -> Quote { quote.quote(@details.rates, @holders, @past) }

pub fn Hire.paid_by(self, builder_id: Str) -> Int {
  @payments.filter(payment => payment.builder_id == builder_id).sum(payment => payment.cents)
}

// There's one for each builder who has a share or has made a payment, apart from the organiser.
pub fn Hire.balances(self, hire_id: Str) -> List<Balance> {
  spec price = quote.quote(@details.rates, @holders, @past)
  spec shares = price.shares
  claim every balance in result {
    balance.hire_id == hire_id
      and balance.builder_id != @organiser_id
      and balance.due == share_in(shares, balance.builder_id)
      and balance.paid
        == @payments.sum(it => if it.builder_id == balance.builder_id { it.cents } else { 0 })
  }

  claim every builder in @builders {
    builder.id == @organiser_id
      or result.any(it => it.builder_id == builder.id)
      or (share_in(shares, builder.id) == 0 and @paid_by(builder.id) == 0)
  }

  // Nobody is asked twice, and with the organiser's own share it all comes to the total.
  claim if rules.is_whole(self) {
    are_distinct(result.map(balance => balance.builder_id))
      and result.sum(balance => balance.due) + share_in(shares, @organiser_id) == price.total
  }

  priced = @quote()
  ids = @builders.map(builder => builder.id)
  payers = ids.filter(id => id != @organiser_id and (@has_records(id) or @has_days(id)))
  prove if rules.is_whole(self) { are_distinct(ids) }
  prove if rules.is_whole(self) { are_distinct(payers) }
  prove if rules.is_whole(self) {
    payers.sum(id => share_in(shares, id)) + share_in(shares, @organiser_id) == priced.total
  } by {
    prove every share in shares { @has_days(share.builder_id) }
    prove every share in shares { ids.has(share.builder_id) }
    quote.shares_are_all_counted(shares, payers + [@organiser_id])
  }

  payers.map(id => Balance {
    hire_id,
    builder_id: id,
    due: priced.due_from(id),
    paid: @paid_by(id),
    has_records: @has_records(id),
  })
}

fn Hire.has_records(self, builder_id: Str) -> Bool {
  @payments.any(it => it.builder_id == builder_id)
}

// Call this before changing the days, the rates or who has agreed.
pub fn Hire.check_not_booked(self) {
  if @is_booked {
    fail calls.invalid(
      "This hire is booked. Unless it's reopened, its days and price only change by a proposal."
    )
  }
}

// Returns the builders who had agreed.
pub fn Hire.clear_agreement(edit self) -> List<Text> { replace(edit @agreed, []) }

// The terms come from the browser, so they're only compared with the saved ones.
pub fn Hire.check_terms(self, seen: Seen<Terms>) {
  seen.check_unchanged(
    Terms { id: seen.value.id, rates: @details.rates, holders: @holders, past: @past },
    message: "The days or rates have just changed. Check the new price, and try again.",
  )
}

// Once the machine may be out, a new plan could rewrite what has already happened.
pub fn Hire.has_begun(self, today: Date) -> Bool {
  @holders.any((day, _) => day <= today) or not @past.is_empty()
}

pub type DayRefusal = held(day: Date, holder: Text) | passed(Date) | outside_period(Date)

// A day that's in both lists is claimed.
pub fn Hire.change_days(
  edit self,
  builder_id: Str,
  claiming: [Date],
  giving_up: [Date],
  today: Date,
) {
  spec held = old @holders
  claim succeeds
    == ((every day in giving_up { (held.get(day) else builder_id) == builder_id })
      and every day in claiming { (old self).can_have(builder_id, day, today) })

  // Those days change as asked, and nothing else does.
  claim identical(self, Hire { ..old self, holders: @holders })
  claim if succeeds {
    every day: Date {
      if claiming.has(day) {
        @holders.get(day) == builder_id
      } else if giving_up.has(day) {
        not @holders.has(day)
      } else {
        @holders.get(day) == held.get(day)
      }
    }
  }

  // Nobody else gains or loses a day.
  claim every day, holder in held { holder == builder_id or @holders.get(day) == holder }
  claim every day, holder in @holders {
    held.get(day) == holder or (holder == builder_id and not held.has(day))
  }

  for at, day in giving_up {
    invariant every i in 0..at { (held.get(giving_up[i]) else builder_id) == builder_id }

    @check_not_anothers(builder_id, day)
  }

  for at, day in claiming {
    invariant every i in 0..at { @can_have(builder_id, claiming[i], today) }

    @check_not_anothers(builder_id, day)
    if @holders.has(day) { continue }
    if not @details.period.has(day) { fail DayRefusal.outside_period(day) }
    if day < today { fail DayRefusal.passed(day) }
  }

  @holders.retain((day, _) => not giving_up.has(day))
  spec kept = @holders
  for at, day in claiming {
    invariant every other: Date {
      if claiming[..at].has(other) {
        @holders.get(other) == builder_id
      } else {
        @holders.get(other) == kept.get(other)
      }
    }

    @holders[day] = builder_id
  }
}

spec fn Hire.can_have(self, builder_id: Str, day: Date, today: Date) -> Bool {
  match @holders.get(day) {
    some(holder) => holder == builder_id
    none => today <= day and @details.period.first <= day <= @details.period.last
  }
}

fn Hire.check_not_anothers(self, builder_id: Str, day: Date) {
  if @holders.get(day) is some(holder) and holder != builder_id {
    fail DayRefusal.held(day, holder)
  }
}

pub fn Hire.free_days_of(edit self, builder_id: Str) {
  spec held = old @holders
  claim identical(self, Hire { ..old self, holders: @holders })
  claim every day, holder in held { holder == builder_id or @holders.get(day) == holder }
  claim every day, holder in @holders { holder != builder_id and held.get(day) == holder }

  @holders.retain((_, holder) => holder != builder_id)
}

// ## Changing a booked hire

pub fn Hire.quote_for(self, proposal: Proposal) -> Quote {
  quote.quote(@details.rates, proposal.holders, proposal.past)
}

// The last day to confirm it, which is the first on which it differs from the booking.
pub fn Hire.last_day_for(self, proposal: Proposal) -> Date {
  claim every today: Date {
    (today <= result) == rules.keeps_passed_days(self, proposal.holders, proposal.past, today)
  }

  booked = Schedule { holders: @holders, plan: @quote().plan }
  proposed = Schedule { holders: proposal.holders, plan: @quote_for(proposal).plan }
  first = booked.first_difference(proposed) else panic("a proposal's days aren't the booking's")
  proof lapses_after(booked, proposed, first)
  first
}

// Returns none if there's no proposal, or it has lapsed.
pub fn Hire.open_proposal(self, today: Date) -> Proposal? {
  claim identical(result, rules.open_proposal(self, today))

  proposal = try @proposal
  if today <= @last_day_for(proposal) { proposal } else { none }
}

// Call this before changing what a proposal depends on, so that a lapsed one can't come back.
pub fn Hire.note_lapse(edit self, today: Date) {
  claim identical(self, Hire { ..old self, proposal: @proposal, lapsed_after: @lapsed_after })
  claim identical(@proposal, rules.open_proposal(old self, today))
  claim if @proposal is some(open) {
    identical(@proposal, old @proposal)
      and rules.keeps_passed_holders(@holders, open.holders, today)
  }

  last_day = @last_day_for(@proposal else return)
  if today <= last_day { return }
  @proposal = none
  @lapsed_after = last_day
}

pub fn Hire.proposed_days(self) -> Holders { @proposal?.holders else @holders }

// Returns the days that it started from and what it did, or none if it changed nothing. A proposal
// that this starts gets `new_id`.
pub fn Hire.change_proposed_days(
  edit self,
  builder_id: Str,
  claiming: [Date],
  giving_up: [Date],
  today: Date,
  new_id: Str,
) -> (Holders, Outcome)? {
  spec was = old self
  claim identical(self, Hire { ..was, proposal: @proposal, lapsed_after: @lapsed_after })
  claim if succeeds and result is not none and @proposal is some(made) { made.agreed.is_empty() }
  claim if succeeds and result is not none {
    rules.only_own_days_are_proposed(was, self, builder_id, today)
  }

  claim if succeeds and result is not none {
    rules.a_proposal_is_ended_fairly(was, self, builder_id, today)
  }

  claim if succeeds and rules.is_whole(was) and was.is_booked and was.has_builder(builder_id) {
    rules.is_whole(self)
  }

  @note_lapse(today)
  earlier = @proposed_days()
  later = @proposed_days_after(builder_id, claiming, giving_up, today)
  if later == earlier { return none }
  prove rules.keeps_passed_holders(@holders, later, today)
  outcome = @propose(@proposal?.id else new_id, later, today)
  prove if rules.is_whole(was) and was.is_booked and was.has_builder(builder_id) {
    rules.proposal_belongs(self)
  }

  (earlier, outcome)
}

// What the proposed days would be once this builder had made this change to them.
fn Hire.proposed_days_after(
  self,
  builder_id: Str,
  claiming: [Date],
  giving_up: [Date],
  today: Date,
) -> Holders {
  // Only their own days change, from today on and within the hire's dates.
  spec earlier = @proposed_days()
  claim if succeeds {
    every day, holder in earlier {
      result.get(day) == holder or (holder == builder_id and today <= day)
    }
  }

  claim if succeeds {
    every day, holder in result {
      earlier.get(day) == holder
        or (holder == builder_id
          and not earlier.has(day)
          and today <= day
          and @details.period.has(day))
    }
  }

  if giving_up.first_where(day => day < today) is some(day) { fail DayRefusal.passed(day) }
  var draft = Hire { ..self, holders: @proposed_days() }
  draft.change_days(builder_id, claiming, giving_up, today)
  draft.holders
}

// Makes these the days of the proposal with this id, priced afresh and agreed by nobody.
pub fn Hire.propose(edit self, id: Str, holders: Holders, today: Date) -> Outcome {
  claim identical(self, Hire { ..old self, proposal: @proposal, lapsed_after: none })
  claim (@proposal is none) == (holders == @holders)
  claim if @proposal is some(made) { identical(made.holders, holders) and made.agreed.is_empty() }
  claim if @proposal is some(made)
      and @past.suits(@holders)
      and rules.keeps_passed_holders(@holders, holders, today) {
    made.past.suits(holders) and (made.past.is_empty() or not holders.is_empty())
  }

  earlier = @proposal.take()
  @lapsed_after = none
  if holders == @holders { return :withdrawn }
  plan = @quote().plan
  prove if @past.suits(@holders) and rules.keeps_passed_holders(@holders, holders, today) {
    Past.of(plan, today).suits(holders)
      and (Past.of(plan, today).is_empty() or not holders.is_empty())
  } by {
    past.suits_later_days(plan, @holders, @past, holders, today)
  }

  @proposal = Proposal { id, holders, past: Past.of(plan, today) }
  changed = earlier else return :made
  if changed.agreed.is_empty() { :changed } else { :cleared }
}

// Returns none if they had no days in an open proposal.
pub fn Hire.free_proposed_days_of(edit self, builder_id: Str, today: Date) -> Freed? {
  spec was = old self
  claim identical(self, Hire { ..was, proposal: @proposal, lapsed_after: @lapsed_after })
  claim if @proposal is some(left) {
    was.proposal is some(earlier)
      and (identical(left, earlier) or left.agreed.is_empty())
      and every day, holder in left.holders {
        holder != builder_id and earlier.holders.get(day) == holder
      }
  }

  claim if @proposal is some(left) {
    rules.open_proposal(was, today) is some(open) and every day, holder in open.holders {
      holder == builder_id or left.holders.get(day) == holder
    }
  }

  claim rules.a_proposal_is_ended_fairly(was, self, builder_id, today)
  claim if rules.is_whole(was) and not was.has_days(builder_id) { rules.proposal_belongs(self) }

  @note_lapse(today)
  Proposal { id, holders: earlier, .. } = copy (try @proposal)
  days = earlier.keys().filter(day => earlier[day] == builder_id)
  if not earlier.any((_, holder) => holder == builder_id) { return none }
  later = earlier.filter((_, holder) => holder != builder_id)
  prove if not was.has_days(builder_id) { rules.keeps_passed_holders(@holders, later, today) }
  Freed { days: days.sorted(), outcome: @propose(id, later, today) }
}

// Those who hold a day in the booking or in the proposal.
pub fn Hire.deciders_of(self, proposal: Proposal) -> List<Text> {
  @builders
    .map(builder => builder.id)
    .filter(id => @has_days(id) or proposal.holders.any((_, holder) => holder == id))
}

pub fn Hire.have_all_agreed_to(self, proposal: Proposal) -> Bool {
  @holders.all((_, holder) => proposal.agreed.has(holder))
    and proposal.holders.all((_, holder) => proposal.agreed.has(holder))
}

// The proposal becomes the booking, agreed by its holders.
pub fn Hire.adopt(edit self, proposal: Proposal) {
  spec was = old self
  claim if rules.is_whole(was) and identical(was.proposal, some(proposal)) { rules.is_whole(self) }

  @holders = proposal.holders
  @past = proposal.past
  @agreed = proposal.agreed.filter(id => proposal.holders.any((_, holder) => holder == id))
  @is_booked = not proposal.holders.is_empty()
  @proposal = none
}
