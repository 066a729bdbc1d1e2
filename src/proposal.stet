// A change to a booked hire that has yet to be confirmed: how it's saved, when it lapses, and what
// each step does to the hire. proposals.stet has the calls that the page makes.
import time { Date }
import ../share/past { Past }
import ../share/quote { Holders, Quote }
import ./hire { Hire }
import ./holdings { DayRefusal }
import ./rules
import ./schedule { Schedule, lapses_after }

// It's priced on the `past` that its latest change found. Its price stays the lowest until it
// lapses, since until then each day that passes goes as it planned.
pub data Proposal { id: Text, holders: Holders, past: Past, agreed: List<Text> = [] }

// What a change of days did. `cleared` is a change that someone's agreement was lost to, and
// `withdrawn` one that left the same days as the booking.
pub type Outcome = made | changed | cleared | withdrawn

// The proposed days of someone who left or was removed, and what losing them did.
pub data Freed { days: List<Date>, outcome: Outcome }

pub fn Proposal.quote(self, hire: Hire) -> Quote {
  quote.quote(hire.details.rates, @holders, @past)
}

// Those who hold a day in the booking or in the proposal.
pub fn Proposal.deciders(self, hire: Hire) -> List<Text> {
  hire.builders
    .map(builder => builder.id)
    .filter(id => hire.has_days(id) or @holders.any((_, holder) => holder == id))
}

pub fn Proposal.has_everyone_agreed(self, hire: Hire) -> Bool {
  hire.holders.all((_, holder) => @agreed.has(holder))
    and @holders.all((_, holder) => @agreed.has(holder))
}

// ## Lapsing

// The last day to confirm it, which is the first on which it differs from the booking.
pub fn Proposal.last_day(self, hire: Hire) -> Date {
  claim every today: Date {
    (today <= result) == rules.keeps_passed_days(hire, @holders, @past, today)
  }

  booked = Schedule { holders: hire.holders, plan: hire.quote().plan }
  proposed = Schedule { holders: @holders, plan: @quote(hire).plan }
  first = booked.first_difference(proposed) else panic("a proposal's days aren't the booking's")
  proof lapses_after(booked, proposed, first)
  first
}

// Returns none if there's no proposal, or it has lapsed.
pub fn open_proposal(hire: Hire, today: Date) -> Proposal? {
  claim identical(result, rules.open_proposal(hire, today))

  proposal = try hire.proposal
  if today <= proposal.last_day(hire) { proposal } else { none }
}

// Call this before changing what a proposal depends on, so that a lapsed one can't come back.
pub fn note_lapse(edit hire: Hire, today: Date) {
  claim identical(hire, Hire {
    ..old hire,
    proposal: hire.proposal,
    lapsed_after: hire.lapsed_after,
  })

  claim identical(hire.proposal, rules.open_proposal(old hire, today))
  claim if hire.proposal is some(open) {
    identical(hire.proposal, (old hire).proposal)
      and rules.keeps_passed_holders(hire.holders, open.holders, today)
  }

  proposal = hire.proposal else return
  last_day = proposal.last_day(hire)
  if today <= last_day { return }
  hire.proposal = none
  hire.lapsed_after = last_day
}

// ## Changing it

pub fn proposed_days(hire: Hire) -> Holders { hire.proposal?.holders else hire.holders }

// Returns the days that it started from and what it did, or none if it changed nothing. A proposal
// that this starts gets `new_id`.
pub fn change_proposed_days(
  edit hire: Hire,
  builder_id: Str,
  claiming: [Date],
  giving_up: [Date],
  today: Date,
  new_id: Str,
) -> (Holders, Outcome)? {
  spec was = old hire
  claim identical(hire, Hire { ..was, proposal: hire.proposal, lapsed_after: hire.lapsed_after })
  claim if succeeds and result is not none and hire.proposal is some(made) {
    made.agreed.is_empty()
  }

  claim if succeeds and result is not none {
    rules.only_own_days_are_proposed(was, hire, builder_id, today)
  }

  claim if succeeds and result is not none {
    rules.a_proposal_is_ended_fairly(was, hire, builder_id, today)
  }

  claim if succeeds and rules.is_whole(was) and was.is_booked and was.has_builder(builder_id) {
    rules.is_whole(hire)
  }

  note_lapse(edit hire, today)
  earlier = proposed_days(hire)
  later = proposed_days_after(hire, builder_id, claiming, giving_up, today)
  if later == earlier { return none }
  prove rules.keeps_passed_holders(hire.holders, later, today)
  outcome = propose(edit hire, hire.proposal?.id else new_id, later, today)
  prove if rules.is_whole(was) and was.is_booked and was.has_builder(builder_id) {
    rules.proposal_belongs(hire)
  }

  (earlier, outcome)
}

// What the proposed days would be once this builder had made this change to them.
fn proposed_days_after(
  hire: Hire,
  builder_id: Str,
  claiming: [Date],
  giving_up: [Date],
  today: Date,
) -> Holders {
  // Only their own days change, from today on and within the hire's dates.
  spec earlier = proposed_days(hire)
  claim if succeeds {
    every day, holder in earlier {
      result.get(day) == holder or (holder == builder_id and today <= day)
    }
  }

  claim if succeeds {
    every day, holder in result {
      earlier.get(day) == holder
        or (holder == builder_id
          and not earlier.has(day)
          and today <= day
          and hire.details.period.has(day))
    }
  }

  if giving_up.first_where(day => day < today) is some(day) { fail DayRefusal.passed(day) }
  var draft = Hire { ..hire, holders: proposed_days(hire) }
  holdings.change(edit draft, builder_id, claiming, giving_up, today)
  draft.holders
}

// Makes these the days of the proposal with this id, priced afresh and agreed by nobody.
pub fn propose(edit hire: Hire, id: Str, holders: Holders, today: Date) -> Outcome {
  claim identical(hire, Hire { ..old hire, proposal: hire.proposal, lapsed_after: none })
  claim (hire.proposal is none) == (holders == hire.holders)
  claim if hire.proposal is some(made) {
    identical(made.holders, holders) and made.agreed.is_empty()
  }

  claim if hire.proposal is some(made)
      and hire.past.suits(hire.holders)
      and rules.keeps_passed_holders(hire.holders, holders, today) {
    made.past.suits(holders) and (made.past.is_empty() or not holders.is_empty())
  }

  earlier = hire.proposal.take()
  hire.lapsed_after = none
  if holders == hire.holders { return :withdrawn }
  plan = hire.quote().plan
  prove if hire.past.suits(hire.holders)
      and rules.keeps_passed_holders(hire.holders, holders, today) {
    Past.of(plan, today).suits(holders)
      and (Past.of(plan, today).is_empty() or not holders.is_empty())
  } by {
    past.suits_later_days(plan, hire.holders, hire.past, holders, today)
  }

  hire.proposal = Proposal { id, holders, past: Past.of(plan, today) }
  changed = earlier else return :made
  if changed.agreed.is_empty() { :changed } else { :cleared }
}

// Returns none if they had no days in an open proposal.
pub fn free_proposed_days_of(edit hire: Hire, builder_id: Str, today: Date) -> Freed? {
  spec was = old hire
  claim identical(hire, Hire { ..was, proposal: hire.proposal, lapsed_after: hire.lapsed_after })
  claim if hire.proposal is some(left) {
    was.proposal is some(earlier)
      and (identical(left, earlier) or left.agreed.is_empty())
      and every day, holder in left.holders {
        holder != builder_id and earlier.holders.get(day) == holder
      }
  }

  claim if hire.proposal is some(left) {
    rules.open_proposal(was, today) is some(open) and every day, holder in open.holders {
      holder == builder_id or left.holders.get(day) == holder
    }
  }

  claim rules.a_proposal_is_ended_fairly(was, hire, builder_id, today)
  claim if rules.is_whole(was) and not was.has_days(builder_id) { rules.proposal_belongs(hire) }

  note_lapse(edit hire, today)
  Proposal { id, holders: earlier, .. } = copy (try hire.proposal)
  days = earlier.keys().filter(day => earlier[day] == builder_id)
  if not earlier.any((_, holder) => holder == builder_id) { return none }
  later = earlier.filter((_, holder) => holder != builder_id)
  prove if not was.has_days(builder_id) { rules.keeps_passed_holders(hire.holders, later, today) }
  Freed { days: days.sorted(), outcome: propose(edit hire, id, later, today) }
}

// ## Confirming it

// The proposal becomes the booking, agreed by its holders.
pub fn adopt(edit hire: Hire, proposal: Proposal) {
  spec was = old hire
  claim if rules.is_whole(was) and identical(was.proposal, some(proposal)) { rules.is_whole(hire) }

  hire.holders = proposal.holders
  hire.past = proposal.past
  hire.agreed = proposal.agreed.filter(id => proposal.holders.any((_, holder) => holder == id))
  hire.is_booked = not proposal.holders.is_empty()
  hire.proposal = none
}
