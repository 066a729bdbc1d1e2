// Starting and editing a hire, and reading one.
import calls { Edit }
import time { Date }
import server/backend { Now, Tx, User }
import ../share/details { Details, Period, Region }
import ../share/overview { Neighbour, Overview, Proposed }
import ../share/quote { Holders, Quote, share_in }
import ../share/wording
import ./access
import ./account
import ./balances
import ./changes
import ./clock
import ./event { Revision }
import ./hire { Builder, Hire }
import ./notices
import ./proposal { Proposal, note_lapse, proposed_days }
import ./rules
import ./state { State }

export query one(user: User, db: State, now: Now, id: Text) -> Overview {
  claim if succeeds {
    access.find_hire(db, user.id, id) is some(saved)
      and shows(result, saved)
      and result.id == id
      and result.my_id == user.id
      and (result.invite_code is none or user.id == saved.organiser_id)
  }

  hire = access.hire(db, user, id)
  today = clock.today_in(hire.details.region, now)
  (proposal, lapsed_after) = proposal_in(user, hire, today)
  Overview {
    id,
    details: hire.details,
    today,
    builders: neighbours(db, hire),
    holders: hire.holders,
    past: hire.past,
    quote: hire.quote(),
    agreed: hire.agreed,
    is_booked: hire.is_booked,
    has_begun: hire.has_begun(today),
    balances: balances.of(hire, id),
    proposal,
    lapsed_after,
    my_id: user.id,
    organiser_id: hire.organiser_id,
    may_organise: access.may_organise(user, hire),
    invite_code: access.invite_code(user, hire),
  }
}

// These are the saved hire's days and rates, their price, and what's due from each builder.
spec fn shows(shown: Overview, saved: Hire) -> Bool {
  Quote { shares, total, .. } = shown.quote
  shown.details == saved.details
    and identical(shown.holders, saved.holders)
    and identical(shown.past, saved.past)
    and shown.organiser_id == saved.organiser_id
    and shown.is_priced()
    and (not saved.past.suits(saved.holders) or shown.has_sound_plan())
    and (every id: Text { shown.quote.due_from(id) == share_in(shares, id) })
    and shows_proposal(shown.proposal, saved, shown.today)
    and identical(shown.balances, balances.of(saved, shown.id))
    and (not rules.is_whole(saved)
      or shown.balances.sum(balance => balance.due) + shown.quote.due_from(shown.organiser_id)
        == total)
}

// It's the saved proposal and its price, unless that has lapsed.
spec fn shows_proposal(shown: Proposed?, saved: Hire, today: Date) -> Bool {
  open = rules.open_proposal(saved, today) else return shown is none
  shown is some(proposed)
    and identical(proposed.holders, open.holders)
    and identical(proposed.past, open.past)
    and identical(proposed.quote, quote.quote(saved.details.rates, open.holders, open.past))
}

// The open proposal, or else the last day of one that lapsed.
fn proposal_in(user: User, hire: Hire, today: Date) -> (Proposed?, Date?) {
  claim shows_proposal(result.0, hire, today)

  proposal = hire.proposal else return (none, hire.lapsed_after)
  last_day = proposal.last_day(hire)
  if last_day < today { return (none, last_day) }
  Proposal { holders, past, agreed, .. } = proposal
  may_turn_down = access.may_turn_down(user, hire, proposal)
  (Proposed { holders, past, quote: proposal.quote(hire), agreed, last_day, may_turn_down }, none)
}

fn neighbours(db: State, hire: Hire) -> List<Neighbour> {
  List.filled_by(hire.builders.size, i => {
    Builder { id, site } = hire.builders[i]
    Neighbour { id, name: account.name_of(db, id), site, colour: i }
  })
}

// Returns the new hire's id.
export mutation start(user: User, edit db: State, edit tx: Tx, now: Now, details: Details) -> Text {
  check_not_over(details, now)
  id = tx.new_id()
  builders: List<Builder> = [Builder { id: user.id }]
  hire = Hire { organiser_id: user.id, details, invite_code: tx.new_id(), builders }
  db.add_hire(id, hire)
  changes.record(edit db, edit tx, id, :started)
  id
}

export query details_to_edit(user: User, db: State, id: Text) -> Details {
  access.organised_hire(db, user, id).details
}

export mutation update(
  user: User,
  edit db: State,
  edit tx: Tx,
  id: Text,
  change: Edit<Details>,
) -> Details {
  var hire = access.organised_hire(db, user, id)
  spec saved = hire
  details = change.over(hire.details)
  if details == hire.details { return details }
  note_lapse(edit hire, clock.today_in(hire.details.region, tx.now))
  check_edit(hire, details, tx.now)

  revision = Revision.between(hire.details, details)
  cleared = if revision.new_rates is none { [] } else { hire.clear_agreement() }
  hire.details = copy details
  prove rules.may_be_edited(saved, hire, user.id)
  changes.save(edit db, edit tx, id, hire, :revised(revision), cleared: cleared)
  announce(edit db, edit tx, id, hire.holder_ids(), revision)
  details
}

// Mails those who hold a day about the new details that they rely on.
fn announce(edit db: State, edit tx: Tx, id: Str, holder_ids: [Text], revision: Revision) {
  Revision { machine, supplier, is_new_pay_to, .. } = revision
  if machine is not none {
    notices.queue(edit db, edit tx, id, holder_ids, :new_machine)
  }

  if supplier is not none {
    notices.queue(edit db, edit tx, id, holder_ids, :new_supplier)
  }

  if is_new_pay_to { notices.queue(edit db, edit tx, id, holder_ids, :new_pay_to) }
}

// An edit that's wrong in several ways is refused for the first of these.
fn check_edit(hire: Hire, edited: Details, now: Moment) {
  check_dates_include(edited.period, hire.holders, "claimed")
  check_dates_include(edited.period, proposed_days(hire), "proposed")
  if edited.period != hire.details.period { check_not_over(edited, now) }
  check_days_stay_passed(hire, edited.region, now)
  if edited.rates != hire.details.rates { hire.check_not_booked() }
}

fn check_dates_include(period: Period, holders: Holders, held_as: Str) {
  if holders.keys().first_where(day => not period.has(day)) is some(day) {
    fail calls.invalid("{wording.date(day)} is {held_as}, so the dates have to include it.")
  }
}

// Just after midnight, it's still yesterday further west. There a booking that has begun could be
// reopened, and a proposal could change a day that has passed, or outlive its last day.
fn check_days_stay_passed(hire: Hire, new_region: Region, now: Moment) {
  today = clock.today_in(hire.details.region, now)
  has_begun = hire.has_begun(today)
  is_at_stake = hire.is_booked and (has_begun or hire.proposal is not none)
  if not is_at_stake { return }
  today_there = clock.today_in(new_region, now)
  if today <= today_there { return }
  reason = if has_begun and not hire.has_begun(today_there) {
    "Its first day has begun, but not yet in that state."
  } else {
    "It's still yesterday in that state."
  }

  fail calls.invalid("{reason} Try again in the morning.")
}

fn check_not_over(details: Details, now: Moment) {
  if details.period.last < clock.today_in(details.region, now) {
    fail calls.invalid("Those dates have already passed.")
  }
}
