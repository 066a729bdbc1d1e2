// The calls for changing a booked hire, which takes a proposal that everyone it touches has agreed
// to. proposal.stet works out what each does to the hire, and these save that and send the mail.
import calls { Seen }
import time { Date }
import server/backend { Tx, User }
import ../share/overview { Terms }
import ../share/quote { Quote }
import ../share/wording
import ./access
import ./account
import ./changes
import ./clock
import ./event { Happening }
import ./hire { Hire }
import ./holdings
import ./news { Turn }
import ./notices
import ./proposal {
  Freed, Outcome, Proposal, adopt, change_proposed_days, open_proposal, proposed_days,
}
import ./rules
import ./state { State }

// Claims days and gives them up in the proposal, which starts from the booked days. This is apart
// from days.change, so that a page that's behind can't do one when it meant the other.
export mutation change(
  user: User,
  edit db: State,
  edit tx: Tx,
  id: Text,
  claiming: List<Date>,
  giving_up: List<Date>,
) {
  // Only the proposal changes, and nobody has then agreed to it. The proof of State.rules sees only
  // these claims, so they say that it's kept too.
  claim if succeeds {
    db.hires.differs_only_at(old db.hires, id)
      and (old db).saved_hire(id) is some(was)
      and db.saved_hire(id) is some(now)
      and identical(now, Hire { ..was, proposal: now.proposal, lapsed_after: now.lapsed_after })
      and (identical(now, was) or now.proposal?.agreed.is_empty() != false)
      and rules.is_in(was, user.id)
      and rules.may_be_edited(was, now, user.id)
      and rules.is_proposed_fairly(
        was,
        now,
        user.id,
        clock.today_in(was.details.region, old tx.now),
      )
  }

  claim if succeeds and (old db).saved_hire(id) is some(was) and rules.is_whole(was) {
    db.saved_hire(id) is some(now) and rules.is_whole(now) and rules.proposal_belongs(now)
  }

  saved = access.hire(db, user, id)
  if not saved.is_booked {
    fail calls.invalid("This hire isn't booked, so you can change your days without a proposal.")
  }

  today = clock.today_in(saved.details.region, tx.now)
  var hire = copy saved
  revised = change_proposed_days(
    edit hire,
    user.id,
    claiming,
    giving_up,
    today,
    tx.new_id(),
  ) catch refusal {
    fail calls.invalid("{holdings.explain(db, refusal)}, so nothing was proposed.")
  }

  (earlier, outcome) = revised else return
  later = proposed_days(hire)
  what =
    Happening.proposed(holdings.only_in(later, earlier), holdings.only_in(earlier, later), outcome)
  prove rules.may_be_edited(saved, hire, user.id)
  changes.save(edit db, edit tx, id, hire, what)
  announce(edit db, edit tx, id, hire, outcome)
}

export mutation agree(user: User, edit db: State, edit tx: Tx, seen: Seen<Terms>) {
  // They have then agreed to the days that they saw, and nothing else has changed.
  claim if succeeds {
    db.hires.differs_only_at(old db.hires, seen.value.id)
      and (old db).saved_hire(seen.value.id) is some(was)
      and was.proposal is some(earlier)
      and db.saved_hire(seen.value.id) is some(now)
      and now.proposal is some(later)
      and identical(now, Hire { ..was, proposal: Proposal { ..earlier, agreed: later.agreed } })
      and seen.value.holders == later.holders
      and later.agreed.has(user.id)
      and (every id in later.agreed { id == user.id or earlier.agreed.has(id) })
      and rules.may_be_edited(was, now, user.id)
      and (not rules.is_whole(was) or rules.is_whole(now))
  }

  id = seen.value.id
  var hire = access.hire(db, user, id)
  spec saved = hire
  var proposal = as_seen(hire, seen, tx.now)
  if not proposal.deciders(hire).has(user.id) {
    fail calls.invalid("You have no days, so there's nothing for you to agree to.")
  }

  price = fair_price(db, hire, proposal)
  if proposal.agreed.has(user.id) { return }
  proposal.agreed.push(user.id)
  hire.proposal = proposal
  prove rules.each_agrees_to_a_proposal_themselves(saved, hire, user.id)
  prove rules.may_be_edited(saved, hire, user.id)
  changes.save(edit db, edit tx, id, hire, :agreed_to_proposal(price.due_from(user.id)), seen: seen)
  if proposal.has_everyone_agreed(hire) {
    notices.queue(
      edit db,
      edit tx,
      id,
      [copy hire.organiser_id],
      :proposal(:all_agreed(proposal.id)),
    )
  }
}

// `seen` are the terms as the page showed them with this change made. If the agreement is refused,
// nothing is proposed either.
export mutation change_and_agree(
  user: User,
  edit db: State,
  edit tx: Tx,
  seen: Seen<Terms>,
  claiming: List<Date>,
  giving_up: List<Date>,
) {
  claim if succeeds {
    db.saved_hire(seen.value.id)?.proposal is some(saved)
      and seen.value.holders == saved.holders
      and saved.agreed.has(user.id)
  }

  id = seen.value.id
  change(user, edit db, edit tx, id, claiming, giving_up)
  if access.hire(db, user, id).proposal is none {
    fail calls.invalid(
      "That would leave the days as they're booked, so there's nothing to agree to."
    )
  }

  agree(user, edit db, edit tx, seen)
}

export mutation turn_down(user: User, edit db: State, edit tx: Tx, seen: Seen<Terms>) {
  id = seen.value.id
  var hire = access.hire(db, user, id)
  proposal = as_seen(hire, seen, tx.now)
  if not access.may_turn_down(user, hire, proposal) {
    fail calls.forbidden("Only the organiser, or someone who has to agree, can turn it down.")
  }

  hire.proposal = none
  changes.save(edit db, edit tx, id, hire, :turned_down)
  tell_shares(
    edit db,
    edit tx,
    id,
    proposal.deciders(hire),
    hire.quote(),
    share => :turned_down(share),
  )
}

// The organiser says that the supplier has accepted the new order.
export mutation confirm(user: User, edit db: State, edit tx: Tx, seen: Seen<Terms>) {
  id = seen.value.id
  saved = access.organised_hire(db, user, id)
  proposal = as_seen(saved, seen, tx.now)
  price = fair_price(db, saved, proposal)
  if not proposal.has_everyone_agreed(saved) {
    fail calls.invalid("It can't be confirmed until everyone who has a day has agreed.")
  }

  if not saved.is_booked or proposal.holders == saved.holders {
    panic("a proposal changes a booking")
  }

  var hire = copy saved
  adopt(edit hire, proposal)
  prove rules.changes_a_booking(saved, hire)
  prove rules.is_confirmed_by_consent(saved, hire, user.id)
  prove rules.may_be_edited(saved, hire, user.id)
  prove rules.a_change_keeps_the_past(saved, hire, tx.now)
  prove if rules.is_whole(saved) { rules.is_whole(hire) }
  changes.save(edit db, edit tx, id, hire, :confirmed(saved.quote().total, price.total), seen: seen)
  tell_shares(edit db, edit tx, id, proposal.deciders(saved), price, share => {
    if hire.is_booked { :confirmed(share) } else { :called_off }
  })
}

// The hire's open proposal, if it's still the one that the page showed.
fn as_seen(hire: Hire, seen: Seen<Terms>, now: Moment) -> Proposal {
  claim if succeeds {
    today = clock.today_in(hire.details.region, now)
    identical(hire.proposal, some(result))
      and rules.keeps_passed_days(hire, result.holders, result.past, today)
      and result.past.today <= today.day_number()
  }

  claim if succeeds {
    seen.value.rates == hire.details.rates
      and seen.value.holders == result.holders
      and seen.value.past == result.past
  }

  today = clock.today_in(hire.details.region, now)
  proposal = open_proposal(hire, today) else {
    has_lapsed = hire.proposal is not none or hire.lapsed_after is not none
    fail calls.invalid(
      if has_lapsed { "That proposal has lapsed." } else { "That proposal has ended." }
    )
  }

  Proposal { holders, past, .. } = proposal
  if today.day_number() < past.today {
    fail calls.invalid("The server's clock has gone back since this was proposed. Try again later.")
  }

  seen.check_unchanged(
    Terms { id: seen.value.id, rates: hire.details.rates, holders, past },
    message: "The proposal has just changed. Check the new price, and try again.",
  )

  proposal
}

fn fair_price(db: State, hire: Hire, proposal: Proposal) -> Quote {
  claim if succeeds {
    proposal.quote(hire).shares.all(share => share.pays <= share.alone)
  }

  price = proposal.quote(hire)
  if price.worse_off().first() is some(share) {
    reason = wording.over_alone(account.name_of(db, share.builder_id), share.pays, share.alone)
    fail calls.invalid("This proposal can't go ahead. {reason}")
  }

  price
}

// Tells of the proposed days that someone lost by leaving or being removed, if they had any.
pub fn record_freed(edit db: State, edit tx: Tx, id: Str, hire: Hire, found: Freed?) {
  claim identical(db.hires, old db.hires) and identical(db.names, old db.names)

  freed = found else return
  changes.record(edit db, edit tx, id, :freed_proposed(freed))
  announce(edit db, edit tx, id, hire, freed.outcome)
}

// Mails those who have to agree about a change to the proposed days.
fn announce(edit db: State, edit tx: Tx, id: Str, hire: Hire, outcome: Outcome) {
  claim identical(db.hires, old db.hires) and identical(db.names, old db.names)

  if hire.proposal is some(proposal) {
    turn: Turn = if outcome is :made { :made(proposal.id) } else { :changed(proposal.id) }
    notices.queue(edit db, edit tx, id, proposal.deciders(hire), :proposal(turn))
  } else {
    tell_shares(edit db, edit tx, id, hire.holder_ids(), hire.quote(), share => :withdrawn(share))
  }
}

// Mails each reader how a proposal ended, with their own share of `price`.
fn tell_shares(
  edit db: State,
  edit tx: Tx,
  id: Str,
  readers: [Text],
  price: Quote,
  turn: fn(Int) -> Turn,
) {
  claim identical(db.hires, old db.hires) and identical(db.names, old db.names)

  for reader in readers {
    notices.queue(edit db, edit tx, id, [copy reader], :proposal(turn(price.due_from(reader))))
  }
}
