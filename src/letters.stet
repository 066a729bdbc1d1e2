// The words of a mail about a hire.
import ../share/details { Details }
import ../share/wording { money, quoted }
import ./access
import ./account
import ./clock
import ./hire { Hire }
import ./news { Fact, News, Occasion, Turn }
import ./proposal { Proposal, open_proposal }
import ./state { State }

pub data Letter { subject: Text, text: Text }

// Puts all that's still true in one mail, or returns none if nothing is.
pub fn write(
  db: State,
  site_url: Href,
  hire_id: Str,
  reader_id: Str,
  waiting: [News],
  now: Moment,
) -> Letter? {
  hire = access.find_hire(db, reader_id, hire_id) else return write_to_outsider(db, waiting)
  link: Href = "{site_url}/hires/{hire_id}"
  gather(
    hire.details.machine,
    waiting.filter_map(it => words_for(db, hire, reader_id, it, now)),
    "\n{link}\n",
  )
}

// Someone who can't open the hire is only told what was saved for them while they could.
fn write_to_outsider(db: State, waiting: [News]) -> Letter? {
  facts = waiting.filter_map(it => if it is :lasting(fact, label) { (fact, label) } else { none })
  (_, latest) = try facts.last()
  heading = "{latest.machine}, organised by {account.name_of(db, latest.organiser_id)}"
  gather(heading, facts.map(((fact, _)) => words_for_fact(fact)), "")
}

fn gather(heading: Str, parts: [Letter], ending: Str) -> Letter? {
  latest = try parts.last()
  Letter {
    subject: if parts.size == 1 { latest.subject } else { "{latest.subject}, and other news" },
    text: "{heading}\n\n{parts.map(part => copy part.text).join("\n\n")}\n{ending}",
  }
}

const reopening =
  "It's been reopened, so it's no longer booked, and the days and shares may change."

// Returns none if the news is no longer true.
fn words_for(db: State, hire: Hire, id: Str, told: News, now: Moment) -> Letter? {
  (subject, text): (Text, Text) = match told {
    :next_step(occasion) => return words_for_step(hire, id, occasion)
    :lasting(fact, _) => return words_for_fact(fact)
    :proposal(turn) => return words_for_turn(hire, id, turn, now)
    :reopened | :reopened_over_proposal if hire.is_booked => return none
    :reopened => ("Your hire has been reopened", reopening)
    :reopened_over_proposal => (
      "Your hire has been reopened",
      "{reopening} That ended the proposal, so any proposed days have gone and have to be claimed again.",
    )
    :new_machine =>
      ("Your hire has a different machine", "The machine is now {quoted(hire.details.machine)}.")
    :new_supplier if hire.details.supplier.is_blank() =>
      ("Your hire's supplier has changed", "It no longer names a supplier.")
    :new_supplier =>
      ("Your hire's supplier has changed", "The supplier is now {quoted(hire.details.supplier)}.")
    :new_pay_to =>
      ("How to pay has changed", "How to pay has changed, so check the link before you pay.")
    :new_site(builder_id) => {
      builder = try hire.builders.first_where(it => it.id == builder_id)
      (name, site) = (account.name_of(db, builder_id), quoted(builder.site))
      (
        "A builder's site has changed",
        "{name} has changed their site to {site}, so check the order with the supplier.",
      )
    }
  }

  Letter { subject, text }
}

// The words are the same, whatever the details for paying and the invitation link are.
pub proof fn words_hide_secrets(
  db: State,
  hire: Hire,
  other: Hire,
  id: Str,
  told: News,
  now: Moment,
) {
  require identical(other, Hire {
    ..hire,
    invite_code: other.invite_code,
    details: Details { ..hire.details, pay_to: other.details.pay_to },
  })

  claim if words_for(db, hire, id, told, now) returns words
      and words_for(db, other, id, told, now) returns others {
    words == others
  }
}

fn words_for_step(hire: Hire, id: Str, occasion: Occasion) -> Letter? {
  quote = hire.quote()
  (share, total) = (money(quote.due_from(id)), money(quote.total))
  (subject, text): (Text, Text) = match occasion {
    :agree_again if hire.has_days(id) and not hire.agreed.has(id) => (
      "Please check your share again",
      "The days or rates have changed, so everyone has to agree again. Your share is now {share}.",
    )
    :ready_to_book if hire.has_everyone_agreed() and not hire.is_booked => (
      "Your hire is ready to book",
      "Everyone has agreed, so you can book it with the supplier for {total}.",
    )
    :booked if hire.is_booked and hire.has_days(id) => (
      "Your hire is booked",
      "It's booked, and your share is {share}. The link has your days, and how to pay.",
    )
    else => return none
  }

  Letter { subject, text }
}

fn words_for_turn(hire: Hire, id: Str, turn: Turn, now: Moment) -> Letter? {
  due = hire.quote().due_from(id)
  stands = "so the booking stands. Your share is still {money(due)}."
  (subject, text): (Text, Text) = match turn {
    :made(proposal_id) | :changed(proposal_id) | :all_agreed(proposal_id) => {
      proposal = try open_proposal(hire, clock.today_in(hire.details.region, now))
      return if proposal.id == proposal_id {
        words_while_open(hire, proposal, id, turn)
      } else {
        none
      }
    }
    :withdrawn(share) if hire.is_booked and share == due =>
      ("A proposed change has been withdrawn", "A proposal was withdrawn, {stands}")
    :turned_down(share) if hire.is_booked and share == due =>
      ("A proposed change has been turned down", "A proposal was turned down, {stands}")
    :confirmed(share) if share == due =>
      ("Your booking has changed", "A proposal was confirmed, and your share is now {money(due)}.")
    :called_off if not hire.is_booked and due == 0 => (
      "Your hire is no longer booked",
      "A proposal that left no days was confirmed, so it's no longer booked. Your share is now $0.",
    )
    else => return none
  }

  Letter { subject, text }
}

fn words_while_open(hire: Hire, proposal: Proposal, id: Str, turn: Turn) -> Letter? {
  (price, last_day) = (proposal.quote(hire), wording.date(proposal.last_day(hire)))
  if turn is :all_agreed(_) {
    if not proposal.has_everyone_agreed(hire) { return none }
    return Letter {
      subject: "A change to your hire is ready to confirm",
      text: "Everyone has agreed to the proposal, which comes to {money(price.total)}. Check with the supplier, and confirm it by {last_day}.",
    }
  }

  if proposal.agreed.has(id) or not proposal.deciders(hire).has(id) { return none }
  opening = if turn is :made(_) {
    "A change to the booking has been proposed."
  } else {
    "The proposed change to the booking has been revised."
  }

  shares =
    "Your share is {money(hire.quote().due_from(id))}, and would be {money(price.due_from(id))}."
  ending: Text = if price.worse_off().is_empty() {
    "It needs your agreement, and the last day to confirm it is {last_day}."
  } else {
    "It can't be agreed as it is, since someone would pay more than they would have alone."
  }

  Letter { subject: "Please check a proposed change", text: "{opening} {shares} {ending}" }
}

fn words_for_fact(fact: Fact) -> Letter {
  (subject, text): (Text, Text) = match fact {
    :undone(cents) if cents < 0 =>
      ("A refund's record was undone", "The record of your refund of {money(-cents)} was undone.")
    :undone(cents) =>
      ("A payment's record was undone", "The record of your payment of {money(cents)} was undone.")
    :removed => ("You've been removed from a hire", "You were removed from this hire.")
    :deleted => ("Your hire has been deleted", "It's been deleted, and your days with it.")
  }

  Letter { subject, text }
}
