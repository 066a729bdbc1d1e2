// A hire's messages, and the record of who changed what.
import time { Date }
import server/backend { Tx, User }
import ../share/rates { Rates }
import ../share/wording { money, quoted }
import ./access
import ./account
import ./changes
import ./event { Event, Happening, Revision, Swap }
import ./hire { Hire }
import ./proposal { Freed, Outcome }
import ./state { State }

pub type Message = event.Message

// Who an entry's author is in the hire now. Anyone can choose any name, so that doesn't say.
pub type AuthorRole = organiser | builder | gone

// Unless it's a message, `text` goes on from the author's name.
pub data Entry {
  key id: Text,
  author: Text,
  author_role: AuthorRole,
  at: Moment,
  text: Text,
  is_message: Bool,
  cleared_agreement: Bool,
}

// `next` is what to pass as `before` for older entries, if there are any.
pub data EntryPage { entries: List<Entry>, next: Text? }

export query list(user: User, db: State, id: Text, before: Text?) -> EntryPage {
  // The role goes by the id of whoever wrote the entry, and by nothing that they typed.
  claim if succeeds {
    access.find_hire(db, user.id, id) is some(saved)
      and last access.events returned found
      and result.entries.size == found.items.size
      and every i, entry in result.entries {
        author_id = found.items[i].1.author_id
        (entry.author_role is :organiser) == (author_id == saved.organiser_id)
          and (entry.author_role is :builder)
            == (entry.author_role is not :organiser and saved.has_builder(author_id))
      }
  }

  hire = access.hire(db, user, id)
  page = access.events(db, user, id, before else "")
  entries = page.items.map(((event_id, event)) => Entry {
    id: event_id,
    author: account.name_of(db, event.author_id),
    author_role: role_of(hire, event.author_id),
    at: event.at,
    text: describe(db, event.what),
    is_message: event.what is :said(_),
    cleared_agreement: event.cleared_agreement,
  })

  EntryPage { entries, next: page.next }
}

export mutation post(user: User, edit db: State, edit tx: Tx, id: Text, message: Message) {
  _ = access.hire(db, user, id)
  changes.record(edit db, edit tx, id, :said(message))
}

fn role_of(hire: Hire, id: Str) -> AuthorRole {
  if id == hire.organiser_id { :organiser } else if hire.has_builder(id) { :builder } else { :gone }
}

fn describe(db: State, what: Happening) -> Text {
  match what {
    :said(message) => message
    :started => "started the hire."
    :joined => "joined."
    :left => "left."
    :removed(id) => "removed {account.name_of(db, id)}."
    :changed_days(claimed, given_up) => describe_days(claimed, given_up)
    :changed_details(new_rates, is_new_pay_to) =>
      describe_edit(Revision { new_rates, is_new_pay_to })
    :revised(revision) => describe_edit(revision)
    :changed_site(swap) => "changed their site {describe_swap(swap)}."
    :agreed(share) => "agreed to pay {money(share)}."
    :took_back => "took back their agreement."
    :booked(total) => "booked it for {money(total)}."
    :reopened => "reopened the hire."
    :recorded_payment(id, cents) if cents < 0 =>
      "refunded {money(-cents)} to {account.name_of(db, id)}."
    :recorded_payment(id, cents) => "received {money(cents)} from {account.name_of(db, id)}."
    :undid_record(id, cents) if cents < 0 =>
      "undid the record of a refund of {money(-cents)} to {account.name_of(db, id)}."
    :undid_record(id, cents) =>
      "undid the record of a payment of {money(cents)} from {account.name_of(db, id)}."
    :undid_payment(id) => "undid the last payment recorded for {account.name_of(db, id)}."
    :proposed(claimed, given_up, :made) => "proposed {describe_proposed(claimed, given_up)}."
    :proposed(claimed, given_up, outcome) =>
      "changed the proposal by {describe_proposed(claimed, given_up)}.{sequel(outcome)}"
    :freed_proposed(Freed { days, outcome }) =>
      "took {listed(days)} out of the proposal.{sequel(outcome)}"
    :reopened_over_proposal => "reopened the hire, which ended the proposal."
    :agreed_to_proposal(share) => "agreed to the proposal, and to pay {money(share)}."
    :turned_down => "turned down the proposal."
    :confirmed(old_total, new_total) =>
      "confirmed the proposal. The total was {money(old_total)}, and is now {money(new_total)}."
  }
}

fn listed(days: [Date]) -> Text { wording.list(days.map(wording.date)) }

fn describe_days(claimed: [Date], given_up: [Date]) -> Text {
  (more, fewer) = (listed(claimed), listed(given_up))
  if given_up.is_empty() { return "claimed {more}." }
  if claimed.is_empty() { "gave up {fewer}." } else { "claimed {more}, and gave up {fewer}." }
}

fn describe_proposed(claimed: [Date], given_up: [Date]) -> Text {
  (more, fewer) = (listed(claimed), listed(given_up))
  if given_up.is_empty() { return "claiming {more}" }
  if claimed.is_empty() { "giving up {fewer}" } else { "claiming {more}, and giving up {fewer}" }
}

table sequel(outcome: Outcome) -> Str {
  :made or :changed => ""
  :cleared          => " That cleared everyone's agreement to it."
  :withdrawn        => " That left the days as they're booked, so it's gone."
}

fn describe_edit(revision: Revision) -> Text {
  Revision { machine, supplier, new_rates, is_new_pay_to } = revision
  var parts = List<Text>()
  if machine is some(swap) { parts.push("the machine {describe_swap(swap)}") }
  if supplier is some(swap) { parts.push("the supplier {describe_swap(swap)}") }
  if is_new_pay_to { parts.push("how to pay") }
  if new_rates is some(Rates { daily, weekly, delivery }) {
    parts.push(
      "the rates to {money(daily.units)} a day, {money(weekly.units)} a week and {money(delivery.units)} a delivery"
    )
  }

  if parts.is_empty() { "edited the details." } else { "changed {parts.join(", and ")}." }
}

fn describe_swap(swap: Swap) -> Text { "from {quoted(swap.was)} to {quoted(swap.now)}" }
