// What the server saves, and the rules that it follows. Rows are held in memory, and each change is
// synced to a log on disk before the reply is sent.
import calls { Seen }
import server/members
import server/private_rows { Private }
import server/saved_state
import server/store
import ../share/overview { Terms }
import ../share/past { Past }
import ../share/quote { Holders }
import ../share/rates { Rates }
import ./clock
import ./event { Event, Happening }
import ./hire { Hire }
import ./news { Mailbox, are_same_kind }
import ./roles { Role }
import ./rules

// A form shows the message that follows each `where`.
pub type UserName = Text
  where not it.is_blank() and it.char_count() <= 100, "Enter a name of up to 100 characters."

pub data HireIndexes { builder: store.Index<Text>, invite_code: store.Index<Text> }

pub HireIndexes is store.Indexes<Text, Private<Hire>> {
  fn add_keys(edit self, _id: Text, stored: Private<Hire>) {
    ids = stored.read_for_index(@builder).builders.map(builder => builder.id)
    for id in ids { @builder.add(id) }
    code = copy stored.read_for_index(@invite_code).invite_code
    @invite_code.add(code)
  }
}

pub data EventIndexes { author_and_time: store.Index<(Text, Moment)> }

pub EventIndexes is store.Indexes<(Text, Text), Private<Event>> {
  fn add_keys(edit self, _key: (Text, Text), stored: Private<Event>) {
    Event { author_id, at, .. } = copy stored.read_for_index(@author_and_time)
    @author_and_time.add((author_id, at))
  }
}

// That's enough to claim a whole year, a day at a time.
const max_daily_entries = 500

pub type State {
  // By user id. Show these to others, and not email addresses.
  pub names: store.Table<Text, UserName> = store.Table(),

  // By id, which is also the row's owner. Only access.stet and the rules can look inside one.
  // Only the methods below write to it.
  pub readonly hires: store.Table<Text, Private<Hire>, store.InMemory, HireIndexes> = store.Table(),

  // By the hire's id, which is the row's owner, and then by an id that sorts by time.
  pub events: store.Table<(Text, Text), Private<Event>, store.InMemory, EventIndexes> =
    store.Table(),

  // The news that's waiting to be mailed, by the hire's id and then its reader's.
  pub mailboxes: store.Table<(Text, Text), Mailbox> = store.Table(),
}

pub State is store.Tables

pub const database = saved_state.Database<State>.new()

// Users sign in with an email address that they've shown is theirs. Their session is in a cookie.
pub const store_options: saved_state.Options = saved_state.Options {
  members: members.Options {
    token_transport: :cookie,
    names: :confirmed_emails,
    // So that an admin who leaves can be removed by another. Any admin can then demote or disable
    // the rest.
    top_role: Role.admin.rank(),
  },
}

pub State is saved_state.Stored {
  keeps_members = true
  keeps_jobs = true
  staff_role = Role.staff.rank()  // The lowest rank for an export that takes `Staff`.

  // This runs after every change, whichever mutation, job or sign-up made it. If a rule is broken,
  // nothing is saved.
  fn rules(before: State, after: State, edit tx: saved_state.Tx) {
    // A new table won't compile until it's listed here. Give it a rule, or write `name: _`.
    State { names, hires, events, mailboxes } = after

    only_own_name = names.all_changes(before.names, (member_id, _, _) => member_id == tx.user_id)
    tx.guard_rule(
      "only staff can set someone else's name",
      only_own_name or tx.role >= Role.staff.rank(),
    )

    (user, moment) = (tx.user_id, tx.now)
    is_fresh = hires.all_changes(before.hires, (_, was, now) => {
      was is not none or rules.starts_fresh(open(now) else return true, user)
    })

    kept_fresh = tx.keeps_rule("a new hire has only its organiser in it", is_fresh)
    proved require kept_fresh

    may_delete = hires.all_changes(before.hires, (_, was, now) => {
      now is not none or rules.may_be_deleted(open(was) else return true, user)
    })

    kept_deleting = tx.keeps_rule(
      "only its organiser deletes a hire, and not while it's booked or they have anyone's money",
      may_delete,
    )
    proved require kept_deleting

    is_allowed = all_edits(before, after, (was, now) => rules.may_be_edited(was, now, user))
    kept_editing = tx.keeps_rule("an edit to a hire obeys each rule in rules.stet", is_allowed)
    proved require kept_editing

    are_in_order = all_edits(before, after, (was, now) => rules.payments_are_in_order(was, now))
    kept_payments =
      tx.keeps_rule("a payment is for what's owed, and only the latest is undone", are_in_order)
    proved require kept_payments

    stands = all_edits(before, after, (was, now) => rules.a_begun_booking_stands(was, now, moment))
    kept_booked = tx.keeps_rule("a hire isn't reopened once its first day has begun", stands)
    proved require kept_booked

    are_open = all_edits(before, after, (was, now) => rules.new_days_are_open(was, now, moment))
    kept_open =
      tx.keeps_rule("nobody claims a day that has passed or is outside the hire's dates", are_open)
    proved require kept_open

    keep_past =
      all_edits(before, after, (was, now) => rules.a_change_keeps_the_past(was, now, moment))
    kept_past = tx.keeps_rule("a confirmed change alters no passed day", keep_past)
    proved require kept_past

    stay_passed =
      all_edits(before, after, (was, now) => rules.passed_days_stay_passed(was, now, moment))
    kept_passed =
      tx.keeps_rule("a new state doesn't bring back a booking's passed day", stay_passed)
    proved require kept_passed

    are_proposed_fairly = all_edits(before, after, (was, now) => {
      rules.is_proposed_fairly(was, now, user, clock.today_in(was.details.region, moment))
    })

    kept_proposing = tx.keeps_rule(
      "builders only propose their own days from today on, and only end a proposal that needs them",
      are_proposed_fairly,
    )
    proved require kept_proposing

    // A proof starts from any rows at all. State.invariants checks the ones that were there.
    stays_whole =
      hires.all_changes(before.hires, (_, was, now) => is_sound(now) or not is_sound(was))
    kept_whole =
      tx.keeps_rule("no change leaves a hire's parts at odds with one another", stays_whole)
    proved require kept_whole

    is_honest = events.all_changes(before.events, ((hire_id, _), was, now) => {
      if now is none { return not hires.has(hire_id) }
      was is none
        and hires.has(hire_id)
        and open(now)?.author_id == user
        and (is_in(before, hire_id, user) or is_in(after, hire_id, user))
    })

    tx.guard_rule(
      "a hire's history is only added to, by its builders in their own names",
      is_honest,
    )

    are_recorded = hires.all_changes(before.hires, (id, was, now) => match (open(was), open(now)) {
      (some(earlier), some(later)) =>
        rules.swaps_are_recorded(earlier, later, new_entry(before, after, id))
      else => true
    })

    tx.guard_rule("the history gives the old and the new name of what's swapped", are_recorded)

    is_fair = mailboxes.all_changes(before.mailboxes, ((hire_id, reader), was, now) => {
      (earlier, later) = (was?.items else [], now?.items else [])

      // The job that sends the mail has no user.
      if user == "" { return later.all(item => earlier.has(item)) }
      reader != user
        and is_in(before, hire_id, reader)
        and earlier.all(item => later.any(it => are_same_kind(it.news, item.news)))
    })

    tx.guard_rule(
      "news is only left for another builder who's in the hire, and stays until it's sent",
      is_fair,
    )

    // Whatever makes the store grow adds to a history, so this stops one account from filling it.
    adds_none = events.all_changes(before.events, (_, _, now) => now is none)
    recent = events.all_by(it => it.author_and_time).under(user).after((user, moment - 24h))
    tx.guard_rule(
      "nobody adds more than a day's entries to their hires' histories",
      adds_none or recent.count() <= max_daily_entries,
      message: "That's too many changes and messages for one day. Try again tomorrow.",
    )
  }

  // This is checked after every change, and on the rows that a new release starts with.
  fn invariants(before: State, after: State, edit checks: saved_state.Checks) {
    is_whole = after.hires.all_changes(before.hires, (_, _, now) => is_sound(now))
    checks.guard_rule(
      "a hire's days, agreement and money belong to builders who are in it",
      is_whole,
    )
  }
}

// Tests each hire that's there both before and after a change.
fn all_edits(before: State, after: State, rule: fn(Hire, Hire) -> Bool) -> Bool {
  after.hires.all_changes(before.hires, (_, was, now) => match (open(was), open(now)) {
    (some(earlier), some(later)) => rule(earlier, later)
    else => true
  })
}

// The latest entry in a hire's history, if this change added it.
fn new_entry(before: State, after: State, hire_id: Str) -> Happening? {
  key = try after.events.all().under(hire_id).reversed().limit(1).keys().first()
  if before.events.has(key) { none } else { open(after.events.get(key))?.what }
}

fn is_in(db: State, hire_id: Str, user: Str) -> Bool {
  rules.is_in(open(db.hires.get(hire_id)) else return false, user)
}

fn is_sound(row: Private<Hire>?) -> Bool { rules.is_whole(open(row) else return true) }

// The rules have to look inside every row.
fn open<T: Copy + Owned>(row: Private<T>?) -> T? {
  stored = try row
  stored.read(private_rows.read_as(stored.owner))
}

pub fn State.add_hire(edit self, id: Str, hire: Hire) {
  proved require hire.agreed.is_empty() and not hire.is_booked

  @hires.insert(id, Private(id, hire))
}

// `seen` are the terms that the user's page was showing. State.rules can't see a request, so the
// rule about them is here.
pub fn State.save_hire(edit self, id: Str, hire: Hire, seen: Seen<Terms>? = none) {
  proved require @decides_only_on(seen, id, hire)
  claim @holds(id, hire) and @hires.differs_only_at(old @hires, id)
  claim identical(self, State { ..old self, hires: @hires })

  @hires.put(id, Private(id, hire))
}

pub fn State.remove_hire(edit self, id: Str) { @hires.remove(id) }

// Saving this hire adds no agreement and no booking, and changes no booking, unless it has the
// terms that were seen. Likewise it adds no agreement to a proposal, unless that has them. Keeping
// an agreement at a new price counts as adding it.
pub spec fn State.decides_only_on(self, seen: Seen<Terms>?, id: Str, hire: Hire) -> Bool {
  stored = @hires.row(id) else return false
  saved = stored.read(private_rows.read_as(stored.owner)) else return false
  has_same_days = hire.holders == saved.holders and hire.past == saved.past
  has_same_price = has_same_days and hire.details.rates == saved.details.rates
  decides_nothing = (every builder_id in hire.agreed {
    has_same_price and saved.agreed.has(builder_id)
  }) and if saved.is_booked { has_same_days } else { not hire.is_booked }

  (decides_nothing or are_seen(seen, id, hire.details.rates, hire.holders, hire.past))
    and if hire.proposal is some(proposal) {
      are_seen(seen, id, hire.details.rates, proposal.holders, proposal.past)
        or every builder_id in proposal.agreed {
          saved.proposal is some(earlier)
            and earlier.holders == proposal.holders
            and earlier.past == proposal.past
            and earlier.agreed.has(builder_id)
        }
    }
}

spec fn are_seen(seen: Seen<Terms>?, id: Str, rates: Rates, holders: Holders, past: Past) -> Bool {
  seen is some(shown)
    and shown.value.id == id
    and shown.value.rates == rates
    and shown.value.holders == holders
    and shown.value.past == past
}

// For proofs: this is the hire that's saved under that id.
pub spec fn State.holds(self, id: Str, hire: Hire) -> Bool {
  @hires.row(id) is some(stored)
    and stored.read(private_rows.read_as(stored.owner)) is some(saved)
    and identical(saved, hire)
}

// For proofs: the hire that's saved under that id, if there is one.
pub spec fn State.saved_hire(self, id: Str) -> Hire? {
  stored = try @hires.row(id)
  stored.read(private_rows.read_as(stored.owner))
}
