// These tests break each rule in `State.rules` on purpose. The mutations never do, so nothing else
// would notice if a rule were weakened or removed.
import ../share/details { Region }
import ./event { Happening, Revision, Swap }
import ./hire { Builder, Payment }
import ./holdings
import ./news { Fact, Item, News }
import ./proposal { Proposal, adopt, propose }
import ./samples { digger, march }

const usual_time = march(2).start_of_day()  // That's 11 am in Sydney.

// Returns the name of the rule that refuses `user_id` this edit, or none if it's allowed.
fn broken_rule(
  before: State,
  user_id: Str,
  role: Int = 0,
  at: Moment = usual_time,
  make_edit: fn(edit State),
) -> Text? {
  var after = copy before, tx = saved_state.fake_tx(user_id, at, role)
  make_edit(edit after)
  saved_state.run_rules(before, after, edit tx)
  tx.broken_rule.map(error => "{error.text()}")
}

test "only staff can set someone else's name" {
  expect broken_rule(State {}, "ann", db => db.names.put("ann", "Ann")) is none
  expect broken_rule(State {}, "bo", db => db.names.put("ann", "Ann")) is not none
  expect broken_rule(State {}, "bo", Role.staff.rank(), db => db.names.put("ann", "Ann")) is none
}

// Ann organises it, and Bo has joined and holds 8 March.
fn sample_hire() -> Hire {
  builders = ["ann", "bo"].map(id => Builder { id })
  var hire = Hire { organiser_id: "ann", details: digger(), invite_code: "code", builders }
  hire.holders[march(8)] = "bo"
  hire
}

// Returns whether the rules let `user_id` make this edit to a saved hire.
fn allows(
  user_id: Str,
  saved: Hire = sample_hire(),
  at: Moment = usual_time,
  make_edit: fn(edit Hire),
) -> Bool {
  var before = State {}, edited = copy saved
  before.save_hire("1", saved)
  make_edit(edit edited)
  broken_rule(before, user_id, at: at, db => db.save_hire("1", copy edited)) is none
}

test "a new hire has only its organiser in it" {
  anns = Hire { ..sample_hire(), builders: [Builder { id: "ann" }], holders: Map() }
  expect broken_rule(State {}, "ann", db => db.save_hire("1", anns)) is none
  expect broken_rule(State {}, "bo", db => db.save_hire("1", anns)) is not none
  expect broken_rule(State {}, "ann", db => db.save_hire("1", sample_hire())) is not none
}

test "only its builders can change a hire" {
  expect allows("bo", hire => hire.builders[1].site = "Lot 2")
  expect not allows("mal", hire => hire.builders[1].site = "Lot 2")
}

test "nobody is put in a hire by someone else" {
  expect allows("cy", hire => hire.builders.push(Builder { id: "cy" }))
  expect not allows("ann", hire => hire.builders.push(Builder { id: "cy" }))
}

test "nobody changes someone else's site, even while joining" {
  user = each("ann", "bo")
  expect allows(user, hire => hire.builders[0].site = "Lot 9") == (user == "ann")
  expect allows(user, hire => hire.builders[1].site = "Lot 9") == (user == "bo")
  expect not allows("cy", hire => {
    hire.builders.push(Builder { id: "cy" })
    hire.builders[1].site = "Lot 9"
  })
}

test "only the organiser manages a hire" {
  user = each("ann", "bo")
  expect allows(user, hire => hire.details.pay_to = "Me") == (user == "ann")
  expect allows(user, hire => hire.invite_code = "other") == (user == "ann")
  expect allows(user, saved: booked_hire(), hire => pay(edit hire, "bo", 45_000)) == (user == "ann")
  expect not allows("bo", hire => _ = hire.builders.remove(0))
  expect not allows(user, hire => hire.organiser_id = "bo")
}

test "nobody claims a day for someone else, or one that's held" {
  expect allows("ann", hire => hire.holders[march(9)] = "ann")
  expect not allows("ann", hire => hire.holders[march(9)] = "bo")
  expect not allows(each("ann", "bo"), hire => hire.holders[march(8)] = "ann")
}

test "nobody gives up someone else's day" {
  expect allows("bo", hire => hire.holders.clear())
  expect not allows("ann", hire => hire.holders.clear())
}

test "nobody claims a day that has passed or is outside the hire's dates" {
  expect allows("bo", hire => hire.holders[march(each(2, 31))] = "bo")
  expect not allows("bo", hire => hire.holders[march(1)] = "bo")
  expect not allows("bo", hire => hire.holders[march(31).plus_days(1) else never] = "bo")
}

fn agreed_hire() -> Hire { Hire { ..sample_hire(), agreed: ["bo"] } }

fn booked_hire() -> Hire { Hire { ..agreed_hire(), is_booked: true } }

pub fn with_booked_hire() -> State {
  var db = State {}
  db.save_hire("1", booked_hire())
  db.names.put("bo", "Bo")
  db
}

test "any change to the days or the rates clears everyone's agreement" {
  (changes_rates, clears) = (each(true, false), each(true, false))
  is_allowed = allows("ann", saved: agreed_hire(), hire => {
    if changes_rates { hire.details.rates.delivery = 0 } else { hire.holders[march(9)] = "ann" }
    if clears { hire.agreed.clear() }
  })

  expect is_allowed == clears
}

test "only a builder who changes their own days can agree in the same change, and only for themselves" {
  var saved = Hire { ..sample_hire(), agreed: if each(true, false) { ["ann", "bo"] } else { [] } }
  saved.holders[march(9)] = "ann"
  expect allows("ann", saved: saved, hire => {
    hire.holders[march(10)] = "ann"
    hire.agreed = ["ann"]
  })

  expect not allows("ann", saved: saved, hire => {
    hire.holders[march(10)] = "ann"
    hire.agreed = if each(true, false) { ["ann", "bo"] } else { ["bo"] }
  })

  expect not allows("ann", saved: saved, hire => {
    hire.details.rates.delivery = 0
    hire.agreed = ["ann"]
  })

  expect not allows("ann", saved: saved, hire => {
    _ = hire.builders.pop()
    holdings.free_days_of(edit hire, "bo")
    hire.agreed = ["ann"]
  })
}

test "nobody agrees for someone else, or takes their agreement back" {
  user = each("ann", "bo")
  expect allows(user, hire => hire.agreed.push("bo")) == (user == "bo")
  expect allows(user, saved: agreed_hire(), hire => hire.agreed.clear()) == (user == "bo")
}

test "a hire is only booked once everyone who has a day has agreed, and by its organiser" {
  expect allows("ann", saved: agreed_hire(), hire => hire.is_booked = true)
  expect not allows("ann", hire => hire.is_booked = true)
  expect not allows("bo", saved: agreed_hire(), hire => hire.is_booked = true)
}

test "a hire with no claimed days isn't booked, even by the change that frees the last one" {
  expect not allows(
    "ann",
    saved: Hire { ..sample_hire(), holders: Map() },
    hire => hire.is_booked = true,
  )
  expect not allows("ann", hire => {
    _ = hire.builders.pop()
    hire.holders.clear()
    hire.is_booked = true
  })
}

test "a booked hire's days, rates and agreement don't change" {
  booked = booked_hire()
  expect allows("ann", saved: booked, hire => hire.details.notes = "Bring fuel")
  expect not allows("bo", saved: booked, hire => hire.agreed.clear())
  expect not allows(
    "ann",
    saved: Hire { ..booked, agreed: [] },
    hire => hire.details.rates.daily = 1,
  )
  expect not allows("bo", saved: Hire { ..booked, agreed: [] }, hire => hire.holders.clear())
}

test "a hire isn't reopened once its first day has begun" {
  var booked = booked_hire()
  first = each(1, 2, 3)
  booked.holders[march(first)] = "bo"
  expect allows("ann", saved: booked, hire => hire.is_booked = false) == (first > 2)
}

// In March, these are the states' clocks, ahead of UTC.
table offset_of(region: Region) -> Duration {
  :act or :nsw or :tas or :vic => 11h
  :sa                          => 10h + 30m
  :qld                         => 10h
  :nt                          => 9h + 30m
  :wa                          => 8h
}

test "in every state, a booking stands from the very start of its first day" {
  (region, since_midnight) = (each(Region.all), each(-1ms, 0ms, 12h, 48h))
  var booked = booked_hire()
  booked.details.region = region
  moment = march(8).start_of_day() - offset_of(region) + since_midnight
  expect allows("ann", saved: booked, at: moment, hire => hire.is_booked = false)
    == (since_midnight < 0ms)
}

test "a booking that has begun isn't moved to a state where it hasn't" {
  // It's half past midnight on 8 March in Sydney, and just after it in Adelaide.
  moment = march(7).start_of_day() + 13h + 31m
  region = each(Region.all)
  is_allowed = allows("ann", saved: booked_hire(), at: moment, hire => hire.details.region = region)
  expect is_allowed == (region is not (:qld | :nt | :wa))
}

// Bo's 8 March is booked, and Cy is in the hire too.
fn proposing(days: [(Int, Str)], agreed: [Text] = []) -> Hire {
  var hire = booked_hire()
  hire.builders.push(Builder { id: "cy" })
  holders = Map.of(days, ((day, holder)) => (march(day), Text(holder)))
  if holders != hire.holders {
    hire.proposal = Proposal { id: "p", holders, past: Past {}, agreed }
  }

  hire
}

// Returns whether the rules let `user_id` go from one hire to the other on this day in March.
fn allows_step(user_id: Str, was: Hire, now: Hire, day: Int = 2) -> Bool {
  allows(user_id, saved: was, at: march(day).start_of_day(), hire => hire = copy now)
}

test "nobody proposes a day for someone else, takes theirs, or changes one that has passed" {
  (booked, user) = (proposing([(8, "bo")]), each("ann", "bo", "cy"))
  expect allows_step(user, booked, proposing([(8, "bo"), (9, "cy")])) == (user == "cy")
  expect allows_step(user, booked, proposing([])) == (user == "bo")
  expect not allows_step(user, booked, proposing([(8, "cy")]))
  expect allows_step(user, proposing([]), proposing([(8, "cy")])) == (user == "cy")
  expect not allows_step(user, booked, proposing([]), day: 9)
  expect not allows_step(user, booked, proposing([(1, user), (8, "bo")]))
}

test "a lapsed proposal isn't carried on, and only those that it needs end an open one" {
  (open, day) = (proposing([(3, "bo"), (8, "bo"), (20, "bo")]), each(3, 4))
  expect allows_step("cy", open, proposing([(8, "bo"), (20, "cy")]), day) == (day == 4)
  expect allows_step("cy", open, proposing([(8, "bo")]), day) == (day == 4)
  expect allows_step(each("ann", "bo"), open, proposing([(8, "bo")]), day)
}

test "a proposal belongs to a booked hire, its builders and its dates" {
  saved = proposing([(8, "bo"), (20, "cy")])
  expect not allows("ann", saved: saved, hire => hire.is_booked = false)
  expect not allows("ann", saved: saved, hire => hire.details.period.last = march(19))
  expect not allows("cy", saved: saved, hire => _ = hire.builders.pop())
}

test "a booking that has begun or has a proposal isn't moved back to yesterday" {
  (day, has_proposal) = (each(5, 20), each(true, false))
  saved = proposing(if has_proposal { [(8, "bo"), (25, "cy")][..] } else { [(8, "bo")][..] })
  moment = march(day).start_of_day() - 10h  // That's 1 am in Sydney.
  expect allows("ann", saved: saved, at: moment, hire => hire.details.region = :wa)
    == (day == 5 and not has_proposal)
}

test "nobody agrees to a proposal for someone else, and any change to it clears everyone else's" {
  (days, user) = ([(8, "bo"), (20, "cy")], each("bo", "cy"))
  expect allows_step(user, proposing(days), proposing(days, ["bo"])) == (user == "bo")
  expect allows_step("cy", proposing([(8, "bo")]), proposing(days, [user])) == (user == "cy")

  (agreed, more) = (proposing(days, ["bo"]), [(8, "bo"), (21, "cy")])
  expect allows_step("cy", agreed, proposing(more))
  expect allows_step("cy", agreed, proposing(more, [user])) == (user == "cy")
  expect not allows_step("cy", agreed, proposing(more, ["bo", "cy"]))
}

test "removing someone who has proposed days clears even the organiser's agreement" {
  is_kept = each(true, false)
  var rest = proposing([(8, "bo"), (9, "ann")], if is_kept { ["ann"] } else { [] })
  _ = rest.builders.pop()
  saved = proposing([(8, "bo"), (9, "ann"), (20, "cy")], ["ann"])
  expect allows_step("ann", saved, rest) == not is_kept
}

fn confirmed(hire: Hire) -> Hire {
  var changed = copy hire
  adopt(edit changed, hire.proposal else panic("there's a proposal"))
  changed
}

test "only the organiser changes a booking, to what everyone before and after has agreed to" {
  (user, agreed) =
    (each("ann", "bo"), ["bo", "cy"].filter(_ => each(true, false)).map(id => Text(id)))
  swap = proposing([(8, "cy")], agreed)
  var after = Hire { ..confirmed(swap), agreed: ["cy"] }
  expect allows_step(user, swap, after) == (user == "ann" and agreed.size == 2)
  match each(0..4) {
    0 => after.holders[march(9)] = "cy"
    1 => after.details.rates.daily = 400
    2 => after.is_booked = false
    else => after.agreed.clear()
  }

  expect not allows_step(user, swap, after)
}

test "a confirmed change can give up today, but alters no passed day's holder or machine" {
  (none_left, day) = (proposing([], ["bo"]), each(8, 9, 10))
  expect allows_step("ann", none_left, confirmed(none_left), day) == (day == 8)

  // The machine would stay over the 9th, when the booking has it away.
  var kept = proposing([(8, "bo"), (10, "bo")], ["bo"])
  kept.details.rates.delivery = 500
  expect allows_step("ann", kept, confirmed(kept), day) == (day < 10)
}

test "no confirmed change leaves someone paying more than they would have alone" {
  var hire = proposing([(8, "bo")])
  hire.details.rates.delivery = 500
  hire.holders[march(10)] = "cy"
  day = each(9, 10)
  _ = propose(edit hire, "p", sample_hire().holders, march(day))
  if edit hire.proposal is some(proposal) { proposal.agreed = ["bo", "cy"] }
  expect allows_step("ann", hire, confirmed(hire), day) == (day == 9)
}

fn may_delete(user_id: Str, saved: Hire) -> Bool {
  var before = State {}
  before.save_hire("1", saved)
  broken_rule(before, user_id, db => db.hires.remove("1")) is none
}

test "only its organiser deletes a hire, and not once it's booked" {
  (user, is_booked) = (each("ann", "bo"), each(true, false))
  expect may_delete(user, Hire { ..agreed_hire(), is_booked }) == (user == "ann" and not is_booked)
}

fn pay(edit hire: Hire, builder_id: Str, cents: Int) {
  hire.payments.push(Payment { builder_id, cents })
}

// Bo's share is $450, for a day and a delivery. Cy is in the hire too, with no days.
fn hire_with_payments(records: [(Str, Int)], is_booked: Bool = false) -> Hire {
  var hire = Hire { ..agreed_hire(), is_booked }
  hire.builders.push(Builder { id: "cy" })
  for (builder_id, cents) in records { pay(edit hire, builder_id, cents) }
  hire
}

test "a payment is for all that's owed and no more, and only once the hire is booked" {
  (cents, is_booked) = (each(-45_000, 0, 34_999, 35_000, 35_001, 45_000), each(true, false))
  saved = hire_with_payments([("bo", 10_000), ("cy", 700)], is_booked)
  expect allows("ann", saved: saved, hire => pay(edit hire, "bo", cents))
    == (is_booked and cents == 35_000)
}

test "a refund is for all that was overpaid and no more, whether or not the hire is booked" {
  cents = each(-50_000, -5_001, -5_000, -4_999, 5_000)
  saved = hire_with_payments([("bo", 50_000)], each(true, false))
  expect allows("ann", saved: saved, hire => pay(edit hire, "bo", cents)) == (cents == -5_000)
}

test "no payment is recorded for nothing, for the organiser, or along with another change" {
  booked = hire_with_payments([], is_booked: true)
  expect not allows("ann", saved: booked, hire => pay(edit hire, each("cy", "mal"), 0))
  expect not allows("ann", saved: booked, hire => {
    pay(edit hire, "cy", 700)
    pay(edit hire, "bo", 45_000)
  })

  var anns = Hire { ..booked, agreed: ["ann"] }
  anns.holders[march(8)] = "ann"
  expect not allows("ann", saved: anns, hire => pay(edit hire, "ann", 45_000))
  expect not allows("ann", saved: hire_with_payments([("bo", 50_000)]), hire => {
    pay(edit hire, "bo", -5_000)
    hire.details.rates.daily = 400
    hire.agreed.clear()
  })
}

test "only a builder's latest payment is undone, and none is edited" {
  (saved, at) = (hire_with_payments([("bo", 50_000), ("cy", 700), ("bo", -5_000)]), each(0..3))
  expect allows("ann", saved: saved, hire => _ = hire.payments.remove(at)) == (at != 0)
  expect not allows("ann", saved: saved, hire => hire.payments[at].cents = 1)
  expect not allows("ann", saved: saved, hire => hire.payments.clear())
}

test "a hire isn't deleted while the organiser has anyone's money" {
  expect may_delete("ann", hire_with_payments([("bo", 45_000), ("bo", -45_000)]))
  expect not may_delete("ann", hire_with_payments([("bo", 45_000)]))
  expect not may_delete("ann", hire_with_payments([("bo", 45_000), ("cy", 1), ("bo", -45_000)]))
  expect not may_delete("ann", hire_with_payments([("bo", 700), ("cy", -700)]))
}

test "a hire's days, agreement and money belong to builders who are in it" {
  no_days = Hire { ..sample_hire(), holders: Map() }
  paid = Hire { ..no_days, payments: [Payment { builder_id: "bo", cents: 100 }] }
  expect allows("bo", saved: no_days, hire => _ = hire.builders.pop())
  expect not allows("bo", hire => _ = hire.builders.pop())
  expect not allows("bo", saved: paid, hire => _ = hire.builders.pop())
  expect not allows("ann", hire => _ = hire.builders.remove(0))
  expect not allows("ann", hire => hire.agreed.push("ann"))
  expect not allows("ann", hire => hire.details.period.first = march(9))
  expect not allows("bo", hire => hire.builders.push(Builder { id: "bo" }))
}

test "a saved hire whose parts disagree can't be edited and left that way" {
  var stray = sample_hire()
  stray.holders[march(9)] = "mal"
  expect not allows("ann", saved: stray, hire => hire.details.notes = "Bring fuel")
}

test "a hire's history is only added to, and in one's own name" {
  bos = Private("1", Event { author_id: "bo", at: Moment.epoch(), what: :said("Hello") })
  var before = State {}
  before.save_hire("1", sample_hire())
  before.events.put(("1", "a"), copy bos)
  expect broken_rule(before, "bo", db => db.events.put(("1", "b"), copy bos)) is none
  expect broken_rule(before, "ann", db => db.events.put(("1", "b"), copy bos)) is not none
  expect broken_rule(before, each("ann", "bo"), db => db.events.remove(("1", "a"))) is not none

  edited = Private("1", Event { author_id: "bo", at: Moment.epoch(), what: :joined })
  expect broken_rule(before, "bo", db => db.events.put(("1", "a"), copy edited)) is not none
}

test "only someone who's in a hire adds to its history, even as they join or leave" {
  (was_in, is_in) = (each(true, false), each(true, false))
  var with_cy = sample_hire()
  with_cy.builders.push(Builder { id: "cy" })
  var before = State {}
  before.save_hire("1", if was_in { copy with_cy } else { sample_hire() })
  cys = Private("1", Event { author_id: "cy", at: usual_time, what: :said("Hello") })
  broken = broken_rule(before, "cy", db => {
    if was_in != is_in {
      db.save_hire("1", if is_in { copy with_cy } else { sample_hire() })
    }

    db.events.put(("1", "a"), copy cys)
  })

  expect (broken is none) == (was_in or is_in)
}

// Returns whether the rules let `user_id` make this edit along with this entry in the history.
fn allows_with(entry: Happening, user_id: Str, saved: Hire, make_edit: fn(edit Hire)) -> Bool {
  var before = State {}, edited = copy saved
  before.save_hire("1", saved)
  make_edit(edit edited)
  event = Private("1", Event { author_id: user_id, at: usual_time, what: entry })
  broken = broken_rule(before, user_id, db => {
    db.save_hire("1", copy edited)
    db.events.put(("1", "a"), copy event)
  })

  broken is none
}

test "the machine or the supplier only changes along with an entry that gives both names" {
  saved = each(sample_hire(), booked_hire())
  expect not allows("ann", saved: saved, hire => hire.details.machine = "Spade")
  expect not allows("ann", saved: saved, hire => hire.details.supplier = "Vale")

  machine = each(none, some(Swap { was: each("1.7 t digger", "Spade"), now: "Spade" }))
  supplier = each(none, some(Swap { was: "", now: each("Vale", "Hill") }))
  is_allowed = allows_with(:revised(Revision { machine, supplier }), "ann", saved, hire => {
    hire.details.machine = "Spade"
    hire.details.supplier = "Vale"
  })

  expect is_allowed == (machine?.was == "1.7 t digger" and supplier?.now == "Vale")
}

test "a booked day's site only changes along with an entry that gives both sites" {
  (user, is_booked) = (each("ann", "bo"), each(true, false))
  (saved, at) = (Hire { ..agreed_hire(), is_booked }, if user == "ann" { 0 } else { 1 })
  is_on_order = is_booked and user == "bo"
  expect allows(user, saved: saved, hire => hire.builders[at].site = "Lot 9") == not is_on_order

  swap = Swap { was: each("", "Lot 2"), now: each("Lot 9", "Lot 8") }
  expect allows_with(:changed_site(swap), user, saved, hire => hire.builders[at].site = "Lot 9")
    == (not is_on_order or swap == Swap { was: "", now: "Lot 9" })
}

fn mailbox_of(all: [News]) -> Mailbox { Mailbox { items: all.map(news => Item { id: "a", news }) } }

test "news is only left for someone else who's in the hire" (told: News) {
  (user, reader) = (each("ann", ""), each("ann", "bo", "cy"))
  broken =
    broken_rule(with_booked_hire(), user, db => db.mailboxes.put(("1", reader), mailbox_of([told])))
  expect (broken is none) == (user == "ann" and reader == "bo")
}

test "a removal, a deletion or an undone record waits until it's sent, or another like it comes" {
  facts: List<Fact> = [:removed, :deleted, :undone(100)]
  lasting = facts.map(fact => News.lasting(fact, sample_hire().label()))
  (first, second) = (each(0..3), each(0..4))
  later = lasting.get(second) else News.reopened
  var before = with_booked_hire()
  before.mailboxes.put(("1", "bo"), mailbox_of([lasting[first]]))
  replaced = broken_rule(before, "ann", db => db.mailboxes.put(("1", "bo"), mailbox_of([later])))
  expect (replaced is none) == (first == second)
  expect broken_rule(before, "ann", db => db.mailboxes.remove(("1", "bo"))) is not none
  expect broken_rule(before, "", db => db.mailboxes.remove(("1", "bo"))) is none
}

// Whatever makes the store grow adds to a history, even starting a hire.
test "someone adds 500 entries of any kind in 24 hours, across all their hires, and no more" (
  what: Happening,
) {
  (count, age) = (each(499, 500), each(0s, 24h - 1ms, 24h))
  var before = State {}
  for id in ["1", "2"] { before.save_hire(id, sample_hire()) }
  for i in 0..count {
    (id, at) = ("{i % 2 + 1}", usual_time - age)
    before.events.put((id, "{i}"), Private(id, Event { author_id: "bo", at, what }))
  }

  user = each("ann", "bo")
  entry = Private("1", Event { author_id: user, at: usual_time, what })
  is_allowed = broken_rule(before, user, db => db.events.put(("1", "new"), copy entry)) is none
  expect is_allowed == (user == "ann" or count < 500 or age == 24h)
}
