// Values that several files' tests share. A scene starts on Monday 1 March 2027.
import calls { Edit, Seen }
import time { Date }
import server/scenarios { Checkpoint, TestClient, checkpoint, wait }
import ../share/details { Details, Period, ShortText }
import ../share/overview { Overview, Terms }
import ../share/past { Past }
import ../share/rates { Rates }
import ./account { joined }
import ./agreement
import ./crew
import ./days
import ./history
import ./hires
import ./payments
import ./proposals

pub const usual_rates = Rates { daily: 300, weekly: 1_000, delivery: 150 }

pub fn march(day: Int) -> Date { Date.of(2027, 3, day) else panic("that's a day in March") }

pub fn digger() -> Details {
  Details {
    machine: "1.7 t digger",
    rates: usual_rates,
    period: Period { first: march(1), last: march(31) },
  }
}

// A hire that Ann organises, and that Bo and Cy have joined.
pub data Street { id: Text, ann: TestClient, bo: TestClient, cy: TestClient }

pub fn street() -> Street {
  ann = joined("Ann")
  id = ann.send(Server.hires.start(digger()))
  Street { id, bo: let_in(ann, id, "Bo", "Lot 2"), cy: let_in(ann, id, "Cy", "Lot 3"), ann }
}

pub fn overview(builder: TestClient, id: Str) -> Overview { builder.send(Server.hires.one(id)) }

pub fn code_of(organiser: TestClient, id: Str) -> Text {
  overview(organiser, id).invite_code else panic("an organiser sees the code")
}

pub fn let_in(organiser: TestClient, id: Str, name: Str, site: ShortText = "") -> TestClient {
  newcomer = joined(name)
  _ = newcomer.send(Server.crew.join(code_of(organiser, id), site))
  newcomer
}

pub fn claim_days(builder: TestClient, id: Str, in_march: [Int]) {
  builder.send(Server.days.change(id, in_march.map(march), []))
}

// Ann has 8 to 10 March, and Bo has the 12th and the 14th. That's one week, for $1,150. Alone, Ann
// would pay $1,050 and Bo $900, so their shares are $619.23 and $530.77. Cy has no days.
pub fn busy_street() -> Street {
  people = street()
  claim_days(people.ann, people.id, [8, 9, 10])
  claim_days(people.bo, people.id, [12, 14])
  people
}

pub fn agree_now(builder: TestClient, id: Str) {
  builder.send(Server.agreement.agree(Seen.of(overview(builder, id).terms())))
}

// The terms that a builder's page shows once they've tapped these days.
pub fn terms_after(hire: Overview, claiming: [Date], giving_up: [Date]) -> Seen<Terms> {
  var terms = hire.as_proposed()?.terms() else hire.terms()
  terms.holders.retain((day, _) => not giving_up.has(day))
  for day in claiming { terms.holders[day] = hire.my_id }
  terms.past = if hire.is_booked { Past.of(hire.quote.plan, hire.today) } else { Past {} }
  Seen.of(terms)
}

pub fn save_and_agree(builder: TestClient, id: Str, claiming: [Int] = [], giving_up: [Int] = []) {
  (more, fewer) = (claiming.map(march), giving_up.map(march))
  seen = terms_after(overview(builder, id), more, fewer)
  builder.send(Server.days.change_and_agree(seen, more, fewer))
}

pub fn book_now(organiser: TestClient, id: Str) {
  organiser.send(Server.agreement.book(Seen.of(overview(organiser, id).terms())))
}

pub fn booked_street() -> Street {
  people = busy_street()
  agree_now(people.ann, people.id)
  agree_now(people.bo, people.id)
  book_now(people.ann, people.id)
  people
}

// The organiser saves the form for the details, with this change made to it.
pub fn edit_details(organiser: TestClient, id: Str, make_edit: fn(edit Details)) {
  saved = organiser.send(Server.hires.details_to_edit(id))
  var edited = copy saved
  make_edit(edit edited)
  _ = organiser.send(Server.hires.update(id, Edit.of(saved, edited)))
}

// It's from Hill Hire. Bo has 8 and 9 March, Ann has the 10th to the 12th, and Cy has no days.
// That's one week, for $1,150, of which Bo's share is $479.17. Both have agreed.
pub fn hill_street(is_booked: Bool = true) -> Street {
  people = street()
  edit_details(people.ann, people.id, it => it.supplier = "Hill Hire")
  claim_days(people.bo, people.id, [8, 9])
  claim_days(people.ann, people.id, [10, 11, 12])
  agree_now(people.bo, people.id)
  agree_now(people.ann, people.id)
  if is_booked { book_now(people.ann, people.id) }
  people
}

// The same, booked, and Bo has paid.
pub fn paid_street() -> Street {
  people = hill_street()
  people.ann.send(Server.payments.settle(Seen.of(overview(people.ann, people.id).balances[0])))
  people
}

// Bo has 8 and 9 March, Cy has the 12th, and Ann has no days. It's booked for $1,150, with the
// machine kept between them.
pub fn cy_street() -> Street {
  people = street()
  claim_days(people.bo, people.id, [8, 9])
  claim_days(people.cy, people.id, [12])
  agree_now(people.bo, people.id)
  agree_now(people.cy, people.id)
  book_now(people.ann, people.id)
  people
}

pub fn propose(builder: TestClient, id: Str, claiming: [Int] = [], giving_up: [Int] = []) {
  builder.send(Server.proposals.change(id, claiming.map(march), giving_up.map(march)))
}

pub fn propose_and_agree(
  builder: TestClient,
  id: Str,
  claiming: [Int] = [],
  giving_up: [Int] = [],
) {
  (more, fewer) = (claiming.map(march), giving_up.map(march))
  seen = terms_after(overview(builder, id), more, fewer)
  builder.send(Server.proposals.change_and_agree(seen, more, fewer))
}

// The hire as its proposal would have it.
pub fn proposed(builder: TestClient, id: Str) -> Overview {
  overview(builder, id).as_proposed() else panic("there's a proposal")
}

pub fn agree_to_proposal(builder: TestClient, id: Str) {
  builder.send(Server.proposals.agree(Seen.of(proposed(builder, id).terms())))
}

pub fn turn_down(builder: TestClient, id: Str) {
  builder.send(Server.proposals.turn_down(Seen.of(proposed(builder, id).terms())))
}

pub fn confirm(organiser: TestClient, id: Str) {
  organiser.send(Server.proposals.confirm(Seen.of(proposed(organiser, id).terms())))
}

// Each of these agrees to the proposal, and Ann confirms it.
pub fn put_through(people: Street, deciders: [TestClient]) {
  for builder in deciders { agree_to_proposal(builder, people.id) }
  confirm(people.ann, people.id)
}

// Waits until Sydney's clocks show this much past the start of a day in March.
pub fn wait_until(day: Int, time_of_day: Duration = 0s) {
  moment = march(day).start_of_day() - 11h + time_of_day
  wait(Duration.from_ms(moment.ms() - checkpoint().at))
}

// The paragraphs of each mail that someone has been sent.
pub fn mail_to(since: Checkpoint, name: Str) -> List<List<Text>> {
  since.outgoing_calls("MAIL {name}@example.com").map(mail => {
    mail.body.lines().filter(line => not line.is_blank()).map(line => Text(line))
  })
}

// The first piece of news in each of those.
pub fn news_to(since: Checkpoint, name: Str) -> List<Text> {
  mail_to(since, name).map(mail => mail[1])
}

pub fn latest_entries(viewer: TestClient, id: Str, count: Int) -> List<Text> {
  entries = viewer.send(Server.history.list(id, none)).entries
  entries[..count].reversed().map(entry => "{entry.author} {entry.text}")
}

// The names of those who have agreed to the proposal, or to the hire if it has none.
pub fn who_agreed(viewer: TestClient, id: Str) -> List<Text> {
  hire = overview(viewer, id)
  (hire.proposal?.agreed else hire.agreed).map(builder_id => hire.name_of(builder_id))
}
