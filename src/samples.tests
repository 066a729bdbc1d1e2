// Values that several files' tests share. A scene starts on Monday 1 March 2027.
import calls { Edit, Seen }
import time { Date }
import server/scenarios { Checkpoint, TestClient, checkpoint, last_as_reply, wait }
import ../share/details { Details, Period, ShortText }
import ../share/overview { Overview, Terms }
import ../share/past { Past }
import ../share/rates { Rates }
import ./account { joined }
import ./agreement
import ./crew
import ./days
import ./history
import ./hires
import ./payments
import ./proposals

pub const usual_rates = Rates { daily: 300, weekly: 1_000, delivery: 150 }

pub fn march(day: Int) -> Date { Date.of(2027, 3, day) else panic("that's a day in March") }

pub fn digger() -> Details {
  Details {
    machine: "1.7 t digger",
    rates: usual_rates,
    period: Period { first: march(1), last: march(31) },
  }
}

// ## Hires to start from

// A hire that Ann organises, and that Bo and Cy have joined. Each is named for who has the machine,
// in order, and is played as far as the stage that a test asks for.
pub data Street { id: Text, ann: TestClient, bo: TestClient, cy: TestClient }

// The days are claimed, their holders agree, Ann books it, and Bo pays.
pub type Stage = claimed | agreed | booked | paid

pub fn no_days_yet() -> Street {
  ann = joined("Ann")
  id = ann.send(Server.hires.start(digger()))
  Street { id, bo: let_in(ann, id, "Bo", "Lot 2"), cy: let_in(ann, id, "Cy", "Lot 3"), ann }
}

// Ann has 8 to 10 March, and Bo has the 12th and the 14th. That's one week, for $1,150. Alone, Ann
// would pay $1,050 and Bo $900, so their shares are $619.23 and $530.77.
pub fn ann_then_bo(stage: Stage) -> Street {
  people = no_days_yet()
  play_to(stage, people, [(people.ann, [8, 9, 10]), (people.bo, [12, 14])])
  people
}

// Bo has 8 and 9 March, and Ann has the 10th to the 12th. That's one week, for $1,150, of which
// Bo's share is $479.17. It's from Hill Hire. Given `today`, it's then 9 am on that day in March.
pub fn bo_then_ann(stage: Stage, today: Int? = none) -> Street {
  people = no_days_yet()
  edit_details(people.ann, people.id, it => it.supplier = "Hill Hire")
  play_to(stage, people, [(people.bo, [8, 9]), (people.ann, [10, 11, 12])])
  if today is some(day) { wait_until(day, 9h) }
  people
}

// Bo has 8 and 9 March, and Cy has the 12th, so the organiser has no days. That's $1,150, with the
// machine kept between them.
pub fn bo_then_cy(stage: Stage) -> Street {
  people = no_days_yet()
  play_to(stage, people, [(people.bo, [8, 9]), (people.cy, [12])])
  people
}

fn play_to(stage: Stage, people: Street, turns: List<(TestClient, List<Int>)>) {
  for (builder, in_march) in turns { claim_days(builder, people.id, in_march) }
  if stage is :claimed { return }
  for (builder, _) in turns { agree_now(builder, people.id) }
  if stage is :agreed { return }
  book_now(people.ann, people.id)
  if stage is :booked { return }
  record_payment(people.ann, people.id)
}

// ## The two calendars

// For a test that's run on each. A calendar is in use at its `stage`, and the rest are its labels.
pub table Calendar | stage: Stage | tab: Str   | save_button: Str | verb: Str {
  days             | :agreed      | "Days"     | "Save my days"   | "Save"
  proposal         | :booked      | "Proposal" | "Propose this"   | "Propose"
}

pub fn Calendar.address(self, id: Str) -> Text { "/hires/{id}?tab={@name}" }

pub fn Calendar.save_days(self, builder: TestClient, id: Str, in_march: [Int]) {
  match self {
    :days => claim_days(builder, id, in_march)
    :proposal => propose(builder, id, in_march)
  }
}

// ## What builders do

pub fn overview(builder: TestClient, id: Str) -> Overview { builder.send(Server.hires.one(id)) }

pub fn code_of(organiser: TestClient, id: Str) -> Text {
  overview(organiser, id).invite_code else panic("an organiser sees the code")
}

pub fn let_in(organiser: TestClient, id: Str, name: Str, site: ShortText = "") -> TestClient {
  newcomer = joined(name)
  _ = newcomer.send(Server.crew.join(code_of(organiser, id), site))
  newcomer
}

pub fn claim_days(builder: TestClient, id: Str, in_march: [Int]) {
  builder.send(Server.days.change(id, in_march.map(march), []))
}

pub fn agree_now(builder: TestClient, id: Str) {
  builder.send(Server.agreement.agree(Seen.of(overview(builder, id).terms())))
}

// The terms that a builder's page shows once they've tapped these days.
pub fn terms_after(hire: Overview, claiming: [Date], giving_up: [Date]) -> Seen<Terms> {
  var terms = hire.as_proposed()?.terms() else hire.terms()
  terms.holders.retain((day, _) => not giving_up.has(day))
  for day in claiming { terms.holders[day] = hire.my_id }
  terms.past = if hire.is_booked { Past.of(hire.quote.plan, hire.today) } else { Past {} }
  Seen.of(terms)
}

pub fn save_and_agree(builder: TestClient, id: Str, claiming: [Int] = [], giving_up: [Int] = []) {
  (more, fewer) = (claiming.map(march), giving_up.map(march))
  seen = terms_after(overview(builder, id), more, fewer)
  builder.send(Server.days.change_and_agree(seen, more, fewer))
}

pub fn book_now(organiser: TestClient, id: Str) {
  organiser.send(Server.agreement.book(Seen.of(overview(organiser, id).terms())))
}

// The organiser saves the form for the details, with this change made to it.
pub fn edit_details(organiser: TestClient, id: Str, make_edit: fn(edit Details)) {
  saved = organiser.send(Server.hires.details_to_edit(id))
  var edited = copy saved
  make_edit(edit edited)
  _ = organiser.send(Server.hires.update(id, Edit.of(saved, edited)))
}

// These two are for the first builder who has a balance, which is Bo in the hires above.
pub fn record_payment(organiser: TestClient, id: Str) {
  organiser.send(Server.payments.settle(Seen.of(overview(organiser, id).balances[0])))
}

pub fn undo_payment(organiser: TestClient, id: Str) {
  organiser.send(Server.payments.undo(Seen.of(overview(organiser, id).balances[0])))
}

pub fn propose(builder: TestClient, id: Str, claiming: [Int] = [], giving_up: [Int] = []) {
  builder.send(Server.proposals.change(id, claiming.map(march), giving_up.map(march)))
}

pub fn propose_and_agree(
  builder: TestClient,
  id: Str,
  claiming: [Int] = [],
  giving_up: [Int] = [],
) {
  (more, fewer) = (claiming.map(march), giving_up.map(march))
  seen = terms_after(overview(builder, id), more, fewer)
  builder.send(Server.proposals.change_and_agree(seen, more, fewer))
}

// The hire as its proposal would have it.
pub fn proposed(builder: TestClient, id: Str) -> Overview {
  overview(builder, id).as_proposed() else panic("there's a proposal")
}

pub fn agree_to_proposal(builder: TestClient, id: Str) {
  builder.send(Server.proposals.agree(Seen.of(proposed(builder, id).terms())))
}

pub fn turn_down(builder: TestClient, id: Str) {
  builder.send(Server.proposals.turn_down(Seen.of(proposed(builder, id).terms())))
}

pub fn confirm(organiser: TestClient, id: Str) {
  organiser.send(Server.proposals.confirm(Seen.of(proposed(organiser, id).terms())))
}

// Each of these agrees to the proposal, and Ann confirms it.
pub fn put_through(people: Street, deciders: [TestClient]) {
  for builder in deciders { agree_to_proposal(builder, people.id) }
  confirm(people.ann, people.id)
}

// ## Time, and what has happened

// Waits until Sydney's clocks show this much past the start of a day in March.
pub fn wait_until(day: Int, time_of_day: Duration = 0s) {
  moment = march(day).start_of_day() - 11h + time_of_day
  wait(Duration.from_ms(moment.ms() - checkpoint().at))
}

// A checkpoint that the mail about a test's set-up is all before.
pub fn once_mail_has_gone() -> Checkpoint {
  wait(1m)
  checkpoint()
}

// The paragraphs of each mail that someone has been sent.
pub fn mail_to(since: Checkpoint, name: Str) -> List<List<Text>> {
  since.outgoing_calls("MAIL {name}@example.com").map(mail => {
    mail.body.lines().filter(line => not line.is_blank()).map(line => Text(line))
  })
}

// The first piece of news in each of those.
pub fn news_to(since: Checkpoint, name: Str) -> List<Text> {
  mail_to(since, name).map(mail => mail[1])
}

pub fn mail_count(since: Checkpoint, name: Str) -> Int {
  since.outgoing_calls("MAIL {name}@example.com").size
}

pub fn latest_mail(since: Checkpoint, name: Str) -> Text {
  copy last_as_reply(since.outgoing_calls("MAIL {name}@example.com")).body
}

pub fn latest_entries(viewer: TestClient, id: Str, count: Int) -> List<Text> {
  entries = viewer.send(Server.history.list(id, none)).entries
  entries[..count].reversed().map(entry => "{entry.author} {entry.text}")
}

// A builder's days in the proposal, or in the hire if it has none.
pub fn own_days(builder: TestClient, id: Str) -> List<Int> {
  hire = overview(builder, id)
  (hire.as_proposed() else copy hire).days_of(hire.my_id).map(day => Int(day.day))
}

// The names of those who have agreed to the proposal, or to the hire if it has none.
pub fn who_agreed(viewer: TestClient, id: Str) -> List<Text> {
  hire = overview(viewer, id)
  (hire.proposal?.agreed else hire.agreed).map(builder_id => hire.name_of(builder_id))
}
