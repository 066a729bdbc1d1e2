// A server that refused everything would keep every rule. So this plays generated steps against
// both the server and a plain model of NOTES.md, which have to accept exactly the same ones.
import calls { Seen }
import decimal
import server/scenarios { TestClient, wait }
import ../share/overview as views { Balance, Overview }
import ../share/visits { days_on_site }
import ./main { play }
import ./proposals
import ./samples {
  Street, agree_now, ann_then_bo, book_now, claim_days, code_of, confirm, march, overview, propose,
  propose_and_agree, save_and_agree, turn_down, wait_until,
}

type Who = ann | bo | cy
type Day = Int where 8 <= it <= 15

type Step =
  | claim_day(Who, Day)
  | claim_and_agree(Who, Day)
  | give_up_all(Who)
  | agree(Who)
  | take_back(Who)
  | all_agree_and_book
  | book(Who)
  | reopen(Who)
  | settle(Who)
  | undo(Who)
  | leave_and_rejoin(Who)
  | wait_until(Day)
  | delete
  | proposing(Move)

type Move =
  | tap(Who, Day)
  | tap_and_agree(Who, Day)
  | drop_out(Who)
  | agree(Who)
  | turn_down(Who)
  | confirm(Who)
  | all_agree_and_confirm
  | next_day

type Steps = List<Step> where it.size <= 24
type Moves = List<Move> where it.size <= 24

// Who holds each day, and the days that the machine is on site for.
data Plan { holders: Map<Int, Who>, on_site: List<Int> }

// In cents, at $300 a day, $1,000 a week and $150 a delivery. No stay is longer than eight days.
fn cost_of(on_site: [Int]) -> Int {
  var total = 0, length = 0
  for day in 8..=16 {
    if on_site.has(day) {
      length += 1
    } else if length > 0 {
      total += 15_000 + min(length * 30_000, 100_000 + max(length - 7, 0) * 30_000)
      length = 0
    }
  }

  total
}

// Tries keeping the machine and not, on each idle day from today on. Of the cheapest, it takes the
// one with the fewest deliveries, and then the fewest days.
fn best_days(needed: [Int], today: Int = 0, so_far: [Int] = []) -> List<Int> {
  fixed = so_far.filter(day => day < today) + needed.filter(day => day >= today)
  (first, last) = (fixed.min() else 0, fixed.max() else 0)
  var choices: List<List<Int>> = [copy fixed]
  for day in max(first, today)..last {
    if not fixed.has(day) { choices += choices.map(choice => choice + [day]) }
  }

  best =
    choices.min_by(it => (cost_of(it), it.count(day => not it.has(day - 1)), it.size)) else never
  best.sorted()
}

fn Plan.alone(self, who: Who) -> Int {
  cost_of(best_days(@holders.filter((_, holder) => holder == who).keys()))
}

// By builder. The odd cents go in the order of their ids, which is the order that they signed up
// in.
fn Plan.shares(self) -> List<Int> {
  if @holders.is_empty() { return [0, 0, 0] }
  decimal.split_by_weights(cost_of(@on_site), Who.all.map(who => @alone(who))) else never
}

fn Plan.is_fair(self) -> Bool { Who.all.all(who => @shares()[Int(who)] <= @alone(who)) }

data Pending { holders: Map<Int, Who>, agreed: Set<Who> = Set() }

// This starts as ann_then_bo(:booked) does. `paid` has each builder's running total after each
// record.
data Model {
  today: Int = 1,
  holders: Map<Int, Who> = Map.of_pairs([(8, :ann), (9, :ann), (10, :ann), (12, :bo), (14, :bo)]),
  agreed: Set<Who> = Set.of([Who.ann, :bo]),
  is_booked: Bool = true,
  paid: List<List<Int>> = [[0], [0], [0]],
  on_site: List<Int> = [8, 9, 10, 11, 12, 13, 14],  // while it's booked
  proposal: Pending? = none,
  lapsed_after: Int? = none,
}

fn Model.plan(self) -> Plan {
  Plan {
    holders: @holders,
    on_site: if @is_booked { @on_site } else { best_days(@holders.keys()) },
  }
}

// The server saves the past that a proposal was priced on, but this prices it afresh each day.
fn Model.proposed_plan(self) -> Plan? {
  holders = try @proposal?.holders
  Plan { holders, on_site: best_days(holders.keys(), @today, @on_site) }
}

fn Model.proposed_days(self) -> Map<Int, Who> { @proposal?.holders else @holders }

fn Model.deciders(self) -> Set<Who> { Set.of(@holders.values() + @proposed_days().values()) }

fn Model.propose(edit self, holders: Map<Int, Who>) {
  if holders == @proposed_days() { return }
  @proposal = if holders == @holders { none } else { Pending { holders } }
  @lapsed_after = none
}

fn Model.pass_a_day(edit self) {
  if @proposed_plan() is some(plan)
      and (plan.holders.get(@today) != @holders.get(@today)
        or plan.on_site.has(@today) != @on_site.has(@today)) {
    @proposal = none
    @lapsed_after = @today
  }

  @today += 1
}

// Returns false if the move is to be refused.
fn Model.make_move(edit self, move: Move) -> Bool {
  var holders = @proposed_days()
  match move {
    :next_day => @pass_a_day()
    :tap(who, day) => {
      if not @is_booked or day < @today or (holders.get(day) else who) != who { return false }
      if holders.swap_remove(day) is none { holders[day] = who }
      @propose(holders)
    }
    :tap_and_agree(who, day) =>
      return @take_both(:proposing(:tap(who, day)), :proposing(:agree(who)))
    :drop_out(who) => {
      if not @is_booked { return false }
      @propose(holders.filter((day, holder) => holder != who or day < @today))
    }
    :agree(who) => {
      if @proposed_plan()?.is_fair() != true or not @deciders().has(who) { return false }
      if edit @proposal is some(proposal) { _ = proposal.agreed.add(who) }
    }
    :turn_down(who) => {
      if @proposal is none or not (who == :ann or @deciders().has(who)) { return false }
      @proposal = none
    }
    :confirm(who) => {
      plan = @proposed_plan() else return false
      if who != :ann or not plan.is_fair() or @proposal?.agreed != @deciders() { return false }
      @agreed = Set.of(holders.values())
      @is_booked = not holders.is_empty()
      @holders = holders
      @on_site = plan.on_site
      @proposal = none
    }
    :all_agree_and_confirm => {
      for who in Who.all { _ = @make_move(:agree(who)) }
      return @make_move(:confirm(:ann))
    }
  }

  true
}

fn Model.days_of(self, who: Who) -> List<Int> {
  @holders.filter((_, holder) => holder == who).keys()
}

fn Model.has_paid(self, who: Who) -> Int { @paid[Int(who)].last() else never }

fn Plan.check(self, shown: Overview, ids: [Text]) {
  expect shown.holders == Map.of(@holders.keys(), day => (march(day), copy ids[Int(@holders[day])]))
  expect days_on_site(shown.quote.plan) == @on_site.map(day => march(day).day_number())
  expect shown.quote.total == cost_of(@on_site)
  expect ids.map(id => shown.quote.due_from(id)) == @shares()
}

fn Model.free_days_of(edit self, who: Who) {
  if not @days_of(who).is_empty() { @agreed.clear() }
  @holders.retain((_, holder) => holder != who)
}

// Returns false if the step is to be refused.
fn Model.take_step(edit self, step: Step) -> Bool {
  match step {
    :claim_day(who, day) => {
      if @is_booked { return false }
      if @holders.get(day) is some(holder) { return holder == who }
      if day < @today { return false }
      @holders[day] = who
      @agreed.clear()
    }
    :claim_and_agree(who, day) => return @take_both(:claim_day(who, day), :agree(who))
    :give_up_all(who) => if @is_booked { return false } else { @free_days_of(who) }
    :agree(who) => if @days_of(who).is_empty() { return false } else { _ = @agreed.add(who) }
    :take_back(who) => if @is_booked {
      return not @agreed.has(who)
    } else {
      _ = @agreed.swap_remove(who)
    }
    :all_agree_and_book => {
      @agreed = Set.of(@holders.values())
      return @take_step(:book(:ann))
    }
    :book(who) => {
      if who != :ann or @holders.is_empty() or @agreed != Set.of(@holders.values()) { return false }
      @on_site = @plan().on_site
      @is_booked = true
    }
    :reopen(who) => {
      if who != :ann or (@is_booked and @holders.keys().any(day => day <= @today)) { return false }
      @is_booked = false
      @proposal = none
      @lapsed_after = none
    }
    :settle(who) => {
      share = @plan().shares()[Int(who)]
      if who == :ann or share == @has_paid(who) or (share > @has_paid(who) and not @is_booked) {
        return false
      }

      @paid[Int(who)].push(share)
    }
    :undo(who) => if @paid[Int(who)].size == 1 { return false } else { _ = @paid[Int(who)].pop() }
    :leave_and_rejoin(who) => {
      if who == :ann or @has_paid(who) != 0 or (@is_booked and not @days_of(who).is_empty()) {
        return false
      }

      @free_days_of(who)
      @propose(@proposed_days().filter((_, holder) => holder != who))
    }
    :wait_until(day) => while @today < day { @pass_a_day() }
    :proposing(move) => return @make_move(move)
    :delete => return not @is_booked and Who.all.all(who => @has_paid(who) == 0)
  }

  true
}

// If either step is to be refused, neither is taken.
fn Model.take_both(edit self, first: Step, second: Step) -> Bool {
  var later = copy self
  if not (later.take_step(first) and later.take_step(second)) { return false }
  self = later
  true
}

// Sends what the page would, whether or not it would show the button.
fn send(step: Step, id: Str, clients: [TestClient], ids: [Text]) {
  ann = clients[0]
  shown = overview(ann, id)
  match step {
    :claim_day(who, day) => claim_days(clients[Int(who)], id, [day])
    :claim_and_agree(who, day) => save_and_agree(clients[Int(who)], id, [day])
    :give_up_all(who) =>
      clients[Int(who)].send(Server.days.change(id, [], shown.days_of(ids[Int(who)])))
    :agree(who) => agree_now(clients[Int(who)], id)
    :take_back(who) => clients[Int(who)].send(Server.agreement.take_back(id))
    :all_agree_and_book => {
      for i, client in clients {
        if not shown.days_of(ids[i]).is_empty() { agree_now(client, id) }
      }

      book_now(ann, id)
    }
    :book(who) => book_now(clients[Int(who)], id)
    :reopen(who) => clients[Int(who)].send(Server.agreement.reopen(id))
    :settle(who) | :undo(who) => {
      builder_id = ids[Int(who)]
      balance = shown.balances.first_where(it => it.builder_id == builder_id)
        else Balance { hire_id: id, builder_id, due: 0, paid: 0, has_records: false }
      seen = Seen.of(balance)
      if step is :settle(_) {
        ann.send(Server.payments.settle(seen))
      } else {
        ann.send(Server.payments.undo(seen))
      }
    }
    :leave_and_rejoin(who) => {
      clients[Int(who)].send(Server.leaving.leave(id))
      _ = clients[Int(who)].send(Server.crew.join(code_of(ann, id), ""))
    }
    :wait_until(day) => if day > shown.today.day { wait((day - shown.today.day) * 24h) }
    :delete => ann.send(Server.leaving.delete(Seen.of(shown.terms())))
    :proposing(move) => send_move(move, shown.as_proposed() else copy shown, clients, ids)
  }
}

fn send_move(move: Move, shown: Overview, clients: [TestClient], ids: [Text]) {
  (id, seen) = (shown.id, Seen.of(shown.terms()))
  match move {
    :next_day => wait(24h)
    :tap(who, day) if shown.holders.get(march(day)) == ids[Int(who)] =>
      propose(clients[Int(who)], id, giving_up: [day])
    :tap(who, day) => propose(clients[Int(who)], id, [day])
    :tap_and_agree(who, day) if shown.holders.get(march(day)) == ids[Int(who)] =>
      propose_and_agree(clients[Int(who)], id, giving_up: [day])
    :tap_and_agree(who, day) => propose_and_agree(clients[Int(who)], id, [day])
    :drop_out(who) => {
      days_left = shown.days_of(ids[Int(who)]).filter(day => day >= shown.today)
      clients[Int(who)].send(Server.proposals.change(id, [], days_left))
    }
    :agree(who) => clients[Int(who)].send(Server.proposals.agree(seen))
    :turn_down(who) => clients[Int(who)].send(Server.proposals.turn_down(seen))
    :confirm(who) => clients[Int(who)].send(Server.proposals.confirm(seen))
    :all_agree_and_confirm => {
      for client in clients { _ = client.post_call(Server.proposals.agree(seen)) }
      clients[0].send(Server.proposals.confirm(seen))
    }
  }
}

fn play_steps(steps: [Step]) {
  play(() => {
    Street { id, ann, bo, cy } = ann_then_bo(:booked)
    clients = [copy ann, bo, cy]
    ids = clients.map(client => overview(client, id).my_id)
    var model = Model {}
    for step in steps {
      if not model.take_step(step) {
        // A broken rule is a server error, and not one of these.
        expect send(step, id, clients, ids) fails e and e.kind is :invalid | :forbidden
      } else {
        send(step, id, clients, ids)
        if step is :delete {
          expect overview(ann, id) fails e and e.kind is :not_found
          return
        }
      }

      shown = overview(ann, id)
      model.plan().check(shown, ids)
      expect shown.is_booked == model.is_booked
        and shown.lapsed_after == model.lapsed_after.map(march)
      expect (shown.proposal is none) == (model.proposal is none)
      if model.proposed_plan() is some(plan) { plan.check(shown.as_proposed() else never, ids) }
      for who in Who.all {
        balance = shown.balances.first_where(it => it.builder_id == ids[Int(who)])
        expect (balance?.paid else 0) == model.has_paid(who)
        expect shown.agreed.has(ids[Int(who)]) == model.agreed.has(who)
        expect shown.proposal?.agreed.has(ids[Int(who)]) == model.proposal?.agreed.has(who)
      }
    }
  })
}

test "the server accepts just the steps that a plain model does" (steps: Steps) with scenarios {
  set_time_limit(2m)
  play_steps(steps)
}

// Steps of every kind seldom get a proposal as far as this.
test "a hire that's under way is changed and priced as the model is" (start: Day, moves: Moves)
    with scenarios {
  set_time_limit(2m)
  play_steps([Step.wait_until(start)] + moves.map(move => Step.proposing(move)))
}

test "so is one that's changed every day" (taps: [(Who, Day); 7]) with scenarios {
  set_time_limit(2m)
  var steps: List<Step> = [:wait_until(8)]
  for (who, day) in taps {
    moves: List<Move> = [:tap(who, day), :all_agree_and_confirm, :next_day]
    steps += moves.map(move => Step.proposing(move))
  }

  play_steps(steps)
}
