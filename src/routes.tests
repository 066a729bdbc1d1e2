// A server that refused everything would keep every rule. So this plays generated steps against
// both the server and a plain model of NOTES.md, which have to accept exactly the same ones.
import calls { Seen }
import time { Date }
import server/scenarios { TestClient, wait }
import ../share/overview as views { Balance }
import ../share/past { Past }
import ../share/quote { quote }
import ./main { play }
import ./samples {
  Street, agree_now, book_now, booked_street, claim_days, code_of, march, overview, usual_rates,
}

type Who = ann | bo | cy
type Day = Int where 8 <= it <= 12

type Step =
  | claim_day(Who, Day)
  | give_up_all(Who)
  | agree(Who)
  | take_back(Who)
  | all_agree_and_book
  | book(Who)
  | reopen(Who)
  | settle(Who)
  | undo(Who)
  | leave_and_rejoin(Who)
  | wait_until(Day)
  | delete

type Steps = List<Step> where it.size <= 24

// This starts as booked_street does. `paid` has each builder's running total after each record.
data Model {
  today: Int = 1,
  holders: Map<Int, Who> = Map.of_pairs([(8, :ann), (9, :ann), (10, :ann), (12, :bo), (14, :bo)]),
  agreed: Set<Who> = Set.of([Who.ann, :bo]),
  is_booked: Bool = true,
  paid: List<List<Int>> = [[0], [0], [0]],
}

fn Model.days_of(self, who: Who) -> List<Int> {
  @holders.filter((_, holder) => holder == who).keys()
}

fn Model.has_paid(self, who: Who) -> Int { @paid[Int(who)].last() else never }

fn Model.holders_by_id(self, ids: [Text]) -> Map<Date, Text> {
  Map.of(@holders.keys(), day => (march(day), copy ids[Int(@holders[day])]))
}

fn Model.free_days_of(edit self, who: Who) {
  if not @days_of(who).is_empty() { @agreed.clear() }
  @holders.retain((_, holder) => holder != who)
}

// Returns false if the step is to be refused.
fn Model.take_step(edit self, step: Step, ids: [Text]) -> Bool {
  match step {
    :claim_day(who, day) => {
      if @is_booked { return false }
      if @holders.get(day) is some(holder) { return holder == who }
      if day < @today { return false }
      @holders[day] = who
      @agreed.clear()
    }
    :give_up_all(who) => if @is_booked { return false } else { @free_days_of(who) }
    :agree(who) => if @days_of(who).is_empty() { return false } else { _ = @agreed.add(who) }
    :take_back(who) => if @is_booked {
      return not @agreed.has(who)
    } else {
      _ = @agreed.swap_remove(who)
    }
    :all_agree_and_book => {
      @agreed = Set.of(@holders.values())
      return @take_step(:book(:ann), ids)
    }
    :book(who) => {
      if who != :ann or @holders.is_empty() or @agreed != Set.of(@holders.values()) { return false }
      @is_booked = true
    }
    :reopen(who) => {
      if who != :ann or (@is_booked and @holders.keys().any(day => day <= @today)) { return false }
      @is_booked = false
    }
    :settle(who) => {
      share = quote(usual_rates, @holders_by_id(ids), Past {}).due_from(ids[Int(who)])
      if who == :ann or share == @has_paid(who) or (share > @has_paid(who) and not @is_booked) {
        return false
      }

      @paid[Int(who)].push(share)
    }
    :undo(who) => if @paid[Int(who)].size == 1 { return false } else { _ = @paid[Int(who)].pop() }
    :leave_and_rejoin(who) => {
      if who == :ann or @has_paid(who) != 0 or (@is_booked and not @days_of(who).is_empty()) {
        return false
      }

      @free_days_of(who)
    }
    :wait_until(day) => @today = max(@today, day)
    :delete => return not @is_booked and Who.all.all(who => @has_paid(who) == 0)
  }

  true
}

// Sends what the page would, whether or not it would show the button.
fn send(step: Step, id: Str, clients: [TestClient], ids: [Text]) {
  ann = clients[0]
  shown = overview(ann, id)
  match step {
    :claim_day(who, day) => claim_days(clients[Int(who)], id, [day])
    :give_up_all(who) =>
      clients[Int(who)].send(Server.days.change(id, [], shown.days_of(ids[Int(who)])))
    :agree(who) => agree_now(clients[Int(who)], id)
    :take_back(who) => clients[Int(who)].send(Server.agreement.take_back(id))
    :all_agree_and_book => {
      for i, client in clients {
        if not shown.days_of(ids[i]).is_empty() { agree_now(client, id) }
      }

      book_now(ann, id)
    }
    :book(who) => book_now(clients[Int(who)], id)
    :reopen(who) => clients[Int(who)].send(Server.agreement.reopen(id))
    :settle(who) | :undo(who) => {
      builder_id = ids[Int(who)]
      balance = shown.balances.first_where(it => it.builder_id == builder_id)
        else Balance { hire_id: id, builder_id, due: 0, paid: 0, has_records: false }
      seen = Seen.of(balance)
      if step is :settle(_) {
        ann.send(Server.payments.settle(seen))
      } else {
        ann.send(Server.payments.undo(seen))
      }
    }
    :leave_and_rejoin(who) => {
      clients[Int(who)].send(Server.leaving.leave(id))
      _ = clients[Int(who)].send(Server.crew.join(code_of(ann, id), ""))
    }
    :wait_until(day) => if day > shown.today.day { wait((day - shown.today.day) * 24h) }
    :delete => ann.send(Server.leaving.delete(Seen.of(shown.terms())))
  }
}

test "the server accepts just the steps that a plain model does" (steps: Steps) with scenarios {
  set_time_limit(2m)
  play(() => {
    Street { id, ann, bo, cy } = booked_street()
    clients = [copy ann, bo, cy]
    ids = clients.map(client => overview(client, id).my_id)
    var model = Model {}
    for step in steps {
      if not model.take_step(step, ids) {
        // A broken rule is a server error, and not one of these.
        expect send(step, id, clients, ids) fails e and e.kind is :invalid | :forbidden
      } else {
        send(step, id, clients, ids)
        if step is :delete {
          expect overview(ann, id) fails e and e.kind is :not_found
          return
        }
      }

      shown = overview(ann, id)
      expect shown.holders == model.holders_by_id(ids) and shown.is_booked == model.is_booked
      for who in Who.all {
        balance = shown.balances.first_where(it => it.builder_id == ids[Int(who)])
        expect (balance?.paid else 0) == model.has_paid(who)
        expect shown.agreed.has(ids[Int(who)]) == model.agreed.has(who)
      }
    }
  })
}
