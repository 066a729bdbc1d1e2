// This plays generated steps while the relay is down, so that their news has to wait. A plain model
// of NOTES.md works out who is owed what by comparing the hire before and after each call,
// whichever call that was. Once the relay is back, everyone's mail has to say just that.
import calls { CallError, Edit, Seen }
import server/scenarios { TestClient, checkpoint, set_peer, wait }
import ../share/overview as views { Balance, Overview }
import ../share/wording { money }
import ./agreement
import ./crew
import ./days
import ./leaving
import ./main { play }
import ./payments
import ./samples {
  Street, agree_now, book_now, claim_days, code_of, edit_details, hill_street, mail_to, overview,
}

table Who | title: Str {
  ann     | "Ann"
  bo      | "Bo"
  cy      | "Cy"
}

type Field = machine | supplier | pay_to | notes

// Those that a booking would stop begin by reopening it.
type Step =
  | change(Field)
  | change_site(Who)
  | book
  | reopen
  | settle
  | undo
  | settle_and_undo
  | claim_day(Who)
  | give_up_all(Who)
  | leave(Who)
  | remove(Who)
  | rejoin(Who)
  | delete

type Steps = List<Step> where it.size <= 8
type Rounds = List<Steps> where 1 <= it.size <= 3

type Topic =
  | agree_again
  | ready_to_book
  | booked
  | reopened
  | changed(Field)
  | new_site(builder_id: Text)
  | undone(cents: Int)
  | removed
  | deleted

table kind_of(topic: Topic) -> Text {
  :agree_again or :ready_to_book or :booked => "the next step"
  :reopened                                 => "reopened"
  :changed(field)                           => field.name
  :new_site(id)                             => "{id}'s site"
  :undone(_)                                => "undone"
  :removed                                  => "removed"
  :deleted                                  => "deleted"
}

// Returns none if it's no longer true. `open` is the hire, if this reader can still open it.
fn sentence(topic: Topic, reader: Str, open: Overview?) -> Text? {
  match topic {
    :undone(cents) if cents < 0 => return "The record of your refund of {money(-cents)} was undone."
    :undone(cents) => return "The record of your payment of {money(cents)} was undone."
    :removed => return "You were removed from this hire."
    :deleted => return "It's been deleted, and your days with it."
    else => {}
  }

  hire = try open
  (share, total) = (money(hire.quote.due_from(reader)), money(hire.quote.total))
  match topic {
    :agree_again if hire.yet_to_agree().any(it => it.id == reader) =>
      "The days or rates have changed, so everyone has to agree again. Your share is now {share}."
    :ready_to_book if hire.has_everyone_agreed() and not hire.is_booked =>
      "Everyone has agreed, so you can book it with the supplier for {total}."
    :booked if hire.is_booked and not hire.days_of(reader).is_empty() =>
      "It's booked, and your share is {share}. The link has your days, and how to pay."
    :reopened if not hire.is_booked =>
      "It's been reopened, so it's no longer booked, and the days and shares may change."
    :changed(:machine) => "The machine is now \"{hire.details.machine}\"."
    :changed(:supplier) => "The supplier is now \"{hire.details.supplier}\"."
    :new_site(id) if hire.builder(id) is some(builder) => "{builder.name} has changed their site to \"{builder.site}\", so check the order with the supplier."
    :changed(:pay_to) => "How to pay has changed, so check the link before you pay."
    else => none
  }
}

fn balance_of(hire: Overview, builder_id: Str) -> Balance {
  hire.balances.first_where(it => it.builder_id == builder_id)
    else Balance { hire_id: hire.id, builder_id, due: 0, paid: 0, has_records: false }
}

// What someone else's call gives this reader to hear. `after` is none if it deleted the hire.
fn topics(was: Overview, after: Overview?, reader: Str, is_undoing: Bool) -> List<Topic> {
  if was.builder(reader) is none { return [] }
  has_days = not was.days_of(reader).is_empty()
  now = after else return if has_days { [:deleted] } else { [] }
  if now.builder(reader) is none { return [:removed] }
  undone = balance_of(was, reader).paid - balance_of(now, reader).paid
  is_ready = now.has_everyone_agreed() and not was.has_everyone_agreed()
  all: List<(Topic, Bool)> = [
    (:agree_again, was.agreed.has(reader) and now.terms() != was.terms()),
    (:ready_to_book, is_ready and reader == now.organiser_id),
    (:booked, has_days and now.is_booked and not was.is_booked),
    (:reopened, has_days and was.is_booked and not now.is_booked),
    (:changed(:machine), has_days and now.details.machine != was.details.machine),
    (:changed(:supplier), has_days and now.details.supplier != was.details.supplier),
    (:changed(:pay_to), has_days and now.details.pay_to != was.details.pay_to),
    (:undone(undone), is_undoing and undone != 0),
  ]

  moved = now.builders.filter(builder => {
    reader == now.organiser_id
      and now.is_booked
      and not now.days_of(builder.id).is_empty()
      and was.builder(builder.id)?.site != builder.site
  })

  all.filter(it => it.1).map(it => it.0) + moved.map(builder => Topic.new_site(copy builder.id))
}

// News that has lapsed was untrue for a while, so the server may have dropped it by now.
data Owed { topic: Topic, has_lapsed: Bool = false }

data Reader {
  id: Text,
  client: TestClient,
  owed: Map<Text, Owed> = Map(),  // by kind
  machines_seen: Set<Text> = Set(),
}

data Model { hire: Overview?, readers: List<Reader>, edit_count: Int = 0 }

fn open_to(hire: Overview?, reader: Str) -> Overview? {
  if hire?.builder(reader) is none { none } else { hire }
}

// Makes a call as `who`. One that's refused changes nothing, and so is no news.
fn Model.call(
  edit self,
  who: Who,
  is_undoing: Bool = false,
  send: fn(TestClient, Overview) fails CallError,
) {
  was = copy @hire else return
  send(@readers[Int(who)].client, was) catch e {
    expect e.kind is :invalid | :not_found
    return
  }

  @hire = some(overview(@readers[0].client, was.id)) catch _ { none }
  for i, edit reader in @readers {
    if was.builder(reader.id) is not none { _ = reader.machines_seen.add(was.details.machine) }
    for topic in topics(was, @hire, reader.id, is_undoing) {
      if i != Int(who) { reader.owed[kind_of(topic)] = Owed { topic } }
    }

    open = open_to(@hire, reader.id)
    for _, edit owed in reader.owed {
      if sentence(owed.topic, reader.id, open) is none { owed.has_lapsed = true }
    }
  }
}

fn Model.take_step(edit self, step: Step) {
  (ids, organiser) = (@readers.map(reader => copy reader.id), copy @readers[0].client)
  if step is :reopen | :claim_day(_) | :give_up_all(_) | :leave(_) | :remove(_) | :delete {
    @call(:ann, (ann, hire) => ann.send(Server.agreement.reopen(hire.id)))
  }

  match step {
    :change(field) => {
      @edit_count += 1
      text: Text = "New {field.name} {@edit_count}"
      @call(:ann, (ann, hire) => edit_details(ann, hire.id, it => match field {
        :machine => it.machine = text
        :supplier => it.supplier = text
        :pay_to => it.pay_to = text
        :notes => it.notes = text
      }))
    }
    :change_site(who) => {
      @edit_count += 1
      site: Text = "Site {@edit_count}"
      @call(who, (builder, hire) => {
        saved = hire.builder(ids[Int(who)])?.site else ""
        _ = builder.send(Server.crew.set_site(hire.id, Edit.of(saved, site)))
      })
    }
    :book => {
      for who in Who.all { @call(who, (builder, hire) => agree_now(builder, hire.id)) }
      @call(:ann, (ann, hire) => book_now(ann, hire.id))
    }
    :reopen => {}
    :settle | :undo | :settle_and_undo => for id in ids {
      if step is not :undo {
        @call(:ann, (ann, hire) => ann.send(Server.payments.settle(Seen.of(balance_of(hire, id)))))
      }

      if step is not :settle {
        @call(:ann, is_undoing: true, (ann, hire) => {
          ann.send(Server.payments.undo(Seen.of(balance_of(hire, id))))
        })
      }
    }
    :claim_day(who) => @call(who, (builder, hire) => claim_days(builder, hire.id, [20 + Int(who)]))
    :give_up_all(who) => @call(who, (builder, hire) => {
      builder.send(Server.days.change(hire.id, [], hire.days_of(ids[Int(who)])))
    })
    :leave(who) => @call(who, (builder, hire) => builder.send(Server.leaving.leave(hire.id)))
    :remove(who) => @call(:ann, (ann, hire) => {
      ann.send(Server.leaving.remove(Seen.of(hire.terms()), ids[Int(who)]))
    })
    :rejoin(who) => @call(who, (builder, hire) => {
      _ = builder.send(Server.crew.join(code_of(organiser, hire.id), "Lot 7"))
    })
    :delete => @call(:ann, (ann, hire) => ann.send(Server.leaving.delete(Seen.of(hire.terms()))))
  }
}

fn Reader.check_mail(self, mails: [List<Text>], hire: Overview?) {
  open = open_to(hire, @id)
  owed = @owed.values()
  may_say = owed.filter_map(it => sentence(it.topic, @id, open))
  must_say = owed.filter(it => not it.has_lapsed).filter_map(it => sentence(it.topic, @id, open))
  if mails.is_empty() {
    expect must_say == []
    return
  }

  expect mails.size == 1
  var lines = copy mails[0]
  heading = lines.remove(0)
  if open is some(shown) {
    expect heading == shown.details.machine
    expect lines.pop() == "https://app.example/hires/{shown.id}"
  } else {
    expect @machines_seen.any(machine => heading == "{machine}, organised by Ann")
  }

  expect not lines.is_empty() and Set.of(lines).size == lines.size
  expect must_say.filter(line => not lines.has(line)) == []
  expect lines.filter(line => not may_say.has(line)) == []
}

fn play_rounds(rounds: [List<Step>]) {
  play(() => {
    Street { id, ann, bo, cy } = hill_street()
    readers = [copy ann, bo, cy].map(client => Reader { id: overview(client, id).my_id, client })
    var model = Model { hire: overview(ann, id), readers }
    wait(1s)
    for steps in rounds {
      set_peer("smtp", :down, optional: true)
      for step in steps { model.take_step(step) }
      since = checkpoint()
      set_peer("smtp", :ok, optional: true)
      wait(1m)
      for who in Who.all {
        model.readers[Int(who)].check_mail(mail_to(since, who.title), model.hire)
        model.readers[Int(who)].owed.clear()
      }
    }
  })
}

test "everyone is mailed the latest of each kind of news that's still true, and nothing else" (
  rounds: Rounds,
) with scenarios {
  set_time_limit(2m)
  play_rounds(rounds)
}

// Generated rounds are seldom this busy.
test "every kind of news waits beside the others, however the hire ends for its reader"
    with scenarios {
  set_time_limit(2m)
  busy: List<Step> = [
    :claim_day(:cy),
    :book,
    :settle_and_undo,
    :change_site(:bo),
    :change_site(:cy),
    :change_site(:bo),
    :change(:machine),
    :change(:supplier),
    :change(:pay_to),
  ]

  endings: List<List<Step>> = [
    [],
    [:reopen],
    [:give_up_all(:cy), :book, :settle_and_undo],
    [:leave(:bo), :remove(:bo), :change(:machine), :delete],
    [:remove(:bo), :change(:machine), :give_up_all(:cy), :delete],
    [:remove(:bo), :rejoin(:bo)],
    [:remove(:bo), :rejoin(:bo), :claim_day(:bo), :delete],
  ]

  play_rounds([busy + endings[each(0..endings.size)], [:change(:notes)]])
}

test "a removal doesn't ask that builder to agree again, even if they rejoin" with scenarios {
  play_rounds([[:remove(:bo), :rejoin(:bo), :claim_day(:bo)]])
}
