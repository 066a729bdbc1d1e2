// This plays generated steps while the relay is down, so that their news has to wait. A plain model
// of NOTES.md works out who is owed what by comparing the hire before and after each call,
// whichever call that was. Once the relay is back, everyone's mail has to say just that.
import calls { CallError, Edit, Seen }
import server/scenarios { TestClient, checkpoint, set_peer, wait }
import ../share/overview as views { Balance, Overview, Terms }
import ../share/wording { money }
import ./agreement
import ./crew
import ./days
import ./leaving
import ./main { play }
import ./payments
import ./proposals
import ./samples {
  Street, agree_now, bo_then_ann, book_now, claim_days, code_of, edit_details, mail_to, overview,
  propose, propose_and_agree, proposed, save_and_agree, turn_down,
}

table Who | title: Str {
  ann     | "Ann"
  bo      | "Bo"
  cy      | "Cy"
}

type Field = machine | supplier | pay_to | notes

// Those that a booking would stop begin by reopening it.
type Step =
  | change(Field)
  | change_site(Who)
  | book
  | reopen
  | settle
  | undo
  | settle_and_undo
  | claim_day(Who)
  | claim_and_agree(Who)
  | give_up_all(Who)
  | leave(Who)
  | remove(Who)
  | rejoin(Who)
  | delete
  | propose_day(Who)
  | propose_and_agree(Who)
  | propose_none(Who)
  | agree_to_it(Who)
  | turn_down(Who)
  | put_through

type Steps = List<Step> where it.size <= 8
type Rounds = List<Steps> where 1 <= it.size <= 3

type Topic =
  | agree_again
  | ready_to_book
  | booked
  | reopened(had_proposal: Bool)
  | changed(Field)
  | new_site(builder_id: Text)
  | undone(cents: Int)
  | removed
  | deleted
  | proposed(is_new: Bool, number: Int)  // Proposals are numbered as they're made.
  | ready_to_confirm(number: Int)
  | ended(how: Text, share: Int)
  | confirmed(share: Int)
  | called_off

table kind_of(topic: Topic) -> Text {
  :agree_again or :ready_to_book or :booked => "the next step"
  :reopened(_)                              => "reopened"
  :changed(field)                           => field.name
  :new_site(id)                             => "{id}'s site"
  :undone(_)                                => "undone"
  :removed                                  => "removed"
  :deleted                                  => "deleted"
  else                                      => "the proposal"
}

// Returns none if it's no longer true. `open` is the hire, if this reader can still open it.
fn sentence(topic: Topic, reader: Str, open: Overview?, latest: Int) -> Text? {
  match topic {
    :undone(cents) if cents < 0 => return "The record of your refund of {money(-cents)} was undone."
    :undone(cents) => return "The record of your payment of {money(cents)} was undone."
    :removed => return "You were removed from this hire."
    :deleted => return "It's been deleted, and your days with it."
    else => {}
  }

  hire = try open
  (share, total) = (money(hire.quote.due_from(reader)), money(hire.quote.total))
  match topic {
    :agree_again if hire.yet_to_agree().any(it => it.id == reader) =>
      "The days or rates have changed, so everyone has to agree again. Your share is now {share}."
    :ready_to_book if hire.has_everyone_agreed() and not hire.is_booked =>
      "Everyone has agreed, so you can book it with the supplier for {total}."
    :booked if hire.is_booked and not hire.days_of(reader).is_empty() =>
      "It's booked, and your share is {share}. The link has your days, and how to pay."
    :reopened(false) if not hire.is_booked =>
      "It's been reopened, so it's no longer booked, and the days and shares may change."
    :reopened(true) if not hire.is_booked => "It's been reopened, so it's no longer booked, and the days and shares may change. That ended the proposal, so any proposed days have gone and have to be claimed again."
    :changed(:machine) => "The machine is now \"{hire.details.machine}\"."
    :changed(:supplier) => "The supplier is now \"{hire.details.supplier}\"."
    :new_site(id) if hire.builder(id) is some(builder) => "{builder.name} has changed their site to \"{builder.site}\", so check the order with the supplier."
    :changed(:pay_to) => "How to pay has changed, so check the link before you pay."
    :proposed(is_new, number) if number == latest and deciders(hire).has(reader) => {
      proposal = try hire.proposal
      if proposal.agreed.has(reader) { return none }
      opening = if is_new {
        "A change to the booking has been proposed."
      } else {
        "The proposed change to the booking has been revised."
      }

      "{opening} Your share is {share}, and would be {money(proposal.quote.due_from(reader))}. It needs your agreement, and the last day to confirm it is {wording.date(proposal.last_day)}."
    }
    :ready_to_confirm(number) if number == latest and is_ready_to_confirm(hire) => {
      proposal = try hire.proposal
      "Everyone has agreed to the proposal, which comes to {money(proposal.quote.total)}. Check with the supplier, and confirm it by {wording.date(proposal.last_day)}."
    }
    :ended(how, cents) if hire.is_booked and money(cents) == share =>
      "A proposal was {how}, so the booking stands. Your share is still {share}."
    :confirmed(cents) if money(cents) == share =>
      "A proposal was confirmed, and your share is now {share}."
    :called_off if not hire.is_booked and share == "$0" =>
      "A proposal that left no days was confirmed, so it's no longer booked. Your share is now $0."
    else => none
  }
}

// Those who have to agree to the proposal, if there is one.
fn deciders(hire: Overview) -> Set<Text> {
  proposal = hire.proposal else return Set()
  Set.of(hire.holders.values() + proposal.holders.values())
}

fn is_ready_to_confirm(hire: Overview) -> Bool {
  hire.proposal is some(proposal) and Set.of(proposal.agreed) == deciders(hire)
}

// The calls whose news can't be told from the hire before and after.
type Intent = other | undoing | turning_down

fn proposal_topic(
  was: Overview,
  now: Overview,
  reader: Str,
  intent: Intent,
  latest: Int,
) -> Topic? {
  if now.proposal is some(proposal) {
    if proposal.holders != was.proposal?.holders and deciders(now).has(reader) {
      return Topic.proposed(was.proposal is none, latest)
    }

    was_ready = is_ready_to_confirm(was) and proposal.holders == was.proposal?.holders
    is_new = is_ready_to_confirm(now) and not was_ready
    return if is_new and reader == now.organiser_id { Topic.ready_to_confirm(latest) } else { none }
  }

  share = now.quote.due_from(reader)
  if not deciders(was).has(reader) { return none }
  if now.holders.is_empty() { return Topic.called_off }
  if not now.is_booked { return none }
  if now.holders != was.holders { return Topic.confirmed(share) }
  Topic.ended(if intent is :turning_down { "turned down" } else { "withdrawn" }, share)
}

fn balance_of(hire: Overview, builder_id: Str) -> Balance {
  hire.balances.first_where(it => it.builder_id == builder_id)
    else Balance { hire_id: hire.id, builder_id, due: 0, paid: 0, has_records: false }
}

// What someone else's call gives this reader to hear. `after` is none if it deleted the hire.
fn topics(
  was: Overview,
  after: Overview?,
  reader: Str,
  intent: Intent,
  latest: Int,
) -> List<Topic> {
  if was.builder(reader) is none { return [] }
  has_days = not was.days_of(reader).is_empty()
  now = after else return if has_days { [:deleted] } else { [] }
  if now.builder(reader) is none { return [:removed] }
  undone = balance_of(was, reader).paid - balance_of(now, reader).paid
  was_ready = was.has_everyone_agreed() and (was.is_booked or now.terms() == was.terms())
  is_ready = now.has_everyone_agreed() and not was_ready
  is_reopened = was.is_booked and not now.is_booked and not now.holders.is_empty()
  all: List<(Topic, Bool)> = [
    (:agree_again, was.agreed.has(reader) and not was.is_booked and now.terms() != was.terms()),
    (:ready_to_book, is_ready and reader == now.organiser_id),
    (:booked, has_days and now.is_booked and not was.is_booked),
    (:reopened(was.proposal is not none), is_reopened and (has_days or deciders(was).has(reader))),
    (:changed(:machine), has_days and now.details.machine != was.details.machine),
    (:changed(:supplier), has_days and now.details.supplier != was.details.supplier),
    (:changed(:pay_to), has_days and now.details.pay_to != was.details.pay_to),
    (:undone(undone), intent is :undoing and undone != 0),
  ]

  moved = now.builders.filter(builder => {
    reader == now.organiser_id
      and now.is_booked
      and not now.days_of(builder.id).is_empty()
      and was.builder(builder.id)?.site != builder.site
  })

  var found = all.filter(it => it.1).map(it => it.0)
  if proposal_topic(was, now, reader, intent, latest) is some(topic) { found.push(topic) }
  found + moved.map(builder => Topic.new_site(copy builder.id))
}

// News that has lapsed was untrue for a while, so the server may have dropped it by now.
data Owed { topic: Topic, has_lapsed: Bool = false }

data Reader {
  id: Text,
  client: TestClient,
  owed: Map<Text, Owed> = Map(),  // by kind
  machines_seen: Set<Text> = Set(),
}

data Model { hire: Overview?, readers: List<Reader>, edit_count: Int = 0, proposal_count: Int = 0 }

fn open_to(hire: Overview?, reader: Str) -> Overview? {
  if hire?.builder(reader) is none { none } else { hire }
}

// Makes a call as `who`. One that's refused changes nothing, and so is no news.
fn Model.call(
  edit self,
  who: Who,
  intent: Intent = :other,
  send: fn(TestClient, Overview) fails CallError,
) {
  was = copy @hire else return
  send(@readers[Int(who)].client, was) catch e {
    expect e.kind is :invalid | :not_found or (intent is :turning_down and e.kind is :forbidden)
    return
  }

  @hire = some(overview(@readers[0].client, was.id)) catch _ { none }
  if was.proposal is none and @hire?.proposal is not none { @proposal_count += 1 }
  for i, edit reader in @readers {
    if was.builder(reader.id) is not none { _ = reader.machines_seen.add(was.details.machine) }
    for topic in topics(was, @hire, reader.id, intent, @proposal_count) {
      if i != Int(who) { reader.owed[kind_of(topic)] = Owed { topic } }
    }

    open = open_to(@hire, reader.id)
    for _, edit owed in reader.owed {
      if sentence(owed.topic, reader.id, open, @proposal_count) is none { owed.has_lapsed = true }
    }
  }
}

fn seen(hire: Overview) -> Seen<Terms> { Seen.of(hire.as_proposed()?.terms() else hire.terms()) }

fn Model.take_step(edit self, step: Step) {
  (ids, organiser) = (@readers.map(reader => copy reader.id), copy @readers[0].client)
  is_stopped = match step {
    :leave(who) | :remove(who) => @hire?.holders.any((_, holder) => holder == ids[Int(who)]) == true
    else => step is :reopen | :claim_day(_) | :claim_and_agree(_) | :give_up_all(_) | :delete
  }

  if is_stopped {
    @call(:ann, (ann, hire) => ann.send(Server.agreement.reopen(hire.id)))
  }

  match step {
    :change(field) => {
      @edit_count += 1
      text: Text = "New {field.name} {@edit_count}"
      @call(:ann, (ann, hire) => edit_details(ann, hire.id, it => match field {
        :machine => it.machine = text
        :supplier => it.supplier = text
        :pay_to => it.pay_to = text
        :notes => it.notes = text
      }))
    }
    :change_site(who) => {
      @edit_count += 1
      site: Text = "Site {@edit_count}"
      @call(who, (builder, hire) => {
        saved = hire.builder(ids[Int(who)])?.site else ""
        _ = builder.send(Server.crew.set_site(hire.id, Edit.of(saved, site)))
      })
    }
    :book => {
      for who in Who.all { @call(who, (builder, hire) => agree_now(builder, hire.id)) }
      @call(:ann, (ann, hire) => book_now(ann, hire.id))
    }
    :reopen => {}
    :settle | :undo | :settle_and_undo => for id in ids {
      if step is not :undo {
        @call(:ann, (ann, hire) => ann.send(Server.payments.settle(Seen.of(balance_of(hire, id)))))
      }

      if step is not :settle {
        @call(:ann, intent: :undoing, (ann, hire) => {
          ann.send(Server.payments.undo(Seen.of(balance_of(hire, id))))
        })
      }
    }
    :claim_day(who) => @call(who, (builder, hire) => claim_days(builder, hire.id, [20 + Int(who)]))
    :claim_and_agree(who) =>
      @call(who, (builder, hire) => save_and_agree(builder, hire.id, [16 + Int(who)]))
    :give_up_all(who) => @call(who, (builder, hire) => {
      builder.send(Server.days.change(hire.id, [], hire.days_of(ids[Int(who)])))
    })
    :leave(who) => @call(who, (builder, hire) => builder.send(Server.leaving.leave(hire.id)))
    :remove(who) => @call(:ann, (ann, hire) => {
      ann.send(Server.leaving.remove(Seen.of(hire.terms()), ids[Int(who)]))
    })
    :rejoin(who) => @call(who, (builder, hire) => {
      _ = builder.send(Server.crew.join(code_of(organiser, hire.id), "Lot 7"))
    })
    :delete => @call(:ann, (ann, hire) => ann.send(Server.leaving.delete(Seen.of(hire.terms()))))
    :propose_day(who) => @call(who, (builder, hire) => propose(builder, hire.id, [25 + Int(who)]))
    :propose_and_agree(who) =>
      @call(who, (builder, hire) => propose_and_agree(builder, hire.id, [28 + Int(who)]))
    :propose_none(who) => @call(who, (builder, hire) => {
      own_days = (hire.as_proposed() else copy hire).days_of(ids[Int(who)])
      builder.send(Server.proposals.change(hire.id, [], own_days))
    })
    :agree_to_it(who) =>
      @call(who, (builder, hire) => builder.send(Server.proposals.agree(seen(hire))))
    :turn_down(who) => @call(who, intent: :turning_down, (builder, hire) => {
      builder.send(Server.proposals.turn_down(seen(hire)))
    })
    :put_through => {
      for who in Who.all { @take_step(:agree_to_it(who)) }
      @call(:ann, (ann, hire) => ann.send(Server.proposals.confirm(seen(hire))))
    }
  }
}

fn Reader.check_mail(self, mails: [List<Text>], hire: Overview?, latest: Int) {
  open = open_to(hire, @id)
  owed = @owed.values()
  may_say = owed.filter_map(it => sentence(it.topic, @id, open, latest))
  must_say =
    owed.filter(it => not it.has_lapsed).filter_map(it => sentence(it.topic, @id, open, latest))
  if mails.is_empty() {
    expect must_say == []
    return
  }

  expect mails.size == 1
  var lines = copy mails[0]
  heading = lines.remove(0)
  if open is some(shown) {
    expect heading == shown.details.machine
    expect lines.pop() == "https://app.example/hires/{shown.id}"
  } else {
    expect @machines_seen.any(machine => heading == "{machine}, organised by Ann")
  }

  expect not lines.is_empty() and Set.of(lines).size == lines.size
  expect must_say.filter(line => not lines.has(line)) == []
  expect lines.filter(line => not may_say.has(line)) == []
}

fn play_rounds(rounds: [List<Step>]) {
  play(() => {
    Street { id, ann, bo, cy } = bo_then_ann(:booked)
    readers = [copy ann, bo, cy].map(client => Reader { id: overview(client, id).my_id, client })
    var model = Model { hire: overview(ann, id), readers }
    wait(1s)
    for steps in rounds {
      set_peer("smtp", :down, optional: true)
      for step in steps { model.take_step(step) }
      since = checkpoint()
      set_peer("smtp", :ok, optional: true)
      wait(1m)
      for who in Who.all {
        model.readers[Int(who)].check_mail(
          mail_to(since, who.title),
          model.hire,
          model.proposal_count,
        )
        model.readers[Int(who)].owed.clear()
      }
    }
  })
}

test "everyone is mailed the latest of each kind of news that's still true, and nothing else" (
  rounds: Rounds,
) with scenarios {
  set_time_limit(2m)
  play_rounds(rounds)
}

// Generated rounds are seldom this busy.
test "every kind of news waits beside the others, however the hire ends for its reader"
    with scenarios {
  set_time_limit(2m)
  busy: List<Step> = [
    :claim_day(:cy),
    :book,
    :settle_and_undo,
    :change_site(:bo),
    :change_site(:cy),
    :change_site(:bo),
    :change(:machine),
    :change(:supplier),
    :change(:pay_to),
  ]

  endings: List<List<Step>> = [
    [],
    [:reopen],
    [:give_up_all(:cy), :book, :settle_and_undo],
    [:leave(:bo), :remove(:bo), :change(:machine), :delete],
    [:remove(:bo), :change(:machine), :give_up_all(:cy), :delete],
    [:remove(:bo), :rejoin(:bo)],
    [:remove(:bo), :rejoin(:bo), :claim_day(:bo), :delete],
  ]

  play_rounds([busy + endings[each(0..endings.size)], [:change(:notes)]])
}

test "a removal doesn't ask that builder to agree again, even if they rejoin" with scenarios {
  play_rounds([[:remove(:bo), :rejoin(:bo), :claim_day(:bo)]])
}

test "the organiser hears again when the only builder changes their days and agrees"
    with scenarios {
  play_rounds([
    [:give_up_all(:ann), :book],
    [:propose_day(:bo), :agree_to_it(:bo)],
    [:propose_and_agree(:bo)],
    [:claim_and_agree(:bo)],
  ])
}

test "news of a proposal is one kind, and waits beside the others" with scenarios {
  set_time_limit(2m)
  endings: List<List<Step>> = [
    [],
    [:propose_day(:bo)],
    [:agree_to_it(:ann), :agree_to_it(:bo), :agree_to_it(:cy)],
    [:turn_down(:ann)],
    [:turn_down(:bo), :propose_day(:ann), :put_through],
    [:propose_none(:cy)],
    [:propose_day(:bo), :remove(:cy)],
    [:leave(:cy)],
    [:reopen],
    [:reopen, :book],
    [:reopen, :book, :reopen],
    [:reopen, :book, :propose_day(:bo)],
    [:turn_down(:ann), :reopen, :book, :propose_day(:bo), :reopen],
    [:propose_none(:bo), :put_through, :reopen],
    [:propose_none(:ann), :propose_none(:bo), :propose_none(:cy), :put_through],
  ]

  start: List<Step> = [:change(:machine), :propose_day(:cy)]
  ending = endings[each(0..endings.size)]
  play_rounds(if each(true, false) { [start + ending][..] } else { [start, ending][..] })
}
