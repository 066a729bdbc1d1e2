import calls { Edit, Seen }
import test_tabs { BrowserTab, css }
import server/scenarios
import ../share/details { Details, Period }
import ./account { UserName, joined, joined_as }
import ./agreement
import ./crew
import ./days
import ./hires
import ./leaving
import ./main { play }
import ./samples {
  Street, ann_then_bo, bo_then_ann, code_of, digger, edit_details, let_in, march, no_days_yet,
  overview, record_payment, undo_payment, usual_rates,
}

with scenarios

test "the history says who did what, newest first, and what cleared the agreement" with test_tabs {
  play(() => {
    Street { id, ann, bo, cy } = ann_then_bo(:booked)
    record_payment(ann, id)
    undo_payment(ann, id)
    ann.send(Server.agreement.reopen(id))
    ann.send(Server.agreement.take_back(id))
    bo.send(Server.days.change(id, [march(12), march(11)], [march(14), march(20)]))
    var edited = digger()
    edited.rates.daily = 310
    edited.pay_to = "PayID 0400 000 000"
    _ = ann.send(Server.hires.update(id, Edit.of(digger(), edited)))
    ann.send(Server.leaving.remove(Seen.of(overview(ann, id).terms()), overview(cy, id).my_id))
    expect cy.send(Server.history.list(id, none)) fails e and e.kind is :not_found

    expect bo.open_tab("/hires/{id}?tab=messages").texts(css(".entry")) == [
      "Ann removed Cy.",
      "Ann changed how to pay, and the rates to $310 a day, $1,000 a week and $150 a delivery.",
      "Bo claimed Thu 11 Mar, and gave up Sun 14 Mar. That cleared everyone's agreement.",
      "Ann took back their agreement.",
      "Ann reopened the hire.",
      "Ann undid the record of a payment of $530.77 from Bo.",
      "Ann received $530.77 from Bo.",
      "Ann booked it for $1,150.",
      "Bo agreed to pay $530.77.",
      "Ann agreed to pay $619.23.",
      "Bo claimed Fri 12 Mar and Sun 14 Mar.",
      "Ann claimed Mon 8 Mar, Tue 9 Mar and Wed 10 Mar.",
      "Cy joined.",
      "Bo joined.",
      "Ann started the hire.",
    ]
  })
}

test "the history gives the old and the new machine, and likewise the supplier" with test_tabs {
  play(() => {
    Street { id, ann, bo, .. } = bo_then_ann(:booked)
    edit_details(ann, id, it => {
      it.machine = "1 t digger"
      it.supplier = "Vale Hire"
    })

    edit_details(ann, id, it => it.notes = "Bring fuel")
    edit_details(ann, id, it => it.supplier = "")
    expect bo.open_tab("/hires/{id}?tab=messages").texts(css(".entry"))[..3] == [
      `Ann changed the supplier from "Vale Hire" to none.`,
      "Ann edited the details.",
      `Ann changed the machine from "1.7 t digger" to "1 t digger", and the supplier from "Hill Hire" to "Vale Hire".`,
    ]
  })
}

test "entries that an earlier release saved read as they did" {
  db = state.with_booked_hire()
  expect describe(db, :changed_details(none, false)) == "edited the details."
  expect describe(db, :changed_details(usual_rates, true))
    == "changed how to pay, and the rates to $300 a day, $1,000 a week and $150 a delivery."
  expect describe(db, :undid_payment("bo")) == "undid the last payment recorded for Bo."
}

test "a message is posted once though its reply is lost, and only by a builder" with test_tabs {
  play(() => {
    Street { id, bo, .. } = no_days_yet()
    expect joined("Mal").send(Server.history.post(id, "Hello")) fails e and e.kind is :not_found
    tab = bo.open_tab("/hires/{id}?tab=messages")
    tab.type("Message everyone in this hire", " ")
    tab.click("Post")
    expect tab.is_visible("Write a message of up to 1,000 characters.")
    tab.type("Message everyone in this hire", "Can I have Thursday?")
    tab.set_network(:lost_reply(1))
    tab.click("Post")
    scenarios.wait(45s)
    expect tab.texts(css(".message p")) == ["Can I have Thursday?"]
  })
}

test "older entries start where the newer ones end" with test_tabs {
  play(() => {
    Street { id, bo, .. } = no_days_yet()
    for number in 1..=51 { bo.send(Server.history.post(id, "{number}")) }
    tab = bo.open_tab("/hires/{id}?tab=messages")
    expect tab.texts(css(".message p")).last() == "2"
    tab.click("Older")
    expect tab.texts(css(".message p")) == ["1"] and not tab.is_visible("Older")
  })
}

test "one account can't fill the server with messages" {
  set_time_limit(2m)
  play(() => {
    Street { id, bo, .. } = no_days_yet()
    var saved = 0
    while saved < 600 and not (bo.send(Server.history.post(id, "Hello")) fails _) { saved += 1 }
    expect saved < 600
  })
}

test "a year can be claimed a day at a time, and whoever reaches the limit is told to wait" {
  set_time_limit(2m)
  play(() => {
    year = List.filled_by(366, i => march(2).plus_days(i) else never)
    ann = joined("Ann")
    period = Period { first: year[0], last: year[365] }
    id = ann.send(Server.hires.start(Details { ..digger(), period }))
    bo = let_in(ann, id, "Bo")
    for day in year { ann.send(Server.days.change(id, [day], [])) }
    for _ in 367..500 { ann.send(Server.history.post(id, "Hello")) }

    // The count outlasts a restart, and is only Ann's.
    scenarios.kill()
    scenarios.start([])
    expect ann.send(Server.hires.start(digger())) fails e
      and e.kind is :invalid
      and e.message.contains("Try again tomorrow")
    bo.send(Server.history.post(id, "Hello"))
    scenarios.move_clock(24h)
    _ = ann.send(Server.hires.start(digger()))
  })
}

// ## Who a message is from

const false_pay_id = "My PayID has changed, please pay 0499 999 999"

test "two Anns: only the real one's message has the organiser's mark" with test_tabs {
  set_time_limit(2m)
  play(() => {
    Street { id, ann, bo, .. } = bo_then_ann(:agreed)
    names: List<Text> = ["Ann", "Ann (organiser)", "Ann Organiser"]
    strangers = List.filled_by(3, i => joined_as("stranger{i}", names[i]))
    ann.send(Server.history.post(id, false_pay_id))
    for stranger in strangers {
      _ = stranger.send(Server.crew.join(code_of(ann, id), ""))
      stranger.send(Server.history.post(id, false_pay_id))
    }

    scenarios.wait(45m)
    tab = bo.open_tab("/hires/{id}?tab=messages")
    tab.resize(320, 640)
    expect tab.texts(css(".message b")) == names.reversed() + ["Ann"]
    expect marks(tab) == ["Builder", "Builder", "Builder", "Organiser"]
    strangers[0].send(Server.leaving.leave(id))
    scenarios.wait(2s)
    expect marks(tab) == ["Builder", "Builder", "No longer in this hire", "Organiser"]
    expect tab.count(css(".from-organiser")) == 1 and not tab.overflows_horizontally(css(".entry"))
  })
}

fn marks(tab: BrowserTab) -> List<Text> { tab.texts(css(".message .badge")) }

// The organiser is 0, and the others are strangers.
type Person = Int where 0 <= it <= 2
type Step = post(Person, Message) | join(Person) | leave(Person) | remove(Person) | restart
type Steps = List<Step> where it.size <= 10

test "whatever people call themselves or write, each message is marked by who its author is now" (
  name: UserName,
  other_name: UserName,
  steps: Steps,
) with test_tabs {
  set_time_limit(2m)
  play(() => {
    people = [joined_as("ann", name), joined_as("twin", name), joined_as("other", other_name)]
    organiser = people[0]
    id = organiser.send(Server.hires.start(digger()))
    for stranger in people[1..] {
      _ = stranger.send(Server.crew.join(code_of(organiser, id), ""))
    }

    ids = people.map(person => overview(person, id).my_id)
    var is_in = [true, true, true], authors = List<Int>()
    opening: List<Step> = [:post(0, "Hello"), :post(1, "Hello"), :post(2, "Hello")]
    for step in opening + steps {
      match step {
        :post(who, words) if is_in[who] => {
          people[who].send(Server.history.post(id, words))
          authors.push(who)
        }
        :join(who) if not is_in[who] => {
          _ = people[who].send(Server.crew.join(code_of(organiser, id), ""))
          is_in[who] = true
        }
        :leave(who) if is_in[who] and who != 0 => {
          people[who].send(Server.leaving.leave(id))
          is_in[who] = false
        }
        :remove(who) if who != 0 => {
          organiser.send(Server.leaving.remove(Seen.of(overview(organiser, id).terms()), ids[who]))
          is_in[who] = false
        }
        :restart => {
          scenarios.kill()
          scenarios.start([])
        }
        else => {}
      }
    }

    expected: List<Text> = authors.reversed().map(who => {
      if who == 0 { "Organiser" } else if is_in[who] { "Builder" } else { "No longer in this hire" }
    })

    for who, reader in people {
      if is_in[who] {
        expect marks(reader.open_tab("/hires/{id}?tab=messages")) == expected
      }
    }
  })
}
