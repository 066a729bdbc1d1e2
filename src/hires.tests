import test_tabs { css, open_tab }
import server/scenarios { anonymous, kill, wait }
import ../share/details { Period }
import ./account { join_by_form, joined }
import ./home
import ./main { play }
import ./samples {
  Street, agree_now, ann_then_bo, bo_then_ann, digger, edit_details, march, overview, wait_until,
}

with scenarios

test "a hire is started once, even if it's sent again after the server is killed" {
  play(() => {
    ann = joined("ann")
    same_call = ann.with_header("idempotency-key", "k1")
    id = same_call.send(Server.hires.start(digger()))
    kill()
    scenarios.start([])
    expect same_call.send(Server.hires.start(digger())) == id
    expect ann.send(Server.home.list()).map(hire => hire.id) == [id]
    expect joined("bo").send(Server.home.list()).is_empty()
    expect anonymous().send(Server.home.list()) fails e and e.kind is :signed_out
  })
}

test "a hire can't be started for, or moved to, dates that have passed" {
  play(() => {
    wait(24h)
    past = Details { ..digger(), period: Period { first: march(1), last: march(1) } }
    ann = joined("ann")
    expect ann.send(Server.hires.start(past)) fails e
      and e.message == "Those dates have already passed."
    id = ann.send(Server.hires.start(digger()))
    expect ann.send(Server.hires.update(id, Edit.of(digger(), past))) fails e
      and e.message == "Those dates have already passed."
  })
}

test "an organiser starts a hire, and is told of each mistake on the way" with test_tabs {
  play(() => {
    tab = open_tab("/")
    join_by_form(tab, "ann")
    expect tab.is_visible("No hires yet")
    tab.click("Start a hire")
    tab.type("Machine", "Bobcat")
    tab.type("Daily rate", "0")
    tab.type("Weekly rate", "990.50")
    tab.type("Delivery fee", "0")
    tab.type("First day", "2027-03-08")
    tab.type("Last day", "2027-03-07")
    tab.click("Start the hire")
    expect tab.is_visible("Enter a rate from $0.01 to $20,000.")
    tab.type("Daily rate", "280")
    tab.click("Start the hire")
    expect tab.is_visible("The last day has to be on or after the first, and within a year of it.")
    tab.type("Last day", "2027-04-02")
    tab.click("Start the hire")
    expect tab.texts(css(".rates li")) == ["$280 a day", "$990.50 a week", "$0 a delivery"]
    expect tab.is_visible("Copy link")
      and tab.has_text(css("hgroup"), "Mon 8 Mar to Fri 2 Apr 2027")
    tab.click("Your hires")
    expect tab.texts(css(".hire-card h2")) == ["Bobcat"]
  })
}

test "a new rate changes the price and clears agreement, but a new note doesn't" with test_tabs {
  play(() => {
    Street { id, ann, bo, .. } = ann_then_bo(:claimed)
    agree_now(bo, id)
    tab = ann.open_tab("/hires/{id}")
    tab.click("Edit")
    tab.type("Notes for the group (optional)", "Refuel it before you pass it on.")
    tab.click("Save")
    expect tab.is_visible("Refuel it before you pass it on.")
    expect tab.is_visible("1 of 2 agreed. Waiting on you.")
    tab.click("Edit")
    tab.type("Weekly rate", "1150")
    tab.click("Save")
    expect tab.is_visible("0 of 2 agreed. Waiting on you and Bo.")
    expect tab.texts(css(".bill .number")) == ["$1,300", "$1,300"]
  })
}

test "only the organiser edits a hire, and not over another edit or so as to strand a day"
    with test_tabs {
  play(() => {
    Street { id, ann, bo, .. } = ann_then_bo(:claimed)
    renaming = Server.hires.update(id, Edit.of(digger(), Details { ..digger(), machine: "Bobcat" }))
    expect bo.send(renaming) fails e and e.kind is :forbidden
    expect not bo.open_tab("/hires/{id}").is_visible("Edit")
    expect bo.open_tab("/hires/{id}/edit").is_visible("Only the organiser can do that.")

    shorter = Details { ..digger(), period: Period { first: march(1), last: march(13) } }
    expect ann.send(Server.hires.update(id, Edit.of(digger(), shorter))) fails e
      and e.message == "Sun 14 Mar is claimed, so the dates have to include it."

    _ = ann.send(renaming)
    stale = Edit.of(digger(), Details { ..digger(), machine: "Tipper" })
    expect ann.send(Server.hires.update(id, stale)) fails e and e.code == "changed_elsewhere"
    expect overview(bo, id).details.machine == "Bobcat"
  })
}

test "an edit that's wrong in several ways is refused for its dates, then its state, then its rates" {
  play(() => {
    Street { id, ann, .. } = bo_then_ann(:booked)
    (day, hour, last_day, reason) = each(
      (10, 1h, 11, "Fri 12 Mar is claimed, so the dates have to include it."),
      (8, 1h, 31, "Its first day has begun, but not yet in that state. Try again in the morning."),
      (10, 1h, 31, "It's still yesterday in that state. Try again in the morning."),
      (
        10,
        9h,
        31,
        "This hire is booked. Unless it's reopened, its days and price only change by a proposal.",
      ),
    )

    wait_until(day, hour)
    expect edit_details(ann, id, it => {
      it.region = :wa
      it.rates.daily = 310
      it.period.last = march(last_day)
    }) fails e and e.message == reason
  })
}
