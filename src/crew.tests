import calls { Edit }
import test_tabs { css, open_tab }
import server/scenarios { becomes_true, checkpoint, wait }
import ./account { join_by_form, joined, signed_in }
import ./hires
import ./history
import ./main { play }
import ./samples { Street, bo_then_ann, code_of, let_in, mail_to, no_days_yet, overview }

with scenarios

test "a link lets a neighbour in once, however often they use it" {
  play(() => {
    Street { id, ann, bo, .. } = no_days_yet()
    expect bo.send(Server.crew.join(code_of(ann, id), "Elsewhere")) == id
    expect overview(bo, id).builders.map(it => "{it.name} {it.site}")
      == ["Ann ", "Bo Lot 2", "Cy Lot 3"]
    expect overview(bo, id).invite_code is none
  })
}

test "neither a stranger nor an admin can open a hire, or join by its id" {
  play(() => {
    id = no_days_yet().id
    for outsider in [joined("Mal"), signed_in("admin")] {
      expect outsider.send(Server.hires.one(id)) fails e and e.kind is :not_found
      expect outsider.send(Server.crew.join(id, "")) fails e and e.kind is :not_found
      expect outsider.send(Server.crew.set_site(id, Edit.of("", "Lot 9"))) fails e
        and e.kind is :not_found
    }
  })
}

test "only the organiser can replace the link, and the old one then stops working" {
  play(() => {
    Street { id, ann, bo, .. } = no_days_yet()
    (old_code, di) = (code_of(ann, id), joined("Di"))
    expect bo.send(Server.crew.replace_link(id)) fails e
      and e.message == "Only the organiser can do that."
    expect di.send(Server.crew.invitation(old_code)).organiser == "Ann"
    ann.send(Server.crew.replace_link(id))
    expect di.send(Server.crew.invitation(old_code)) fails e
      and e.message.contains("no longer works")
    expect di.send(Server.crew.join(old_code, "")) fails e and e.kind is :not_found
    expect di.send(Server.crew.join(code_of(ann, id), "")) == id
  })
}

test "a hire takes thirty builders, and no more" {
  set_time_limit(2m)
  play(() => {
    Street { id, ann, .. } = no_days_yet()
    for number in 4..=30 { _ = let_in(ann, id, "builder{number}") }
    expect joined("Late").send(Server.crew.join(code_of(ann, id), "")) fails e
      and e.message.contains("This hire is full")
  })
}

test "a newcomer follows the copied link, creates an account and joins" with test_tabs {
  play(() => {
    Street { id, ann, .. } = no_days_yet()
    organiser = ann.open_tab("/hires/{id}?tab=builders")
    organiser.click("Copy link")
    path: Text = "/join/{code_of(ann, id)}"
    expect organiser.copied() is some(link) and link.starts_with("http") and link.ends_with(path)

    tab = open_tab(path, browser: "phone")
    join_by_form(tab, "Di")
    expect tab.is_visible("Ann has invited you to share")
    expect tab.texts(css(".rates li")) == ["$300 a day", "$1,000 a week", "$150 a delivery"]
    tab.type("Your site (optional)", "Lot 4")
    tab.click("Join this hire")
    expect tab.address() == "/hires/{id}"
    expect becomes_true(5s, () => organiser.is_visible("4 builders"))
    expect organiser.texts(css(".builders small")) == ["No site given", "Lot 2", "Lot 3", "Lot 4"]
  })
}

test "a builder changes their own site, and isn't shown the link" with test_tabs {
  play(() => {
    Street { id, bo, .. } = no_days_yet()
    tab = bo.open_tab("/hires/{id}?tab=builders")
    tab.type("Your site", "14 Wattle Rise")
    tab.click("Save site")
    expect tab.texts(css(".builders small")) == ["No site given", "14 Wattle Rise", "Lot 3"]
    expect not tab.is_visible("Copy link")
  })
}

test "a new site for a booked day is in the history, and the organiser is mailed" {
  play(() => {
    is_booked = each(true, false)
    Street { id, ann, bo, cy } = bo_then_ann(if is_booked { :booked } else { :agreed })
    wait(1m)
    (since, before) = (checkpoint(), ann.send(Server.history.list(id, none)).entries.size)
    _ = bo.send(Server.crew.set_site(id, Edit.of("Lot 2", "Lot 9")))
    _ = bo.send(Server.crew.set_site(id, Edit.of("Lot 9", "Lot 9")))
    _ = cy.send(Server.crew.set_site(id, Edit.of("Lot 3", "Lot 4")))
    _ = ann.send(Server.crew.set_site(id, Edit.of("", "Lot 1")))
    wait(1h)
    entries = ann.send(Server.history.list(id, none)).entries
    added = entries[..entries.size - before].map(entry => "{entry.author} {entry.text}")
    if not is_booked {
      expect added.is_empty() and since.outgoing_calls("MAIL").is_empty()
      return
    }

    expect added == [
      `Ann changed their site from none to "Lot 1".`,
      `Bo changed their site from "Lot 2" to "Lot 9".`,
    ]
    expect mail_to(since, "Ann") == [
      [
        "1.7 t digger",
        `Bo has changed their site to "Lot 9", so check the order with the supplier.`,
        "https://app.example/hires/{id}",
      ],
    ]
    expect since.outgoing_calls("MAIL").size == 1
  })
}
