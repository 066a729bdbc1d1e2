import test_tabs { css }
import server/scenarios { becomes_true, wait }
import ./agreement
import ./crew
import ./days
import ./home
import ./main { play }
import ./samples {
  Street, agree_now, ann_then_bo, claim_days, code_of, march, overview, record_payment,
}

with scenarios

test "leaving clears agreement only if it frees days" with test_tabs {
  play(() => {
    Street { id, ann, bo, cy } = ann_then_bo(:claimed)
    agree_now(ann, id)
    cy.send(Server.leaving.leave(id))
    expect overview(ann, id).agreed.size == 1

    tab = bo.open_tab("/hires/{id}?tab=builders")
    expect tab.texts(css(".builders .status")) == ["3 days, agreed", "2 days, yet to agree"]
    tab.click("Leave")
    expect tab.has_text(css("dialog"), "This frees 2 days")
    tab.click("Leave it")
    expect tab.is_visible("No hires yet")
    left = overview(ann, id)
    expect left.agreed.is_empty() and left.quote.total == 105_000 and left.builders.size == 1
    expect ann.send(Server.leaving.leave(id)) fails e
      and e.message.contains("The organiser can't leave")
  })
}

test "a removed builder loses their days, their open page and the old link" with test_tabs {
  play(() => {
    Street { id, ann, bo, cy } = ann_then_bo(:claimed)
    (code, bos) = (code_of(ann, id), bo.open_tab("/hires/{id}?tab=builders"))
    expect not bos.is_visible("Remove Cy") and not bos.is_visible("Delete this hire")
    removing = Server.leaving.remove(Seen.of(overview(bo, id).terms()), overview(cy, id).my_id)
    expect bo.send(removing) fails e and e.kind is :forbidden

    tab = ann.open_tab("/hires/{id}?tab=builders")
    tab.click("Remove Bo")
    tab.click(css("dialog .danger"))
    expect tab.is_visible("2 builders") and overview(cy, id).holders.size == 3
    expect becomes_true(
      5s,
      () => bos.is_visible("That hire has been deleted, or you're not in it."),
    )
    expect bo.send(removing) fails e and e.kind is :not_found
    expect bo.send(Server.crew.join(code, "")) fails e and e.kind is :not_found
  })
}

test "a builder who leaves just as they're being removed can't use the old link" with test_tabs {
  play(() => {
    Street { id, ann, cy, .. } = ann_then_bo(:claimed)
    (code, tab) = (code_of(ann, id), ann.open_tab("/hires/{id}?tab=builders"))
    tab.click("Remove Cy")
    expect tab.has_text(css("dialog"), "so that they can't rejoin")
    tab.set_network(:late_request(2s))
    tab.click(css("dialog .danger"))
    cy.send(Server.leaving.leave(id))
    tab.set_network(:ok)
    wait(10s)
    expect tab.is_visible("2 builders")
    expect cy.send(Server.crew.join(code, "")) fails e and e.kind is :not_found
  })
}

type Move = leave | rejoin | claim_a_day | give_it_up
type Moves = List<Move> where it.size <= 4

test "whatever someone did since the page was drawn, a removal shuts them out or is refused" (
  moves: Moves,
) {
  play(() => {
    Street { id, ann, cy, .. } = ann_then_bo(:claimed)
    (code, shown) = (code_of(ann, id), overview(cy, id))
    for move in moves {
      // A move that's refused, such as leaving twice, changes nothing.
      _ = match move {
        :leave => cy.post_call(Server.leaving.leave(id))
        :rejoin => cy.post_call(Server.crew.join(code, ""))
        :claim_a_day => cy.post_call(Server.days.change(id, [march(20)], []))
        :give_it_up => cy.post_call(Server.days.change(id, [], [march(20)]))
      }
    }

    removing = Server.leaving.remove(Seen.of(shown.terms()), shown.my_id)
    if overview(ann, id).holders.has(march(20)) {
      expect ann.send(removing) fails e and e.code == "changed_elsewhere"
    } else {
      ann.send(removing)
      expect cy.send(Server.crew.join(code, "")) fails e and e.kind is :not_found
      expect overview(cy, id) fails e and e.kind is :not_found
    }
  })
}

test "nobody walks away from a booking, or loses money that they've paid" with test_tabs {
  play(() => {
    Street { id, ann, bo, .. } = ann_then_bo(:booked)
    seen = Seen.of(overview(ann, id).terms())
    removing = Server.leaving.remove(seen, overview(bo, id).my_id)
    expect not bo.open_tab("/hires/{id}?tab=builders").is_visible("Leave")
    expect bo.send(Server.leaving.leave(id)) fails e and e.message.contains("is booked")
    expect ann.send(removing) fails e and e.message.contains("is booked")
    expect ann.send(Server.leaving.delete(seen)) fails e and e.message.contains("A booked hire")

    record_payment(ann, id)
    ann.send(Server.agreement.reopen(id))
    expect ann.send(removing) fails e and e.message.contains("has their money")
    expect ann.send(Server.leaving.delete(seen)) fails e and e.message.contains("someone's money")

    bo.send(Server.days.change(id, [], [march(12), march(14)]))
    record_payment(ann, id)
    bo.send(Server.leaving.leave(id))
  })
}

test "only the organiser deletes a hire, and not from a page that's behind" with test_tabs {
  play(() => {
    Street { id, ann, bo, cy } = ann_then_bo(:claimed)
    deleting = Server.leaving.delete(Seen.of(overview(ann, id).terms()))
    expect bo.send(deleting) fails e and e.kind is :forbidden
    claim_days(cy, id, [20])
    expect ann.send(deleting) fails e and e.code == "changed_elsewhere"

    tab = ann.open_tab("/hires/{id}?tab=builders")
    tab.click("Delete this hire")
    tab.click("Delete")
    expect tab.is_visible("No hires yet") and bo.send(Server.home.list()).is_empty()
  })
}
