import tasks
import test_tabs { css }
import server/scenarios { becomes_true, wait }
import ./agreement
import ./days
import ./leaving
import ./main { play }
import ./samples {
  Street, agree_now, ann_then_bo, book_now, claim_days, march, overview, record_payment,
  undo_payment,
}

with scenarios

test "only the organiser records a payment, and only once the hire is booked" {
  play(() => {
    Street { id, ann, bo, .. } = ann_then_bo(:claimed)
    seen = Seen.of(overview(bo, id).balances[0])
    expect ann.send(Server.payments.settle(seen)) fails e and e.message.contains("Nothing is due")
    expect ann.send(Server.payments.undo(seen)) fails e
      and e.message.contains("No payment has been")
    for builder in [copy ann, copy bo] { agree_now(builder, id) }
    book_now(ann, id)
    expect bo.send(Server.payments.settle(seen)) fails e and e.kind is :forbidden
    ann.send(Server.payments.settle(seen))
    expect undo_payment(bo, id) fails e and e.kind is :forbidden
  })
}

test "a payment isn't recorded twice from two devices, or for an amount that the browser makes up" {
  play(() => {
    Street { id, ann, .. } = ann_then_bo(:booked)
    balance = copy overview(ann, id).balances[0]
    expect ann.send(Server.payments.settle(Seen.of(Balance { ..balance, due: 1 }))) fails _
    ann.send(Server.payments.settle(Seen.of(balance)))
    expect ann.send(Server.payments.settle(Seen.of(balance))) fails e
      and e.message.contains("just changed")
    expect overview(ann, id).balances.map(it => it.paid) == [53_077]
  })
}

test "if two devices record a payment as the hire is reopened, it's recorded at most once" {
  play(() => {
    Street { id, ann, .. } = ann_then_bo(:booked)
    seen = Seen.of(overview(ann, id).balances[0])
    simulate(only: [], () => {
      worked = tasks.map_index(3, i => {
        if i == 2 {
          not (ann.send(Server.agreement.reopen(id)) fails _)
        } else {
          not (ann.send(Server.payments.settle(seen)) fails _)
        }
      })

      expect worked[2] and not (worked[0] and worked[1])
      expect overview(ann, id).balances[0].paid == if worked[0] or worked[1] { 53_077 } else { 0 }
    })
  })
}

test "a builder sees what they owe, and the organiser ticks it off and can undo that"
    with test_tabs {
  play(() => {
    Street { id, ann, bo, .. } = ann_then_bo(:booked)
    (tab, bos) = (ann.open_tab("/hires/{id}?tab=payments"), bo.open_tab("/hires/{id}?tab=payments"))
    expect bos.is_visible("You owe Ann $530.77.") and not bos.is_visible("Record payment for Bo")
    expect tab.is_visible("$530.77 is still to come in.")
    expect tab.has_text(css("aside"), "pay the supplier $1,150, of which $619.23 is your own share")
    expect bos.has_text(css("aside"), "Ann pays the supplier $1,150")
    tab.click("Record payment for Bo")
    expect tab.texts(css(".balances .badge")) == ["Settled"]
      and tab.is_visible("Everyone has paid you.")
    expect becomes_true(5s, () => bos.is_visible("You've paid your $530.77."))
    wait(1s)
    tab.click("Undo for Bo")
    tab.click("Undo it")
    expect tab.texts(css(".balances .badge")) == ["Owes $530.77"]
  })
}

test "if a share drops after it's paid, the difference is owed back" with test_tabs {
  play(() => {
    Street { id, ann, bo, cy } = ann_then_bo(:booked)
    record_payment(ann, id)
    ann.send(Server.agreement.reopen(id))
    bo.send(Server.days.change(id, [], [march(14)]))
    claim_days(cy, id, [13, 14])

    // The week is still $1,150, and is now split 1,050 : 450 : 750.
    tab = ann.open_tab("/hires/{id}?tab=payments")
    expect tab.texts(css(".balances small"))
      == ["Share $230, paid $530.77", "Share $383.33, paid $0"]
    expect tab.texts(css(".balances .badge")) == ["Is owed $300.77"]
    for builder in [copy ann, copy bo, cy] { agree_now(builder, id) }
    book_now(ann, id)
    expect becomes_true(
      5s,
      () => tab.is_visible("$383.33 is still to come in. You have $300.77 to give back."),
    )
    expect bo.open_tab("/hires/{id}").is_visible("Ann owes you $300.77.")
    wait(1s)
    tab.click("Record refund for Bo")
    expect tab.texts(css(".balances small"))[0] == "Share $230, paid $230"
  })
}

test "a stray tap doesn't erase a payment that can't be recorded again" with test_tabs {
  play(() => {
    Street { id, ann, cy, .. } = ann_then_bo(:booked)
    record_payment(ann, id)
    ann.send(Server.agreement.reopen(id))
    claim_days(cy, id, [11])
    tab = ann.open_tab("/hires/{id}?tab=payments")
    tab.click("Undo for Bo")
    expect overview(ann, id).balances[0].paid == 53_077
  })
}

// This finds the buttons itself, so it covers any that are added later.
test "one press among the payments or the builders changes nothing that can't be put back"
    with test_tabs {
  play(() => {
    Street { id, ann, bo, cy } = ann_then_bo(:booked)
    cy.send(Server.leaving.leave(id))
    record_payment(ann, id)
    if each(true, false) {
      ann.send(Server.agreement.reopen(id))
      bo.send(Server.days.change(id, [], [march(14)]))
    }

    (before, buttons) = (overview(ann, id), "[role=tabpanel] button")
    tab = ann.open_tab("/hires/{id}?tab={each("payments", "builders")}")
    labels = tab.texts(css(buttons))
    expect not labels.is_empty()
    tab.click(css(buttons, text: labels[each(0..labels.size)]))
    after = overview(ann, id)
    if after == before { return }

    // It can only have recorded some money, which Undo takes back.
    ann.send(Server.payments.undo(Seen.of(after.balances[0])))
    expect overview(ann, id) == before
  })
}

test "builders see how to pay, once the organiser has said" with test_tabs {
  play(() => {
    Street { id, ann, bo, .. } = ann_then_bo(:booked)
    (tab, bos) = (ann.open_tab("/hires/{id}?tab=payments"), bo.open_tab("/hires/{id}?tab=payments"))
    expect bos.is_visible("Ann hasn't added payment details yet.")
    tab.click("Add your PayID or bank details")
    tab.type("How to pay you (optional)", "PayID 0400 000 000")
    tab.click("Save")
    expect becomes_true(5s, () => bos.is_visible("PayID 0400 000 000"))
  })
}
