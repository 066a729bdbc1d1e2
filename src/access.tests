import calls { Seen }
import server/access_test { Customer }
import server/request_search
import server/scenarios { TestClient, anonymous }
import server/two_worlds
import ../share/details { Details, MachineName }
import ./account { joined, signed_in }
import ./agreement
import ./crew
import ./days
import ./history
import ./hires
import ./leaving
import ./main { play }
import ./people { invited }
import ./payments
import ./proposals
import ./samples {
  Street, agree_now, agree_to_proposal, ann_then_bo, book_now, claim_days, code_of, confirm, digger,
  overview, propose, propose_and_agree, record_payment, save_and_agree, turn_down, undo_payment,
}

// This fails if a user can see or change what's another's, or use what's only for staff. It finds
// each export by itself. If the app is meant to share something, list that here.
test "each route keeps users apart" with scenarios {
  set_time_limit(5m)
  access_test.run(play, set_up_users, [
    :shared("/_calls/account/join"),
    :shared("/_calls/reset/*"),
    :shared_input("/_calls/crew/invitation", "code"),
    :shared_input("/_calls/crew/join", "code"),
  ])
}

// The test above lets a `:shared` route send anything. This one plays a scene twice, changing only
// a secret, and fails if any route then sends an outsider something different.
test "only staff can tell what a member's email address is" with scenarios {
  set_time_limit(5m)
  two_worlds.run(play, worlds => {
    (admin, (bo, _)) = (signed_in("admin"), invited("bo"))
    _ = worlds.secretly_either(
      owner: admin,
      outsiders: [bo, anonymous()],
      () => admin.post_call(Server.people.invite("Ann", "ann@example.com", :member)),
      () => admin.post_call(Server.people.invite("Ann", "amy@example.com", :member)),
    )
  })
}

test "nothing tells an outsider or an admin what's said in a hire, or whose days are whose"
    with scenarios {
  set_time_limit(5m)
  two_worlds.run(play, worlds => {
    Street { id, ann, bo, cy } = ann_then_bo(:claimed)
    (mal, admin, seen) = (joined("Mal"), signed_in("admin"), Seen.of(overview(ann, id).terms()))
    balance = Seen.of(overview(ann, id).balances[0])
    _ = worlds.secretly_either(
      owner: ann,
      outsiders: [copy mal, admin, anonymous()],
      () => {
        claim_days(cy, id, [20])
        bo.post_call(Server.history.post(id, "The key is under the bucket."))
      },
      () => {
        claim_days(bo, id, [21])
        bo.post_call(Server.history.post(id, "The key is in the shed."))
      },
    )

    // The test can't make up the terms that these calls need.
    expect mal.send(Server.agreement.agree(seen)) fails e and e.kind is :not_found
    expect mal.send(Server.days.change_and_agree(seen, [], [])) fails e and e.kind is :not_found
    expect mal.send(Server.agreement.book(seen)) fails e and e.kind is :not_found
    expect mal.send(Server.leaving.remove(seen, "anyone")) fails e and e.kind is :not_found
    expect mal.send(Server.leaving.delete(seen)) fails e and e.kind is :not_found
    expect mal.send(Server.proposals.agree(seen)) fails e and e.kind is :not_found
    expect mal.send(Server.proposals.change_and_agree(seen, [], [])) fails e
      and e.kind is :not_found
    expect mal.send(Server.proposals.turn_down(seen)) fails e and e.kind is :not_found
    expect mal.send(Server.proposals.confirm(seen)) fails e and e.kind is :not_found
    expect mal.send(Server.payments.settle(balance)) fails e and e.kind is :not_found
    expect mal.send(Server.payments.undo(balance)) fails e and e.kind is :not_found
  })
}

test "no request breaks a rule" (seed: request_search.Seed) with scenarios {
  set_time_limit(5m)
  request_search.run(play, seed, set_up_users)
}

// Starts a hire, and has these builders join it.
fn hire_with(organiser: TestClient, name: Str, builders: [TestClient]) -> Text {
  machine = MachineName.of("{name}'s digger") else panic("that's short enough")
  id = organiser.send(Server.hires.start(Details { ..digger(), machine }))
  for builder in builders {
    _ = builder.send(Server.crew.join(code_of(organiser, id), ""))
  }

  id
}

// Takes one hire as far as a change and a payment, and another to its deletion.
fn use_each_stage(organiser: TestClient, builder: TestClient, name: Str) {
  booked = hire_with(organiser, name, [copy builder])
  save_and_agree(builder, booked, [8])
  claim_days(builder, booked, [9])
  agree_now(builder, booked)
  book_now(organiser, booked)
  propose_and_agree(builder, booked, [10])
  turn_down(builder, booked)
  propose(builder, booked, [11])
  agree_to_proposal(builder, booked)
  confirm(organiser, booked)
  propose(builder, booked, [12])

  ended = hire_with(organiser, name, [copy builder])
  terms = Seen.of(overview(organiser, ended).terms())
  organiser.send(Server.leaving.remove(terms, overview(builder, ended).my_id))
  _ = builder.send(Server.crew.join(code_of(organiser, ended), ""))
  builder.send(Server.leaving.leave(ended))
  organiser.send(Server.leaving.delete(terms))
  record_payment(organiser, booked)
  undo_payment(organiser, booked)
  record_payment(organiser, booked)
}

// List what a lower role may use after `except`, so that a route that's added later is refused too.
const only_for_admins = """
  /_calls/people/* except /_calls/people/list /_calls/people/invite /_calls/people/withdraw
  /_calls/people/set_disabled
  """

const only_for_organisers = """
  /_calls/payments/* /_calls/hires/update /_calls/hires/details_to_edit /_calls/crew/replace_link
  /_calls/agreement/book /_calls/agreement/reopen /_calls/leaving/remove /_calls/leaving/delete
  /_calls/proposals/confirm
  """

// This is called for each of two users, on one server. If the test can't make an export work, it
// prints a line to add here, and a release waits for that.
fn set_up_users(name: Str) -> Customer {
  (user, signed_out, admin) = (joined(name), joined("old-{name}"), signed_in("admin"))
  expect signed_out.post("/_calls/sign_out", "").status() == 204
  ((clerk, _), (leaver, leaver_id)) =
    (invited("clerk-{name}", :staff), invited("left-{name}", :staff))

  // Without a request to copy, the test may disable the organiser, who then can't remove anyone.
  admin.send(Server.people.set_disabled(invited("spare-{name}").1, true))
  (builder, removed) = (joined("next-{name}"), joined("out-{name}"))
  id = hire_with(user, name, [copy builder, copy removed, copy leaver])
  claim_days(user, id, [10, 11])
  use_each_stage(user, builder, name)
  removing = Server.leaving.remove(Seen.of(overview(user, id).terms()), overview(removed, id).my_id)
  Customer {
    people: [copy user, copy builder],
    staff: [copy admin, copy clerk],  // They may see every account.
    staff_only: ["/_calls/people/*"],
    refused: [
      (signed_out, "/_calls/account/my_name"),
      (clerk, only_for_admins),
      (builder, only_for_organisers),
    ],
    leavers: [
      (leaver, admin.new_call(Server.people.set_disabled(leaver_id, true))),
      (removed, user.new_call(removing)),
    ],
  }
}
