// The banner that says where a proposal stands, and what this builder has to do about it.
import calls
import widgets/dialog
import ../../share/overview { Overview, Proposed }
import ../../share/wording { money }
import ../../src/proposals
import ./agreeing { AgreeButton, progress }
import ./proposal_cards { WorseOff }

// `proposed` is the hire as `proposal` would have it. While days are pending the page shows another
// price, so nothing can be agreed or confirmed.
pub view ProposalStep(
  booked: Overview,
  proposal: Proposed,
  proposed: Overview,
  has_pending_days: Bool,
  children: view(),
) {
  live decision = calls.deciding_on(proposed.terms())
  live share = money(proposed.quote.due_from(booked.my_id))
  live is_fair = proposed.quote.worse_off().is_empty()
  live waiting = booked.holders_in_either(proposed).filter(it => not proposal.agreed.has(it.id))
  live must_agree = @is_fair and @waiting.any(builder => builder.id == booked.my_id)
  live must_confirm = booked.may_organise and @waiting.is_empty()

  <section
    class="card next-step proposal"
    class.urgent={@must_agree or @must_confirm}
    aria-label="Proposed change"
  >
    <div>
      if @must_agree {
        <h2>"A change is proposed. Do you agree to pay {@share} in all?"</h2>
      } else if @must_confirm {
        <h2>"Check the change with the supplier, for {money(proposed.quote.total)} in all"</h2>
      } else if proposal.agreed.has(booked.my_id) {
        <h2>"You've agreed to pay {@share} if the change is confirmed"</h2>
      } else {
        <h2>"A change is proposed"</h2>
      }
      <WorseOff proposed={proposed}/>
      <p class="muted">
        if @is_fair { "{progress(booked, @waiting, "confirm it")} " }
        "The last day to confirm it is {wording.date(proposal.last_day)}."
      </p>
    </div>
    <div class="row">
      children()
      if proposal.may_turn_down {
        <button
          on.click={
            detail = "This ends the proposal for everyone, and the booking stays as it is."
            if await dialog.confirm(
              "Turn down this change?",
              detail: detail,
              accept: "Turn it down",
              is_destructive: true,
            ) {
              await Server.proposals.turn_down(@decision.seen)
            }
          }
        >
          "Turn down"
        </button>
      }
      if @must_agree {
        <AgreeButton
          share={@share}
          has_pending_days={has_pending_days}
          on.click={await Server.proposals.agree(@decision.seen)}
        />
      }
      if @must_confirm {
        <button
          class="primary"
          disabled={has_pending_days}
          on.click={
            detail = if proposed.holders.is_empty() {
              "No days are left, so the hire will no longer be booked."
            } else {
              "This makes it the booking, and any difference in a share will be owed."
            }

            if await dialog.confirm(
              "Has the supplier accepted the change?",
              detail: detail,
              accept: "Confirm it",
            ) {
              await Server.proposals.confirm(@decision.seen)
            }
          }
        >
          "Confirm the change"
        </button>
      }
    </div>
  </section>
}
