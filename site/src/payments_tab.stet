// Who has paid the organiser.
import calls
import widgets/dialog
import ../../share/overview { Balance, Overview }
import ../../share/wording { money }
import ../../src/payments
import ./parts { BuilderName }

pub view PaymentsTab(hire: Overview) {
  <div class="with-aside">
    <section class="card stack">
      <h2>"Payments to {hire.name_of(hire.organiser_id)}"</h2>
      if hire.balances.is_empty() {
        <p class="muted">"Nobody else has claimed a day, so there's nothing to collect."</p>
      } else if not hire.is_booked {
        <p class="muted">
          "Nothing is due until the hire is booked, since the shares may still change."
        </p>
      }
      <ul class="list people balances">
        for balance in hire.balances { <BalanceRow hire={hire} balance={balance}/> }
      </ul>
    </section>
    <HowToPay hire={hire}/>
  </div>
}

view HowToPay(hire: Overview) {
  live organiser = hire.name_of(hire.organiser_id)
  live total = money(hire.quote.total)
  live own_share = money(hire.quote.due_from(hire.organiser_id))

  <aside class="card stack">
    <h2>"How to pay"</h2>
    if not hire.details.pay_to.is_blank() {
      <p class="typed order">{hire.details.pay_to}</p>
    } else if hire.may_organise {
      <a href="/hires/{hire.id}/edit">"Add your PayID or bank details"</a>
    } else {
      <p>"{@organiser} hasn't added payment details yet."</p>
    }
    <p class="muted">
      if hire.may_organise {
        "You pay the supplier {@total}, of which {@own_share} is your own share. Record the rest as it arrives."
      } else {
        "{@organiser} pays the supplier {@total}, and records each share as it arrives."
      }
    </p>
  </aside>
}

view BalanceRow(hire: Overview, balance: Balance) {
  live decision = calls.deciding_on(balance)
  live name = hire.name_of(balance.builder_id)
  live record = if balance.owing() < 0 { "Record refund" } else { "Record payment" }

  <li>
    <div>
      if hire.builder(balance.builder_id) is some(builder) {
        <BuilderName builder={builder} is_me={builder.id == hire.my_id}/>
      }
      <small>"Share {money(balance.due)}, paid {money(balance.paid)}"</small>
    </div>
    if balance.owing() == 0 {
      <span class="badge success">"Settled"</span>
    } else if balance.owing() < 0 {
      <span class="badge warning">"Is owed {money(-balance.owing())}"</span>
    } else if hire.is_booked {
      <span class="badge warning">"Owes {money(balance.owing())}"</span>
    }
    if hire.may_organise and balance.can_settle(hire.is_booked) {
      <button
        aria-label="{@record} for {@name}"
        on.click={await Server.payments.settle(@decision.seen)}
      >
        {@record}
      </button>
    }
    if hire.may_organise and balance.has_records {
      <button
        class="ghost"
        aria-label="Undo for {@name}"
        on.click={
          detail = "Only do this if it was a mistake. A payment can only be recorded while the hire is booked, and for what's owed then."
          if await dialog.confirm(
            "Undo the latest record for {@name}?",
            detail: detail,
            accept: "Undo it",
            is_destructive: true,
          ) {
            await Server.payments.undo(@decision.seen)
          }
        }
      >
        "Undo"
      </button>
    }
  </li>
}
