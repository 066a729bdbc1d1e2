// Who has paid the organiser.
import calls
import ../../share/overview { Balance, Overview }
import ../../share/wording { money }
import ../../src/payments
import ./parts { BuilderName }

pub view PaymentsTab(hire: Overview) {
  live organiser = hire.name_of(hire.organiser_id)

  <div class="with-aside">
    <section class="card stack">
      <h2>"Payments to {@organiser}"</h2>
      if hire.balances.is_empty() {
        <p class="muted">"Nobody else has claimed a day, so there's nothing to collect."</p>
      } else if not hire.is_booked {
        <p class="muted">
          "Nothing is due until the hire is booked, since the shares may still change."
        </p>
      }
      <ul class="list people balances">
        for balance in hire.balances { <BalanceRow hire={hire} balance={balance}/> }
      </ul>
    </section>
    <aside class="card stack">
      <h2>"How to pay"</h2>
      if hire.details.pay_to.is_blank() {
        <p class="muted">"{@organiser} hasn't added payment details yet."</p>
      } else {
        <p class="typed order">{hire.details.pay_to}</p>
      }
      <p class="muted">
        "{@organiser} pays the supplier {money(hire.quote.total)}, of which {money(hire.quote.due_from(hire.organiser_id))} is their own share, and ticks off the rest as it arrives."
      </p>
    </aside>
  </div>
}

view BalanceRow(hire: Overview, balance: Balance) {
  live decision = calls.deciding_on(balance)
  live name = hire.name_of(balance.builder_id)
  live record = if balance.owing() < 0 { "Record refund" } else { "Record payment" }

  <li>
    <div>
      if hire.builder(balance.builder_id) is some(builder) {
        <BuilderName builder={builder} is_me={builder.id == hire.my_id}/>
      }
      <small>"Share {money(balance.due)}, paid {money(balance.paid)}"</small>
    </div>
    if balance.owing() == 0 {
      <span class="badge success">"Settled"</span>
    } else if balance.owing() < 0 {
      <span class="badge warning">"Is owed {money(-balance.owing())}"</span>
    } else if hire.is_booked {
      <span class="badge warning">"Owes {money(balance.owing())}"</span>
    }
    if hire.may_organise and balance.can_settle(hire.is_booked) {
      <button
        aria-label="{@record} for {@name}"
        on.click={await Server.payments.settle(@decision.seen)}
      >
        {@record}
      </button>
    }
    if hire.may_organise and balance.has_records {
      <button
        class="ghost"
        aria-label="Undo for {@name}"
        on.click={await Server.payments.undo(@decision.seen)}
      >
        "Undo"
      </button>
    }
  </li>
}
