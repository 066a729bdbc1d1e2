// What the hire costs, and how that's shared.
import fields { Fields }
import extra/data_table
import ../../share/overview { Overview }
import ../../share/quote { Share }
import ../../share/wording { money }
import ./shares_table { SharesTable }
import ./stays { Stay, stays_of }

pub view YourShare(hire: Overview, is_preview: Bool) {
  <section class="card stack your-share">
    <h2>
      if is_preview { "Your share would be" } else { "Your share" }
    </h2>
    if hire.quote.share_of(hire.my_id) is some(share) {
      <p class="amount">{money(share.pays)}</p>
      <p>
        "For {hire.days_of(hire.my_id).size.with_noun("day", "days")}. "
        if share.pays < share.alone {
          "Alone you'd pay {money(share.alone)}, so "
          <b class="success">"you save {money(share.alone - share.pays)}."</b>
        } else {
          "That's the same as alone. It drops when neighbours pick days close to each other."
        }
      </p>
    } else {
      <p class="amount">{money(0)}</p>
      <p>"You have no days, so you pay nothing."</p>
    }
  </section>
}

pub view PlanCard(hire: Overview) {
  <section class="card stack">
    <h2>"The cheapest plan"</h2>
    if hire.quote.plan.is_empty() {
      <p class="muted">"There's nothing to hire until someone claims a day."</p>
    } else {
      <ul class="list bill">
        for stay in stays_of(hire) { <StayRow stay={stay} hire={hire}/> }
        <li><div><b>"Total"</b></div><b class="number">{money(hire.quote.total)}</b></li>
      </ul>
    }
  </section>
}

view StayRow(stay: Stay, hire: Overview) {
  live idle = stay.idle_days()

  <li>
    <div>
      {wording.dates(stay.first, stay.last)}
      <small>
        "{stay.terms()} + delivery"
        if @idle > 0 { ", with {@idle.with_noun("idle day", "idle days")}" }
      </small>
    </div>
    <span class="number">{money(stay.booking.price(hire.details.rates))}</span>
  </li>
}

data ShareRow { id: Text, name: Text, days: Int, alone: Int, pays: Int, saves: Int }
ShareRow is Fields

fn row_for(hire: Overview, share: Share) -> ShareRow {
  Share { builder_id: id, alone, pays } = share
  ShareRow {
    id,
    name: hire.name_of(id),
    days: hire.days_of(id).size,
    alone,
    pays,
    saves: alone - pays,
  }
}

pub view SharesCard(hire: Overview) {
  live rows = hire.quote.shares.map(share => row_for(hire, share))
  live columns = [
    data_table.column("days", "Days"),
    data_table.column("alone", "Alone"),
    data_table.column("pays", "Share"),
    data_table.column("saves", "Saves"),
  ]

  <section class="card stack shares">
    <h2>"Who pays what"</h2>
    <SharesTable
      hire={hire}
      rows={@rows}
      builder_id={row => row.id}
      columns={@columns}
      label="Shares"
      empty="Nobody has claimed a day yet."
    >
      view figure(row, field) {
        match field {
          "days" => "{row.days}"
          "alone" => "{money(row.alone)}"
          "pays" => <b>{money(row.pays)}</b>
          else => "{money(row.saves)}"
        }
      }
    </SharesTable>
    if hire.quote.saving() > 0 {
      (total, saving) = (hire.quote.total, hire.quote.saving())
      <p class="muted">
        "Separate hires would cost {money(total + saving)}, and this one costs {money(total)}. The {money(saving)} saved is split in proportion to what each would have paid alone."
      </p>
    }
  </section>
}
