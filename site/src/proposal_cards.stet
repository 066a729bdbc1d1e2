// What a proposal would change. `booked` is the hire as it stands, and `proposed` as it would be.
import fields { Fields }
import time { Date }
import extra/data_table
import ../../share/overview { Overview }
import ../../share/wording { money }
import ./parts { CopyButton }
import ./run_sheet { order_text }
import ./shares_table { SharesTable }

pub fn changed_days(booked: Overview, proposed: Overview) -> List<Date> {
  days = booked.holders.keys() + proposed.holders.keys().filter(day => not booked.holders.has(day))
  days.filter(day => booked.holders.get(day) != proposed.holders.get(day)).sorted()
}

pub view ChangedDaysCard(booked: Overview, proposed: Overview) {
  <section class="card stack changed-days">
    <h2>"Days that would change"</h2>
    <ul class="list">
      for day in changed_days(booked, proposed) key "{day}" {
        <li><div>{wording.date(day)}<small>{handover(booked, proposed, day)}</small></div></li>
      }
    </ul>
  </section>
}

fn handover(booked: Overview, proposed: Overview, day: Date) -> Text {
  was = booked.holders.get(day).map(id => booked.name_of(id))
  now = proposed.holders.get(day).map(id => booked.name_of(id))
  match (was, now) {
    (some(giver), some(taker)) => "{giver} gives it up, and {taker} claims it"
    (some(giver), none) => "{giver} gives it up"
    (none, some(taker)) => "{taker} claims it"
    (none, none) => panic("a changed day has a holder")
  }
}

pub view ProposedOrderCard(proposed: Overview) {
  <section class="card stack">
    <h2>"The order would be"</h2>
    if proposed.holders.is_empty() {
      <p>"There would be nothing to order, and the hire would no longer be booked."</p>
    } else {
      <p class="typed order">{order_text(proposed)}</p>
      <div><CopyButton what="proposed order" text={order_text(proposed)}/></div>
    }
  </section>
}

data ComparedRow { id: Text, name: Text, before: Int, after: Int, alone: Int }
ComparedRow is Fields

pub view ComparedSharesCard(booked: Overview, proposed: Overview) {
  live rows = booked.holders_in_either(proposed).map(builder => ComparedRow {
    id: builder.id,
    name: builder.name,
    before: booked.quote.due_from(builder.id),
    after: proposed.quote.due_from(builder.id),
    alone: proposed.quote.share_of(builder.id)?.alone else 0,
  })

  live columns = [
    data_table.column("before", "Booked"),
    data_table.column("after", "Proposed"),
    data_table.column("alone", "Alone"),
  ]

  <section class="card stack shares">
    <h2>"Who would pay what"</h2>
    <SharesTable
      hire={booked}
      rows={@rows}
      builder_id={row => row.id}
      columns={@columns}
      label="Shares before and after"
    >
      view figure(row, field) {
        match field {
          "before" => "{money(row.before)}"
          "after" => <b>{money(row.after)}</b>
          else => "{money(row.alone)}"
        }
      }
    </SharesTable>
    <p class="muted">
      "It's booked for {money(booked.quote.total)}, and would cost {money(proposed.quote.total)}. That's split in proportion to what each builder's new days would cost alone, and what's been paid counts toward it."
    </p>
  </section>
}

// Says why a proposal can't be agreed, if it can't. Naming everyone could fill a phone's screen.
pub view WorseOff(proposed: Overview) {
  worse_off = proposed.quote.worse_off()
  share = worse_off.first() else return
  others = worse_off.size - 1

  <p class="danger">
    {wording.over_alone(proposed.name_of(share.builder_id), share.pays, share.alone)}
    if others > 0 {
      " {others.with_noun("other builder", "other builders")} would be worse off too."
    }
    " The days that have passed still have to be paid for, so nobody can agree to this as it is."
  </p>
}
