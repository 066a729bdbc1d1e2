// What each builder owes the organiser, and what they've paid.
import ../share/overview { Balance }
import ../share/quote { are_distinct, share_in }
import ./hire { Hire }
import ./rules

// There's one for each builder who has a share or has made a payment, apart from the organiser.
pub fn of(hire: Hire, hire_id: Str) -> List<Balance> {
  spec price = quote.quote(hire.details.rates, hire.holders, hire.past)
  spec shares = price.shares
  claim every balance in result {
    balance.hire_id == hire_id
      and balance.builder_id != hire.organiser_id
      and balance.due == share_in(shares, balance.builder_id)
      and balance.paid
        == hire.payments.sum(it => if it.builder_id == balance.builder_id { it.cents } else { 0 })
  }

  claim every builder in hire.builders {
    builder.id == hire.organiser_id
      or result.any(it => it.builder_id == builder.id)
      or (share_in(shares, builder.id) == 0 and hire.paid_by(builder.id) == 0)
  }

  // Nobody is asked twice, and with the organiser's own share it all comes to the total.
  claim if rules.is_whole(hire) {
    are_distinct(result.map(balance => balance.builder_id))
      and result.sum(balance => balance.due) + share_in(shares, hire.organiser_id) == price.total
  }

  priced = hire.quote()
  ids = hire.builders.map(builder => builder.id)
  payers =
    ids.filter(id => id != hire.organiser_id and (has_records(hire, id) or hire.has_days(id)))
  prove if rules.is_whole(hire) { are_distinct(ids) }
  prove if rules.is_whole(hire) { are_distinct(payers) }
  prove if rules.is_whole(hire) {
    payers.sum(id => share_in(shares, id)) + share_in(shares, hire.organiser_id) == priced.total
  } by {
    prove every share in shares { hire.has_days(share.builder_id) }
    prove every share in shares { ids.has(share.builder_id) }
    quote.shares_are_all_counted(shares, payers + [hire.organiser_id])
  }

  payers.map(id => Balance {
    hire_id,
    builder_id: id,
    due: priced.due_from(id),
    paid: hire.paid_by(id),
    has_records: has_records(hire, id),
  })
}

fn has_records(hire: Hire, builder_id: Str) -> Bool {
  hire.payments.any(it => it.builder_id == builder_id)
}
