// An entry in a hire's history, as it's saved. Amounts are in cents.
import time { Date }
import ../share/details { Details }
import ../share/rates { Rates }
import ./proposal { Freed, Outcome }

pub type Message = Text
  where not it.is_blank() and it.char_count() <= 1_000, "Write a message of up to 1,000 characters."

// A name that was changed. Either may be blank.
pub data Swap { was: Text, now: Text }

pub fn Swap.between(was: Str, now: Str) -> Swap? {
  if was == now { none } else { Swap { was, now } }
}

// What an edit to the details changed, of the things that the history gives.
pub data Revision {
  machine: Swap? = none,
  supplier: Swap? = none,
  new_rates: Rates? = none,
  is_new_pay_to: Bool = false,
}

pub fn Revision.between(was: Details, now: Details) -> Revision {
  Revision {
    machine: Swap.between(was.machine, now.machine),
    supplier: Swap.between(was.supplier, now.supplier),
    new_rates: if now.rates == was.rates { none } else { now.rates },
    is_new_pay_to: now.pay_to != was.pay_to,
  }
}

pub type Happening =
  | said(Message)
  | started
  | joined
  | left
  | removed(builder_id: Text)
  | changed_days(claimed: List<Date>, given_up: List<Date>)
  | changed_details(new_rates: Rates?, is_new_pay_to: Bool)  // only from earlier releases
  | agreed(share: Int)
  | took_back
  | booked(total: Int)
  | reopened
  | recorded_payment(builder_id: Text, cents: Int)
  | undid_payment(builder_id: Text)  // only from earlier releases
  | undid_record(builder_id: Text, cents: Int)
  | revised(Revision)
  | changed_site(Swap)
  | proposed(claimed: List<Date>, given_up: List<Date>, outcome: Outcome)
  | freed_proposed(Freed)
  | reopened_over_proposal
  | agreed_to_proposal(share: Int)
  | turned_down
  | confirmed(old_total: Int, new_total: Int)

pub data Event { author_id: Text, at: Moment, what: Happening, cleared_agreement: Bool = false }
