// One shared hire, as it's saved. holdings.stet changes its days, balances.stet works out what's
// owed, and proposal.stet changes it once it's booked.
import calls { Seen }
import time { Date }
import ../share/details { Details, ShortText }
import ../share/overview { Terms }
import ../share/past { Past }
import ../share/quote { Holders, Quote }
import ./news { Label }
import ./proposal { Proposal }

// `site` is where the machine has to go on their days, such as a lot number.
pub data Builder { id: Text, site: ShortText = "" }

// Money that the organiser has had from a builder. It's negative for a refund.
pub data Payment { builder_id: Text, cents: Int }

pub data Hire {
  organiser_id: Text,
  details: Details,
  invite_code: Text,        // Anyone who has this can join.
  builders: List<Builder>,  // in the order that they joined, so the organiser is first
  holders: Holders = Map(),
  agreed: List<Text> = [],  // the ids of those who have agreed to the price as it stands
  is_booked: Bool = false,
  payments: List<Payment> = [],
  past: Past = Past {},  // what the latest confirmed change had to keep to

  // Time alone makes a proposal lapse, so a saved one may have. Read it with `open_proposal`.
  proposal: Proposal? = none,
  lapsed_after: Date? = none,  // the last day of a lapsed one that has been cleared away
}

pub fn Hire.has_builder(self, id: Str) -> Bool { @builders.any(builder => builder.id == id) }

pub fn Hire.has_days(self, id: Str) -> Bool { @holders.any((_, holder) => holder == id) }

pub fn Hire.holder_ids(self) -> List<Text> {
  @builders.map(builder => builder.id).filter(id => @has_days(id))
}

pub fn Hire.label(self) -> Label {
  Label { machine: @details.machine, organiser_id: @organiser_id }
}

pub fn Hire.has_everyone_agreed(self) -> Bool {
  not @holders.is_empty() and @holders.all((_, holder) => @agreed.has(holder))
}

// The price is never saved, so it can't fall behind the days or the rates.
pub fn Hire.quote(self) -> Quote { quote.quote(@details.rates, @holders, @past) }

pub fn Hire.paid_by(self, builder_id: Str) -> Int {
  @payments.filter(payment => payment.builder_id == builder_id).sum(payment => payment.cents)
}

// Call this before changing the days, the rates or who has agreed.
pub fn Hire.check_not_booked(self) {
  if @is_booked {
    fail calls.invalid(
      "This hire is booked. Unless it's reopened, its days and price only change by a proposal."
    )
  }
}

// Returns the builders who had agreed.
pub fn Hire.clear_agreement(edit self) -> List<Text> { replace(edit @agreed, []) }

// The terms come from the browser, so they're only compared with the saved ones.
pub fn Hire.check_terms(self, seen: Seen<Terms>) {
  seen.check_unchanged(
    Terms { id: seen.value.id, rates: @details.rates, holders: @holders, past: @past },
    message: "The days or rates have just changed. Check the new price, and try again.",
  )
}

// Once the machine may be out, a new plan could rewrite what has already happened.
pub fn Hire.has_begun(self, today: Date) -> Bool {
  @holders.any((day, _) => day <= today) or not @past.is_empty()
}
