// A hire as one of its builders sees it.
import time { Date }
import ./details { Details, ShortText }
import ./past { Past }
import ./quote { Holders, Quote }
import ./rates { Rates }

// `colour` is their place in the list, and picks the colour that marks their days.
pub data Neighbour { key id: Text, name: Text, site: ShortText, colour: Int }

// All that the price depends on. A builder agrees to these, as they were shown.
pub data Terms { key id: Text, rates: Rates, holders: Holders, past: Past = Past {} }

// A builder's share and what they've paid the organiser, in cents.
pub data Balance { hire_id: Text, key builder_id: Text, due: Int, paid: Int, has_records: Bool }

// This is negative if they're owed money back.
pub fn Balance.owing(self) -> Int { @due - @paid }

// Nothing is due before a hire is booked, but what's overpaid can go back at any time.
pub fn Balance.can_settle(self, is_booked: Bool) -> Bool {
  @paid > @due or (is_booked and @paid < @due)
}

// A change to a booked hire, which can be confirmed until the end of `last_day`.
pub data Proposed {
  holders: Holders,
  past: Past,
  quote: Quote,
  agreed: List<Text>,
  last_day: Date,
  may_turn_down: Bool,
}

pub data Overview {
  id: Text,
  details: Details,
  today: Date,
  builders: List<Neighbour>,
  holders: Holders,
  past: Past,
  quote: Quote,
  agreed: List<Text>,
  is_booked: Bool,
  has_begun: Bool,  // whether a claimed day has begun
  balances: List<Balance>,
  proposal: Proposed? = none,
  lapsed_after: Date? = none,  // the last day of the latest proposal, if it lapsed
  my_id: Text,
  organiser_id: Text,
  may_organise: Bool,
  invite_code: Text?,  // Only the organiser gets this.
}

// Its quote is the one for the rates and days that it shows.
pub spec fn Overview.is_priced(self) -> Bool {
  identical(@quote, quote.quote(@details.rates, @holders, @past))
}

pub spec fn Overview.has_sound_plan(self) -> Bool { quote.fits(@quote.plan, @holders, @past) }

// The machine goes back after a claimed day, or after one on which it had already stood idle.
pub spec fn Overview.can_end_on(self, day: Date) -> Bool {
  @holders.has(day) or @past.on_site.has(day.day_number())
}

pub fn Overview.builder(self, id: Str) -> Neighbour? {
  @builders.first_where(builder => builder.id == id)
}

pub fn Overview.name_of(self, id: Str) -> Text { @builder(id)?.name else "Someone" }

pub fn Overview.is_mine(self, day: Date) -> Bool { @holders.get(day) == @my_id }

pub fn Overview.days_of(self, id: Str) -> List<Date> {
  @holders.filter((_, holder) => holder == id).keys().sorted()
}

pub fn Overview.terms(self) -> Terms {
  Terms { id: @id, rates: @details.rates, holders: @holders, past: @past }
}

// If a page's terms are the saved ones, then so is every share that it shows.
pub proof fn terms_fix_the_price(shown: Overview, saved: Terms) {
  require shown.is_priced() and shown.terms() == saved
  claim if quote.quote(shown.details.rates, shown.holders, shown.past) returns _
      and quote.quote(saved.rates, saved.holders, saved.past) returns price {
    shown.quote.shares == price.shares and shown.quote.total == price.total
  }

  prove identical(shown.details.rates, saved.rates) and identical(shown.past, saved.past)

  quote.same_days_cost_the_same(saved.rates, shown.holders, saved.holders, saved.past)
}

pub fn Overview.yet_to_agree(self) -> List<Neighbour> {
  @builders.filter(
    builder => @quote.share_of(builder.id) is not none and not @agreed.has(builder.id)
  )
}

pub fn Overview.has_everyone_agreed(self) -> Bool {
  not @holders.is_empty() and @yet_to_agree().is_empty()
}

// The hire with its proposal's days, price and agreement in place of the booking's.
pub fn Overview.as_proposed(self) -> Overview? {
  Proposed { holders, past, quote: price, agreed, .. } = try @proposal
  Overview { ..self, holders, past, quote: price, agreed }
}

// If one is a booking and the other its proposal, these are the builders who have to agree.
pub fn Overview.holders_in_either(self, other: Overview) -> List<Neighbour> {
  @builders.filter(
    builder => @quote.share_of(builder.id) is not none
      or other.quote.share_of(builder.id) is not none
  )
}
