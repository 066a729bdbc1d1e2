// A change to a booked hire that has yet to be confirmed, as it's saved.
import time { Date }
import ../share/past { Past }
import ../share/quote { Holders }
import ../share/visits { Visit, days_on_site, is_on_site, is_there }

// It's priced on the `past` that its latest change found. Its price stays the lowest until it
// lapses, since until then each day that passes goes as it planned.
pub data Proposal { id: Text, holders: Holders, past: Past, agreed: List<Text> = [] }

// What a change of days did. `cleared` is a change that someone's agreement was lost to, and
// `withdrawn` one that left the same days as the booking.
pub type Outcome = made | changed | cleared | withdrawn

// Who has the machine on each day, and when it's on site.
pub data Schedule { holders: Holders, plan: List<Visit> }

pub spec fn Schedule.matches_on(self, other: Schedule, day: Date) -> Bool {
  @holders.get(day) == other.holders.get(day)
    and is_there(@plan, day.day_number()) == is_there(other.plan, day.day_number())
}

pub fn Schedule.first_difference(self, other: Schedule) -> Date? {
  claim if result is some(first) { not @matches_on(other, first) }
  claim every day: Date { @matches_on(other, day) or (result is some(first) and first <= day) }

  on_site = (days_on_site(@plan) + days_on_site(other.plan)).map(day => Date.from_day_number(day))
  differing = (@holders.keys() + other.holders.keys() + on_site).filter(day => {
    @holders.get(day) != other.holders.get(day)
      or is_on_site(@plan, day.day_number()) != is_on_site(other.plan, day.day_number())
  })

  differing.min()
}
