// What had already happened when a change to a booked hire was priced.
import time { Date, DayNumber }
import ./quote { Holders }
import ./visits { Visit, is_there }

const earliest: DayNumber = -719_528

// Before `today`, the machine was on site on just these days. By default no day has passed.
pub data Past { today: DayNumber = earliest, on_site: List<DayNumber> = [] }

// What this plan's run sheet says of the days before today. Until the machine comes, there's
// nothing to keep to.
pub fn Past.of(plan: [Visit], today: Date) -> Past {
  claim result.today <= today.day_number()
  claim every day: DayNumber {
    result.on_site.has(day) == (day < today.day_number() and is_there(plan, day))
  }

  claim if result.on_site.is_empty() {
    result.is_empty()
  } else {
    result.today == today.day_number()
  }

  on_site = visits.days_on_site(plan).filter(day => day < today.day_number())
  if on_site.is_empty() { Past {} } else { Past { today: today.day_number(), on_site } }
}

pub fn Past.is_empty(self) -> Bool { @today == earliest and @on_site.is_empty() }

// Its days have passed, and the machine only ever came on a claimed day.
pub fn Past.suits(self, holders: Holders) -> Bool {
  @on_site.all(day => {
    day < @today and (holders.has(Date.from_day_number(day)) or @on_site.any(it => it == day - 1))
  })
}

// What a booking's run sheet says of the past suits any days that keep its passed ones.
pub proof fn suits_later_days(
  plan: [Visit],
  booked: Holders,
  past: Past,
  later: Holders,
  today: Date,
) {
  require quote.fits(plan, booked, past)
  require every day, _ in booked { today <= day or later.has(day) }
  claim Past.of(plan, today).suits(later)
  claim Past.of(plan, today).is_empty() or not later.is_empty()

  found = Past.of(plan, today)
  prove every visit in plan {
    if visit.booking.first < today.day_number() {
      later.has(Date.from_day_number(visit.booking.first))
    }
  }

  prove every day in found.on_site {
    not later.is_empty()
      and (later.has(Date.from_day_number(day)) or found.on_site.any(it => it == day - 1))
  } by {
    visit = plan.first_where(it => it.has(day)) else never
    if visit.booking.first < day { prove found.on_site.has(DayNumber(day - 1)) }
  }
}
