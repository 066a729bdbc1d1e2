// Where a proposal first differs from the booking, which is what makes it lapse.
import time { Date, DayNumber }
import ../share/quote { Holders }
import ../share/visits { Visit, days_on_site, is_on_site, is_there }
import ./rules

// Who has the machine on each day, and when it's on site.
pub data Schedule { holders: Holders, plan: List<Visit> }

pub spec fn Schedule.matches_on(self, other: Schedule, day: Date) -> Bool {
  @holders.get(day) == other.holders.get(day)
    and is_there(@plan, day.day_number()) == is_there(other.plan, day.day_number())
}

pub fn Schedule.first_difference(self, other: Schedule) -> Date? {
  claim if result is some(first) { not @matches_on(other, first) }
  claim every day: Date {
    @matches_on(other, day) or (result is some(first) and first <= day)
  }

  on_site = (days_on_site(@plan) + days_on_site(other.plan)).map(day => Date.from_day_number(day))
  prove every day: Date {
    if is_there(@plan, day.day_number()) or is_there(other.plan, day.day_number()) {
      on_site.has(day)
    }
  }

  candidates = @holders.keys() + other.holders.keys() + on_site
  prove every day: Date { @matches_on(other, day) or candidates.has(day) }
  differing = candidates.filter(day => {
    @holders.get(day) != other.holders.get(day)
      or is_on_site(@plan, day.day_number()) != is_on_site(other.plan, day.day_number())
  })

  prove every day: Date { @matches_on(other, day) or differing.has(day) }
  differing.min()
}

// So a proposal whose first difference is still to come alters no passed day, and any other does.
pub proof fn lapses_after(booked: Schedule, proposed: Schedule, first: Date) {
  require not booked.matches_on(proposed, first)
  require every day: Date { booked.matches_on(proposed, day) or first <= day }
  claim every today: Date {
    (today <= first)
      == (rules.keeps_passed_holders(booked.holders, proposed.holders, today)
        and rules.keeps_passed_visits(booked.plan, proposed.plan, today))
  }

  prove every day: DayNumber {
    first.day_number() <= day or is_there(booked.plan, day) == is_there(proposed.plan, day)
  } by {
    prove first.day_number() <= day or booked.matches_on(proposed, Date.from_day_number(day))
  }
}
