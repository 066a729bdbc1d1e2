// The plan in terms of the calendar.
import time { Date }
import ../../share/overview { Overview }
import ../../share/plan { Booking, includes }
import ../../share/quote { Holders, fits }

// The machine's time on site for one booking. `days` are the claimed ones, in order. It can go back
// after the `last` of them, but a weekly rate may have paid for longer.
pub data Stay { key first: Date, last: Date, days: List<Date>, booking: Booking }

pub fn stays_of(hire: Overview) -> List<Stay> {
  claim result.map(stay => stay.booking) == hire.quote.plan

  // Every claimed day is in a stay, and there's at least a day between one stay and the next.
  claim if fits(hire.quote.plan, hire.holders) {
    (every stay in result { stay.is_true_to(hire.holders) })
      and (every day, _ in hire.holders {
        any stay in result { stay.days.has(day) }
      })
      and every j in 0..result.size {
        every i in 0..j {
          result[i].last.day_number() + 1 < result[j].first.day_number()
        }
      }
  }

  claimed = hire.holders.keys().sorted()
  prove is_in_order(claimed)
  prove (every day in claimed { hire.holders.has(day) })
    and every day, _ in hire.holders { claimed.has(day) }
  stays = hire.quote.plan.map(booking => stay_for(booking, claimed))
  prove every i in 0..stays.size {
    if fits(hire.quote.plan, hire.holders) { stays[i].is_true_to(hire.holders) }
  } by {
    stay = stays[i]
    prove any day in claimed { day.day_number() == stay.booking.first }
    prove stay.days.first() == stay.first
    prove every day in stay.days {
      hire.holders.has(day) and includes(stay.booking, day.day_number())
    }
  }

  stays
}

fn stay_for(booking: Booking, claimed: [Date]) -> Stay {
  proved require is_in_order(claimed)
  claim result.booking == booking and result.first.day_number() == booking.first
  claim is_in_order(result.days) and result.days.last() == result.last
  claim every day in claimed { result.days.has(day) == includes(booking, day.day_number()) }
  claim every day in result.days { claimed.has(day) and includes(booking, day.day_number()) }
  claim every day in claimed {
    if day.day_number() == booking.first { result.first == day and result.days.first() == day }
  }

  days = claimed.filter(day => booking.first <= day.day_number() <= booking.last())
  last = days.last() else panic("a booking starts on a claimed day")
  Stay { first: Date.from_day_number(booking.first), last, days, booking }
}

// It's delivered and collected on claimed days that are paid for, and lists just the claimed days
// from one to the other.
pub spec fn Stay.is_true_to(self, holders: Holders) -> Bool {
  @days.first() == @first
    and @days.last() == @last
    and is_in_order(@days)
    and (every day in @days { holders.has(day) and includes(@booking, day.day_number()) })
    and every day, _ in holders {
      if @first.day_number() <= day.day_number() <= @last.day_number() { @days.has(day) }
    }
}

spec fn is_in_order(days: [Date]) -> Bool {
  every j in 0..days.size {
    every i in 0..j { days[i].day_number() < days[j].day_number() }
  }
}

pub fn Stay.idle_days(self) -> Int { time.days_between(@first, @last) + 1 - @days.size }

// How it's charged, as in "1 week + 2 days".
pub fn Stay.terms(self) -> Text {
  var parts = List<Text>()
  if @booking.weeks > 0 { parts.push(@booking.weeks.with_noun("week", "weeks")) }
  if @booking.days > 0 { parts.push(@booking.days.with_noun("day", "days")) }
  parts.join(" + ")
}

// A `spare` day is one that's paid for, after the last that anyone needs.
pub type Whereabouts = arriving | on_site | spare | away

pub fn whereabouts(stays: [Stay], day: Date) -> Whereabouts {
  for stay in stays {
    if day == stay.first { return :arriving }
    if stay.first < day <= stay.last { return :on_site }
    if stay.last < day and day.day_number() <= stay.booking.last() { return :spare }
  }

  :away
}
