// The plan in terms of the calendar.
import time { Date }
import ../../share/overview { Overview }
import ../../share/plan { Booking, includes }
import ../../share/quote { Holders }
import ../../share/visits { Visit }

// The machine's time on site for one booking. `days` are the claimed ones, in order. It goes back
// after the last of them, unless a change found it standing idle. A weekly rate may have paid for
// longer.
pub data Stay { key first: Date, last: Date, days: List<Date>, booking: Booking }

pub fn stays_of(hire: Overview) -> List<Stay> {
  claim result.size == hire.quote.plan.size
  claim every i in 0..result.size {
    result[i].booking == hire.quote.plan[i].booking
      and result[i].first.day_number() == hire.quote.plan[i].booking.first
      and result[i].last.day_number() == hire.quote.plan[i].last
  }

  // Every claimed day is in a stay, and there's at least a day between one stay and the next.
  claim if hire.has_sound_plan() {
    (every stay in result { stay.is_true_to(hire.holders) and hire.can_end_on(stay.last) })
      and (every day, _ in hire.holders {
        any stay in result { stay.days.has(day) }
      })
      and every j in 0..result.size {
        every i in 0..j {
          result[i].last.day_number() + 1 < result[j].first.day_number()
        }
      }
  }

  claimed = hire.holders.keys().sorted()
  prove is_in_order(claimed)
  prove (every day in claimed { hire.holders.has(day) })
    and every day, _ in hire.holders { claimed.has(day) }
  hire.quote.plan.map(visit => stay_for(visit, claimed))
}

fn stay_for(visit: Visit, claimed: [Date]) -> Stay {
  proved require is_in_order(claimed)
  claim result.booking == visit.booking and result.first.day_number() == visit.booking.first
  claim is_in_order(result.days) and result.last.day_number() == visit.last
  claim every day in claimed { result.days.has(day) == visit.has(day.day_number()) }
  claim every day in result.days { claimed.has(day) and visit.has(day.day_number()) }
  claim if claimed.has(result.first) { result.days.first() == result.first }

  Stay {
    first: Date.from_day_number(visit.booking.first),
    last: Date.from_day_number(visit.last),
    days: claimed.filter(day => visit.has(day.day_number())),
    booking: visit.booking,
  }
}

// It's delivered on a claimed day, is paid for until it's collected, and lists just the claimed
// days from one to the other.
pub spec fn Stay.is_true_to(self, holders: Holders) -> Bool {
  @days.first() == @first
    and includes(@booking, @first.day_number())
    and includes(@booking, @last.day_number())
    and is_in_order(@days)
    and (every day in @days { holders.has(day) and @has(day) })
    and every day, _ in holders {
      if @has(day) { @days.has(day) }
    }
}

fn Stay.has(self, day: Date) -> Bool {
  @first.day_number() <= day.day_number() <= @last.day_number()
}

// The last day that anyone has it.
pub fn Stay.last_claimed(self) -> Date { @days.last() else panic("a stay starts on a claimed day") }

spec fn is_in_order(days: [Date]) -> Bool {
  every j in 0..days.size {
    every i in 0..j { days[i].day_number() < days[j].day_number() }
  }
}

pub fn Stay.idle_days(self) -> Int { time.days_between(@first, @last) + 1 - @days.size }

// How it's charged, as in "1 week + 2 days".
pub fn Stay.terms(self) -> Text {
  var parts = List<Text>()
  if @booking.weeks > 0 { parts.push(@booking.weeks.with_noun("week", "weeks")) }
  if @booking.days > 0 { parts.push(@booking.days.with_noun("day", "days")) }
  parts.join(" + ")
}

// A `spare` day is one that's paid for, after the last that anyone needs.
pub type Whereabouts = arriving | on_site | spare | away

pub fn whereabouts(stays: [Stay], day: Date) -> Whereabouts {
  if stays.first_where(it => it.has(day)) is some(stay) {
    return if day == stay.first { :arriving } else { :on_site }
  }

  is_paid_for = stays.any(stay => stay.last < day and day.day_number() <= stay.booking.last())
  if is_paid_for { :spare } else { :away }
}
