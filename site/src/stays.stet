// The plan in terms of the calendar.
import time { Date }
import ../../share/overview { Overview }
import ../../share/plan { Booking }

// The machine's time on site for one booking. `days` are the claimed ones, in order. It can go back
// after the `last` of them, but a weekly rate may have paid for longer.
pub data Stay { key first: Date, last: Date, days: List<Date>, booking: Booking }

pub fn stays_of(hire: Overview) -> List<Stay> {
  claimed = hire.holders.keys().sorted()
  hire.quote.plan.map(booking => {
    days = claimed.filter(day => booking.first <= day.day_number() <= booking.last())
    last = days.last() else panic("a booking starts on a claimed day")
    Stay { first: Date.from_day_number(booking.first), last, days, booking }
  })
}

pub fn Stay.idle_days(self) -> Int { time.days_between(@first, @last) + 1 - @days.size }

// How it's charged, as in "1 week + 2 days".
pub fn Stay.terms(self) -> Text {
  var parts = List<Text>()
  if @booking.weeks > 0 { parts.push(@booking.weeks.with_noun("week", "weeks")) }
  if @booking.days > 0 { parts.push(@booking.days.with_noun("day", "days")) }
  parts.join(" + ")
}

// A `spare` day is one that's paid for, after the last that anyone needs.
pub type Whereabouts = arriving | on_site | spare | away

pub fn whereabouts(stays: [Stay], day: Date) -> Whereabouts {
  for stay in stays {
    if day == stay.first { return :arriving }
    if stay.first < day <= stay.last { return :on_site }
    if stay.last < day and day.day_number() <= stay.booking.last() { return :spare }
  }

  :away
}
