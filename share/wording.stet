// Dates and money as Australians write them. The page, the server's refusals and its mail all use
// these, so they agree whatever the device's language is.
import time { Date }

pub const weekday_names: [Str; 7] = ["Mon", "Tue", "Wed", "Thu", "Fri", "Sat", "Sun"]

pub fn month(day: Date) -> Text { time.month_names[day.month - 1].first_bytes(3) }

pub fn date(day: Date) -> Text { "{weekday_names[day.weekday() - 1]} {day.day} {month(day)}" }

pub fn dates(first: Date, last: Date) -> Text {
  if first == last { date(first) } else { "{date(first)} to {date(last)}" }
}

// Whole dollars are written without their cents.
pub fn money(cents: Int) -> Text {
  sign = if cents < 0 { "−" } else { "" }
  (dollars, rest) = (cents.abs() / 100, cents.abs() % 100)
  "{sign}${dollars.with_commas()}" + if rest == 0 { "" } else { ".{rest.zero_pad(2)}" }
}

// Why a proposal can't be agreed, given one builder that it would leave worse off.
pub fn over_alone(name: Str, pays: Int, alone: Int) -> Text {
  "{name} would pay {money(pays)}, which is more than {money(alone)} alone."
}

// Sets what someone typed apart from the sentence around it.
pub fn quoted(name: Str) -> Text {
  if name.is_blank() { "none" } else { "\"{name}\"" }
}

// Joins names as in "Ann, Bo and Cy".
pub fn list(items: [Text]) -> Text {
  last = items.last() else return ""
  if items.size == 1 { last } else { "{items[..items.size - 1].join(", ")} and {last}" }
}

expect [0, 5, 115_000, 61_923, -2_050].map(money) == ["$0", "$0.05", "$1,150", "$619.23", "−$20.50"]
expect list([]) == "" and list(["Ann"]) == "Ann" and list(["Ann", "Bo", "Cy"]) == "Ann, Bo and Cy"

test "a date has its weekday, and the day before the month" {
  day = Date.of(2027, 2, 28) else panic("that's a date")
  expect dates(day, day) == "Sun 28 Feb"
  expect dates(day, day.plus_days(1) else day) == "Sun 28 Feb to Mon 1 Mar"
}
