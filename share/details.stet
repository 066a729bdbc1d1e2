// What an organiser enters about a hire.
import time { Date }
import ./rates { Rates }
import ./wording

pub type MachineName = Text
  where not it.is_blank() and it.char_count() <= 60, "Name the machine in up to 60 characters."

pub type ShortText = Text where it.char_count() <= 120, "Keep this to 120 characters."
pub type LongText = Text where it.char_count() <= 1_000, "Keep this to 1,000 characters."

// The state or territory, whose clocks say which days have passed.
pub table Region | label: Str                     | zone: Str {
  act            | "Australian Capital Territory" | "Australia/Sydney"
  nsw            | "New South Wales"              | "Australia/Sydney"
  nt             | "Northern Territory"           | "Australia/Darwin"
  qld            | "Queensland"                   | "Australia/Brisbane"
  sa             | "South Australia"              | "Australia/Adelaide"
  tas            | "Tasmania"                     | "Australia/Hobart"
  vic            | "Victoria"                     | "Australia/Melbourne"
  wa             | "Western Australia"            | "Australia/Perth"
}

// The days that builders may choose from, including both ends.
pub data Period { first: Date, last: Date }
  where 0 <= time.days_between(first, last) < 366,
    "The last day has to be on or after the first, and within a year of it."

pub fn Period.has(self, day: Date) -> Bool { @first <= day <= @last }

pub fn Period.text(self) -> Text { "{wording.dates(@first, @last)} {@last.year}" }

pub data Details {
  machine: MachineName,
  supplier: ShortText = "",
  rates: Rates,
  period: Period,
  region: Region = :nsw,
  pay_to: ShortText = "",  // how to pay the organiser, such as a PayID
  notes: LongText = "",
}
