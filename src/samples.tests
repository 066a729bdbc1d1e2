// Values that several files' tests share. A scene starts on Monday 1 March 2027.
import time { Date }
import ../share/details { Details, Period }
import ../share/rates { Rates }

pub const usual_rates = Rates { daily: 300, weekly: 1_000, delivery: 150 }

pub fn march(day: Int) -> Date { Date.of(2027, 3, day) else panic("that's a day in March") }

pub fn digger() -> Details {
  Details {
    machine: "1.7 t digger",
    rates: usual_rates,
    period: Period { first: march(1), last: march(31) },
  }
}
