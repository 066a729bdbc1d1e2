// Changing who holds each day, which works the same way in a hire and in its proposal.
import time { Date }
import ../share/quote { Holders }
import ../share/wording
import ./account
import ./hire { Hire }
import ./state { State }

pub type DayRefusal = held(day: Date, holder: Text) | passed(Date) | outside_period(Date)

pub fn explain(db: State, refusal: DayRefusal) -> Text {
  match refusal {
    :held(day, holder) => "{wording.date(day)} is held by {account.name_of(db, holder)}"
    :passed(day) => "{wording.date(day)} has already passed"
    :outside_period(day) => "{wording.date(day)} is outside this hire's dates"
  }
}

// A day that's in both lists is claimed.
pub fn change(edit hire: Hire, builder_id: Str, claiming: [Date], giving_up: [Date], today: Date) {
  spec held = (old hire).holders
  claim succeeds
    == ((every day in giving_up { (held.get(day) else builder_id) == builder_id })
      and every day in claiming { can_have(old hire, builder_id, day, today) })

  // Those days change as asked, and nothing else does.
  claim identical(hire, Hire { ..old hire, holders: hire.holders })
  claim if succeeds {
    every day: Date {
      if claiming.has(day) {
        hire.holders.get(day) == builder_id
      } else if giving_up.has(day) {
        not hire.holders.has(day)
      } else {
        hire.holders.get(day) == held.get(day)
      }
    }
  }

  // Nobody else gains or loses a day.
  claim every day, holder in held { holder == builder_id or hire.holders.get(day) == holder }
  claim every day, holder in hire.holders {
    held.get(day) == holder or (holder == builder_id and not held.has(day))
  }

  for at, day in giving_up {
    invariant every i in 0..at { (held.get(giving_up[i]) else builder_id) == builder_id }

    check_not_anothers(hire, builder_id, day)
  }

  for at, day in claiming {
    invariant every i in 0..at { can_have(hire, builder_id, claiming[i], today) }

    check_not_anothers(hire, builder_id, day)
    if hire.holders.has(day) { continue }
    if not hire.details.period.has(day) { fail DayRefusal.outside_period(day) }
    if day < today { fail DayRefusal.passed(day) }
  }

  hire.holders.retain((day, _) => not giving_up.has(day))
  spec kept = hire.holders
  for at, day in claiming {
    invariant every other: Date {
      if claiming[..at].has(other) {
        hire.holders.get(other) == builder_id
      } else {
        hire.holders.get(other) == kept.get(other)
      }
    }

    hire.holders[day] = builder_id
  }
}

spec fn can_have(hire: Hire, builder_id: Str, day: Date, today: Date) -> Bool {
  match hire.holders.get(day) {
    some(holder) => holder == builder_id
    none => today <= day and hire.details.period.first <= day <= hire.details.period.last
  }
}

fn check_not_anothers(hire: Hire, builder_id: Str, day: Date) {
  if hire.holders.get(day) is some(holder) and holder != builder_id {
    fail DayRefusal.held(day, holder)
  }
}

pub fn free_days_of(edit hire: Hire, builder_id: Str) {
  spec held = (old hire).holders
  claim identical(hire, Hire { ..old hire, holders: hire.holders })
  claim every day, holder in held { holder == builder_id or hire.holders.get(day) == holder }
  claim every day, holder in hire.holders { holder != builder_id and held.get(day) == holder }

  hire.holders.retain((_, holder) => holder != builder_id)
}

// The days that are held in `holders` and free in `other`, in order.
pub fn only_in(holders: Holders, other: Holders) -> List<Date> {
  holders.keys().filter(day => not other.has(day)).sorted()
}
