// The list of someone's hires.
import time { Date }
import server/backend { Now, User }
import ../share/details { Period }
import ./access
import ./account
import ./clock
import ./hire { Hire }
import ./state { State }

// Where a hire has got to, for one of its builders.
pub type Standing = no_days | must_agree | waiting | ready_to_book | booked | finished

pub data ListedHire {
  key id: Text,
  machine: Text,
  period: Period,
  organiser: Text,
  builder_count: Int,
  standing: Standing,
  day_count: Int,
  share: Int,
  saving: Int,
}

export query list(user: User, db: State, now: Now) -> List<ListedHire> {
  access.own_hires(db, user).map(((id, hire)) => {
    share = hire.quote().share_of(user.id)
    ListedHire {
      id,
      machine: hire.details.machine,
      period: hire.details.period,
      organiser: account.name_of(db, hire.organiser_id),
      builder_count: hire.builders.size,
      standing: standing(hire, user.id, clock.today_in(hire.details.region, now)),
      day_count: hire.holders.count((_, holder) => holder == user.id),
      share: share?.pays else 0,
      saving: share.map(it => it.alone - it.pays) else 0,
    }
  })
}

fn standing(hire: Hire, builder_id: Str, today: Date) -> Standing {
  if hire.is_booked {
    return if hire.holders.all((day, _) => day < today) { :finished } else { :booked }
  }

  if hire.has_everyone_agreed() { return :ready_to_book }
  if not hire.has_days(builder_id) { return :no_days }
  if hire.agreed.has(builder_id) { :waiting } else { :must_agree }
}
