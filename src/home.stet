// The list of someone's hires.
import time { Date }
import server/backend { Now, User }
import ../share/details { Period }
import ../share/quote
import ./access
import ./account
import ./clock
import ./hire { Hire }
import ./proposal { open_proposal }
import ./state { State }

// Where a hire has got to, for one of its builders.
pub type Standing =
  | no_days
  | must_agree
  | waiting
  | ready_to_book
  | booked
  | must_agree_to_change
  | ready_to_confirm
  | finished

pub data ListedHire {
  key id: Text,
  machine: Text,
  period: Period,
  organiser: Text,
  builder_count: Int,
  standing: Standing,
  day_count: Int,
  share: Int,
  saving: Int,
}

export query list(user: User, db: State, now: Now) -> List<ListedHire> {
  claim if succeeds {
    every listed in result {
      access.find_hire(db, user.id, listed.id) is some(saved)
        and listed.share == share_in(saved, user.id)
    }
  }

  access.own_hires(db, user).map(((id, hire)) => listing(db, user.id, id, hire, now))
}

fn listing(db: State, builder_id: Str, id: Str, hire: Hire, now: Moment) -> ListedHire {
  claim result.id == id and result.share == share_in(hire, builder_id)

  priced = hire.quote()
  ListedHire {
    id,
    machine: hire.details.machine,
    period: hire.details.period,
    organiser: account.name_of(db, hire.organiser_id),
    builder_count: hire.builders.size,
    standing: standing(hire, builder_id, clock.today_in(hire.details.region, now)),
    day_count: hire.holders.count((_, holder) => holder == builder_id),
    share: priced.due_from(builder_id),
    saving: priced.share_of(builder_id).map(it => it.alone - it.pays) else 0,
  }
}

spec fn share_in(hire: Hire, builder_id: Str) -> Int {
  quote.share_in(quote.quote(hire.details.rates, hire.holders, hire.past).shares, builder_id)
}

fn standing(hire: Hire, builder_id: Str, today: Date) -> Standing {
  if open_proposal(hire, today) is some(proposal) and proposal.quote(hire).worse_off().is_empty() {
    if proposal.deciders(hire).has(builder_id) and not proposal.agreed.has(builder_id) {
      return :must_agree_to_change
    }

    if proposal.has_everyone_agreed(hire) and builder_id == hire.organiser_id {
      return :ready_to_confirm
    }
  }

  if hire.is_booked {
    return if hire.holders.all((day, _) => day < today) { :finished } else { :booked }
  }

  if hire.has_everyone_agreed() { return :ready_to_book }
  if not hire.has_days(builder_id) { return :no_days }
  if hire.agreed.has(builder_id) { :waiting } else { :must_agree }
}
