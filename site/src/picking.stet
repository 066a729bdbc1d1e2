// One calendar's taps, from when they're made until they're saved or discarded. The hire's screen
// keeps this, since a calendar's tab may have gone by the time that its save is answered.
import calls { Seen }
import time { Date }
import widgets/toasts
import ../../share/overview { Overview, Terms }
import ../../src/days
import ../../src/proposals
import ./picks { Aim, Change, Picks, toggle }
import ./stray_taps

// `start` is what the taps change, which is the hire or its proposal.
pub helper picking(start: Overview, aim: Aim) {
  var picks = Picks()
  pub live change = Change(start, @picks, aim)
  pub live has_taps = not @picks.is_empty()

  // A tap can also come true without this page being answered, as on another device. If it were
  // kept, it would count again when that day next changed.
  task forget_what_has_come_true {
    restart on start.holders

    @picks.retain((day, is_wanted) => is_wanted != start.is_mine(day))
  }

  pub fn tap(day: Date) {
    stray_taps.note_tap()
    toggle(edit @picks, start, day)
  }

  pub fn drop(day: Date) { @picks.swap_remove(day) }

  pub fn discard() { @picks.clear() }

  // With the terms that were `seen`, this agrees to them too.
  pub fn save(seen: Seen<Terms>?) {
    sent = copy @picks
    await send(start.id, aim, @change.claiming, @change.giving_up, seen)
    @picks.retain((day, is_wanted) => sent.get(day) != is_wanted)
    what = if aim is :proposal { "proposed days" } else { "days" }
    toasts.show("Your {what} are saved", kind: :success)
  }
}

fn send(id: Text, aim: Aim, claiming: List<Date>, giving_up: List<Date>, seen: Seen<Terms>?) {
  match (aim, seen) {
    (:days, none) => await Server.days.change(id, claiming, giving_up)
    (:days, some(terms)) => await Server.days.change_and_agree(terms, claiming, giving_up)
    (:proposal, none) => await Server.proposals.change(id, claiming, giving_up)
    (:proposal, some(terms)) => await Server.proposals.change_and_agree(terms, claiming, giving_up)
  }
}
