// One calendar's taps, from when they're made until they're saved or discarded. The hire's screen
// keeps this, since a calendar's tab may have gone by the time that its save is answered.
import calls { Seen }
import time { Date }
import widgets/toasts
import ../../share/overview { Overview, Terms }
import ../../src/days
import ../../src/proposals
import ./picks { Aim, Change, Picks, toggle }
import ./stray_taps

// `start` is what the taps change, which is the hire or its proposal.
pub helper picking(start: Overview, aim: Aim) {
  var picks = Picks()
  var sent = List<Date>()
  pub live change = Change(start, @picks, aim)
  pub live has_taps = not @picks.is_empty()

  // This lasts for as long as the save may go through, so its taps can't be taken back meanwhile.
  pub live is_saving = save.running
  pub live days_saving: List<Date> = if @is_saving { @sent } else { [] }
  pub live is_pending = @is_saving or not @change.is_empty()

  // A tap can also come true without this page being answered, as on another device. If it were
  // kept, it would count again when that day next changed.
  task forget_what_has_come_true {
    restart on start.holders

    @picks.retain((day, is_wanted) => is_wanted != start.is_mine(day))
  }

  pub fn tap(day: Date) {
    stray_taps.note_tap()
    toggle(edit @picks, start, day)
  }

  pub fn drop(day: Date) { @picks.swap_remove(day) }

  pub fn discard() { @picks.clear() }

  // With the terms that were `seen`, this agrees to them too.
  pub action save(seen: Seen<Terms>?) {
    skip if running

    @sent = @picks.keys()
    await send(start.id, aim, @change.claiming, @change.giving_up, seen) catch error {
      if error.kind is not :uncertain { fail error }
      await call_off(start.id, aim)
      if @sent.any(day => @picks.get(day) == (not start.is_mine(day))) { fail error }
    }

    @picks.retain((day, _) => not @sent.has(day))
    what = if aim is :proposal { "proposed days" } else { "days" }
    toasts.show("Your {what} are saved", kind: :success)
  }
}

fn send(id: Text, aim: Aim, claiming: List<Date>, giving_up: List<Date>, seen: Seen<Terms>?) {
  match (aim, seen) {
    (:days, none) => await Server.days.change(id, claiming, giving_up)
    (:days, some(terms)) => await Server.days.change_and_agree(terms, claiming, giving_up)
    (:proposal, none) => await Server.proposals.change(id, claiming, giving_up)
    (:proposal, some(terms)) => await Server.proposals.change_and_agree(terms, claiming, giving_up)
  }
}

// A save that got no answer may still arrive. Stet cancels it before it sends another, so this
// sends one that changes nothing, until that's answered.
fn call_off(id: Text, aim: Aim) {
  loop {
    await send(id, aim, [], [], none) catch error {
      if error.kind is :uncertain | :unreachable {
        await sleep(2s)
        continue
      }
    }

    return
  }
}
