// Keeps one calendar's taps, from when they're made until they're saved or discarded. The hire's
// screen owns this, since a calendar's tab may have gone by the time that its save is answered.
import calls { Seen }
import time { Date }
import widgets/toasts
import ../../share/overview { Overview, Terms }
import ../../share/past { Past }
import ../../src/days
import ../../src/proposals
import ./stray_taps
import ./taps { Aim, Taps, Wanted, preview, toggle }

pub helper day_editor(hire: Overview, given_aim: Aim) {
  var wanted = Wanted()
  var sent = List<Date>()
  pub live aim = given_aim

  // `saved` is what the taps change, and `shown` is that with the taps made to it.
  pub live saved = starting_point(hire, @aim)
  pub live taps = Taps(@saved, @wanted, @aim)
  pub live shown = preview(@saved, @taps, past_to_price_on(hire, @aim))
  pub live has_taps = not @wanted.is_empty()

  // This lasts for as long as the save may go through, so its taps can't be taken back meanwhile.
  pub live is_saving = save.running
  pub live days_saving: List<Date> = if @is_saving { @sent } else { [] }

  // Days are pending from when they're tapped until their save is over, unless they're all late.
  pub live has_pending_days = @is_saving or @taps.any_in_time()

  // A tap can also come true without this page being answered, as on another device. If it were
  // kept, it would count again when that day next changed.
  task forget_what_has_come_true {
    restart on @saved.holders

    @wanted.retain((day, is_wanted) => is_wanted != @saved.is_mine(day))
  }

  pub fn tap(day: Date) {
    stray_taps.note_tap()
    toggle(edit @wanted, @saved, day)
  }

  pub fn drop(day: Date) { @wanted.swap_remove(day) }

  pub fn discard() { @wanted.clear() }

  // With the terms that were `seen`, this agrees to them too.
  pub action save(seen: Seen<Terms>?) {
    skip if running

    @sent = @wanted.keys()
    await send(hire.id, @aim, @taps.claiming, @taps.giving_up, seen) catch error {
      if error.kind is not :uncertain { fail error }

      // The server never said what became of it. Once it's been called off it can't arrive later,
      // and that answer brings the hire up to date, so the days themselves tell.
      await call_off(hire.id, @aim)
      went_through = @sent.all(day => has_come_true(day))
      if not went_through { fail error }
    }

    @wanted.retain((day, _) => not @sent.has(day))
    toasts.show("Your {@aim.noun} are saved", kind: :success)
  }

  fn has_come_true(day: Date) -> Bool {
    is_wanted = @wanted.get(day) else return true  // It has been forgotten for that very reason.
    is_wanted == @saved.is_mine(day)
  }
}

// A new proposal starts from the booked days, and nobody has agreed to it.
fn starting_point(hire: Overview, aim: Aim) -> Overview {
  match aim {
    :days => hire
    :proposal => hire.as_proposed() else Overview { ..hire, agreed: [] }
  }
}

fn past_to_price_on(hire: Overview, aim: Aim) -> Past {
  match aim {
    :days => hire.past
    :proposal => Past.of(hire.quote.plan, hire.today)
  }
}

fn send(id: Text, aim: Aim, claiming: List<Date>, giving_up: List<Date>, seen: Seen<Terms>?) {
  match (aim, seen) {
    (:days, none) => await Server.days.change(id, claiming, giving_up)
    (:days, some(terms)) => await Server.days.change_and_agree(terms, claiming, giving_up)
    (:proposal, none) => await Server.proposals.change(id, claiming, giving_up)
    (:proposal, some(terms)) => await Server.proposals.change_and_agree(terms, claiming, giving_up)
  }
}

// A save that got no answer may still arrive. Stet cancels it before it sends another, so this
// sends one that changes nothing, until that's answered.
fn call_off(id: Text, aim: Aim) {
  loop {
    await send(id, aim, [], [], none) catch error {
      if error.kind is :uncertain | :unreachable {
        await sleep(2s)
        continue
      }
    }

    return
  }
}
