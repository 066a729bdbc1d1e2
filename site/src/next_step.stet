// The banner that says where a hire stands, and what this builder has to do next.
import calls
import widgets/dialog
import ../../share/overview { Overview }
import ../../share/wording { money }
import ../../src/agreement
import ./agreeing { AgreeButton, progress }
import ./stray_taps

// While days are pending the page shows two prices, so nothing can be decided.
pub view NextStep(hire: Overview, has_pending_days: Bool) {
  if hire.is_booked {
    <Booked hire={hire}/>
  } else {
    <Deciding hire={hire} has_pending_days={has_pending_days}/>
  }
}

view Deciding(hire: Overview, has_pending_days: Bool) {
  live decision = calls.deciding_on(hire.terms())
  live share = money(hire.quote.due_from(hire.my_id))
  live waiting = hire.yet_to_agree()
  live must_agree = @waiting.any(builder => builder.id == hire.my_id)
  live must_book = hire.may_organise and hire.has_everyone_agreed()

  <section class="card next-step" class.urgent={@must_agree or @must_book} aria-label="Next step">
    <div>
      if @must_agree {
        <h2>"Do you agree to pay {@share}?"</h2>
      } else if @must_book {
        <h2>"Book it with the supplier for {money(hire.quote.total)}"</h2>
      } else if hire.agreed.has(hire.my_id) {
        <h2>"You've agreed to pay {@share}"</h2>
      } else {
        <h2>"Pick the days that you need"</h2>
      }
      <p class="muted">
        if hire.holders.is_empty() {
          "Nobody has claimed a day yet, so you have first choice."
        } else {
          if not @waiting.is_empty() { "{hire.agreed.size} of {hire.quote.shares.size} agreed. " }
          {progress(hire, @waiting, "book it")}
        }
      </p>
      if hire.holders.any((day, _) => day < hire.today) {
        <p class="warning">
          "Some claimed days have passed. If the machine didn't come, their holders should give them up."
        </p>
      }
    </div>
    <div class="row">
      if hire.agreed.has(hire.my_id) {
        <button
          disabled={stray_taps.is_too_soon}
          on.click={await Server.agreement.take_back(hire.id)}
        >
          "Take that back"
        </button>
      }
      if @must_agree {
        <AgreeButton
          share={@share}
          has_pending_days={has_pending_days}
          on.click={await Server.agreement.agree(@decision.seen)}
        />
      }
      if @must_book { <BookButton hire={hire} disabled={has_pending_days}/> }
    </div>
  </section>
}

view BookButton(hire: Overview, ...button) {
  live decision = calls.deciding_on(hire.terms())

  // This names the day, since the page may have been open since before midnight.
  live detail = match hire.holders.keys().min() {
    some(first) if not hire.has_begun => "Any change will then need everyone's agreement. You can't reopen it once {wording.date(first)} has begun."
    else => "This books it for good, since the first day has begun. Any change will need everyone's agreement."
  }

  <button
    class="primary"
    on.click={
      if await dialog.confirm(
        "Has the supplier confirmed it?",
        detail: @detail,
        accept: "It's booked",
      ) {
        await Server.agreement.book(@decision.seen)
      }
    }
    ...
  >
    "Mark as booked"
  </button>
}

view Booked(hire: Overview) {
  action reopen() {
    skip if running

    var detail = "Builders will be able to change their days or drop out, so put the order on hold with the supplier."
    if hire.proposal is not none { detail += " This ends the proposal too." }
    if await dialog.confirm("Reopen this hire?", detail: detail, accept: "Reopen it") {
      await Server.agreement.reopen(hire.id)
    }
  }

  <section class="card next-step booked" aria-label="Next step">
    <div>
      if hire.holders.keys().min() is some(first) { <h2>"Booked, from {wording.date(first)}"</h2> }
      <p>{money_left(hire)}</p>
      if hire.lapsed_after is some(last_day) {
        <p class="muted">
          "A proposed change lapsed, since it wasn't confirmed by {wording.date(last_day)}."
        </p>
      }
    </div>
    if hire.may_organise and not hire.has_begun { <button on.click={reopen()}>"Reopen"</button> }
  </section>
}

fn money_left(hire: Overview) -> Text {
  if hire.may_organise {
    to_come = hire.balances.sum(balance => max(balance.owing(), 0))
    to_refund = hire.balances.sum(balance => max(-balance.owing(), 0))
    incoming: Text = if to_come > 0 {
      "{money(to_come)} is still to come in."
    } else {
      "Everyone has paid you."
    }

    return if to_refund > 0 {
      "{incoming} You have {money(to_refund)} to give back."
    } else {
      incoming
    }
  }

  organiser = hire.name_of(hire.organiser_id)
  own = hire.balances.first_where(balance => balance.builder_id == hire.my_id)
    else return "You have no days, so you pay nothing."
  if own.owing() > 0 { return "You owe {organiser} {money(own.owing())}." }
  if own.owing() < 0 {
    "{organiser} owes you {money(-own.owing())}."
  } else {
    "You've paid your {money(own.due)}."
  }
}
