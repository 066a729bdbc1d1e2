// Where a builder picks their days, and sees what that does to the price.
import time { Date }
import widgets/toasts
import ../../share/overview { Overview }
import ../../share/wording { money }
import ../../src/days
import ./builders_tab { InviteCard }
import ./calendar { Calendar }
import ./picks { Change, Picks, preview, toggle }
import ./price_cards { PlanCard, SharesCard, YourShare }

pub view DaysTab(hire: Overview, edit picks: Picks) {
  live change = Change(hire, @picks)
  live shown = preview(hire, @change)

  <div class="with-aside">
    <div class="stack">
      <section class="card stack" aria-label="Calendar">
        <p class="muted">
          if hire.is_booked {
            "This hire is booked, so its days are fixed."
          } else {
            "Tap the days that you need, or tap one of yours to give it up."
          }
        </p>
        <Calendar
          saved={hire}
          shown={@shown}
          change={@change}
          on.pick={toggle(edit @picks, hire, value)}
        />
      </section>
      <SharesCard hire={@shown}/>
    </div>
    <aside class="stack">
      if hire.builders.size == 1 and hire.invite_code is some(code) {
        <InviteCard id={hire.id} code={code}/>
      }
      <YourShare hire={@shown} is_preview={not @change.is_empty()}/>
      <PlanCard hire={@shown}/>
      if not hire.details.notes.is_blank() {
        <section class="card stack">
          <h2>"Notes from {hire.name_of(hire.organiser_id)}"</h2>
          <p class="typed">{hire.details.notes}</p>
        </section>
      }
    </aside>
  </div>
  if not @change.is_empty() or not @change.missed.is_empty() {
    <SaveBar
      saved={hire}
      shown={@shown}
      change={@change}
      on.discard={@picks.clear()}
      on.save={
        sent = copy @picks
        await Server.days.change(hire.id, @change.claiming, @change.giving_up)
        @picks.retain((day, is_wanted) => sent.get(day) != is_wanted)
        toasts.show("Your days are saved", kind: :success)
      }
    />
  }
}

view SaveBar(saved: Overview, shown: Overview, change: Change, on.discard, on.save) {
  live others_agreed = saved.agreed.filter(id => id != saved.my_id).map(id => saved.name_of(id))

  <section class="card save-bar" aria-label="Unsaved days">
    <div role="status">
      if not change.is_empty() {
        <p>
          <b>"{summary(change)} Your share would be {money(shown.quote.due_from(saved.my_id))}."</b>
        </p>
        if not @others_agreed.is_empty() {
          <p>
            "Saving clears everyone's agreement, so {wording.list(@others_agreed)} will be asked again."
          </p>
        }
      }
      <TooLate verb="have" days={change.missed.filter(day => not saved.is_mine(day))}/>
      <TooLate verb="give up" days={change.missed.filter(day => saved.is_mine(day))}/>
    </div>
    <div class="row">
      <button on.click={on.discard()}>"Discard"</button>
      <button class="primary" disabled={change.is_empty()} on.click={await on.save()}>
        "Save my days"
      </button>
    </div>
  </section>
}

view TooLate(verb: Str, days: [Date]) {
  if not days.is_empty() {
    <p class="danger">"You can no longer {verb} {wording.list(days.map(wording.date))}."</p>
  }
}

fn summary(change: Change) -> Text {
  more = change.claiming.size.with_noun("day", "days")
  fewer = change.giving_up.size.with_noun("day", "days")
  if change.giving_up.is_empty() { return "Claiming {more}." }
  if change.claiming.is_empty() {
    "Giving up {fewer}."
  } else {
    "Claiming {more} and giving up {fewer}."
  }
}
