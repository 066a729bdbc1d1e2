// Where a builder picks their days, and sees what that does to the price.
import calls { Seen }
import widgets/toasts
import ../../share/overview { Overview, Terms }
import ../../src/days
import ./builders_tab { InviteCard }
import ./calendar { Calendar }
import ./picks { Change, Picks, preview, toggle }
import ./price_cards { PlanCard, SharesCard, YourShare }
import ./save_bar { SaveBar }

pub view DaysTab(hire: Overview, edit picks: Picks, on.propose) {
  live change = Change(hire, @picks, :days)
  live shown = preview(hire, @change, hire.past)

  // With the terms that were `seen`, this agrees to them too.
  fn save(seen: Seen<Terms>?) {
    sent = copy @picks
    if seen is some(terms) {
      await Server.days.change_and_agree(terms, @change.claiming, @change.giving_up)
    } else {
      await Server.days.change(hire.id, @change.claiming, @change.giving_up)
    }

    @picks.retain((day, is_wanted) => sent.get(day) != is_wanted)
    toasts.show("Your days are saved", kind: :success)
  }

  <div class="with-aside">
    <div class="stack">
      <section class="card stack" aria-label="Calendar">
        <p class="muted">
          if hire.is_booked {
            "These are the booked days. "
            <button class="link" on.click={on.propose()}>"Propose a change"</button>
          } else {
            "Tap the days that you need, or tap one of yours to give it up."
          }
        </p>
        <Calendar
          saved={hire}
          shown={@shown}
          change={@change}
          aim={:days}
          on.pick={toggle(edit @picks, hire, value)}
        />
      </section>
      <SharesCard hire={@shown}/>
    </div>
    <aside class="stack">
      if hire.builders.size == 1 and hire.invite_code is some(code) {
        <InviteCard id={hire.id} code={code}/>
      }
      <YourShare hire={@shown} is_preview={not @change.is_empty()}/>
      <PlanCard hire={@shown}/>
      if not hire.details.notes.is_blank() {
        <section class="card stack">
          <h2>"Notes from {hire.name_of(hire.organiser_id)}"</h2>
          <p class="typed">{hire.details.notes}</p>
        </section>
      }
    </aside>
  </div>
  <SaveBar
    saved={hire}
    shown={@shown}
    change={@change}
    label="Save my days"
    verb="Save"
    would_be_asked={@shown.quote.share_of(hire.my_id) is not none}
    on.drop_day={@picks.swap_remove(value)}
    on.discard={@picks.clear()}
    on.save={await save(none)}
    on.save_and_agree={await save(value)}
  />
}
