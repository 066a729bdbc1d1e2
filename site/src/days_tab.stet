// Where a builder picks their days, and sees what that does to the price.
import ../../share/overview { Overview }
import ./builders_tab { InviteCard }
import ./calendar { Calendar }
import ./picking { picking }
import ./picks { preview }
import ./price_cards { PlanCard, SharesCard, YourShare }
import ./save_bar { SaveBar }

pub view DaysTab(hire: Overview, taps: picking, on.propose) {
  live shown = preview(hire, taps.change, hire.past)

  <div class="with-aside">
    <div class="stack">
      <section class="card stack" aria-label="Calendar">
        <p class="muted">
          if hire.is_booked {
            "These are the booked days. "
            <button class="link" on.click={on.propose()}>"Propose a change"</button>
          } else {
            "Tap the days that you need, or tap one of yours to give it up."
          }
        </p>
        <Calendar saved={hire} shown={@shown} taps={taps} aim={:days}/>
      </section>
      <SharesCard hire={@shown}/>
    </div>
    <aside class="stack">
      if hire.builders.size == 1 and hire.invite_code is some(code) {
        <InviteCard id={hire.id} code={code}/>
      }
      <YourShare hire={@shown} is_preview={not taps.change.is_empty()}/>
      <PlanCard hire={@shown}/>
      if not hire.details.notes.is_blank() {
        <section class="card stack">
          <h2>"Notes from {hire.name_of(hire.organiser_id)}"</h2>
          <p class="typed">{hire.details.notes}</p>
        </section>
      }
    </aside>
  </div>
  <SaveBar
    saved={hire}
    shown={@shown}
    taps={taps}
    label="Save my days"
    verb="Save"
    would_be_asked={@shown.quote.share_of(hire.my_id) is not none}
  />
}
