// Where a builder taps their days, and sees what that does to the price.
import ../../share/overview { Overview }
import ./builders_tab { InviteCard }
import ./calendar { Calendar }
import ./day_editor { day_editor }
import ./price_cards { PlanCard, SharesCard, YourShare }
import ./save_bar { SaveBar }

pub view DaysTab(hire: Overview, editor: day_editor, on.propose) {
  <div class="with-aside">
    <div class="stack">
      <section class="card stack" aria-label="Calendar">
        <p class="muted">
          if hire.is_booked {
            "These are the booked days. "
            <button class="link" on.click={on.propose()}>"Propose a change"</button>
          } else {
            "Tap the days that you need, or tap one of yours to give it up."
          }
        </p>
        <Calendar editor={editor}/>
      </section>
      <SharesCard hire={editor.shown}/>
    </div>
    <aside class="stack">
      if hire.builders.size == 1 and hire.invite_code is some(code) {
        <InviteCard id={hire.id} code={code}/>
      }
      <YourShare hire={editor.shown} is_preview={editor.taps.any_in_time()}/>
      <PlanCard hire={editor.shown}/>
      if not hire.details.notes.is_blank() {
        <section class="card stack">
          <h2>"Notes from {hire.name_of(hire.organiser_id)}"</h2>
          <p class="typed">{hire.details.notes}</p>
        </section>
      }
    </aside>
  </div>
  <SaveBar editor={editor} would_be_asked={editor.shown.quote.share_of(hire.my_id) is not none}/>
}
