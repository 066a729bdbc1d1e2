// Where builders propose a change to a booked hire, and see what it would do.
import ../../share/overview { Overview }
import ./calendar { Calendar }
import ./day_editor { day_editor }
import ./proposal_cards {
  ChangedDaysCard, ComparedSharesCard, ProposedOrderCard, WorseOff, changed_days,
}
import ./save_bar { SaveBar }

pub view ProposalTab(hire: Overview, editor: day_editor) {
  live changed = changed_days(hire, editor.shown)
  live would_be_asked = not @changed.is_empty()
    and editor.shown.quote.worse_off().is_empty()
    and hire.holders_in_either(editor.shown).any(builder => builder.id == hire.my_id)

  <div class="with-aside proposal">
    <div class="stack">
      <section class="card stack" aria-label="Proposed calendar">
        <h2>
          if hire.proposal is none {
            "Propose a change"
          } else {
            "The proposal, which isn't booked yet"
          }
        </h2>
        <p class="muted">
          if hire.is_booked {
            "Tap a day from today on to claim it, or one of yours to give it up. Once the machine has gone back it needs a new delivery, even on a spare day."
          } else {
            "This hire isn't booked, so you can change your days under Days."
          }
        </p>
        <Calendar editor={editor} changed={@changed}/>
      </section>
      if not @changed.is_empty() {
        <ComparedSharesCard booked={hire} proposed={editor.shown}/>
      }
    </div>
    <aside class="stack">
      if @changed.is_empty() {
        <p class="card muted">
          "A booking only changes once everyone who has a day has agreed to their new share, and the organiser has confirmed it with the supplier."
        </p>
      } else {
        <ChangedDaysCard booked={hire} proposed={editor.shown}/>
        <ProposedOrderCard proposed={editor.shown}/>
      }
    </aside>
  </div>
  <SaveBar editor={editor} would_be_asked={@would_be_asked}>
    if @changed.is_empty() {
      <p>"That leaves the days as they're booked, so it ends the proposal."</p>
    }
    <WorseOff proposed={editor.shown}/>
  </SaveBar>
}
