// The bar that sums up a builder's unsaved days, and saves them.
import calls { Seen }
import notices { Notices }
import time { Date }
import ../../share/overview { Overview, Terms }
import ../../share/wording { money }
import ./day_editor { day_editor }
import ./stray_taps
import ./taps { Taps }

// `children` say what else saving would do. If this builder `would_be_asked` to agree after saving,
// a second button does both.
pub view SaveBar(editor: day_editor, would_be_asked: Bool, children: view()) {
  live saved = editor.saved
  live taps = editor.taps
  live share = money(editor.shown.quote.due_from(@saved.my_id))
  live is_held = editor.is_saving or stray_taps.is_too_soon
  live can_save = @taps.can_be_saved() and not @is_held
  live can_agree = would_be_asked and @taps.any_in_time()
  live others_agreed = @saved.agreed.filter(id => id != @saved.my_id).map(id => @saved.name_of(id))

  if not editor.has_pending_days and @taps.late.is_empty() { return }

  <section class="card save-bar" aria-label="Unsaved days">
    // At the foot of the window, a refusal would cover the buttons for dealing with it.
    <Notices class="refusals">
      view show(notice) { <p class="alert danger">{notice.text}</p> }
    </Notices>
    <div role="status">
      if editor.is_saving {
        <p class="warning">"Your days are still saving, so they can't be discarded."</p>
      } else if not @taps.late.is_empty() {
        <LateTaps saved={@saved} taps={@taps} on.drop_day={editor.drop(value)}/>
      }
      if @taps.any_in_time() {
        <p>
          <b>"{summary(@taps)} Your share would be {@share}."</b>
        </p>
        if not @others_agreed.is_empty() {
          <p>
            "Saving clears everyone's agreement, so {wording.list(@others_agreed)} will be asked again."
          </p>
        }
        children()
      }
    </div>
    <div class="row">
      <button disabled={@is_held} on.click={editor.discard()}>"Discard"</button>
      <button class.primary={not @can_agree} disabled={not @can_save} on.click={editor.save(none)}>
        {editor.aim.save_label}
      </button>
      if @can_agree {
        // Dropping a day answers the change that made it too late, so that doesn't stop a press.
        <SaveAndAgreeButton
          key={@taps.late.is_empty()}
          terms={editor.shown.terms()}
          disabled={not @can_save}
          on.agree={editor.save(value)}
        >
          "{editor.aim.verb} and agree to {@share}"
        </SaveAndAgreeButton>
      }
    </div>
  </section>
}

view SaveAndAgreeButton(terms: Terms, children: view(), on.agree: Seen<Terms>, ...button) {
  live decision = calls.deciding_on(terms)

  <button class="primary" on.click={on.agree(@decision.seen)} ...>children()</button>
}

view LateTaps(saved: Overview, taps: Taps, on.drop_day: Date) {
  <NoLonger verb="have" days={taps.late.filter(day => not saved.is_mine(day))}/>
  <NoLonger verb="give up" days={taps.late.filter(day => saved.is_mine(day))}/>

  // If it's too late for all of them, there's nothing to keep.
  if not taps.any_in_time() { return }
  <p>"Nothing can be saved until you drop {if taps.late.size == 1 { "it" } else { "them" }}."</p>
  <div class="row">
    for day in taps.late key "{day}" {
      <button class="small" disabled={stray_taps.is_too_soon} on.click={on.drop_day(day)}>
        "Drop {wording.date(day)}"
      </button>
    }
  </div>
}

view NoLonger(verb: Str, days: [Date]) {
  if not days.is_empty() {
    <p class="danger">"You can no longer {verb} {wording.list(days.map(wording.date))}."</p>
  }
}

fn summary(taps: Taps) -> Text {
  more = taps.claiming.size.with_noun("day", "days")
  fewer = taps.giving_up.size.with_noun("day", "days")
  if taps.giving_up.is_empty() { return "Claiming {more}." }
  if taps.claiming.is_empty() {
    "Giving up {fewer}."
  } else {
    "Claiming {more} and giving up {fewer}."
  }
}
