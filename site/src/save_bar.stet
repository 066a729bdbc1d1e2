// The bar that sums up a builder's unsaved days, and saves them.
import calls { Seen }
import notices { Notices }
import time { Date }
import ../../share/overview { Overview, Terms }
import ../../share/wording { money }
import ./picking { picking }
import ./picks { Change }
import ./stray_taps

// `children` say what else saving would do. If this builder `would_be_asked` to agree after saving,
// a second button does both, and its label starts with `verb`.
pub view SaveBar(
  saved: Overview,
  shown: Overview,
  taps: picking,
  label: Str,
  verb: Str,
  would_be_asked: Bool,
  children: view(),
) {
  live change = taps.change
  live share = money(shown.quote.due_from(saved.my_id))
  live is_held = taps.is_saving or stray_taps.is_too_soon
  live can_save = @change.can_be_saved() and not @is_held
  live can_agree = would_be_asked and not @change.is_empty()
  live others_agreed = saved.agreed.filter(id => id != saved.my_id).map(id => saved.name_of(id))

  if not taps.is_pending and @change.missed.is_empty() { return }

  <section class="card save-bar" aria-label="Unsaved days">
    // At the foot of the window, a refusal would cover the buttons for dealing with it.
    <Notices class="refusals">
      view show(notice) { <p class="alert danger">{notice.text}</p> }
    </Notices>
    <div role="status">
      if taps.is_saving {
        <p class="warning">"Your days are still saving, so they can't be discarded."</p>
      } else if not @change.missed.is_empty() {
        <TooLate saved={saved} change={@change} on.drop_day={taps.drop(value)}/>
      }
      if not @change.is_empty() {
        <p>
          <b>"{summary(@change)} Your share would be {@share}."</b>
        </p>
        if not @others_agreed.is_empty() {
          <p>
            "Saving clears everyone's agreement, so {wording.list(@others_agreed)} will be asked again."
          </p>
        }
        children()
      }
    </div>
    <div class="row">
      <button disabled={@is_held} on.click={taps.discard()}>"Discard"</button>
      <button class.primary={not @can_agree} disabled={not @can_save} on.click={taps.save(none)}>
        {label}
      </button>
      if @can_agree {
        // Dropping a day answers the change that made it too late, so that doesn't stop a press.
        <AgreeButton
          key={@change.missed.is_empty()}
          terms={shown.terms()}
          disabled={not @can_save}
          on.agree={taps.save(value)}
        >
          "{verb} and agree to {@share}"
        </AgreeButton>
      }
    </div>
  </section>
}

view AgreeButton(terms: Terms, children: view(), on.agree: Seen<Terms>, ...button) {
  live decision = calls.deciding_on(terms)

  <button class="primary" on.click={on.agree(@decision.seen)} ...>children()</button>
}

view TooLate(saved: Overview, change: Change, on.drop_day: Date) {
  <NoLonger verb="have" days={change.missed.filter(day => not saved.is_mine(day))}/>
  <NoLonger verb="give up" days={change.missed.filter(day => saved.is_mine(day))}/>

  // If it's too late for all of them, there's nothing to keep.
  if change.is_empty() { return }
  <p>
    "Nothing can be saved until you drop {if change.missed.size == 1 { "it" } else { "them" }}."
  </p>
  <div class="row">
    for day in change.missed key "{day}" {
      <button class="small" disabled={stray_taps.is_too_soon} on.click={on.drop_day(day)}>
        "Drop {wording.date(day)}"
      </button>
    }
  </div>
}

view NoLonger(verb: Str, days: [Date]) {
  if not days.is_empty() {
    <p class="danger">"You can no longer {verb} {wording.list(days.map(wording.date))}."</p>
  }
}

fn summary(change: Change) -> Text {
  more = change.claiming.size.with_noun("day", "days")
  fewer = change.giving_up.size.with_noun("day", "days")
  if change.giving_up.is_empty() { return "Claiming {more}." }
  if change.claiming.is_empty() {
    "Giving up {fewer}."
  } else {
    "Claiming {more} and giving up {fewer}."
  }
}
