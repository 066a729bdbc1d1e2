// The bar that sums up a builder's unsaved days, and saves them.
import calls { Seen }
import time { Date }
import ../../share/overview { Overview, Terms }
import ../../share/wording { money }
import ./picks { Change }
import ./stray_taps

// `children` say what else saving would do. If this builder `would_be_asked` to agree after saving,
// a second button does both, and its label starts with `verb`.
pub view SaveBar(
  saved: Overview,
  shown: Overview,
  change: Change,
  label: Str,
  verb: Str,
  would_be_asked: Bool,
  children: view(),
  on.discard,
  on.save,
  on.save_and_agree: Seen<Terms>,
) {
  live decision = calls.deciding_on(shown.terms())
  live share = money(shown.quote.due_from(saved.my_id))
  live can_save = change.can_be_saved() and not stray_taps.is_too_soon
  live can_agree = would_be_asked and not change.is_empty()
  live others_agreed = saved.agreed.filter(id => id != saved.my_id).map(id => saved.name_of(id))

  if change.is_empty() and change.missed.is_empty() { return }

  <section class="card save-bar" aria-label="Unsaved days">
    <div role="status">
      if not change.is_empty() {
        <p>
          <b>"{summary(change)} Your share would be {@share}."</b>
        </p>
        if not @others_agreed.is_empty() {
          <p>
            "Saving clears everyone's agreement, so {wording.list(@others_agreed)} will be asked again."
          </p>
        }
        children()
      }
      <TooLate verb="have" days={change.missed.filter(day => not saved.is_mine(day))}/>
      <TooLate verb="give up" days={change.missed.filter(day => saved.is_mine(day))}/>
    </div>
    <div class="row">
      <button disabled={stray_taps.is_too_soon} on.click={on.discard()}>"Discard"</button>
      <button class.primary={not @can_agree} disabled={not @can_save} on.click={await on.save()}>
        {label}
      </button>
      if @can_agree {
        <button
          class="primary"
          disabled={not @can_save}
          on.click={await on.save_and_agree(@decision.seen)}
        >
          "{verb} and agree to {@share}"
        </button>
      }
    </div>
  </section>
}

view TooLate(verb: Str, days: [Date]) {
  if not days.is_empty() {
    <p class="danger">"You can no longer {verb} {wording.list(days.map(wording.date))}."</p>
  }
}

fn summary(change: Change) -> Text {
  more = change.claiming.size.with_noun("day", "days")
  fewer = change.giving_up.size.with_noun("day", "days")
  if change.giving_up.is_empty() { return "Claiming {more}." }
  if change.claiming.is_empty() {
    "Giving up {fewer}."
  } else {
    "Claiming {more} and giving up {fewer}."
  }
}
