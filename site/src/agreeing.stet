// What the banners for a hire's price and for its proposal have in common.
import ../../share/overview { Neighbour, Overview }
import ../../share/wording
import ./stray_taps

// While days are pending the page shows two prices, so neither can be agreed to.
pub view AgreeButton(share: Str, has_pending_days: Bool, ...button) {
  <button class="primary" disabled={has_pending_days or stray_taps.is_too_soon} ...>
    "Agree to {share}"
  </button>
}

// Says who has yet to agree, or else that the organiser can `go_ahead`, as in "book it".
pub fn progress(hire: Overview, waiting: [Neighbour], go_ahead: Str) -> Text {
  if waiting.is_empty() {
    if hire.may_organise { return "Everyone has agreed." }
    return "Everyone has agreed. {hire.name_of(hire.organiser_id)} can now {go_ahead}."
  }

  names: List<Text> = waiting.map(it => if it.id == hire.my_id { "you" } else { it.name })
  "Waiting on {wording.list(names)}."
}
