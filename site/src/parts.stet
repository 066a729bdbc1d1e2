// Small pieces that several screens draw.
import icons { Icon }
import widgets/toasts
import ../../share/overview { Neighbour }
import ../../share/rates { Rates }
import ../../share/wording { money }

// There are eight colours in style.css. A name is always shown too, so they may repeat.
pub fn colour_of(builder: Neighbour) -> Int { builder.colour % 8 }

pub view BuilderName(builder: Neighbour, is_me: Bool = false) {
  <span class="builder-name colour-{colour_of(builder)}">
    {builder.name}
    if is_me { <span class="muted">" (you)"</span> }
  </span>
}

pub view RateList(rates: Rates) {
  <ul class="rates" aria-label="Rates">
    <li><b>{money(rates.daily.units)}</b> " a day"</li>
    <li><b>{money(rates.weekly.units)}</b> " a week"</li>
    <li><b>{money(rates.delivery.units)}</b> " a delivery"</li>
  </ul>
}

pub view CopyButton(what: Str, text: Str) {
  action copy_text() {
    skip if running

    if await Clipboard.write(text) {
      toasts.show("The {what} is copied", kind: :success)
    } else {
      toasts.show("This browser wouldn't copy it. Select the {what} and copy it yourself.")
    }
  }

  <button on.click={copy_text()}><Icon name={icons.clipboard}/>"Copy {what}"</button>
}
