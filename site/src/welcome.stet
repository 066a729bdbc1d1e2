// What a visitor sees beside the sign-in form.
import icons { Icon }
import router
import ./sign_in { SignInForm }

pub view Welcome() {
  <main class="welcome">
    <div class="stack">
      <p class="wordmark"><Icon name={icons.shovel}/>"One Digger"</p>
      <h1>"One digger, several builders, one smaller bill."</h1>
      <p class="muted">"Share a hire with the neighbours, and split what the weekly rate saves."</p>
      <Example/>
    </div>
    <div class="stack">
      if router.segments().first() == "join" {
        <p class="alert primary">
          "You've been invited to a hire. Sign in or create an account to see it."
        </p>
      }
      <SignInForm/>
    </div>
    <HowItWorks/>
  </main>
}

// A test checks these figures against the real prices.
view Example() {
  <figure class="card stack example">
    <div class="example-week" aria-hidden="true">
      <span class="colour-0" style.grid-column="span 3">"Ann · 3 days"</span>
      <span class="idle">"Idle"</span>
      <span class="colour-1" style.grid-column="span 3">"Bo · 3 days"</span>
    </div>
    <figcaption>
      "At $300 a day and $150 for delivery, Ann and Bo would pay $1,050 each. Sharing one $1,000 week, they pay "
      <b>"$575 each."</b>
    </figcaption>
  </figure>
}

pub view HowItWorks() {
  <ol class="steps">
    <li><b>"Enter the rates"</b>"One of you adds the supplier's quote, and sends round a link."</li>
    <li>
      <b>"Claim your days"</b>
      "We find the cheapest plan, keeping the machine over a gap or sending it back."
    </li>
    <li>
      <b>"Agree and book"</b>"Each share is in proportion to hiring alone, and is never more."
    </li>
  </ol>
}
