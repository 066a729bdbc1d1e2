// Where an invitation link leads.
import router
import ../../src/crew
import ./layout { Field, Shell }
import ./parts { RateList }

view JoinScreen(code: Text) at "/join/{code}" in Shell {
  live invitation = await Server.crew.invitation(code)

  <title>"Join a hire"</title>
  <main class="flow narrow">
    <hgroup>
      <p>"{@invitation.organiser} has invited you to share"</p>
      <h1>{@invitation.machine}</h1>
    </hgroup>
    <div class="card stack">
      <p>"Days to choose from: {@invitation.period.text()}"</p>
      <RateList rates={@invitation.rates}/>
      if @invitation.joined_id is some(id) {
        <p>"You're already in this hire."</p>
        <a class="button primary" href="/hires/{id}">"Open it"</a>
      } else {
        <p class="muted">
          "Joining costs nothing. You pick your days and see your share before you agree to it, and it's never more than hiring alone."
        </p>
        <form
          on.submit={
            id = await Server.crew.join(code, form)
            router.replace("/hires/{id}")
          }
        >
          <Field
            label="Your site (optional)"
            hint="Where the machine should go on your days, such as Lot 12, Wattle Rise."
            name="site"
          />
          <button class="primary">"Join this hire"</button>
        </form>
      }
    </div>
  </main>
}
