// Where an organiser starts a hire.
import editing { Draft }
import router
import ../../share/details { Details }
import ../../src/hires
import ./details_fields { DetailsFields }
import ./layout { Shell }

view NewHireScreen() at "/new" in Shell {
  var draft = Draft<Details>.blank()

  <title>"Start a hire"</title>
  <main class="flow narrow">
    <hgroup>
      <h1>"Start a hire"</h1>
      <p>"Enter the supplier's quote. You'll then get a link to send to your neighbours."</p>
    </hgroup>
    <form
      class="card details-form"
      edits={edit @draft}
      key={1}
      on.submit={
        id = await Server.hires.start(form)
        router.replace("/hires/{id}")
      }
    >
      <DetailsFields details={edit @draft}/>
      <footer>
        <button class="primary">"Start the hire"</button>
        <button type="button" on.click={router.push("/")}>"Cancel"</button>
      </footer>
    </form>
  </main>
}
