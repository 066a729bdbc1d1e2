// Where the organiser changes a hire's details.
import editing { Draft }
import router
import ../../src/hires
import ./details_fields { DetailsFields }
import ./layout { Shell }

view EditHireScreen(id: Text) at "/hires/{id}/edit" in Shell {
  live details = await Server.hires.details_to_edit(id)
  var draft = Draft.of(@details)

  <title>"Edit the hire"</title>
  <main class="flow narrow">
    <hgroup>
      <h1>"Edit the hire"</h1>
      <p>"If you change a rate or the fee, everyone will have to agree again."</p>
    </hgroup>
    <form
      class="card details-form"
      edits={edit @draft}
      key={id}
      on.submit={
        await Server.hires.update(id, form)
        router.return_to("/hires/{id}")
      }
    >
      <DetailsFields details={edit @draft}/>
      <footer>
        <button class="primary">"Save"</button>
        <button type="button" on.click={router.return_to("/hires/{id}")}>"Cancel"</button>
      </footer>
    </form>
  </main>
}
