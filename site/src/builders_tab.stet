// Who is in a hire, and how to bring in more.
import browser
import editing { Draft }
import widgets/dialog
import widgets/toasts
import ../../share/details { ShortText }
import ../../share/overview { Neighbour, Overview }
import ../../src/crew
import ./layout { Field }
import ./leaving_buttons { DeleteButton, LeaveButton, RemoveButton }
import ./parts { BuilderName, CopyButton }

pub view BuildersTab(hire: Overview) {
  <div class="with-aside">
    <section class="card stack">
      <h2>{hire.builders.size.with_noun("builder", "builders")}</h2>
      <ul class="list people builders">
        for builder in hire.builders { <BuilderRow hire={hire} builder={builder}/> }
      </ul>
    </section>
    <aside class="stack">
      if hire.invite_code is some(code) { <InviteCard id={hire.id} code={code}/> }
      if hire.builder(hire.my_id) is some(me) { <SiteForm id={hire.id} site={me.site}/> }
      if hire.may_organise and not hire.is_booked { <div><DeleteButton hire={hire}/></div> }
    </aside>
  </div>
}

view BuilderRow(hire: Overview, builder: Neighbour) {
  live day_count = hire.days_of(builder.id).size
  live can_go = builder.id != hire.organiser_id and not (hire.is_booked and @day_count > 0)

  <li>
    <div>
      <BuilderName builder={builder} is_me={builder.id == hire.my_id}/>
      <small>
        if builder.site.is_blank() { "No site given" } else { {builder.site} }
      </small>
    </div>
    if builder.id == hire.organiser_id { <span class="badge">"Organiser"</span> }
    if @day_count == 0 {
      <span class="status">"No days"</span>
    } else if hire.agreed.has(builder.id) {
      <span class="status success">"{@day_count.with_noun("day", "days")}, agreed"</span>
    } else {
      <span class="status warning">"{@day_count.with_noun("day", "days")}, yet to agree"</span>
    }
    if @can_go and builder.id == hire.my_id {
      <LeaveButton hire={hire}/>
    } else if @can_go and hire.may_organise {
      <RemoveButton hire={hire} builder={builder}/>
    }
  </li>
}

pub view InviteCard(id: Text, code: Text) {
  var origin = window.location.origin
  live link = "{@origin}/join/{code}"

  action replace_link() {
    skip if running

    detail = "The old link will stop working. Those who have joined will stay in."
    if await dialog.confirm("Replace the link?", detail: detail, accept: "Replace") {
      await Server.crew.replace_link(id)
    }
  }

  <section class="card stack">
    <h2>"Invite your neighbours"</h2>
    <p class="muted">"Anyone with this link can join, and will see the days, sites and prices."</p>
    <input aria-label="Invitation link" readonly value={@link}/>
    <div class="row">
      <CopyButton what="link" text={@link}/>
      <button class="ghost" on.click={replace_link()}>"Replace link"</button>
    </div>
  </section>
}

view SiteForm(id: Text, site: ShortText) {
  var draft = Draft.of(site)

  <form
    class="card"
    edits={edit @draft}
    key={id}
    on.submit={
      await Server.crew.set_site(id, form)
      toasts.show("Your site is saved", kind: :success)
    }
  >
    <Field label="Your site" hint="Where the machine should go on your days." value={edit @draft}/>
    <footer><button>"Save site"</button></footer>
  </form>
}
