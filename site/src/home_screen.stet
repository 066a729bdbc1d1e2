// The hires that someone is in.
import icons { Icon }
import ../../share/wording { money }
import ../../src/home { ListedHire, Standing }
import ./layout { Shell }
import ./welcome { HowItWorks }

view HomeScreen() at "/" in Shell {
  live hires = await Server.home.list()

  <title>"Your hires"</title>
  <main class="flow">
    <header>
      <h1>"Your hires"</h1>
      <a class="button primary" href="/new"><Icon name={icons.plus}/>"Start a hire"</a>
    </header>
    if @hires.is_empty() {
      <div class="empty">
        <h2>"No hires yet"</h2>
        <p>"Start one with the supplier's rates, or open the link that a neighbour sent you."</p>
      </div>
      <HowItWorks/>
    }
    <div class="hire-cards">
      for hire in @hires { <HireCard hire={hire}/> }
    </div>
  </main>
}

table label(standing: Standing) -> (Str, Literal) {
  :no_days              => ("Pick your days", "plain")
  :must_agree           => ("Needs your agreement", "warning")
  :waiting              => ("Waiting on others", "plain")
  :ready_to_book        => ("Ready to book", "primary")
  :booked               => ("Booked", "success")
  :must_agree_to_change => ("A change needs your agreement", "warning")
  :ready_to_confirm     => ("A change is ready to confirm", "primary")
  :finished             => ("Finished", "plain")
}

view HireCard(hire: ListedHire) {
  (status, tone) = label(hire.standing)

  <a class="card hire-card" href="/hires/{hire.id}">
    <div class="row">
      <h2>{hire.machine}</h2>
      <span class="end badge {tone}">{status}</span>
    </div>
    <p class="muted">
      {hire.period.text()}
      <br/>
      "Organised by {hire.organiser} · {hire.builder_count.with_noun("builder", "builders")}"
    </p>
    <dl>
      <div><dt>"Your days"</dt><dd>{hire.day_count}</dd></div>
      <div><dt>"Your share"</dt><dd>{money(hire.share)}</dd></div>
      <div><dt>"You save"</dt><dd class.success={hire.saving > 0}>{money(hire.saving)}</dd></div>
    </dl>
  </a>
}
