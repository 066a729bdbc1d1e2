// The hires that someone is in.
import icons { Icon }
import ../../src/hires { ListedHire }
import ./layout { Shell }

view HomeScreen() at "/" in Shell {
  live hires = await Server.hires.mine()

  <title>"Your hires"</title>
  <main class="flow">
    <header>
      <h1>"Your hires"</h1>
      <a class="button primary" href="/new"><Icon name={icons.plus}/>"Start a hire"</a>
    </header>
    if @hires.is_empty() {
      <div class="empty">
        <h2>"No hires yet"</h2>
        <p>"Start one with the supplier's rates, or open the link that a neighbour sent you."</p>
      </div>
    }
    <div class="hire-cards">
      for hire in @hires { <HireCard hire={hire}/> }
    </div>
  </main>
}

view HireCard(hire: ListedHire) {
  <a class="card hire-card" href="/hires/{hire.id}">
    <h2>{hire.details.machine}</h2>
    <p class="muted">"Organised by {hire.organiser}"</p>
  </a>
}
