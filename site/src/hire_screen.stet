// One hire.
import ../../share/overview { Overview }
import ../../share/wording
import ../../src/hires
import ./builders_tab { BuildersTab }
import ./layout { Shell }
import ./parts { RateList }

view HireScreen(id: Text) at "/hires/{id}" in Shell {
  live hire = await Server.hires.one(id)

  <title>{@hire.details.machine}</title>
  <main class="flow hire">
    <Heading hire={@hire}/>
    <BuildersTab hire={@hire}/>
  </main>
}

view Heading(hire: Overview) {
  live details = hire.details

  <header>
    <hgroup>
      <h1>{@details.machine}</h1>
      <p>
        "Organised by {hire.name_of(hire.organiser_id)}"
        if not @details.supplier.is_blank() { " · From {@details.supplier}" }
        " · {wording.dates(@details.period.first, @details.period.last)}"
      </p>
    </hgroup>
    <RateList rates={@details.rates}/>
  </header>
}
