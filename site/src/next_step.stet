// The banner that says where a hire stands, and what this builder has to do next.
import calls
import ../../share/overview { Overview }
import ../../share/wording { money }
import ../../src/agreement

// While days are unsaved the page shows two prices, so nothing can be decided.
pub view NextStep(hire: Overview, has_unsaved_days: Bool) {
  live decision = calls.deciding_on(hire.terms())
  live share = money(hire.quote.due_from(hire.my_id))
  live must_agree = hire.yet_to_agree().any(builder => builder.id == hire.my_id)

  <section class="card next-step" class.urgent={@must_agree} aria-label="Next step">
    <div>
      if @must_agree {
        <h2>"Do you agree to pay {@share}?"</h2>
      } else if hire.agreed.has(hire.my_id) {
        <h2>"You've agreed to pay {@share}"</h2>
      } else {
        <h2>"Pick the days that you need"</h2>
      }
      <p class="muted">{progress(hire)}</p>
    </div>
    <div class="row">
      if hire.agreed.has(hire.my_id) {
        <button on.click={await Server.agreement.take_back(hire.id)}>"Take that back"</button>
      }
      if @must_agree {
        <button
          class="primary"
          disabled={has_unsaved_days}
          on.click={await Server.agreement.agree(@decision.seen)}
        >
          "Agree to {@share}"
        </button>
      }
    </div>
  </section>
}

fn progress(hire: Overview) -> Text {
  if hire.holders.is_empty() {
    return "Nobody has claimed a day yet, so you have first choice."
  }

  waiting: List<Text> =
    hire.yet_to_agree().map(it => if it.id == hire.my_id { "you" } else { it.name })
  if waiting.is_empty() { return "Everyone has agreed." }
  "{hire.agreed.size} of {hire.quote.shares.size} agreed. Waiting on {wording.list(waiting)}."
}
