// Where builders propose a change to a booked hire, and see what it would do.
import calls { Seen }
import widgets/toasts
import ../../share/overview { Overview, Terms }
import ../../share/past { Past }
import ../../src/proposals
import ./calendar { Calendar }
import ./picks { Change, Picks, preview, toggle }
import ./proposal_cards {
  ChangedDaysCard, ComparedSharesCard, ProposedOrderCard, WorseOff, changed_days,
}
import ./save_bar { SaveBar }

// What taps on the proposal's calendar start from.
pub fn starting_point(hire: Overview) -> Overview {
  hire.as_proposed() else Overview { ..hire, agreed: [] }
}

pub view ProposalTab(hire: Overview, edit picks: Picks) {
  live start = starting_point(hire)
  live change = Change(@start, @picks, :proposal)
  live shown = preview(@start, @change, Past.of(hire.quote.plan, hire.today))
  live changed = changed_days(hire, @shown)
  live would_be_asked = not @changed.is_empty()
    and @shown.quote.worse_off().is_empty()
    and hire.holders_in_either(@shown).any(builder => builder.id == hire.my_id)

  // With the terms that were `seen`, this agrees to them too.
  fn save(seen: Seen<Terms>?) {
    sent = copy @picks
    if seen is some(terms) {
      await Server.proposals.change_and_agree(terms, @change.claiming, @change.giving_up)
    } else {
      await Server.proposals.change(hire.id, @change.claiming, @change.giving_up)
    }

    @picks.retain((day, is_wanted) => sent.get(day) != is_wanted)
    toasts.show("Your proposed days are saved", kind: :success)
  }

  <div class="with-aside proposal">
    <div class="stack">
      <section class="card stack" aria-label="Proposed calendar">
        <h2>
          if hire.proposal is none {
            "Propose a change"
          } else {
            "The proposal, which isn't booked yet"
          }
        </h2>
        <p class="muted">
          if hire.is_booked {
            "Tap a day from today on to claim it, or one of yours to give it up. Once the machine has gone back it needs a new delivery, even on a spare day."
          } else {
            "This hire isn't booked, so you can change your days under Days."
          }
        </p>
        <Calendar
          saved={@start}
          shown={@shown}
          change={@change}
          aim={:proposal}
          changed={@changed}
          on.pick={toggle(edit @picks, @start, value)}
        />
      </section>
      if not @changed.is_empty() { <ComparedSharesCard booked={hire} proposed={@shown}/> }
    </div>
    <aside class="stack">
      if @changed.is_empty() {
        <p class="card muted">
          "A booking only changes once everyone who has a day has agreed to their new share, and the organiser has confirmed it with the supplier."
        </p>
      } else {
        <ChangedDaysCard booked={hire} proposed={@shown}/>
        <ProposedOrderCard proposed={@shown}/>
      }
    </aside>
  </div>
  <SaveBar
    saved={@start}
    shown={@shown}
    change={@change}
    label="Propose this"
    verb="Propose"
    would_be_asked={@would_be_asked}
    on.drop_day={@picks.swap_remove(value)}
    on.discard={@picks.clear()}
    on.save={await save(none)}
    on.save_and_agree={await save(value)}
  >
    if @changed.is_empty() {
      <p>"That leaves the days as they're booked, so it ends the proposal."</p>
    }
    <WorseOff proposed={@shown}/>
  </SaveBar>
}
