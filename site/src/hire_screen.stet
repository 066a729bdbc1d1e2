// One hire.
import router
import widgets/tabs
import ../../share/overview { Overview }
import ../../src/hires
import ./builders_tab { BuildersTab }
import ./days_tab { DaysTab }
import ./layout { Shell }
import ./messages_tab { MessagesTab }
import ./next_step { NextStep }
import ./parts { RateList }
import ./payments_tab { PaymentsTab }
import ./picking { picking }
import ./proposal_step { ProposalStep }
import ./proposal_tab { ProposalTab, starting_point }
import ./run_sheet_tab { RunSheetTab }

table Tab   | label: Str {
  days      | "Days"
  proposal  | "Proposal"
  run_sheet | "Run sheet"
  payments  | "Payments"
  builders  | "Builders"
  messages  | "Messages"
}

view HireScreen(id: Text, edit tab: Tab = :days) at "/hires/{id}" in Shell {
  live hire = await Server.hires.one(id)
  live taps = picking(@hire, :days)
  live proposed_taps = picking(starting_point(@hire), :proposal)
  live is_proposing = @proposed_taps.is_pending
  live has_unsaved_days = @is_proposing or @taps.is_pending
  live is_saving = @taps.is_saving or @proposed_taps.is_saving
  live picking_tab = if @is_proposing { Tab.proposal } else { Tab.days }

  // If it's reopened, this stays for as long as it has to say that picks came too late.
  live offers_proposal = @hire.is_booked or @tab is :proposal or @proposed_taps.has_taps

  task keep_picks {
    run while @has_unsaved_days
    restart on @is_saving

    await router.ask_before_leaving(
      if @is_saving {
        "Your days are still saving, and leaving won't stop that. Leave anyway?"
      } else {
        "The days that you picked aren't saved. Leave without them?"
      }
    )
  }

  <title>{@hire.details.machine}</title>
  <main class="flow hire">
    <Heading hire={@hire}/>
    <NextStep hire={@hire} has_unsaved_days={@has_unsaved_days}/>
    if @hire.proposal is some(proposal) and @hire.as_proposed() is some(proposed) {
      <ProposalStep
        booked={@hire}
        proposal={proposal}
        proposed={proposed}
        has_unsaved_days={@has_unsaved_days}
      >
        if @tab is not :proposal {
          <button on.click={@tab = :proposal}>"See the change"</button>
        }
      </ProposalStep>
    }
    if @has_unsaved_days and @tab != @picking_tab {
      <p class="alert warning">
        if @is_saving {
          "Your days are still saving."
        } else {
          "You've picked days that aren't saved yet. Save or discard them under {@picking_tab.label}."
        }
      </p>
    }
    <tabs.Tabs
      id="hire"
      aria-label="This hire"
      items={Tab.all.filter(it => it is not :proposal or @offers_proposal)}
      selected={@tab}
      on.select={@tab = value}
    >
      view label(choice) { {choice.label} }
    </tabs.Tabs>
    <tabs.Panel id="hire">
      match @tab {
        :days => <DaysTab hire={@hire} taps={@taps} on.propose={@tab = :proposal}/>
        :proposal => <ProposalTab hire={@hire} taps={@proposed_taps}/>
        :run_sheet => <RunSheetTab hire={@hire}/>
        :payments => <PaymentsTab hire={@hire}/>
        :builders => <BuildersTab hire={@hire}/>
        :messages => <MessagesTab id={id}/>
      }
    </tabs.Panel>
  </main>
}

view Heading(hire: Overview) {
  live details = hire.details

  <header>
    <hgroup>
      <h1>{@details.machine}</h1>
      <p>
        "Organised by {hire.name_of(hire.organiser_id)}"
        if not @details.supplier.is_blank() { " · From {@details.supplier}" }
        " · {@details.period.text()} "
        if hire.may_organise { <a class="edit" href="/hires/{hire.id}/edit">"Edit"</a> }
      </p>
    </hgroup>
    <RateList rates={@details.rates}/>
  </header>
}
