// One hire.
import router
import widgets/tabs
import ../../share/overview { Overview }
import ../../src/hires
import ./builders_tab { BuildersTab }
import ./day_editor { day_editor }
import ./days_tab { DaysTab }
import ./layout { Shell }
import ./messages_tab { MessagesTab }
import ./next_step { NextStep }
import ./parts { RateList }
import ./payments_tab { PaymentsTab }
import ./proposal_step { ProposalStep }
import ./proposal_tab { ProposalTab }
import ./run_sheet_tab { RunSheetTab }

table Tab   | label: Str {
  days      | "Days"
  proposal  | "Proposal"
  run_sheet | "Run sheet"
  payments  | "Payments"
  builders  | "Builders"
  messages  | "Messages"
}

view HireScreen(id: Text, edit tab: Tab = :days) at "/hires/{id}" in Shell {
  live hire = await Server.hires.one(id)
  live days_editor = day_editor(@hire, :days)
  live proposal_editor = day_editor(@hire, :proposal)
  live pending_tab: Tab? = if @proposal_editor.has_pending_days {
    Tab.proposal
  } else if @days_editor.has_pending_days {
    Tab.days
  } else {
    none
  }

  // If it's reopened, this stays for as long as it has to say that taps came too late.
  live offers_proposal = @hire.is_booked or @tab is :proposal or @proposal_editor.has_taps

  <title>{@hire.details.machine}</title>
  <main class="flow hire">
    <Heading hire={@hire}/>
    <NextStep hire={@hire} has_pending_days={@pending_tab is not none}/>
    if @hire.proposal is some(proposal) and @hire.as_proposed() is some(proposed) {
      <ProposalStep
        booked={@hire}
        proposal={proposal}
        proposed={proposed}
        has_pending_days={@pending_tab is not none}
      >
        if @tab is not :proposal {
          <button on.click={@tab = :proposal}>"See the change"</button>
        }
      </ProposalStep>
    }
    if @pending_tab is some(calendar_tab) {
      <PendingDays
        calendar_tab={calendar_tab}
        open_tab={@tab}
        is_saving={@days_editor.is_saving or @proposal_editor.is_saving}
      />
    }
    <tabs.Tabs
      id="hire"
      aria-label="This hire"
      items={Tab.all.filter(it => it is not :proposal or @offers_proposal)}
      selected={@tab}
      on.select={@tab = value}
    >
      view label(choice) { {choice.label} }
    </tabs.Tabs>
    <tabs.Panel id="hire">
      match @tab {
        :days => <DaysTab hire={@hire} editor={@days_editor} on.propose={@tab = :proposal}/>
        :proposal => <ProposalTab hire={@hire} editor={@proposal_editor}/>
        :run_sheet => <RunSheetTab hire={@hire}/>
        :payments => <PaymentsTab hire={@hire}/>
        :builders => <BuildersTab hire={@hire}/>
        :messages => <MessagesTab id={id}/>
      }
    </tabs.Panel>
  </main>
}

// Reminds the builder of their pending days on every other tab, and asks before the page is left.
view PendingDays(calendar_tab: Tab, open_tab: Tab, is_saving: Bool) {
  task ask_before_leaving {
    restart on is_saving

    await router.ask_before_leaving(
      if is_saving {
        "Your days are still saving, and leaving won't stop that. Leave anyway?"
      } else {
        "The days that you picked aren't saved. Leave without them?"
      }
    )
  }

  if open_tab == calendar_tab { return }

  <p class="alert warning">
    if is_saving {
      "Your days are still saving."
    } else {
      "You've picked days that aren't saved yet. Save or discard them under {calendar_tab.label}."
    }
  </p>
}

view Heading(hire: Overview) {
  live details = hire.details

  <header>
    <hgroup>
      <h1>{@details.machine}</h1>
      <p>
        "Organised by {hire.name_of(hire.organiser_id)}"
        if not @details.supplier.is_blank() { " · From {@details.supplier}" }
        " · {@details.period.text()} "
        if hire.may_organise { <a class="edit" href="/hires/{hire.id}/edit">"Edit"</a> }
      </p>
    </hgroup>
    <RateList rates={@details.rates}/>
  </header>
}
