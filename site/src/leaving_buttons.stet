// The buttons that take someone out of a hire, or end it. Each asks first.
import calls
import router
import widgets/dialog
import ../../share/overview { Neighbour, Overview }
import ../../src/leaving

pub view RemoveButton(hire: Overview, builder: Neighbour) {
  live decision = calls.deciding_on(hire.terms())
  live detail =
    "{freed_days(hire, builder.id)}The invitation link will be replaced, so that they can't rejoin."

  <button
    class="ghost"
    aria-label="Remove {builder.name}"
    on.click={
      if await dialog.confirm(
        "Remove {builder.name}?",
        detail: @detail,
        accept: "Remove",
        is_destructive: true,
      ) {
        await Server.leaving.remove(@decision.seen, builder.id)
      }
    }
  >
    "Remove"
  </button>
}

pub view LeaveButton(hire: Overview) {
  live detail = "{freed_days(hire, hire.my_id)}You'll need the invitation link to come back."

  <button
    class="ghost"
    on.click={
      if await dialog.confirm(
        "Leave this hire?",
        detail: @detail,
        accept: "Leave it",
        is_destructive: true,
      ) {
        await Server.leaving.leave(hire.id)
        router.replace("/")
      }
    }
  >
    "Leave"
  </button>
}

pub view DeleteButton(hire: Overview) {
  live decision = calls.deciding_on(hire.terms())

  <button
    class="ghost danger"
    on.click={
      detail = "Its days and messages will be gone for everyone. This can't be undone."
      if await dialog.confirm(
        "Delete this hire?",
        detail: detail,
        accept: "Delete",
        is_destructive: true,
      ) {
        await Server.leaving.delete(@decision.seen)
        router.replace("/")
      }
    }
  >
    "Delete this hire"
  </button>
}

fn freed_days(hire: Overview, builder_id: Str) -> Text {
  count = hire.days_of(builder_id).size
  proposed_count = hire.as_proposed()?.days_of(builder_id).size else 0
  if count > 0 {
    "This frees {count.with_noun("day", "days")}, and everyone will have to agree again. "
  } else if proposed_count > 0 {
    "This takes {proposed_count.with_noun("day", "days")} out of the proposal. "
  } else {
    ""
  }
}
