// What the server saves, and the rules that it follows. Rows are held in memory, and each change is
// synced to a log on disk before the reply is sent.
import server/members
import server/private_rows { Private }
import server/saved_state
import server/store
import ./hire { Hire }
import ./roles { Role }

// A form shows the message that follows each `where`.
pub type UserName = Text
  where not it.is_blank() and it.char_count() <= 100, "Enter a name of up to 100 characters."

pub data HireIndexes { builder: store.Index<Text> }

pub HireIndexes is store.Indexes<Text, Private<Hire>> {
  fn add_keys(edit self, _id: Text, stored: Private<Hire>) {
    ids = stored.read_for_index(@builder).builders.map(builder => builder.id)
    for id in ids { @builder.add(id) }
  }
}

pub type State {
  // By user id. Show these to others, and not email addresses.
  pub names: store.Table<Text, UserName> = store.Table(),

  // By id, which is also the row's owner. Only access.stet and the rules can look inside one.
  pub hires: store.Table<Text, Private<Hire>, store.InMemory, HireIndexes> = store.Table(),
}

pub State is store.Tables

pub const database = saved_state.Database<State>.new()

// Users sign in with an email address that they've shown is theirs. Their session is in a cookie.
pub const store_options: saved_state.Options = saved_state.Options {
  members: members.Options {
    token_transport: :cookie,
    names: :confirmed_emails,
    // So that an admin who leaves can be removed by another. Any admin can then demote or disable
    // the rest, so say that in your README.
    top_role: Role.admin.rank(),
  },
}

pub State is saved_state.Stored {
  keeps_members = true
  keeps_jobs = true
  staff_role = Role.staff.rank()  // The lowest rank for an export that takes `Staff`.

  // This runs after every change, whichever mutation, job or sign-up made it. If a rule is broken,
  // nothing is saved.
  fn rules(before: State, after: State, edit tx: saved_state.Tx) {
    // A new table won't compile until it's listed here. Give it a rule, or write `name: _`.
    State { names, hires } = after

    only_own_name = names.all_changes(before.names, (member_id, _, _) => member_id == tx.user_id)
    tx.guard_rule(
      "only staff can set someone else's name",
      only_own_name or tx.role >= Role.staff.rank(),
    )

    starts_as_own = hires.all_changes(before.hires, (_, was, now) => {
      was is not none or open(now)?.organiser_id == tx.user_id
    })

    tx.guard_rule("nobody starts a hire in someone else's name", starts_as_own)
  }
}

// The rules have to look inside every hire.
fn open(row: Private<Hire>?) -> Hire? {
  stored = try row
  stored.read(private_rows.read_as(stored.owner))
}
