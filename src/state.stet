// What the server saves, and the rules that it follows. Rows are held in memory, and each change is
// synced to a log on disk before the reply is sent.
import server/members
import server/private_rows { Private }
import server/saved_state
import server/store
import ./pane { Pane }
import ./roles { Role }

// A form shows the message that follows each `where`.
pub type UserName = Text
  where not it.is_blank() and it.char_count() <= 100, "Enter a name of up to 100 characters."

pub data PaneIndexes { customer: store.Index<Text> }

pub PaneIndexes is store.Indexes<Text, Private<Pane>> {
  fn add_keys(edit self, _id: Text, row: Private<Pane>) { @customer.add(row.owner) }
}

pub type State {
  pub names: store.Table<Text, UserName> = store.Table(),  // by user id

  // By id. Each is owned by the customer who sent it.
  pub panes: store.Table<Text, Private<Pane>, store.InMemory, PaneIndexes> = store.Table(),
}

pub State is store.Tables

pub const database = saved_state.Database<State>.new()

// Users sign in with an email address that they've shown is theirs. Their session is in a cookie.
pub const store_options: saved_state.Options = saved_state.Options {
  members: members.Options {
    token_transport: :cookie,
    names: :confirmed_emails,
    // So that an admin who leaves can be removed by another. Any admin can then demote or disable
    // the rest, so say that in your README.
    top_role: Role.admin.rank(),
  },
}

pub State is saved_state.Stored {
  keeps_members = true
  keeps_jobs = true
  staff_role = Role.glazier.rank()  // The lowest rank for an export that takes `Staff`.

  // This runs after every change, whichever mutation, job or sign-up made it. If a rule is broken,
  // nothing is saved.
  fn rules(before: State, after: State, edit tx: saved_state.Tx) {
    // A new table won't compile until it's listed here. Give it a rule, or write `name: _`.
    State { names, panes } = after

    only_own_name = names.all_changes(before.names, (member_id, _, _) => member_id == tx.user_id)
    tx.guard_rule(
      "only a glazier can set someone else's name",
      only_own_name or tx.role >= Role.glazier.rank(),
    )

    in_own_name = panes.all_changes(before.panes, (_, old_row, new_row) => {
      new_row is none or new_row?.owner == (old_row?.owner else tx.user_id)
    })

    kept_in_own_name =
      tx.keeps_rule("a pane is sent in its sender's name, and never changes hands", in_own_name)
    proved require kept_in_own_name
  }
}
