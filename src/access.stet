// Who may see and do what. Saved panes are private, so queries and mutations have to get them from
// these functions, and don't test the user themselves.
import calls
import server/backend { User }
import server/private_rows { Private }
import ./pane { Pane }
import ./state { State }

// Returns none if the pane is someone else's.
pub fn own(user: User, row: Private<Pane>) -> Pane? {
  claim (result is not none) == (row.owner == user.id)

  row.read(private_rows.read_as(user.id))
}

// The user's own panes, each with its id.
pub fn own_panes(db: State, user: User) -> List<(Text, Pane)> {
  db.panes.all_with_key(it => it.customer, user.id).map(row => {
    (row.key(), own(user, row.value()) else panic("the index has only this user's panes"))
  })
}
