// What a customer sees and does.
import uuid
import server/backend { After, Tx, User }
import server/private_rows { Private }
import ../share/details { Details }
import ../share/readings { Readings }
import ./access
import ./account
import ./pane { Contact, Pane }
import ./state { State }

// All that a customer is told of a pane.
pub data OwnPane { key id: Text, details: Details, readings: Readings, sent: Moment }

fn OwnPane.new(id: Str, pane: Pane) -> OwnPane {
  OwnPane { id, details: pane.details, readings: pane.readings, sent: pane.sent }
}

// The newest comes first.
export query mine(user: User, db: State) -> List<OwnPane> {
  panes = access.own_panes(db, user).map(((id, pane)) => OwnPane(id, pane))
  panes.sorted_by(pane => pane.sent).reversed()
}

// Returns the new pane's id. That's random, since the store's own ids would let a customer count
// other people's panes.
export mutation send(_user: User, details: Details, readings: Readings) -> After<NewPane, Text> {
  After(NewPane { id: "{uuid.v4(Random.bytes(16))}", details, readings })
}

data NewPane { id: Text, details: Details, readings: Readings }

NewPane is backend.Change {
  fn save(self, user: User, edit db: State, edit tx: Tx) -> Text {
    email = tx.members.get(user.id)?.name else panic("a user has an account")
    contact = Contact { name: account.name_of(db, user.id), email }
    db.panes.insert(@id, Private(user.id, Pane(contact, @details, @readings, tx.now)))
    @id
  }
}
