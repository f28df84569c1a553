// One pane, as it's saved.
import ../share/details { Details }
import ../share/readings { Readings }

// Who to ask for, and where to write. The account that owns a pane is on its row.
pub data Contact { name: Text, email: Text }

pub data Pane { contact: Contact, details: Details, readings: Readings, sent: Moment }
