// Where a pane stands and how it got there. Its customer can read all of this, so it never has a
// cutting size, a clearance or a note of the glazier's.
import ./details { Message }
import ./readings { Length, Line }

pub type Status = checking | remeasuring | approved | cut | cancelled

pub fn Status.is_finished(self) -> Bool { self is :cut | :cancelled }

// A reading that the glazier has circled and sent back.
pub data Remeasure { line: Line, message: Message, asked: Moment }

pub type Event =
  | sent
  | measured(line: Line, before: Length, after: Length)
  | details_changed
  | sent_back(line: Line, message: Message)
  | uncircled(line: Line)
  | approved
  | approval_withdrawn
  | cut
  | cancelled

pub data Entry { at: Moment, event: Event }
