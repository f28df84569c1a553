// Where a pane stands and how it got there. Its customer can read all of this, so it never has a
// cutting size, a clearance or a note of the glazier's.
import ./details { Message }
import ./readings { Length, Line }
import ./stock { Stock }

pub type Status = checking | remeasuring | approved | cut | cancelled | turned_away

pub fn Status.is_finished(self) -> Bool { self is :cut | :cancelled | :turned_away }

// Whether it has a size and a glass that the glazier has approved.
pub fn Status.is_settled(self) -> Bool { self is :approved | :cut }

// The status that names its tray on the bench. Panes that were turned away have none of their own.
pub fn Status.tray(self) -> Status {
  if self is :turned_away { :cancelled } else { self }
}

pub const trays: List<Status> = Status.all.filter(status => status.tray() == status)

// A reading that the glazier has circled and sent back.
pub data Remeasure { line: Line, message: Message, asked: Moment }

pub type Event =
  | sent
  | measured(line: Line, before: Length, after: Length)
  | details_changed
  | sent_back(line: Line, message: Message)
  | uncircled(line: Line)
  | approved
  | approval_withdrawn
  | cut
  | cancelled
  | turned_away(message: Message)
  | glass_changed(glass: Stock)

pub data Entry { at: Moment, event: Event }

// Whether this entry only says that the step before it cost the pane its approval. That can be told
// because src/pane.stet writes a step's own entry first.
pub fn is_side_effect(history: [Entry], number: Int) -> Bool {
  history[number].event is :approval_withdrawn
    and history[number - 1].event is :measured(..) | :details_changed | :sent_back(..)
}
