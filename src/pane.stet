// One pane as it's saved, and each step of its life. access.stet says who may take a step.
import calls
import ../share/cutting { Clearance, Cutting, propose }
import ../share/details { Details, Message, place_wanted }
import ../share/history { Entry, Event, Remeasure, Status }
import ../share/readings { Length, Line, Readings }
import ../share/stock { Stock }

// Who to ask for, and where to write. The account that owns a pane is on its row.
pub data Contact { name: Text, email: Text }

// Only an open pane has remeasures, so an approved one can't have any outstanding. The glass is in
// the Cutting, so it goes with the approval.
pub type Stage = open(List<Remeasure>) | approved(Cutting) | cut(Cutting) | cancelled | turned_away

pub data Pane {
  contact: Contact,
  details: Details,
  readings: Readings,
  sent: Moment,
  stage: Stage = :open([]),
  history: List<Entry>,
}

pub fn Pane.new(contact: Contact, details: Details, readings: Readings, now: Moment) -> Pane {
  Pane { contact, details, readings, sent: now, history: [Entry { at: now, event: :sent }] }
}

pub fn Pane.remeasures(self) -> List<Remeasure> {
  if @stage is :open(remeasures) { remeasures } else { [] }
}

pub fn Pane.status(self) -> Status {
  match @stage {
    :open(remeasures) => if remeasures.is_empty() { :checking } else { :remeasuring }
    :approved(_) => :approved
    :cut(_) => :cut
    :cancelled => :cancelled
    :turned_away => :turned_away
  }
}

pub fn Pane.cutting(self) -> Cutting? {
  if @stage is :approved(cutting) | :cut(cutting) { cutting } else { none }
}

pub fn Pane.is_circled(self, line: Line) -> Bool { @remeasures().any(it => it.line == line) }

pub fn Pane.is_finished(self) -> Bool { @stage is :cut(_) | :cancelled | :turned_away }

// ## The customer's steps

// This answers a remeasure of that line, even if the length turns out the same.
pub fn Pane.measure(edit self, line: Line, length: Length, now: Moment) {
  claim succeeds == not old @is_finished()
  claim if succeeds { @readings.at(line) == length and not @is_circled(line) }
  claim every other: Line {
    other == line or @readings.at(other) == old @readings.at(other)
  }

  claim every other: Line {
    other == line or @is_circled(other) == old @is_circled(other)
  }

  claim @details == old @details
  claim if length == old @readings.at(line) and not old @is_circled(line) {
    identical(self, old self)
  }

  @check_unfinished()
  before = @readings.at(line)
  if length == before and not @is_circled(line) { return }

  @record(:measured(line, before, length), now)
  @reopen(@remeasures().filter(it => it.line != line), now)
  @readings.set(line, length)
}

pub fn Pane.describe(edit self, details: Details, now: Moment) {
  claim succeeds
    == (not old @is_finished() and (details.place is not none or old @details.place is none))
  claim if succeeds { @details == details }
  claim @readings == old @readings and @remeasures() == old @remeasures()
  claim if details == old @details { identical(self, old self) }

  @check_unfinished()
  if details == @details { return }
  if details.place is none and @details.place is not none {
    fail calls.invalid(place_wanted, field: "place")
  }

  @record(:details_changed, now)
  @reopen(@remeasures(), now)
  @details = details
}

pub fn Pane.cancel(edit self, now: Moment) {
  claim succeeds == not old @is_finished()
  claim if succeeds { @stage is :cancelled }

  @check_unfinished()
  @record(:cancelled, now)
  @stage = :cancelled
}

// ## The glazier's steps

pub fn Pane.send_back(edit self, line: Line, message: Message, now: Moment) {
  claim succeeds == (not old @is_finished() and not old @is_circled(line))
  claim if succeeds { @is_circled(line) }
  claim @readings == old @readings
  claim every other: Line {
    other == line or @is_circled(other) == old @is_circled(other)
  }

  @check_unfinished()
  if @is_circled(line) {
    fail calls.invalid("Reading {line.letter} has already been sent back.")
  }

  var remeasures = @remeasures()
  remeasures.push(Remeasure { line, message, asked: now })
  @record(:sent_back(line, message), now)
  @reopen(remeasures, now)
}

// For a circle that was a mistake, or is no longer needed.
pub fn Pane.uncircle(edit self, line: Line, now: Moment) {
  claim succeeds == old @is_circled(line)
  claim not @is_circled(line)
  claim @readings == old @readings and @details == old @details
  claim every other: Line {
    other == line or @is_circled(other) == old @is_circled(other)
  }

  if not @is_circled(line) { fail calls.invalid("Reading {line.letter} isn't circled.") }

  @record(:uncircled(line), now)
  @reopen(@remeasures().filter(it => it.line != line), now)
}

pub fn Pane.approve(edit self, clearance: Clearance, glass: Stock, now: Moment) {
  claim succeeds
    == (old @stage is :open(remeasures) and remeasures.is_empty() and glass.suits(old @details))
  claim if succeeds {
    @stage == :approved(propose(old @readings, clearance, glass))
  }

  @check_unfinished()
  if @stage is :approved(_) { fail calls.invalid("This pane has already been approved.") }
  if not @remeasures().is_empty() {
    fail calls.invalid("This pane can't be approved while a reading is out to be measured again.")
  }

  @check_suits(glass)

  @record(:approved, now)
  @stage = :approved(propose(@readings, clearance, glass))
}

pub fn Pane.withdraw_approval(edit self, now: Moment) {
  claim succeeds == (old @stage is :approved(_))
  claim if succeeds { @stage == :open([]) }

  @check_unfinished()
  if @stage is not :approved(_) { fail calls.invalid("This pane isn't approved.") }

  @reopen([], now)
}

// The approval stands, so the size isn't worked out again.
pub fn Pane.change_glass(edit self, glass: Stock, now: Moment) {
  claim succeeds == (old @stage is :approved(_) and glass.suits(old @details))
  claim if succeeds and old @stage is :approved(cutting) {
    @stage == :approved(Cutting { ..cutting, glass })
  }

  claim @readings == old @readings and @details == old @details
  claim if old @cutting()?.glass == glass { identical(self, old self) }

  @check_unfinished()
  :approved(cutting) = copy @stage else fail calls.invalid("This pane isn't approved.")
  @check_suits(glass)
  if cutting.glass == glass { return }

  @record(:glass_changed(glass), now)
  @stage = :approved(Cutting { ..cutting, glass })
}

pub fn Pane.mark_cut(edit self, now: Moment) {
  claim succeeds == (old @stage is :approved(_))
  claim if succeeds and old @stage is :approved(cutting) { @stage == :cut(cutting) }

  @check_unfinished()
  :approved(cutting) =
    copy @stage else fail calls.invalid("This pane has to be approved before it's cut.")

  @record(:cut, now)
  @stage = :cut(cutting)
}

pub fn Pane.turn_away(edit self, message: Message, now: Moment) {
  claim succeeds == not old @is_finished()
  claim if succeeds { @stage is :turned_away }
  claim if succeeds {
    @history == old @history + [Entry { at: now, event: :turned_away(message) }]
  }

  claim @readings == old @readings and @details == old @details

  @check_unfinished()
  @record(:turned_away(message), now)
  @stage = :turned_away
}

// ## Any step, for claims and tests

pub type Step =
  | measure(Line, Length)
  | describe(Details)
  | cancel
  | send_back(Line, Message)
  | uncircle(Line)
  | approve(Clearance, Stock)
  | withdraw_approval
  | change_glass(Stock)
  | mark_cut
  | turn_away(Message)

fn Pane.take_step(edit self, step: Step, now: Moment) {
  match step {
    :measure(line, length) => @measure(line, length, now)
    :describe(details) => @describe(details, now)
    :cancel => @cancel(now)
    :send_back(line, message) => @send_back(line, message, now)
    :uncircle(line) => @uncircle(line, now)
    :approve(clearance, glass) => @approve(clearance, glass, now)
    :withdraw_approval => @withdraw_approval(now)
    :change_glass(glass) => @change_glass(glass, now)
    :mark_cut => @mark_cut(now)
    :turn_away(message) => @turn_away(message, now)
  }
}

// Returns none if the step is refused.
pub fn Pane.after(self, step: Step, now: Moment) -> Pane? {
  var pane = copy self
  pane.take_step(step, now) catch _ { return none }
  pane
}

// ## What the steps share

pub fn Pane.check_unfinished(self) {
  if @stage is :cut(_) {
    fail calls.invalid("The glass has been cut, so the figures are locked.")
  }

  if @stage is :cancelled { fail calls.invalid("This pane has been cancelled.") }
  if @stage is :turned_away { fail calls.invalid("This pane has been turned away.") }
}

fn Pane.check_suits(self, glass: Stock) {
  if not glass.suits(@details) {
    fail calls.invalid("This pane needs safety glass, so it can't be approved in {glass.title}.")
  }
}

// A step records its own entry before it calls this. `history.is_side_effect` goes by that order,
// and the glazier's screen uses it to tell her own decisions from other people's changes.
fn Pane.reopen(edit self, take remeasures: List<Remeasure>, now: Moment) {
  if @stage is :approved(_) { @record(:approval_withdrawn, now) }
  @stage = :open(remeasures)
}

fn Pane.record(edit self, take event: Event, now: Moment) {
  @history.push(Entry { at: now, event })
}
