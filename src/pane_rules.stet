// The test behind each rule about a pane, under the same headings as in state.stet and in the same
// order. They're written apart from the steps in pane.stet, so that a mistake in a step can't
// excuse itself.
import ../share/cutting { propose }
import ../share/history { Event, Remeasure }
import ../share/readings { Line, Readings }
import ./pane { Pane }

// Who is making a change.
pub data Actor { id: Text, is_glazier: Bool }

// A pane's row, which has no old owner if it was added, and no new one if it was removed.
pub data RowChange { old_owner: Text?, new_owner: Text?, is_sample: Bool }

// A pane that was added or edited. One that was added is taken to have begun open, with nothing
// circled and no history.
pub data Change { before: Pane, after: Pane, is_new: Bool, is_by_owner: Bool, is_by_glazier: Bool }

// ## Whose pane it is

pub fn RowChange.keeps_its_owner(self, actor: Actor) -> Bool {
  @new_owner is none or @new_owner == (@old_owner else actor.id)
}

// Mail about the pane goes to its contact.
pub fn Change.keeps_the_sender(self) -> Bool {
  @after.contact == @before.contact and @after.sent == @before.sent
}

// Otherwise a customer's pane could be cleared away with the samples.
pub fn RowChange.leaves_adding_samples_to_glaziers(self, actor: Actor) -> Bool {
  actor.is_glazier or @old_owner is not none or not @is_sample
}

pub fn RowChange.removes_only_a_sample(self, actor: Actor) -> Bool {
  @new_owner is not none or (actor.is_glazier and @is_sample)
}

// ## Who may change what

pub fn Change.leaves_figures_and_cancelling_to_owner(self) -> Bool {
  @is_by_owner or not (@alters_figures() or @cancels())
}

pub fn Change.leaves_decisions_to_glaziers(self) -> Bool {
  @is_by_glazier or not (@sends_back() or @approves() or @cuts())
}

pub fn Change.leaves_the_glass_to_glaziers(self) -> Bool {
  @is_by_glazier or not @amends_approval()
}

pub fn Change.leaves_turning_away_to_glaziers(self) -> Bool { @is_by_glazier or not @turns_away() }

pub fn Change.is_by_no_stranger(self) -> Bool { @is_by_owner or @is_by_glazier }

// ## A finished pane is locked

pub fn Change.leaves_cut_pane_alone(self) -> Bool {
  @before.stage is not :cut(_) or @after == @before
}

pub fn Change.leaves_cancelled_pane_alone(self) -> Bool {
  @before.stage is not :cancelled or @after == @before
}

pub fn Change.leaves_turned_away_pane_alone(self) -> Bool {
  @before.stage is not :turned_away or @after == @before
}

// ## Steps that leave the readings alone

pub fn Change.sends_back_as_measured(self) -> Bool { not (@sends_back() and @alters_figures()) }

pub fn Change.turns_away_as_measured(self) -> Bool { not (@turns_away() and @alters_figures()) }

pub fn Change.alters_only_the_answered_reading(self) -> Bool {
  :open(was_out) = @before.stage else return true
  was_out.all(remeasure => {
    @keeps_circle(remeasure) or Line.all.all(line => {
      line == remeasure.line or @after.readings.at(line) == @before.readings.at(line)
    })
  })
}

// ## Approving and cutting

pub fn Change.approves_only_when_clear(self) -> Bool {
  not @approves() or (@before.stage is :open(remeasures) and remeasures.is_empty())
}

pub fn Change.approves_the_proposed_size(self) -> Bool {
  :approved(cutting) = @after.stage else return true
  not @approves() or cutting == propose(@after.readings, cutting.clearance, cutting.glass)
}

pub fn Change.approves_a_glass(self) -> Bool {
  :approved(cutting) = @after.stage else return true
  not @approves() or cutting.glass is not none
}

pub fn Change.withdraws_approval_if_altered(self) -> Bool {
  not @alters_figures() or @after.stage is :open(_) | :cancelled
}

pub fn Change.amends_only_the_glass(self) -> Bool {
  (:approved(was), :approved(cutting)) = (@before.stage, @after.stage) else return true
  (cutting.width, cutting.height, cutting.clearance) == (was.width, was.height, was.clearance)
    and (cutting.glass is not none or was.glass is none)
}

pub fn Change.cuts_only_as_approved(self) -> Bool {
  :cut(cutting) = @after.stage else return true
  not @cuts() or @before.stage == :approved(cutting)
}

// ## What's never lost

pub fn Change.accounts_for_each_circle(self) -> Bool {
  :open(was_out) = @before.stage else return true
  was_out.all(remeasure => {
    @keeps_circle(remeasure)
      or (@is_by_owner and (@measures(remeasure.line) or @cancels()))
      or (@is_by_glazier and (@records(:uncircled(remeasure.line)) or @turns_away()))
  })
}

// Only a pane that was saved before the form asked for a place may be without one.
pub fn Change.keeps_a_place(self) -> Bool {
  @after.details.place is not none or (not @is_new and @before.details.place is none)
}

// The glazier's screen tells that a pane has changed by the length of its history.
pub fn Change.adds_to_history(self) -> Bool {
  known = @before.history.size
  @after == @before or (known < @after.history.size and @after.history[..known] == @before.history)
}

// ## The harms that the other rules are there to stop

// This doesn't go by how the size is worked out, or by when an approval is withdrawn.
pub fn Change.keeps_glass_smaller_than_opening(self) -> Bool {
  is_too_big(@before) or not is_too_big(@after)
}

fn is_too_big(pane: Pane) -> Bool {
  :approved(cutting) | :cut(cutting) = pane.stage else return false
  Readings { top, across_middle, bottom, left, down_middle, right, .. } = pane.readings
  cutting.width >= min(top, min(across_middle, bottom))
    or cutting.height >= min(left, min(down_middle, right))
}

// This names the places and the glass itself, and covers any change at all.
pub fn Change.keeps_ordinary_glass_out_of_danger(self) -> Bool {
  is_dangerous(@before) or not is_dangerous(@after)
}

fn is_dangerous(pane: Pane) -> Bool {
  :approved(cutting) | :cut(cutting) = pane.stage else return false
  is_ordinary = cutting.glass is not (none | some(:clear_laminated | :frosted_laminated))
  is_exposed = pane.details.place is not (none | some(:elsewhere))
  is_ordinary and (is_exposed or pane.details.glass is :safety)
}

// ## What a change does, for the tests above

fn Change.alters_figures(self) -> Bool {
  @after.readings != @before.readings or @after.details != @before.details
}

fn Change.cancels(self) -> Bool { @after.stage is :cancelled and @before.stage != @after.stage }

fn Change.approves(self) -> Bool {
  @after.stage is :approved(_) and @before.stage is not :approved(_)
}

// Whether an approval stands, but isn't as it was. The rules only let that be a change of glass.
fn Change.amends_approval(self) -> Bool {
  @after.stage is :approved(_) and @before.stage is :approved(_) and @before.stage != @after.stage
}

fn Change.cuts(self) -> Bool { @after.stage is :cut(_) and @before.stage != @after.stage }

fn Change.turns_away(self) -> Bool {
  @after.stage is :turned_away and @before.stage != @after.stage
}

fn Change.sends_back(self) -> Bool {
  @after.stage is :open(now_out)
    and now_out.any(remeasure => not (@before.stage is :open(was_out) and was_out.has(remeasure)))
}

// Whether this change added the event to the history. An earlier one doesn't count.
fn Change.records(self, event: Event) -> Bool {
  known = @before.history.size
  known < @after.history.size and @after.history[known..].any(entry => entry.event == event)
}

// An answer may be the same length again, so only the history can tell that one was given.
fn Change.measures(self, line: Line) -> Bool {
  @records(:measured(line, @before.readings.at(line), @after.readings.at(line)))
}

fn Change.keeps_circle(self, remeasure: Remeasure) -> Bool {
  @after.stage is :open(now_out) and now_out.has(remeasure)
}
