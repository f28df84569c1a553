// The tests that `State.rules` puts to each pane that a change saves. They're written apart from
// the steps in pane.stet, so that a mistake in a step can't excuse itself.
import ../share/cutting { propose }
import ./pane { Pane }

// A pane before and after a change.
pub data Change { before: Pane, after: Pane }

pub fn Change.alters_figures(self) -> Bool {
  @after.readings != @before.readings or @after.details != @before.details
}

pub fn Change.cancels(self) -> Bool { @after.stage is :cancelled and @before.stage != @after.stage }

pub fn Change.approves(self) -> Bool {
  @after.stage is :approved(_) and @before.stage != @after.stage
}

pub fn Change.cuts(self) -> Bool { @after.stage is :cut(_) and @before.stage != @after.stage }

pub fn Change.sends_back(self) -> Bool {
  @after.stage is :open(now_out)
    and now_out.any(remeasure => not (@before.stage is :open(was_out) and was_out.has(remeasure)))
}

pub fn Change.approves_only_when_clear(self) -> Bool {
  not @approves() or (@before.stage is :open(remeasures) and remeasures.is_empty())
}

pub fn Change.withdraws_approval_if_altered(self) -> Bool {
  not @alters_figures() or @after.stage is :open(_) | :cancelled
}

pub fn Change.approves_the_proposed_size(self) -> Bool {
  :approved(cutting) = @after.stage else return true
  not @approves() or cutting == propose(@after.readings, cutting.clearance)
}

pub fn Change.cuts_only_as_approved(self) -> Bool {
  :cut(cutting) = @after.stage else return true
  not @cuts() or @before.stage == :approved(cutting)
}

pub fn Change.leaves_cut_glass_alone(self) -> Bool {
  @before.stage is not :cut(_) or @after == @before
}
