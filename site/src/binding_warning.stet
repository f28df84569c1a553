// What the glazier is told of a pane that may bind.
import ../../share/cutting { Clearance }
import ../../share/lean { Advice }

// She's only given a figure that she can enter.
pub fn binding_warning(advice: Advice) -> Text {
  match (supposition(advice), Clearance.of(advice.clearance)) {
    (none, some(needed)) =>
      "With this lean, a square pane may bind. It needs about {needed} mm of clearance."
    (some(supposed), some(needed)) =>
      "If {supposed}, a square pane may bind. It needs about {needed} mm of clearance."
    (none, none) => "No clearance up to 20 mm will let a square pane in. It needs a template."
    (some(supposed), none) =>
      "If {supposed}, no clearance up to 20 mm will let a square pane in. It needs a template."
  }
}

// Returns none if the advice supposes nothing about a reading that's in doubt.
fn supposition(advice: Advice) -> Text? {
  letters = advice.slips.map(it => it.letter).join(" and ")
  match (advice.slips.size, advice.has_doubted_diagonal) {
    (0, false) => none
    (0, true) => "the diagonals are right"
    (1, false) => "{letters} is a slip"
    (1, true) => "{letters} is a slip and the diagonals are right"
    (_, false) => "{letters} are slips"
    (_, true) => "{letters} are slips and the diagonals are right"
  }
}
