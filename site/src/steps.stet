// The pages of the guided form, in order.
import ../../share/readings { Direction }

pub table Step | short_title: Str | title: Str {
  prepare      | "Prepare"        | "Find the true opening"
  widths       | "Widths"         | "Measure the width three times"
  heights      | "Heights"        | "Measure the height three times"
  diagonals    | "Diagonals"      | "Measure both diagonals"
  send         | "Send"           | "Check it and send it"
}

pub fn Step.number(self) -> Int { Int(self) + 1 }

pub fn Step.address(self) -> Href { "/?step={@name}" }

pub fn Step.next(self) -> Step { Step.all.get(Int(self) + 1) else self }

pub fn Step.previous(self) -> Step { Step.all.get(Int(self) - 1) else self }

pub table step_for(direction: Direction) -> Step {
  :width    => :widths
  :height   => :heights
  :diagonal => :diagonals
}
