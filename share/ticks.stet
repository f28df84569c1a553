// How many panes can be marked cut, or have their glass changed, together.
import calls

pub fn check_tick_count(count: Int) {
  claim succeeds == (1 <= count <= 50)

  if count < 1 or count > 50 { fail calls.invalid("Tick from 1 to 50 panes.") }
}

// How a ticked pane is named, since two customers may give theirs the same name.
pub fn whose_pane(name: Str, customer: Str) -> Text { "“{name}” for {customer}" }
