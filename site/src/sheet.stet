// The sheet that's being filled in. It's kept on the device until it's sent, so that it outlasts a
// reload, a trip to find a tape, and signing in.
import json { Json }
import storage
import ../../share/details { GlassKind, Place, calls_for_safety_glass }
import ../../share/readings { Entered, Length, Line }

// `typed` has each field's text, by its line's name. `glass` names the kind that's asked for.
pub data Sheet is Json {
  typed: Map<Text, Text> = Map(),
  name: Text = "",
  glass: Text = GlassKind.unsure.name,
  message: Text = "",
  place: Text = "",
}

pub live kept = storage.slot("sheet", Sheet {}, area: :device)

// The readings that have been typed, leaving out any that couldn't be a length.
pub live entered: Entered = lengths_in(@kept.value)

pub fn Sheet.text_for(self, line: Line) -> Text { @typed.get(line.name) else "" }

pub fn Sheet.needs_safety_glass(self) -> Bool {
  asked_for = GlassKind.from_name(@glass) else :unsure
  calls_for_safety_glass(asked_for, Place.from_name(@place))
}

pub fn discard() { @kept.set(Sheet {}) }

// Returns whether it was discarded. Any tab may have changed it since `earlier` was read.
pub fn discard_unless_changed(earlier: Sheet) -> Bool {
  @kept.change(sheet => {
    is_same = sheet == earlier
    if is_same { sheet = Sheet {} }
    is_same
  })
}

// A comma can only mark the thousands. In "60,5" it's a decimal mark, so that isn't 605.
fn read_length(text: Str) -> Length? {
  length = try Length.of(try text.trim().replace(",", "").to_int())
  if text.has(',') and text.trim() != length.with_commas() { none } else { length }
}

fn lengths_in(sheet: Sheet) -> Entered {
  var lengths = Entered()
  for line in Line.all {
    if read_length(sheet.text_for(line)) is some(length) { lengths[line] = length }
  }

  lengths
}
