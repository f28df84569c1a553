// What a customer says about a pane, besides its readings.

// A form shows the message that follows each `where`.
pub type PaneName = Text
  where not it.is_blank() and it.char_count() <= 60, "Name the window, in up to 60 characters."

pub type Message = Text where it.char_count() <= 1_000, "Keep it to 1,000 characters."

// The kind of glass that a customer asks for. What the glazier cuts is a `Stock`, and that's what
// `glass` means everywhere, but for three fields that are saved or sent under that name.
pub table GlassKind | title: Str {
  unsure            | "Not sure"
  clear             | "Clear"
  obscured          | "Frosted or patterned"
  safety            | "Toughened or laminated"
}

// The customer picks the first that fits.
pub table Place | title: Str {
  door          | "In a door"
  near_door     | "Within 300 mm of a door"
  low           | "Starts less than 800 mm above the floor"
  elsewhere     | "None of these"
}

pub const place_wanted = "Say where the pane is."

// `glass` is the kind that was asked for. Only a pane that was sent before the form asked for a
// place has none.
pub data Details { name: PaneName, glass: GlassKind, message: Message, place: Place? = none }

pub fn Details.place_title(self) -> Str { @place?.title else "Not asked" }

pub fn Details.needs_safety_glass(self) -> Bool { calls_for_safety_glass(@glass, @place) }

pub fn calls_for_safety_glass(asked_for: GlassKind, place: Place?) -> Bool {
  asked_for is :safety or place is some(:door | :near_door | :low)
}
