// What a customer says about a pane, besides its readings.

// A form shows the message that follows each `where`.
pub type PaneName = Text
  where not it.is_blank() and it.char_count() <= 60, "Name the window, in up to 60 characters."

pub type Message = Text where it.char_count() <= 1_000, "Keep it to 1,000 characters."

pub table Glass | title: Str {
  unsure        | "Not sure"
  clear         | "Clear"
  obscured      | "Frosted or patterned"
  safety        | "Toughened or laminated"
}

pub data Details { name: PaneName, glass: Glass, message: Message }
