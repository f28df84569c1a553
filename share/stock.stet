// The glass that the glazier stocks, in her order, and which of it suits a pane.
import ./details { Details }

pub table Stock     | title: Str                 | is_safety: Bool {
  clear_4           | "4 mm clear"               | false
  clear_6           | "6 mm clear"               | false
  patterned_4       | "4 mm patterned"           | false
  clear_laminated   | "6.4 mm clear laminated"   | true
  frosted_laminated | "6.4 mm frosted laminated" | true
}

// For a pane that's approved or cut. An older one has no glass.
pub fn glass_title(glass: Stock?) -> Str { glass?.title else "Glass not recorded" }

pub fn Stock.suits(self, details: Details) -> Bool {
  @is_safety or not details.needs_safety_glass()
}

// What her screen starts on. If the customer isn't sure, she has to choose.
pub fn usual_glass(details: Details) -> Stock? {
  claim (result is none) == (details.glass is :unsure)
  claim if result is some(glass) { glass.suits(details) }

  is_safety = details.needs_safety_glass()
  match details.glass {
    :unsure => none
    :clear => if is_safety { Stock.clear_laminated } else { Stock.clear_4 }
    :obscured => if is_safety { Stock.frosted_laminated } else { Stock.patterned_4 }
    :safety => Stock.clear_laminated
  }
}
