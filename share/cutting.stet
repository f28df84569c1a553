// The size to cut, and the glass to cut it from.
import ./readings { Line, Readings }
import ./stock { Stock }

// This comes off the width once, and off the height once, so half of it is at each edge.
pub type Clearance = Int where 1 <= it <= 20, "Enter a clearance from 1 to 20 mm."

// There's no glass until she has chosen one, or if it was approved before glass was recorded.
pub data Cutting { width: Int, height: Int, clearance: Clearance, glass: Stock? = none }

pub fn tightest_width(readings: Readings) -> Int {
  min(readings.top, min(readings.across_middle, readings.bottom))
}

pub fn tightest_height(readings: Readings) -> Int {
  min(readings.left, min(readings.down_middle, readings.right))
}

pub fn propose(readings: Readings, clearance: Clearance, glass: Stock?) -> Cutting {
  // The glass is never as big as the opening, anywhere that it was measured.
  claim every line: Line {
    match line.direction {
      :width => 0 < result.width < readings.at(line)
      :height => 0 < result.height < readings.at(line)
      :diagonal => true
    }
  }

  // It leaves at least the clearance everywhere, and just that at the tightest place.
  spec widths = [readings.top, readings.across_middle, readings.bottom]
  spec heights = [readings.left, readings.down_middle, readings.right]
  claim every width in widths { width - result.width >= clearance }
  claim every height in heights { height - result.height >= clearance }
  claim any width in widths { width - result.width == clearance }
  claim any height in heights { height - result.height == clearance }
  claim result.clearance == clearance and result.glass == glass

  Cutting {
    width: tightest_width(readings) - clearance,
    height: tightest_height(readings) - clearance,
    clearance,
    glass,
  }
}

pub fn Cutting.size(self) -> Text { "{@width} × {@height}" }
