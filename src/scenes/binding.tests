// An opening that leans, and the warning that a square pane may bind in it.
import test_tabs { BrowserTab, css }
import server/scenarios { becomes_true }
import ../../share/cutting { Clearance }
import ../../share/lean { clearance_as_measured }
import ../../share/readings { Line, Readings }
import ../account { joined }
import ../helpers/openings { leaning, lettered }
import ../helpers/screens { text_of }
import ../helpers/steps { glazier, measure_again, send_pane }
import ../main { play }
import ../samples

with scenarios, test_tabs

// Her screen for a new pane with these readings.
fn screen_for(readings: Readings) -> BrowserTab {
  id = send_pane(joined("ann"), "Shed", readings)
  glazier().open_tab("/bench/{id}")
}

fn letters_in_doubt(tab: BrowserTab) -> Text {
  tab.texts(css(".doubt strong")).map(reason => Text(reason.cut(' ').0)).join("")
}

// ## The lean

test "the lean isn't trusted while a reading that it's worked out from is in doubt" {
  play(() => {
    var readings = leaning
    line = each(Line.all)
    readings.set(line, leaning.at(line) + 40)
    caption = text_of(screen_for(readings), "figcaption")
    expect caption.contains("can't be trusted") == "CDFGH".contains(line.letter)
  })
}

type Slip = Int where -40 <= it <= 40

test "her list gives just the lean that the pane's screen does" (line: Line, slip: Slip) {
  var readings = leaning
  readings.set(line, leaning.at(line) + slip)
  play(() => {
    _ = send_pane(joined("ann"), "Shed", readings)
    tab = glazier().open_tab("/bench")
    listed = text_of(tab, ".lean")
    tab.click("Shed")
    expect text_of(tab, "figcaption").contains(match listed {
      "Can't tell" => "The lean can't be trusted"
      "Square" => "It has no lean."
      else => "The top leans {listed}."
    })
  })
}

// ## The warning

test "the lean is exaggerated, and she's told what clearance it needs" {
  play(() => {
    (gil, ann) = (glazier(), joined("ann"))
    id = send_pane(ann, "Shed", leaning)
    tab = gil.open_tab("/bench/{id}")
    expect text_of(tab, "figcaption").contains("The top leans 10 mm left.")

    // The top left corner would be at 106.25 if it were square. To scale, it would move 3.6.
    expect (tab.attribute(css(".opening"), "points") else "").starts_with("76.")
    expect text_of(tab, ".binds").contains("about 6 mm of clearance")
    tab.type("Clearance", "6")
    expect tab.count(css(".binds")) == 0

    measure_again(ann, id, :from_left, 1060)
    expect becomes_true(2s, () => text_of(tab, "figcaption").contains("can't be trusted"))
    expect text_of(tab, ".binds").starts_with("If the diagonals are right, no clearance up to")
  })
}

test "she's warned of a lean that's so great that both diagonals are pointed at" {
  play(() => {
    crooked = Readings { ..leaning, from_left: 1026, from_right: 974 }
    tab = screen_for(crooked)
    expect tab.count(css(".hand")) == 2 and tab.is_enabled("Approve this size")
    expect text_of(tab, ".binds").starts_with("If the diagonals are right, a square pane may bind.")
    expect text_of(tab, ".binds").contains("about 20 mm of clearance")
  })
}

test "a slight lean in a wide opening may bind at 3 mm, on her list and on its screen" {
  play(() => {
    readings = lettered([1100, 1100, 1100, 600, 600, 600, 1249, 1257])
    _ = send_pane(joined("ann"), "Shed", readings)
    tab = glazier().open_tab("/bench")
    expect text_of(tab, "td .status") == "May bind"
    tab.click("Shed")
    expect text_of(tab, ".size") == "1097 × 597 mm"
    expect text_of(tab, ".binds")
      == "With this lean, a square pane may bind. It needs about 4 mm of clearance."
    tab.type("Clearance", "4")
    expect text_of(tab, ".size") == "1096 × 596 mm" and tab.count(css(".binds")) == 0
  })
}

test "an opening that needs 4.2 mm still warns at 4, and a square one doesn't even at 1" {
  play(() => {
    (gil, ann) = (glazier(), joined("ann"))
    shed = lettered([500, 500, 500, 800, 800, 800, 938, 949])
    tab = gil.open_tab("/bench/{send_pane(ann, "Shed", shed)}")
    tab.type("Clearance", "4")
    expect text_of(tab, ".binds").contains("about 5 mm of clearance")

    porch = lettered([600, 600, 600, 800, 800, 800, 1000, 1000])
    tab.visit("/bench/{send_pane(ann, "Porch", porch)}")
    tab.type("Clearance", "1")
    expect text_of(tab, ".size") == "599 × 799 mm" and tab.count(css(".binds")) == 0
  })
}

test "a lean that needs over 20 mm needs a template, and can still be approved" {
  play(() => {
    tab = screen_for(lettered([600, 600, 600, 800, 800, 800, 1027, 973]))
    for clearance in ["20", "3"] {
      tab.type("Clearance", clearance)
      expect text_of(tab, ".binds")
        == "If the diagonals are right, no clearance up to 20 mm will let a square pane in. It needs a template."
    }

    tab.click("Approve this size")
    expect text_of(tab, ".badge") == "To cut" and text_of(tab, ".size") == "597 × 797 mm"
  })
}

test "a template is called for outright when nothing is in doubt" {
  play(() => {
    readings = lettered([2000, 2000, 2000, 300, 300, 300, 2047, 1997])
    expect text_of(screen_for(readings), ".binds")
      == "No clearance up to 20 mm will let a square pane in. It needs a template."
  })
}

test "whatever is in doubt, she's warned of a size that may bind, and still once it's approved" (
  line: Line,
  slip: Slip,
  clearance: Clearance,
) {
  var readings = leaning
  readings.set(line, leaning.at(line) + slip)

  // This opening's widths are all alike, and so are its heights, so `leaning` has the middle ones.
  is_too_long = slip > 5 and line.direction is not :diagonal
  needed = max(
    clearance_as_measured(readings),
    if is_too_long { clearance_as_measured(leaning) } else { 0 },
  )
  warnings = if needed > clearance { 1 } else { 0 }
  play(() => {
    tab = screen_for(readings)
    tab.type("Clearance", "{clearance}")
    expect tab.count(css(".binds")) == warnings
    tab.click("Approve this size")
    expect tab.is_visible("Mark as cut") and tab.count(css(".binds")) == warnings
  })
}

test "she can follow any advice, and then neither her list nor the screen warns her" (skew: Slip) {
  readings = lettered([2000, 2000, 2000, 300, 300, 300, 2022 + skew, 2022 - skew])
  play(() => {
    tab = screen_for(readings)
    tab.type("Clearance", "1")
    (_, advice) = text_of(tab, ".binds").cut_text("It needs about ")
    if advice is some(words) {
      tab.type("Clearance", words.cut(' ').0)
      tab.click("Approve this size")
      expect tab.is_visible("Mark as cut") and tab.count(css(".binds")) == 0
      tab.visit("/bench?tray=approved")
      expect text_of(tab, "td .status") == "Agree"
    } else {
      tab.type("Clearance", "20")
      expect text_of(tab, ".binds").ends_with("It needs a template.") == (skew != 0)
    }
  })
}

// ## When a width or a height may be a slip

test "a width that's too long doesn't hide the warning, and she can still approve" {
  play(() => {
    tab = screen_for(lettered([570, 510, 509, 905, 906, 906, 1033, 1046]))
    warning = "If A is a slip, a square pane may bind. It needs about 6 mm of clearance."
    expect text_of(tab, ".size") == "506 × 902 mm" and letters_in_doubt(tab) == "A"
    expect text_of(tab, ".binds") == warning
    expect text_of(tab, "figcaption").contains("The top leans 12 mm right.")
    tab.type("Clearance", "6")
    expect tab.count(css(".binds")) == 0

    tab.type("Clearance", "3")
    tab.click("Approve this size")
    expect text_of(tab, ".badge, .size, .binds") == "To cut | 506 × 902 mm | {warning}"
    tab.visit("/bench?tray=approved")
    expect text_of(tab, "td .status") == "A in doubt"
  })
}

test "the warning names each reading that's too long, and none that's too short" {
  (readings, size, in_doubt, premise, needed) = each(
    (lettered([510, 510, 509, 905, 906, 966, 1033, 1046]), "506 × 902", "F", "If F is a slip", 6),
    (
      lettered([570, 510, 509, 905, 906, 966, 1033, 1046]),
      "506 × 902",
      "AF",
      "If A and F are slips",
      6,
    ),
    (lettered([298, 299, 300, 402, 414, 427, 523, 498]), "295 × 399", "DF", "If F is a slip", 7),
  )
  play(() => {
    tab = screen_for(readings)
    expect text_of(tab, ".size") == "{size} mm" and letters_in_doubt(tab) == in_doubt
    expect text_of(tab, ".binds")
      == "{premise}, a square pane may bind. It needs about {needed} mm of clearance."
  })
}

test "no slip is supposed of a reading that isn't in doubt, or that makes no difference" {
  (readings, in_doubt, needed) = each(
    (lettered([515, 510, 509, 905, 906, 906, 1033, 1046]), "", 5),
    (lettered([510, 570, 509, 905, 906, 906, 1033, 1046]), "B", 6),
  )
  play(() => {
    tab = screen_for(readings)
    expect letters_in_doubt(tab) == in_doubt
    expect text_of(tab, ".binds")
      == "With this lean, a square pane may bind. It needs about {needed} mm of clearance."
  })
}

test "there's no warning for a reading that's too short, or for a slip in a square opening" {
  (readings, size) = each(
    (lettered([450, 510, 509, 905, 906, 906, 1033, 1046]), "447 × 902"),
    (lettered([660, 600, 600, 800, 800, 800, 1000, 1000]), "597 × 797"),
  )
  play(() => {
    tab = screen_for(readings)
    expect text_of(tab, ".size") == "{size} mm" and letters_in_doubt(tab) == "A"
    expect tab.count(css(".binds")) == 0
  })
}

test "the mistyped sample has no warning" {
  play(() => {
    gil = glazier()
    gil.send(Server.samples.load())
    tab = gil.open_tab("/bench/sample-mistyped")
    expect text_of(tab, "h1") == "Back bedroom sash" and tab.count(css(".binds")) == 0
  })
}

test "a slip that hides a need of over 20 mm calls for a template" {
  play(() => {
    expect text_of(screen_for(lettered([1060, 1000, 1000, 1000, 1000, 1000, 1384, 1444])), ".binds")
      == "If A is a slip and the diagonals are right, no clearance up to 20 mm will let a square pane in. It needs a template."
  })
}

test "the warning supposes both that two readings are slips and that the diagonals are right" {
  play(() => {
    tab = screen_for(lettered([660, 600, 600, 800, 800, 860, 1026, 974]))
    expect text_of(tab, ".size") == "597 × 797 mm"
    expect text_of(tab, ".binds")
      == "If A and F are slips and the diagonals are right, a square pane may bind. It needs about 20 mm of clearance."
    tab.type("Clearance", "20")
    expect text_of(tab, ".size") == "580 × 780 mm" and tab.count(css(".binds")) == 0
    tab.visit("/bench")
    expect text_of(tab, ".lean, td .status") == "Can't tell | A, F, G, H in doubt"
  })
}
