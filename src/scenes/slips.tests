// The warning that a pane may bind, when a width or a height may have been mistyped.
import test_tabs { BrowserTab, css }
import server/scenarios
import ../../share/readings { Readings }
import ../account { joined }
import ../helpers/openings { lettered }
import ../helpers/screens { text_of }
import ../helpers/steps { glazier, send_pane }
import ../main { play }
import ../panes
import ../samples

with scenarios, test_tabs

// Her screen for a new pane with these readings, from A to H.
fn screen_for(readings: Readings) -> BrowserTab {
  id = send_pane(joined("ann"), "Landing", readings)
  glazier().open_tab("/bench/{id}")
}

fn letters_in_doubt(tab: BrowserTab) -> Text {
  tab.texts(css(".doubt strong")).map(reason => Text(reason.cut(' ').0)).join("")
}

test "a width that's too long doesn't hide the warning, and she can still approve" {
  play(() => {
    tab = screen_for(lettered([570, 510, 509, 905, 906, 906, 1033, 1046]))
    warning = "If A is a slip, a square pane may bind. It needs about 6 mm of clearance."
    expect text_of(tab, ".size") == "506 × 902 mm" and letters_in_doubt(tab) == "A"
    expect text_of(tab, ".binds") == warning
    expect text_of(tab, "figcaption").contains("The top leans 12 mm right.")
    tab.type("Clearance", "6")
    expect tab.count(css(".binds")) == 0

    tab.type("Clearance", "3")
    tab.click("Approve this size")
    expect text_of(tab, ".badge, .size, .binds") == "To cut | 506 × 902 mm | {warning}"
    tab.visit("/bench?tray=approved")
    expect text_of(tab, "td .status") == "A in doubt"
  })
}

test "the warning names each reading that's too long, and none that's too short" {
  (readings, size, in_doubt, premise, needed) = each(
    (lettered([510, 510, 509, 905, 906, 966, 1033, 1046]), "506 × 902", "F", "If F is a slip", 6),
    (
      lettered([570, 510, 509, 905, 906, 966, 1033, 1046]),
      "506 × 902",
      "AF",
      "If A and F are slips",
      6,
    ),
    (lettered([298, 299, 300, 402, 414, 427, 523, 498]), "295 × 399", "DF", "If F is a slip", 7),
  )
  play(() => {
    tab = screen_for(readings)
    expect text_of(tab, ".size") == "{size} mm" and letters_in_doubt(tab) == in_doubt
    expect text_of(tab, ".binds")
      == "{premise}, a square pane may bind. It needs about {needed} mm of clearance."
  })
}

test "no slip is supposed of a reading that isn't in doubt, or that makes no difference" {
  (readings, in_doubt, needed) = each(
    (lettered([515, 510, 509, 905, 906, 906, 1033, 1046]), "", 5),
    (lettered([510, 570, 509, 905, 906, 906, 1033, 1046]), "B", 6),
  )
  play(() => {
    tab = screen_for(readings)
    expect letters_in_doubt(tab) == in_doubt
    expect text_of(tab, ".binds")
      == "With this lean, a square pane may bind. It needs about {needed} mm of clearance."
  })
}

test "there's no warning for a reading that's too short, or for a slip in a square opening" {
  (readings, size) = each(
    (lettered([450, 510, 509, 905, 906, 906, 1033, 1046]), "447 × 902"),
    (lettered([660, 600, 600, 800, 800, 800, 1000, 1000]), "597 × 797"),
  )
  play(() => {
    tab = screen_for(readings)
    expect text_of(tab, ".size") == "{size} mm" and letters_in_doubt(tab) == "A"
    expect tab.count(css(".binds")) == 0
  })
}

test "the mistyped sample has no warning" {
  play(() => {
    gil = glazier()
    gil.send(Server.samples.load())
    tab = gil.open_tab("/bench/sample-mistyped")
    expect text_of(tab, "h1") == "Back bedroom sash" and tab.count(css(".binds")) == 0
  })
}

test "a slip that hides a need of over 20 mm calls for a template" {
  play(() => {
    expect text_of(screen_for(lettered([1060, 1000, 1000, 1000, 1000, 1000, 1384, 1444])), ".binds")
      == "If A is a slip and the diagonals are right, no clearance up to 20 mm will let a square pane in. It needs a template."
  })
}

test "the warning supposes both that two readings are slips and that the diagonals are right" {
  play(() => {
    tab = screen_for(lettered([660, 600, 600, 800, 800, 860, 1026, 974]))
    expect text_of(tab, ".size") == "597 × 797 mm"
    expect text_of(tab, ".binds")
      == "If A and F are slips and the diagonals are right, a square pane may bind. It needs about 20 mm of clearance."
    tab.type("Clearance", "20")
    expect text_of(tab, ".size") == "580 × 780 mm" and tab.count(css(".binds")) == 0
    tab.visit("/bench")
    expect text_of(tab, ".lean, td .status") == "Can't tell | A, F, G, H in doubt"
  })
}
