// The glazier's screen for one pane.
import calls { Edit }
import test_tabs { BrowserTab, css }
import server/scenarios { becomes_true, wait }
import ../../share/cutting { Clearance, Cutting }
import ../../share/lean { clearance_needed }
import ../../share/readings { Line, Readings }
import ../account { joined }
import ../bench
import ../helpers/openings { dormer, leaning, lettered }
import ../helpers/screens { history, text_of }
import ../helpers/steps {
  approve_now, glazier, measure_again, send_back_now, send_kitchen, send_pane,
}
import ../main { play }
import ../panes
import ../workshop

with scenarios, test_tabs

test "she sees the working, approves with her own clearance, and marks it cut" {
  play(() => {
    (gil, ann) = (glazier(), joined("ann"))
    id = send_kitchen(ann)
    tab = gil.open_tab("/bench")
    tab.click("Kitchen")
    expect tab.is_visible("ann · ann@example.com · Glass: Clear")
    expect text_of(tab, ".size") == "597 × 796 mm"
    expect text_of(tab, ".working dt") == "Tightest width (C) | Tightest height (E)"
    expect text_of(tab, ".working dd") == "600 − 3 = 597 | 799 − 3 = 796"

    tab.type("Clearance", "21")
    tab.click("Approve this size")
    expect tab.is_visible("Enter a clearance from 1 to 20 mm.")
    tab.type("Clearance", "5")
    expect text_of(tab, ".size") == "595 × 794 mm"
    tab.click("Approve this size")
    tab.reload()
    tab.click("Mark as cut")
    expect tab.is_visible("Mark 595 × 794 as cut?")
    tab.click("Mark it cut")
    expect text_of(tab, ".badge") == "Cut" and text_of(tab, "main button") == "Save notes"
    expect gil.send(Server.bench.job(id)).cutting
      == Cutting { width: 595, height: 794, clearance: 5, glass: :clear_4 }
  })
}

test "the proposal starts from her usual clearance" {
  play(() => {
    gil = glazier()
    _ = gil.send(Server.workshop.set_usual_clearance(Edit.of(3, 4)))
    tab = gil.open_tab("/bench/{send_kitchen(joined("ann"))}")
    expect tab.value("Clearance") == "4" and text_of(tab, ".size") == "596 × 795 mm"
  })
}

test "the size on her screen is the one that's saved, though the usual clearance has changed" {
  play(() => {
    gil = glazier()
    id = send_kitchen(joined("ann"))
    tab = gil.open_tab("/bench/{id}")
    _ = gil.send(Server.workshop.set_usual_clearance(Edit.of(3, 8)))
    wait(2s)
    shown = text_of(tab, ".size")
    tab.click("Approve this size")
    expect gil.send(Server.bench.job(id)).cutting is some(saved) and shown == "{saved.size()} mm"
  })
}

test "the lean is exaggerated, and she's told what clearance it needs" {
  play(() => {
    (gil, ann) = (glazier(), joined("ann"))
    id = send_pane(ann, "Shed", leaning)
    tab = gil.open_tab("/bench/{id}")
    expect text_of(tab, "figcaption").contains("The top leans 10 mm left.")

    // The top left corner would be at 106.25 if it were square. To scale, it would move 3.6.
    expect (tab.attribute(css(".opening"), "points") else "").starts_with("76.")
    expect text_of(tab, ".binds").contains("about 6 mm of clearance")
    tab.type("Clearance", "6")
    expect tab.count(css(".binds")) == 0

    measure_again(ann, id, :from_left, 1060)
    expect becomes_true(2s, () => text_of(tab, "figcaption").contains("can't be trusted"))
    expect text_of(tab, ".binds").starts_with("If the diagonals are right, no clearance up to")
  })
}

test "the lean isn't trusted while a reading that it's worked out from is in doubt" {
  play(() => {
    var readings = leaning
    line = each(Line.all)
    readings.set(line, leaning.at(line) + 40)
    id = send_pane(joined("ann"), "Shed", readings)
    caption = text_of(glazier().open_tab("/bench/{id}"), "figcaption")
    expect caption.contains("can't be trusted") == "CDFGH".contains(line.letter)
  })
}

test "she's warned of a lean that's so great that both diagonals are pointed at" {
  play(() => {
    crooked = Readings { ..leaning, from_left: 1026, from_right: 974 }
    id = send_pane(joined("ann"), "Shed", crooked)
    tab = glazier().open_tab("/bench/{id}")
    expect tab.count(css(".hand")) == 2 and tab.is_enabled("Approve this size")
    expect text_of(tab, ".binds").starts_with("If the diagonals are right, a square pane may bind.")
    expect text_of(tab, ".binds").contains("about 20 mm of clearance")
  })
}

test "a slight lean in a wide opening may bind at 3 mm, on her list and on its screen" {
  play(() => {
    readings = lettered([1100, 1100, 1100, 600, 600, 600, 1249, 1257])
    _ = send_pane(joined("ann"), "Shed", readings)
    tab = glazier().open_tab("/bench")
    expect text_of(tab, "td .status") == "May bind"
    tab.click("Shed")
    expect text_of(tab, ".size") == "1097 × 597 mm"
    expect text_of(tab, ".binds")
      == "With this lean, a square pane may bind. It needs about 4 mm of clearance."
    tab.type("Clearance", "4")
    expect text_of(tab, ".size") == "1096 × 596 mm" and tab.count(css(".binds")) == 0
  })
}

test "an opening that needs 4.2 mm still warns at 4, and a square one doesn't even at 1" {
  play(() => {
    (gil, ann) = (glazier(), joined("ann"))
    shed = lettered([500, 500, 500, 800, 800, 800, 938, 949])
    tab = gil.open_tab("/bench/{send_pane(ann, "Shed", shed)}")
    tab.type("Clearance", "4")
    expect text_of(tab, ".binds").contains("about 5 mm of clearance")

    porch = lettered([600, 600, 600, 800, 800, 800, 1000, 1000])
    tab.visit("/bench/{send_pane(ann, "Porch", porch)}")
    tab.type("Clearance", "1")
    expect text_of(tab, ".size") == "599 × 799 mm" and tab.count(css(".binds")) == 0
  })
}

test "a lean that needs over 20 mm needs a template, and can still be approved" {
  play(() => {
    (gil, ann) = (glazier(), joined("ann"))
    readings = lettered([600, 600, 600, 800, 800, 800, 1027, 973])
    tab = gil.open_tab("/bench/{send_pane(ann, "Shed", readings)}")
    for clearance in ["20", "3"] {
      tab.type("Clearance", clearance)
      expect text_of(tab, ".binds")
        == "If the diagonals are right, no clearance up to 20 mm will let a square pane in. It needs a template."
    }

    tab.click("Approve this size")
    expect text_of(tab, ".badge") == "To cut" and text_of(tab, ".size") == "597 × 797 mm"
  })
}

test "a template is called for outright when nothing is in doubt" {
  play(() => {
    readings = lettered([2000, 2000, 2000, 300, 300, 300, 2047, 1997])
    id = send_pane(joined("ann"), "Shed", readings)
    expect text_of(glazier().open_tab("/bench/{id}"), ".binds")
      == "No clearance up to 20 mm will let a square pane in. It needs a template."
  })
}

type Slip = Int where -40 <= it <= 40

test "whatever is in doubt, she's warned of a size that may bind, and still once it's approved" (
  line: Line,
  slip: Slip,
  clearance: Clearance,
) {
  var readings = leaning
  readings.set(line, leaning.at(line) + slip)

  // This opening's widths are all alike, and so are its heights, so `leaning` has the middle ones.
  is_too_long = slip > 5 and line.direction is not :diagonal
  needed = max(clearance_needed(readings), if is_too_long { clearance_needed(leaning) } else { 0 })
  warnings = if needed > clearance { 1 } else { 0 }
  play(() => {
    id = send_pane(joined("ann"), "Shed", readings)
    tab = glazier().open_tab("/bench/{id}")
    tab.type("Clearance", "{clearance}")
    expect tab.count(css(".binds")) == warnings
    tab.click("Approve this size")
    expect tab.is_visible("Mark as cut") and tab.count(css(".binds")) == warnings
  })
}

test "her list gives just the lean that the pane's screen does" (line: Line, slip: Slip) {
  var readings = leaning
  readings.set(line, leaning.at(line) + slip)
  play(() => {
    _ = send_pane(joined("ann"), "Shed", readings)
    tab = glazier().open_tab("/bench")
    listed = text_of(tab, ".lean")
    tab.click("Shed")
    expect text_of(tab, "figcaption").contains(match listed {
      "Can't tell" => "The lean can't be trusted"
      "Square" => "It has no lean."
      else => "The top leans {listed}."
    })
  })
}

test "she can follow any advice, and then neither her list nor the screen warns her" (skew: Slip) {
  readings = lettered([2000, 2000, 2000, 300, 300, 300, 2022 + skew, 2022 - skew])
  play(() => {
    gil = glazier()
    tab = gil.open_tab("/bench/{send_pane(joined("ann"), "Shed", readings)}")
    tab.type("Clearance", "1")
    (_, advice) = text_of(tab, ".binds").cut_text("It needs about ")
    if advice is some(words) {
      tab.type("Clearance", words.cut(' ').0)
      tab.click("Approve this size")
      expect tab.is_visible("Mark as cut") and tab.count(css(".binds")) == 0
      tab.visit("/bench?tray=approved")
      expect text_of(tab, "td .status") == "Agree"
    } else {
      tab.type("Clearance", "20")
      expect text_of(tab, ".binds").ends_with("It needs a template.") == (skew != 0)
    }
  })
}

test "she circles one reading on the drawing, and can't approve until it's back" {
  play(() => {
    (gil, ann) = (glazier(), joined("ann"))
    id = send_kitchen(ann)
    tab = gil.open_tab("/bench/{id}")
    tab.click(css("[data-letter=A] .target"))
    tab.click(css("[data-letter=E] .target"))
    expect tab.count(css(".pencil")) == 1 and tab.count(css("[data-letter=E] .pencil")) == 1
    expect tab.is_visible("Height at the middle, 799 mm. The other seven readings stand.")
    tab.type("Message to ann, if any", "Brush out the sill.")
    tab.click("Send E back")
    expect tab.is_disabled("Approve this size") and tab.is_disabled("Circle E")
    asked = ann.send(Server.panes.one(id)).remeasures
    expect asked.size == 1 and asked[0].line is :down_middle
    expect asked[0].message == "Brush out the sill."

    measure_again(ann, id, :down_middle, 802)
    expect becomes_true(2s, () => tab.is_enabled("Approve this size"))
    expect text_of(tab, ".working dt") == "Tightest width (C) | Tightest height (D)"
    expect text_of(tab, ".size") == "597 × 797 mm"
  })
}

test "she can rub out a circle, and withdraw an approval" {
  play(() => {
    gil = glazier()
    id = send_kitchen(joined("ann"))
    send_back_now(gil, id, :top)
    tab = gil.open_tab("/bench/{id}")
    tab.click("Circle D")
    expect tab.is_visible("Height on the left, 800 mm. What's already circled stays out too.")
    tab.click("Leave it")
    tab.click("Rub out the circle on A")
    tab.click("Approve this size")
    expect text_of(tab, ".badge") == "To cut"
    tab.click("Withdraw approval")
    expect text_of(tab, ".badge") == "To check"
  })
}

test "Approve is stopped once if the customer has changed a figure under her" {
  play(() => {
    (gil, ann) = (glazier(), joined("ann"))
    id = send_kitchen(ann)
    tab = gil.open_tab("/bench/{id}")
    measure_again(ann, id, :top, 597)
    wait(2s)
    tab.click("Approve this size")
    expect text_of(tab, ".badge") == "To check" and tab.screen().contains("changed")
    tab.click("Approve this size")
    expect gil.send(Server.bench.job(id)).cutting?.width == 594
  })
}

test "a change while she's being asked to confirm stops the cut" {
  play(() => {
    (gil, ann) = (glazier(), joined("ann"))
    id = send_kitchen(ann)
    approve_now(gil, id)
    tab = gil.open_tab("/bench/{id}")
    tab.click("Mark as cut")
    measure_again(ann, id, :top, 590)
    approve_now(gil, id)
    wait(2s)
    tab.click("Mark it cut")
    expect text_of(tab, ".badge") == "To cut" and text_of(tab, ".size") == "587 × 796 mm"
    expect tab.screen().contains("changed")
  })
}

test "her notes are saved, and nothing private reaches the customer's browser" {
  play(() => {
    (gil, ann) = (glazier(), joined("ann"))
    id = send_kitchen(ann)
    tab = gil.open_tab("/bench/{id}")
    tab.type(css("textarea"), "Slow to pay.")
    tab.click("Save notes")
    tab.click("Approve this size")
    tab.reload()
    expect tab.value(css("textarea")) == "Slow to pay."

    customer = ann.open_tab("/panes/{id}")
    expect text_of(customer, ".badge") == "Approved"
    expect not customer.received_text().contains(each("Slow to pay", "clearance\":"))
  })
}

test "the same length again answers a circle, and her working names every tightest reading" {
  play(() => {
    (gil, ann) = (glazier(), joined("ann"))
    id = send_pane(ann, "Dormer", dormer)
    (tab, own) = (gil.open_tab("/bench/{id}"), ann.open_tab("/panes/{id}"))
    tab.click("Circle C")
    tab.click("Send C back")
    wait(2s)
    own.type("Width at the bottom", "600")
    own.click("Send reading C")
    wait(2s)
    expect text_of(tab, ".badge") == "To check"
    expect text_of(tab, ".working dt") == "Tightest width (A, B, C) | Tightest height (D, E, F)"
    expect text_of(tab, ".working dd") == "600 − 3 = 597 | 800 − 3 = 797"
    for screen in [tab, own] {
      expect history(screen)
        == ["Sent to the glazier", "C sent back", "C measured again, and still 600 mm"]
    }
  })
}
