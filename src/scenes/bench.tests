// The glazier's list of panes.
import test_tabs { BrowserTab, css, open_tab }
import server/scenarios { becomes_true, wait }
import ../../share/readings { Readings }
import ../account { joined, sign_in_by_form }
import ../helpers/openings { dormer, kitchen, leaning, lettered }
import ../helpers/steps {
  approve_now, cut_now, glazier, measure_again, send_back_now, send_kitchen, send_pane,
}
import ../main { play }
import ../panes
import ../samples
import ../workshop

with scenarios, test_tabs

fn trays(tab: BrowserTab) -> Text { tab.texts(css("[role=tab]")).join(", ") }

fn names(tab: BrowserTab) -> List<Text> { tab.texts(css(".row-link")) }

fn sizes(tab: BrowserTab) -> List<Text> { tab.texts(css("td .figures")) }

test "a glazier signs in to her bench, and a customer can't open it" {
  play(() => {
    (_, tab) = (glazier(), open_tab("/sign-in"))
    sign_in_by_form(tab, "gil", "a-password")
    expect tab.address() == "/bench" and tab.count(css(".empty")) == 1

    customer = joined("ann").open_tab("/bench")
    expect customer.texts(css("nav a")) == ["Measure", "My panes"]
    expect customer.texts(css("h1")) == ["You don't have permission to do that."]
  })
}

test "each pane to check has its lean, its doubts and its proposed size, oldest first" {
  play(() => {
    (gil, ann, bo) = (glazier(), joined("ann"), joined("bo"))
    shed = send_pane(ann, "Shed", leaning)
    wait(1m)
    _ = send_pane(bo, "Attic", Readings { ..kitchen, right: 780 })
    wait(1m)
    tab = gil.open_tab("/bench")
    _ = send_kitchen(ann)
    expect becomes_true(2s, () => names(tab) == ["Shed", "Attic", "Kitchen"])
    expect tab.texts(css(".lean")) == ["10 mm left", "Can't tell", "2 mm left"]
    expect tab.texts(css("td .status")) == ["May bind", "F in doubt", "Agree"]
    expect sizes(tab) == ["597 × 797", "597 × 777", "597 × 796"]

    // The Shed's top left corner would be at 106.25 if it were square, and 102.6 if drawn to scale.
    outline = tab.attribute(css("tbody tr:has(a[href$='{shed}']) .opening"), "points") else ""
    expect outline.starts_with("76.")

    wait(1m)
    measure_again(ann, shed, :top, 601)
    expect becomes_true(2s, () => names(tab) == ["Attic", "Kitchen", "Shed"])
    tab.type("Find a pane or a customer", "bo")
    expect becomes_true(2s, () => names(tab) == ["Attic"])
  })
}

test "a mistyped side gives no lean until it's corrected, and a mistyped middle doesn't matter" {
  play(() => {
    (gil, ann) = (glazier(), joined("ann"))
    readings = lettered([600, 600, 600, 800, 800, 780, 1000, 1000])
    id = send_pane(ann, "Attic", readings)
    tab = gil.open_tab("/bench")
    expect tab.texts(css(".lean, td .status")) == ["Can't tell", "F in doubt"]
    measure_again(ann, id, :right, 800)
    tab.reload()
    expect tab.texts(css(".lean, td .status")) == ["Square", "Agree"]
    measure_again(ann, id, :across_middle, 620)
    tab.reload()
    expect tab.texts(css(".lean, td .status")) == ["Square", "B in doubt"]
  })
}

test "a mistyped bottom width gives no lean, on her list or on the pane's screen" {
  play(() => {
    readings = lettered([1100, 1100, 110, 600, 600, 600, 1249, 1257])
    _ = send_pane(joined("ann"), "Attic", readings)
    tab = glazier().open_tab("/bench")
    expect tab.texts(css(".lean, td .status")) == ["Can't tell", "C in doubt"]
    tab.click("Attic")
    expect tab.texts(css("figcaption"))[0].contains("The lean can't be trusted")
  })
}

test "each pane is in one tray, and a new clearance changes only proposed sizes" {
  play(() => {
    (gil, ann) = (glazier(), joined("ann"))
    ids = ["A", "B", "C", "D", "E", "F"].map(name => send_pane(ann, name, kitchen))
    send_back_now(gil, ids[2], :left)
    approve_now(gil, ids[3], clearance: 2)
    approve_now(gil, ids[4], clearance: 4)
    cut_now(gil, ids[4])
    ann.send(Server.panes.cancel(ids[5]))

    tab = gil.open_tab("/bench")
    tab.click("Usual clearance: 3 mm")
    tab.type("Clearance", "0")
    tab.click("Save")
    expect tab.is_visible("Enter a clearance from 1 to 20 mm.")
    tab.type("Clearance", "6")
    tab.click("Save")
    expect trays(tab) == "To check 2, With customer 1, To cut 1, Cut 1, Cancelled 1"
    expect sizes(tab) == ["594 × 793", "594 × 793"]

    tab.click("With customer 1")
    expect tab.texts(css("td .status")) == ["D sent back"]
    tab.click("To cut 1")
    expect names(tab) == ["D"] and sizes(tab) == ["598 × 797"]
    tab.click("Cut 1")
    expect names(tab) == ["E"] and sizes(tab) == ["596 × 795"]
  })
}

test "she loads the samples once, and clearing them leaves real panes alone" {
  play(() => {
    (gil, ann) = (glazier(), joined("ann"))
    _ = send_kitchen(ann)
    tab = gil.open_tab("/bench")
    tab.click("Load sample jobs")
    expect trays(tab) == "To check 5, With customer 1, To cut 1, Cut 0, Cancelled 0"
    expect tab.texts(css("td .status")) == ["Agree", "May bind", "B in doubt", "Agree", "Agree"]
    expect gil.send(Server.samples.load()) fails e and e.message.contains("already on the bench")
    expect ann.send(Server.samples.clear()) fails e and e.kind is :forbidden
    expect ann.send(Server.panes.mine()).size == 1

    cut_now(gil, "sample-approved")
    wait(2s)
    tab.click("Clear the sample jobs")
    expect trays(tab) == "To check 1, With customer 0, To cut 0, Cut 0, Cancelled 0"
    expect names(tab) == ["Kitchen"] and gil.send(Server.workshop.note("sample-leaning")) == ""
  })
}

test "To cut has the earliest approved first, and Cut has the latest cut first" {
  play(() => {
    (gil, ann) = (glazier(), joined("ann"))
    ids = Map.of(["Attic", "Porch", "Shed"], name => { (name, send_pane(ann, name, dormer)) })

    for name in ["Porch", "Attic", "Shed"] {
      wait(1m)
      approve_now(gil, ids[name])
    }

    expect names(gil.open_tab("/bench?tray=approved")) == ["Porch", "Attic", "Shed"]
    for name in ["Porch", "Shed", "Attic"] {
      wait(1m)
      cut_now(gil, ids[name])
    }

    expect names(gil.open_tab("/bench?tray=cut")) == ["Attic", "Shed", "Porch"]
  })
}

test "on an empty bench, each tray says so in its own words" {
  play(() => {
    tab = glazier().open_tab("/bench")
    for (tray, words) in [
      ("To check", "There's nothing to check. Panes land here when customers send or change them."),
      ("With customer", "No readings are out to be measured again."),
      ("To cut", "Nothing is waiting to be cut."),
      ("Cut", "No glass has been cut yet."),
      ("Cancelled", "No pane has been cancelled or turned away."),
    ] {
      tab.click("{tray} 0")
      expect tab.texts(css(".empty")) == [words]
    }
  })
}
