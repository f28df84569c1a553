// The glazier's screen for one pane.
import calls { Edit }
import test_tabs { css }
import server/scenarios { becomes_true, wait }
import ../../share/cutting { Clearance, Cutting }
import ../account { joined }
import ../bench
import ../helpers/openings { dormer }
import ../helpers/screens { history, text_of }
import ../helpers/steps { glazier, measure_again, send_back_now, send_kitchen, send_pane }
import ../main { play }
import ../panes
import ../workshop

with scenarios, test_tabs

test "she sees the working, approves with her own clearance, and marks it cut" {
  play(() => {
    (gil, ann) = (glazier(), joined("ann"))
    id = send_kitchen(ann)
    tab = gil.open_tab("/bench")
    tab.click("Kitchen")
    expect tab.is_visible("ann · ann@example.com · Glass: Clear")
    expect text_of(tab, ".size") == "597 × 796 mm"
    expect text_of(tab, ".working dt") == "Tightest width (C) | Tightest height (E)"
    expect text_of(tab, ".working dd") == "600 − 3 = 597 | 799 − 3 = 796"

    tab.type("Clearance", "21")
    tab.click("Approve this size")
    expect tab.is_visible("Enter a clearance from 1 to 20 mm.")
    tab.type("Clearance", "5")
    expect text_of(tab, ".size") == "595 × 794 mm"
    tab.click("Approve this size")
    tab.reload()
    tab.click("Mark as cut")
    expect tab.is_visible("Mark 595 × 794 as cut?")
    tab.click("Mark it cut")
    expect text_of(tab, ".badge") == "Cut" and text_of(tab, "main button") == "Save notes"
    expect gil.send(Server.bench.job(id)).cutting
      == Cutting { width: 595, height: 794, clearance: 5, glass: :clear_4 }
  })
}

test "the proposal starts from her usual clearance" {
  play(() => {
    gil = glazier()
    _ = gil.send(Server.workshop.set_usual_clearance(Edit.of(3, 4)))
    tab = gil.open_tab("/bench/{send_kitchen(joined("ann"))}")
    expect tab.value("Clearance") == "4" and text_of(tab, ".size") == "596 × 795 mm"
  })
}

test "the size on her screen is the one that's saved, though the usual clearance has changed" {
  play(() => {
    gil = glazier()
    id = send_kitchen(joined("ann"))
    tab = gil.open_tab("/bench/{id}")
    _ = gil.send(Server.workshop.set_usual_clearance(Edit.of(3, 8)))
    wait(2s)
    shown = text_of(tab, ".size")
    tab.click("Approve this size")
    expect gil.send(Server.bench.job(id)).cutting is some(saved) and shown == "{saved.size()} mm"
  })
}

test "she circles one reading on the drawing, and can't approve until it's back" {
  play(() => {
    (gil, ann) = (glazier(), joined("ann"))
    id = send_kitchen(ann)
    tab = gil.open_tab("/bench/{id}")
    tab.click(css("[data-letter=A] .target"))
    tab.click(css("[data-letter=E] .target"))
    expect tab.count(css(".pencil")) == 1 and tab.count(css("[data-letter=E] .pencil")) == 1
    expect tab.is_visible("Height at the middle, 799 mm. The other seven readings stand.")
    tab.type("Message to ann, if any", "Brush out the sill.")
    tab.click("Send E back")
    expect tab.is_disabled("Approve this size") and tab.is_disabled("Circle E")
    asked = ann.send(Server.panes.one(id)).remeasures
    expect asked.size == 1 and asked[0].line is :down_middle
    expect asked[0].message == "Brush out the sill."

    measure_again(ann, id, :down_middle, 802)
    expect becomes_true(2s, () => tab.is_enabled("Approve this size"))
    expect text_of(tab, ".working dt") == "Tightest width (C) | Tightest height (D)"
    expect text_of(tab, ".size") == "597 × 797 mm"
  })
}

test "she can rub out a circle, and withdraw an approval" {
  play(() => {
    gil = glazier()
    id = send_kitchen(joined("ann"))
    send_back_now(gil, id, :top)
    tab = gil.open_tab("/bench/{id}")
    tab.click("Circle D")
    expect tab.is_visible("Height on the left, 800 mm. What's already circled stays out too.")
    tab.click("Leave it")
    tab.click("Rub out the circle on A")
    tab.click("Approve this size")
    expect text_of(tab, ".badge") == "To cut"
    tab.click("Withdraw approval")
    expect text_of(tab, ".badge") == "To check"
  })
}

test "her notes are saved, and nothing private reaches the customer's browser" {
  play(() => {
    (gil, ann) = (glazier(), joined("ann"))
    id = send_kitchen(ann)
    tab = gil.open_tab("/bench/{id}")
    tab.type(css("textarea"), "Slow to pay.")
    tab.click("Save notes")
    tab.click("Approve this size")
    tab.reload()
    expect tab.value(css("textarea")) == "Slow to pay."

    customer = ann.open_tab("/panes/{id}")
    expect text_of(customer, ".badge") == "Approved"
    expect not customer.received_text().contains(each("Slow to pay", "clearance\":"))
  })
}

test "the same length again answers a circle, and her working names every tightest reading" {
  play(() => {
    (gil, ann) = (glazier(), joined("ann"))
    id = send_pane(ann, "Dormer", dormer)
    (tab, own) = (gil.open_tab("/bench/{id}"), ann.open_tab("/panes/{id}"))
    tab.click("Circle C")
    tab.click("Send C back")
    wait(2s)
    own.type("Width at the bottom", "600")
    own.click("Send reading C")
    wait(2s)
    expect text_of(tab, ".badge") == "To check"
    expect text_of(tab, ".working dt") == "Tightest width (A, B, C) | Tightest height (D, E, F)"
    expect text_of(tab, ".working dd") == "600 − 3 = 597 | 800 − 3 = 797"
    for screen in [tab, own] {
      expect history(screen)
        == ["Sent to the glazier", "C sent back", "C measured again, and still 600 mm"]
    }
  })
}
