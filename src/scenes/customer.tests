// What a customer sees of the panes that they've sent.
import test_tabs { css, open_tab }
import server/scenarios { becomes_true, wait }
import ../../share/readings { Readings }
import ../account { joined, sign_in_by_form }
import ../helpers/openings { kitchen }
import ../helpers/screens { history, text_of }
import ../helpers/steps { approve_now, cut_now, glazier, send_back_now, send_kitchen, send_pane }
import ../main { play }
import ../panes

with scenarios, test_tabs

test "the list has only their own panes, with any that needs them first" {
  play(() => {
    (gil, ann, bo) = (glazier(), joined("ann"), joined("bo"))
    ids = ["Attic", "Porch", "Shed"].map(name => {
      wait(1m)
      send_pane(ann, name, kitchen)
    })

    send_back_now(gil, ids[0], :top)
    approve_now(gil, ids[1])

    tab = ann.open_tab("/panes")
    expect tab.texts(css(".card h2")) == ["Attic", "Shed", "Porch"]
    expect text_of(tab, ".badge") == "Please measure again | With the glazier | Approved"

    stranger = bo.open_tab("/panes")
    expect stranger.count(css(".card")) == 0 and stranger.count(css(".empty")) == 1
    stranger.visit("/panes/{ids[0]}")
    expect stranger.is_visible("There's no such pane.")
  })
}

test "a link to a pane asks a visitor to sign in, and then shows each reading" {
  play(() => {
    tab = open_tab("/panes/{send_kitchen(joined("ann"))}")
    sign_in_by_form(tab, "ann", "a-password")
    lengths: List<Text> = ["602", "601", "600", "800", "799", "801", "1001", "1000"]
    expect tab.texts(css(".length")) == lengths
    expect tab.texts(css(".reading-list .figures")) == lengths.map(length => "{length} mm")
  })
}

test "a circled reading appears as they watch, and they answer just that" {
  play(() => {
    (gil, ann) = (glazier(), joined("ann"))
    id = send_kitchen(ann)
    tab = ann.open_tab("/panes/{id}")
    send_back_now(gil, id, :bottom, "Get into the corner.")
    expect becomes_true(2s, () => tab.is_visible("Measure C again"))
    expect tab.count(css(".pencil")) == 1 and tab.count(css("[data-letter=C] .pencil")) == 1

    expect tab.is_visible("You had 600 mm. If you get the same, send that.")
    expect tab.texts(css(".remeasure blockquote")) == ["Get into the corner."]

    wait(1s)
    tab.type("Width at the bottom", "603")
    tab.click("Send reading C")
    expect text_of(tab, ".badge") == "With the glazier" and tab.count(css(".pencil")) == 0
    expect ann.send(Server.panes.one(id)).readings == Readings { ..kitchen, bottom: 603 }
    expect history(tab) == [
      "Sent to the glazier",
      "C sent back: “Get into the corner.”",
      "C changed from 600 to 603 mm",
    ]
  })
}

test "they're warned that a change withdraws approval, and it does" {
  play(() => {
    (gil, ann) = (glazier(), joined("ann"))
    id = send_kitchen(ann)
    approve_now(gil, id)
    tab = ann.open_tab("/panes/{id}")
    (button, field, typed, entry) = each(
      ("Change E", "New reading", "798", "E changed from 799 to 798 mm"),
      ("Change the details", "What kind of glass?", "obscured", "Details changed"),
    )
    tab.click(button)
    expect button != "Change E" or tab.is_visible("Height at the middle is 799 mm at present.")
    expect tab.is_visible("This pane is approved. Changing it withdraws that approval.")
    tab.type(field, typed)
    tab.click("Save")
    expect text_of(tab, ".badge") == "With the glazier"
    expect history(tab) == ["Sent to the glazier", "Approved", entry, "Approval withdrawn"]
  })
}

test "a change that's too late for the cut is refused, and nothing more is offered" {
  play(() => {
    (gil, ann) = (glazier(), joined("ann"))
    id = send_kitchen(ann)
    approve_now(gil, id)
    tab = ann.open_tab("/panes/{id}")
    tab.click("Change A")
    tab.type("New reading", "590")
    cut_now(gil, id)
    wait(2s)
    tab.click("Save")
    expect tab.texts(css(".form-error")) == ["The glass has been cut, so the figures are locked."]
    tab.click("Leave it")
    expect text_of(tab, ".badge") == "Cut" and tab.count(css("main button")) == 0
    expect ann.send(Server.panes.one(id)).readings == kitchen
  })
}

test "cancelling asks first" {
  play(() => {
    ann = joined("ann")
    tab = ann.open_tab("/panes/{send_kitchen(ann)}")
    tab.click("Cancel this pane")
    tab.click("Keep it")
    expect text_of(tab, ".badge") == "With the glazier"
    tab.click("Cancel this pane")
    tab.click("Cancel it")
    expect text_of(tab, ".badge") == "Cancelled"
  })
}
