// Turning a pane away, and what she and its customer then see.
import calls { Edit }
import test_tabs { css }
import server/scenarios { kill, start, wait }
import ../account { joined }
import ../bench
import ../helpers/openings { kitchen }
import ../helpers/screens { history, text_of }
import ../helpers/steps {
  approve_now, cut_now, glazier, send_back_now, send_kitchen, send_pane, turn_away_now,
}
import ../main { play }
import ../panes
import ../samples
import ../workshop

with scenarios, test_tabs

const button = "Turn this pane away…"
const field = "Tell ann why, if you like"

test "both lists and both screens say that it was turned away, even after a restart" {
  message = "I don't cut sealed units."
  play(() => {
    (gil, ann) = (glazier(), joined("ann"))
    id = send_kitchen(ann)
    send_back_now(gil, id, :top)
    _ = gil.send(Server.workshop.write_note(id, Edit.of("", "Slow to pay.")))
    tab = gil.open_tab("/bench/{id}")
    tab.click("Circle D")
    tab.click(button)
    tab.type(field, message)
    tab.click("Turn it away")
    expect text_of(tab, "main button") == "Save notes"
    if each(false, true) {
      kill()
      start([])
      tab.reload()
    }

    customer = ann.open_tab("/panes/{id}")
    for screen in [copy tab, copy customer] {
      expect text_of(screen, ".badge") == "Turned away" and screen.count(css(".pencil")) == 0
      expect text_of(screen, ".parting blockquote") == message
      expect history(screen) == ["Sent to the glazier", "A sent back", "Turned away: “{message}”"]
      expect not screen.screen().lower_ascii().contains("cancel")
    }

    expect customer.count(css("main button")) == 0
    customer.visit("/panes")
    expect text_of(customer, ".badge") == "Turned away"
    expect not customer.received_text().contains("Slow to pay")

    tab.visit("/bench")
    expect text_of(tab, "[role=tab]")
      == "To check 0 | With customer 0 | To cut 0 | Cut 0 | Cancelled 1"
    tab.click("Cancelled 1")
    expect text_of(tab, ".row-link, td .status") == "Kitchen | Turned away"
  })
}

test "she's asked first, and her message may be blank or up to 1,000 characters" {
  (message, entry) =
    each(("", "Turned away"), ("é".repeat(1_000), "Turned away: “{"é".repeat(1_000)}”"))
  play(() => {
    gil = glazier()
    id = send_kitchen(joined("ann"))
    approve_now(gil, id)
    tab = gil.open_tab("/bench/{id}")
    tab.click(button)
    tab.click("Keep it")
    tab.click(button)
    tab.type(field, "é".repeat(1_001))
    tab.click("Turn it away")
    expect tab.is_visible("Keep it to 1,000 characters.") and text_of(tab, ".badge") == "To cut"

    tab.type(field, message)
    tab.click("Turn it away")
    expect history(tab) == ["Sent to the glazier", "Approved", entry]
    expect tab.count(css(".parting")) == if message.is_empty() { 0 } else { 1 }
    expect tab.count(css(".size")) == 0
  })
}

test "a finished pane isn't offered, and a cancelled one still says who cancelled it" {
  play(() => {
    (gil, ann) = (glazier(), joined("ann"))
    ids = ["Attic", "Porch", "Shed"].map(name => send_pane(ann, name, kitchen))
    approve_now(gil, ids[0])
    cut_now(gil, ids[0])
    ann.send(Server.panes.cancel(ids[1]))
    wait(1m)
    turn_away_now(gil, ids[2])

    tab = gil.open_tab("/bench/{ids[0]}")
    expect text_of(tab, ".badge") == "Cut" and not tab.is_visible(button)
    tab.visit("/bench?tray={each("cancelled", "turned_away")}")
    expect text_of(tab, ".row-link, td .status") == "Shed | Turned away | Porch | Agree"
    tab.click("Porch")
    expect text_of(tab, ".badge") == "Cancelled" and not tab.is_visible(button)
    expect tab.is_visible("The customer has cancelled this pane, so there's nothing to cut.")
  })
}

test "a sample can be turned away, and is cleared with the rest" {
  play(() => {
    gil = glazier()
    gil.send(Server.samples.load())
    tab = gil.open_tab("/bench/sample-leaning")
    tab.click(button)
    tab.click("Turn it away")
    expect text_of(tab, ".badge") == "Turned away"
    gil.send(Server.samples.clear())
    expect gil.send(Server.bench.tray(:cancelled)).panes.is_empty()
  })
}
