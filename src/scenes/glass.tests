// Settling the glass, on the glazier's screen for a pane.
import calls { Edit }
import test_tabs { BrowserTab, css }
import server/scenarios { TestClient, wait }
import ../../share/details { Glass, Place }
import ../../share/stock { Stock }
import ../account { joined }
import ../bench { glazier }
import ../main { play }
import ../panes { measure_again, named, square }
import ./job { text_of }

with scenarios, test_tabs

const laminated = "6.4 mm clear laminated | 6.4 mm frosted laminated"
const all_five = "4 mm clear | 6 mm clear | 4 mm patterned | {laminated}"

fn offered(tab: BrowserTab) -> Text { text_of(tab, ".approval option:not([value=''])") }

fn saved_glass(gil: TestClient, id: Str) -> Stock? { gil.send(Server.bench.job(id)).cutting?.glass }

fn send_hall(ann: TestClient, glass: Glass = :clear, place: Place = :elsewhere) -> Text {
  ann.send(Server.panes.send(named("Hall", glass, place), square(200, 300)))
}

fn move_hall_low(ann: TestClient, id: Str) {
  _ = ann.send(Server.panes.describe(id, Edit.of(named("Hall"), named("Hall", place: :low))))
}

test "her screen starts on the glass that fits what was asked for, and saves it" {
  (asked_for, place, glass, on_offer) = each(
    (Glass.clear, Place.elsewhere, Stock.clear_4, all_five),
    (Glass.clear, Place.door, Stock.clear_laminated, laminated),
    (Glass.obscured, Place.elsewhere, Stock.patterned_4, all_five),
    (Glass.obscured, Place.near_door, Stock.frosted_laminated, laminated),
    (Glass.safety, Place.elsewhere, Stock.clear_laminated, laminated),
  )
  play(() => {
    gil = glazier()
    id = send_hall(joined("ann"), asked_for, place)
    tab = gil.open_tab("/bench/{id}")
    expect tab.value("Glass") == glass.name and offered(tab) == on_offer
    tab.click("Approve this size")
    expect saved_glass(gil, id) == glass
  })
}

test "if the customer isn't sure she has to choose, and again once her approval is lost" {
  (place, on_offer) = each((Place.elsewhere, all_five), (Place.low, laminated))
  play(() => {
    gil = glazier()
    id = send_hall(joined("ann"), :unsure, place)
    tab = gil.open_tab("/bench/{id}")
    expect tab.value("Glass") == "" and offered(tab) == on_offer
    tab.click("Approve this size")
    expect text_of(tab, ".field-error") == "This is required." and saved_glass(gil, id) is none

    tab.type("Glass", "frosted_laminated")
    tab.click("Approve this size")
    expect saved_glass(gil, id) is some(:frosted_laminated)
    tab.click("Withdraw approval")
    expect tab.value("Glass") == ""
  })
}

test "she may pick any glass on offer, and it stays while a reading changes" {
  glass = each(Stock.all)
  play(() => {
    (gil, ann) = (glazier(), joined("ann"))
    id = send_hall(ann)
    tab = gil.open_tab("/bench/{id}")
    tab.type("Glass", glass.name)
    measure_again(ann, id, :top, 201)
    wait(2s)
    for _ in 0..2 { tab.click("Approve this size") }
    expect saved_glass(gil, id) == glass
  })
}

test "a move to a low place takes ordinary glass off her screen, whether or not she picked it" {
  play(() => {
    (gil, ann) = (glazier(), joined("ann"))
    id = send_hall(ann)
    tab = gil.open_tab("/bench/{id}")
    if each(false, true) { tab.type("Glass", "clear_6") }
    if each(false, true) { tab.click("Approve this size") }
    move_hall_low(ann, id)
    wait(2s)
    expect tab.value("Glass") == "clear_laminated" and offered(tab) == laminated
    expect text_of(tab, ".badge") == "To check"
  })
}

test "ordinary glass is refused from a screen that hasn't caught up with the move" {
  play(() => {
    (gil, ann) = (glazier(), joined("ann"))
    id = send_hall(ann)
    tab = gil.open_tab("/bench/{id}")
    tab.set_network(:offline)
    move_hall_low(ann, id)
    expect tab.value("Glass") == "clear_4"
    tab.click("Approve this size")
    tab.set_network(:ok)
    wait(20s)
    expect tab.screen().contains("has changed") and saved_glass(gil, id) is none
  })
}
