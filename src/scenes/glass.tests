// Settling the glass, on the glazier's screen for a pane.
import calls { Edit }
import test_tabs { BrowserTab, css }
import server/scenarios { TestClient, checkpoint, wait }
import ../../share/details { GlassKind, Place }
import ../../share/stock { Stock }
import ../account { joined }
import ../bench
import ../helpers/openings { named, square }
import ../helpers/screens { text_of }
import ../helpers/steps { approve_now, cut_now, glazier, mail_to, measure_again, send_pane }
import ../main { play }
import ../panes
import ../samples

with scenarios, test_tabs

const hall = square(200, 300)
const laminated = "6.4 mm clear laminated | 6.4 mm frosted laminated"
const all_five = "4 mm clear | 6 mm clear | 4 mm patterned | {laminated}"

fn offered(tab: BrowserTab) -> Text { text_of(tab, ".approval option:not([value=''])") }

fn saved_glass(gil: TestClient, id: Str) -> Stock? { gil.send(Server.bench.job(id)).cutting?.glass }

fn move_hall_low(ann: TestClient, id: Str) {
  _ = ann.send(Server.panes.describe(id, Edit.of(named("Hall"), named("Hall", place: :low))))
}

test "her screen starts on the glass that fits what was asked for, and saves it" {
  (asked_for, place, glass, on_offer) = each(
    (GlassKind.clear, Place.elsewhere, Stock.clear_4, all_five),
    (GlassKind.clear, Place.door, Stock.clear_laminated, laminated),
    (GlassKind.obscured, Place.elsewhere, Stock.patterned_4, all_five),
    (GlassKind.obscured, Place.near_door, Stock.frosted_laminated, laminated),
    (GlassKind.safety, Place.elsewhere, Stock.clear_laminated, laminated),
  )
  play(() => {
    gil = glazier()
    id = send_pane(joined("ann"), "Hall", hall, asked_for, place)
    tab = gil.open_tab("/bench/{id}")
    expect tab.value("Glass") == glass.name and offered(tab) == on_offer
    tab.click("Approve this size")
    expect saved_glass(gil, id) == glass
  })
}

test "if the customer isn't sure she has to choose, and again once her approval is lost" {
  (place, on_offer) = each((Place.elsewhere, all_five), (Place.low, laminated))
  play(() => {
    gil = glazier()
    id = send_pane(joined("ann"), "Hall", hall, :unsure, place)
    tab = gil.open_tab("/bench/{id}")
    expect tab.value("Glass") == "" and offered(tab) == on_offer
    tab.click("Approve this size")
    expect text_of(tab, ".field-error") == "This is required." and saved_glass(gil, id) is none

    tab.type("Glass", "frosted_laminated")
    tab.click("Approve this size")
    expect saved_glass(gil, id) is some(:frosted_laminated)
    tab.click("Withdraw approval")
    expect tab.value("Glass") == ""
  })
}

test "she may pick any glass on offer, and it stays while a reading changes" {
  glass = each(Stock.all)
  play(() => {
    (gil, ann) = (glazier(), joined("ann"))
    id = send_pane(ann, "Hall", hall)
    tab = gil.open_tab("/bench/{id}")
    tab.type("Glass", glass.name)
    measure_again(ann, id, :top, 201)
    wait(2s)
    for _ in 0..2 { tab.click("Approve this size") }
    expect saved_glass(gil, id) == glass
  })
}

test "a move to a low place takes ordinary glass off her screen, whether or not she picked it" {
  play(() => {
    (gil, ann) = (glazier(), joined("ann"))
    id = send_pane(ann, "Hall", hall)
    tab = gil.open_tab("/bench/{id}")
    if each(false, true) { tab.type("Glass", "clear_6") }
    if each(false, true) { tab.click("Approve this size") }
    move_hall_low(ann, id)
    wait(2s)
    expect tab.value("Glass") == "clear_laminated" and offered(tab) == laminated
    expect text_of(tab, ".badge") == "To check"
  })
}

test "ordinary glass is refused from a screen that hasn't caught up with the move" {
  play(() => {
    (gil, ann) = (glazier(), joined("ann"))
    id = send_pane(ann, "Hall", hall)
    tab = gil.open_tab("/bench/{id}")
    tab.set_network(:offline)
    move_hall_low(ann, id)
    expect tab.value("Glass") == "clear_4"
    tab.click("Approve this size")
    tab.set_network(:ok)
    wait(20s)
    expect tab.screen().contains("has changed") and saved_glass(gil, id) is none
  })
}

test "her list and both screens name the glass while it's approved or cut, and only then" {
  play(() => {
    (gil, ann) = (glazier(), joined("ann"))
    id = send_pane(ann, "Hall", hall)
    approve_now(gil, id, glass: :clear_4)
    (list, job) = (gil.open_tab("/bench?tray=approved"), gil.open_tab("/bench/{id}"))
    own = ann.open_tab("/panes/{id}")
    expect text_of(list, ".glass span") == "4 mm clear"
    expect text_of(job, ".stock") == "4 mm clear" and text_of(own, ".stock") == "4 mm clear"

    move_hall_low(ann, id)
    wait(2s)
    list.click("To check 1")
    expect text_of(list, ".glass span") == "Clear"
    expect [job, own].all(tab => tab.count(css(".stock")) == 0)
    expect not own.screen().contains("4 mm clear")

    since = checkpoint()
    approve_now(gil, id, glass: :clear_laminated)
    cut_now(gil, id)
    expect mail_to("ann", since).map(it => Text(it.lines()[0]))
      == ["The glass for “Hall” has been cut, in 6.4 mm clear laminated."]
    list.click("Cut 1")
    expect text_of(list, ".glass span") == "6.4 mm clear laminated"
    expect [job, own].all(tab => text_of(tab, ".stock") == "6.4 mm clear laminated")
    expect not own.is_visible("Change the details")
    moving = Edit.of(named("Hall", place: :low), named("Hall"))
    expect ann.send(Server.panes.describe(id, moving)) fails e and e.message.contains("locked")
  })
}

test "a door is approved in laminated, and its customer sees that glass but no size" {
  play(() => {
    bo = joined("bo")
    id = send_pane(bo, "Back door", square(500, 1200), place: :door)
    tab = glazier().open_tab("/bench/{id}")
    tab.click("Approve this size")
    expect text_of(tab, ".size, .stock") == "497 × 1197 mm | 6.4 mm clear laminated"
    own = bo.open_tab("/panes/{id}")
    expect text_of(own, ".stock") == "6.4 mm clear laminated"
    expect not own.screen().contains(each("497", "1197"))
  })
}

test "the approved sample has a glass" {
  play(() => {
    gil = glazier()
    gil.send(Server.samples.load())
    expect saved_glass(gil, "sample-approved") is some(:clear_laminated)
  })
}
