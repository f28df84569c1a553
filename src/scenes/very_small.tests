// An opening so small that it may have been measured in centimetres, on each screen that shows it.
import test_tabs { BrowserTab }
import server/scenarios
import ../../share/readings { Line }
import ../account { joined }
import ../helpers/openings { lettered }
import ../helpers/screens { measure, text_of }
import ../helpers/steps { approve_now, cut_now, glazier, send_back_now, send_pane }
import ../main { play }
import ../panes

with scenarios, test_tabs

const question = "This opening is very small. Was it measured in centimetres? Every reading has to be in millimetres, and 120 cm is 1200 mm."

const warning = "This opening is very small. It may have been measured in centimetres."

fn send_sheet(tab: BrowserTab) {
  tab.type("Which window is it?", "Hatch")
  tab.click("Send to the glazier")
}

test "a window that's typed in centimetres is queried, and can still be sent and approved" {
  play(() => {
    customer = joined("ann").open_tab("/")
    measure(customer, lettered([120, 120, 120, 150, 150, 150, 192, 192]))
    expect not customer.screen().contains("readings agree")
    expect text_of(customer, ".alert") == question
    send_sheet(customer)
    expect text_of(customer, "h1") == "Hatch" and text_of(customer, ".alert") == question

    tab = glazier().open_tab("/bench")
    expect text_of(tab, "td .status") == "Very small"
    tab.click("Hatch")
    expect text_of(tab, ".alert") == warning
    tab.type("Glass", "clear_4")
    tab.click("Approve this size")
    expect text_of(tab, ".badge") == "To cut" and text_of(tab, ".size") == "117 × 147 mm"
  })
}

test "on her list, it comes after sent back and in doubt, and before may bind" {
  (readings, is_sent_back, listed) = each(
    (lettered([249, 249, 249, 249, 249, 249, 352, 352]), false, "Very small"),
    (lettered([249, 249, 249, 249, 250, 249, 352, 352]), false, "Agree"),
    (lettered([150, 150, 150, 900, 900, 900, 912, 912]), false, "Agree"),
    (lettered([120, 130, 120, 150, 150, 150, 192, 192]), false, "B in doubt"),
    (lettered([120, 130, 120, 150, 150, 150, 192, 192]), true, "A sent back"),
    (lettered([249, 249, 249, 249, 249, 249, 360, 344]), false, "Very small"),
    (lettered([249, 249, 249, 249, 250, 249, 360, 344]), false, "May bind"),
  )
  play(() => {
    gil = glazier()
    id = send_pane(joined("ann"), "Hatch", readings)
    if is_sent_back { send_back_now(gil, id, :top) }
    tab = gil.open_tab(if is_sent_back { "/bench?tray=remeasuring" } else { "/bench" })
    expect text_of(tab, "td .status") == listed
  })
}

test "the form both points at a reading that disagrees and asks about centimetres" {
  play(() => {
    tab = joined("ann").open_tab("/")
    measure(tab, lettered([120, 130, 120, 150, 150, 150, 192, 192]))
    expect text_of(tab, ".doubt strong") == "B is 10 mm longer than the other widths suggest."
    expect tab.is_visible(question)
  })
}

test "the customer is asked until the pane is finished" {
  play(() => {
    (gil, ann) = (glazier(), joined("ann"))
    readings = lettered([120, 120, 120, 150, 150, 150, 192, 192])
    id = send_pane(ann, "Hatch", readings)
    approve_now(gil, id)
    tab = ann.open_tab("/panes/{id}")
    expect tab.is_visible(question)
    if each(true, false) { cut_now(gil, id) } else { ann.send(Server.panes.cancel(id)) }
    tab.reload()
    expect text_of(tab, "h1") == "Hatch" and not tab.is_visible(question)
  })
}

type Centimetres = Int where 100 <= it <= 249

// Whether or not the readings agree, a single width or height of 250 mm is enough to pass.
test "every screen queries an opening just when all its widths and heights are under 250" (
  width: Centimetres,
  height: Centimetres,
  longer: Line?,
) {
  diagonal = F64(width).hypot(F64(height)).round().to_int() else panic("sides are bounded")
  var readings = lettered([width, width, width, height, height, height, diagonal, diagonal])
  if longer is some(line) { readings.set(line, 250) }
  is_very_small = longer is none or longer?.direction == :diagonal
  play(() => {
    customer = joined("ann").open_tab("/")
    measure(customer, readings)
    expect customer.is_visible(question) == is_very_small
    expect not (is_very_small and customer.screen().contains("readings agree"))
    send_sheet(customer)
    expect text_of(customer, "h1") == "Hatch" and customer.is_visible(question) == is_very_small

    tab = glazier().open_tab("/bench")
    listed = text_of(tab, "td .status")
    expect listed.ends_with("in doubt") or (listed == "Very small") == is_very_small
    tab.click("Hatch")
    expect tab.is_visible(warning) == is_very_small
  })
}
