// The cutting list, as the glazier uses it.
import calls { Edit }
import test_tabs { BrowserTab, css, open_tab }
import server/scenarios { wait }
import ../bench { cut_now, glazier }
import ../cutting_list { five_to_cut }
import ../main { play }
import ../panes { named, square }

with scenarios, test_tabs

const list_address = "/bench/cutting-list"

// Each heading and each row, from the top.
pub fn lines(tab: BrowserTab) -> List<Text> { tab.texts(css(".group :is(h2, tbody tr)")) }

test "she opens the list from To cut, and it has each approved pane under its glass" {
  play(() => {
    bench = five_to_cut()
    _ = bench.ann.send(Server.panes.send(named("Unchecked"), square(900, 900)))
    tab = bench.gil.open_tab("/bench?tray=approved")
    tab.click("Open the cutting list")
    expect lines(tab) == [
      "4 mm clear 3 panes, 1.45 m²",
      "ann Landing 997 × 497",
      "ann Kitchen 597 × 797",
      "ann Larder 797 × 597",
      "4 mm patterned 1 pane, 0.13 m²",
      "bo Bathroom 500 × 250",
      "6.4 mm clear laminated 1 pane, 0.59 m²",
      "bo Back door 497 × 1197",
    ]

    moving = Edit.of(named("Landing"), named("Landing", place: :low))
    _ = bench.ann.send(Server.panes.describe(bench.id("Landing"), moving))
    for name in ["Bathroom", "Back door"] { cut_now(bench.gil, bench.id(name)) }
    wait(2s)
    expect lines(tab)
      == ["4 mm clear 2 panes, 0.95 m²", "ann Kitchen 597 × 797", "ann Larder 797 × 597"]
  })
}

test "an empty list says so" {
  play(() => {
    expect glazier().open_tab(list_address).is_visible("Nothing is waiting to be cut.")
  })
}

test "a customer is refused the list, and a visitor has to sign in" {
  play(() => {
    customer = five_to_cut().ann.open_tab(list_address)
    expect customer.texts(css("h1")) == ["You don't have permission to do that."]
    visitor = open_tab(list_address)
    expect lines(visitor).is_empty() and visitor.is_visible("Password")
  })
}
