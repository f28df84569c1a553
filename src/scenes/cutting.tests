// The cutting list, as the glazier uses it.
import calls { Edit }
import test_tabs { BrowserTab, css, open_tab }
import server/scenarios { checkpoint, kill, start, wait }
import ../../share/cutting { propose }
import ../../share/details { PaneName }
import ../../share/readings { Readings }
import ../../share/stock { Stock }
import ../account { joined, signed_in }
import ../bench
import ../helpers/openings { dormer, lettered, named, square }
import ../helpers/screens { confirm_cut, lines, list_address, text_of, tick }
import ../helpers/steps { approve_now, cut_now, glazier, mail_to, seen_now, send_pane }
import ../helpers/to_cut { approve_flats, five_to_cut }
import ../main { play }
import ../panes
import ../people { invited }
import ../workshop

with scenarios, test_tabs

test "she opens the list from To cut, and it has each approved pane under its glass" {
  play(() => {
    bench = five_to_cut()
    _ = send_pane(bench.ann, "Unchecked", square(900, 900))
    tab = bench.gil.open_tab("/bench?tray=approved")
    tab.click("Open the cutting list")
    expect lines(tab) == [
      "4 mm clear 3 panes, 1.45 m²",
      "ann Landing 997 × 497",
      "ann Dormer 597 × 797",
      "ann Larder 797 × 597",
      "4 mm patterned 1 pane, 0.13 m²",
      "bo Bathroom 500 × 250",
      "6.4 mm clear laminated 1 pane, 0.59 m²",
      "bo Back door 497 × 1197",
    ]

    moving = Edit.of(named("Landing"), named("Landing", place: :low))
    _ = bench.ann.send(Server.panes.describe(bench.id("Landing"), moving))
    for name in ["Bathroom", "Back door"] { cut_now(bench.gil, bench.id(name)) }
    wait(2s)
    expect lines(tab)
      == ["4 mm clear 2 panes, 0.95 m²", "ann Dormer 597 × 797", "ann Larder 797 × 597"]
  })
}

test "an empty list says so" {
  play(() => {
    expect glazier().open_tab(list_address).is_visible("Nothing is waiting to be cut.")
  })
}

test "a customer is refused the list, and a visitor has to sign in" {
  play(() => {
    customer = five_to_cut().ann.open_tab(list_address)
    expect customer.texts(css("h1")) == ["You don't have permission to do that."]
    visitor = open_tab(list_address)
    expect lines(visitor).is_empty() and visitor.is_visible("Password")
  })
}

test "she marks three cut after one question, and gets a page of just those, which lasts" {
  play(() => {
    bench = five_to_cut()
    (tab, since) = (bench.gil.open_tab(list_address), checkpoint())
    tick(tab, ["Bathroom", "Larder", "Dormer", "Landing", "Larder"])
    tab.click("Mark the ticked panes cut")
    expect tab.is_visible("Mark 3 panes as cut?")
    tab.click("Cancel")
    expect bench.still_to_cut().size == 5

    _ = bench.gil.send(Server.workshop.write_note(bench.id("Dormer"), Edit.of("", "Paid.")))
    wait(2s)
    confirm_cut(tab)
    expect mail_to("ann", since).size == 2 and mail_to("bo", since).size == 1
    expect bench.still_to_cut() == ["Larder", "Back door"]
    to_take: List<Text> = [
      "4 mm clear 2 panes, 0.97 m²",
      "ann Landing 997 × 497",
      "ann Dormer 597 × 797",
      "4 mm patterned 1 pane, 0.13 m²",
      "bo Bathroom 500 × 250",
    ]
    expect text_of(tab, "h1") == "To the table" and lines(tab) == to_take

    cut_now(bench.gil, bench.id("Larder"))
    tab.reload()
    expect lines(tab) == to_take
    kill()
    start([])
    tab.reload()
    expect lines(tab) == to_take and not tab.screen().contains("Paid.")
    expect text_of(bench.ann.open_tab(tab.address()), "h1")
      == "You don't have permission to do that."
  })
}

test "a ticked pane that changes stops them all, even if it leaves the list, until it's unticked" {
  play(() => {
    bench = five_to_cut()
    (other, larder) = (signed_in("admin"), bench.id("Larder"))
    tab = bench.gil.open_tab(list_address)
    tick(tab, ["Dormer", "Larder", "Bathroom"])
    is_asking = each(false, true)
    if is_asking { tab.click("Mark the ticked panes cut") }
    match each(0..3) {
      0 => {
        other.send(Server.bench.withdraw_approval(seen_now(other, larder)))
        wait(2s)
        approve_now(other, larder, glass: :clear_6)
      }
      1 => bench.ann.send(Server.panes.cancel(larder))
      else => cut_now(other, larder)
    }

    wait(2s)
    before = bench.still_to_cut()
    if is_asking { tab.click("Mark as cut") } else { confirm_cut(tab) }
    expect text_of(tab, ".form-error")
      == "Nothing was cut, because “Larder” for ann has changed since you ticked it."
    expect bench.still_to_cut() == before
    expect text_of(tab, ".changed span") == "Changed since you ticked: “Larder” for ann."

    wait(1s)
    tab.click("Untick what has changed")
    confirm_cut(tab)
    expect text_of(tab, "tbody td:nth-child(2)") == "Dormer | Bathroom"
  })
}

test "a reload takes the ticks off, so none comes back on a pane that has changed" {
  play(() => {
    tab = five_to_cut().gil.open_tab(list_address)
    tick(tab, ["Dormer"])
    expect tab.is_visible("1 ticked")
    tab.reload()
    expect tab.is_visible("0 ticked") and tab.count(css("input:checked")) == 0
  })
}

test "a batch is cut once, and she gets its page, whatever the network does" {
  play(() => {
    bench = five_to_cut()
    (tab, since) = (bench.gil.open_tab(list_address), checkpoint())
    tick(tab, ["Dormer", "Landing"])
    tab.set_network(each(:lost_request(1), :lost_reply(1), :repeat(5s)))
    confirm_cut(tab)
    expect mail_to("ann", since).size == 2
    expect text_of(tab, "h1, h2") == "To the table | 4 mm clear 2 panes, 0.97 m²"
  })
}

test "the list isn't in pages, and no ticks or 51 are refused before she's asked" {
  set_time_limit(120s)
  play(() => {
    gil = glazier()
    approve_flats(gil, joined("ann"), 51)
    tab = gil.open_tab(list_address)
    tab.click("Mark the ticked panes cut")
    expect text_of(tab, ".form-error") == "Tick from 1 to 50 panes."
    for flat in 0..51 { tick(tab, ["Flat {flat}"]) }
    tab.click("Mark the ticked panes cut")
    expect text_of(tab, ".form-error") == "Tick from 1 to 50 panes."

    tick(tab, ["Flat 7"])
    confirm_cut(tab)
    tab.reload()
    expect text_of(tab, "h2") == "4 mm clear 50 panes, 23.79 m²" and lines(tab).size == 51
  })
}

test "an address that's made up can't put a pane that isn't cut on that page, or one twice" {
  play(() => {
    bench = five_to_cut()
    (cut, uncut) = (bench.id("Dormer"), bench.id("Larder"))
    cut_now(bench.gil, cut)
    tab = bench.gil.open_tab("/bench/to-the-table/{cut}/{uncut}/nothing/{cut}")
    expect lines(tab) == ["4 mm clear 1 pane, 0.48 m²", "ann Dormer 597 × 797"]
  })
}

test "that page says so if none of its panes is cut" {
  play(() => {
    gil = glazier()
    id = send_pane(joined("ann"), "Dormer", dormer)
    approve_now(gil, id)
    tab = gil.open_tab("/bench/to-the-table/{id}")
    expect lines(tab).is_empty() and text_of(tab, ".empty") == "None of these panes is marked cut."
  })
}

test "that page prints with no menu or button" {
  play(() => {
    tab = five_to_cut().gil.open_tab(list_address)
    tick(tab, ["Bathroom"])
    confirm_cut(tab)
    tab.set_printing(true)
    printed = tab.screen().lines()[1..].join(" ")  // The first line is the address.
    expect printed.words().list().join(" ")
      == "To the table 4 mm patterned 1 pane, 0.13 m² Customer Pane Width × height bo Bathroom 4 mm patterned 500 × 250"
  })
}

// A sheet of paper can begin at any row, whatever its size, so no heading will do.
test "on paper, each row names its own glass" (glasses: [Stock; 3]) {
  play(() => {
    (gil, ann) = (glazier(), joined("ann"))
    var rows: List<Text> = []
    for flat, glass in glasses {
      id = send_pane(ann, "Flat {flat}", dormer)
      approve_now(gil, id, glass: glass)
      rows.push("ann Flat {flat} {glass.title} 597 × 797")
    }

    tab = gil.open_tab(list_address)
    tab.set_printing(true)
    expect tab.texts(css("tbody tr")).sorted() == rows

    tab.set_printing(false)
    tick(tab, ["Flat 0", "Flat 1", "Flat 2"])
    confirm_cut(tab)
    tab.set_printing(true)
    expect tab.texts(css("tbody tr")).sorted() == rows
  })
}

// Whether the page shows just these sizes, each whole and on one line, with no scrolling sideways.
fn shows_whole(tab: BrowserTab, window_width: Int, sizes: List<Text>) -> Bool {
  boxes = tab.bounding_boxes(css("td .figures"))
  tab.texts(css("td .figures")) == sizes
    and boxes.all(box => 0.0 <= box.x and box.x + box.width <= F64(window_width))
    and boxes.all(box => box.height < 30.0)
    and not tab.overflows_horizontally(css("html, .group :has(table), td"))
}

test "a narrow phone shows each size whole, and she can tick it there" {
  (window_width, long_name) = (each(320, 360, 375), "W".repeat(60))
  play(() => {
    (gil, ann) = (glazier(), joined("ann"))
    approve_now(gil, send_pane(ann, "Dormer", dormer))
    approve_now(gil, send_pane(ann, long_name, square(1203, 1453)))
    tab = gil.open_tab(list_address)
    tab.resize(window_width, 640)
    expect shows_whole(tab, window_width, ["1200 × 1450", "597 × 797"])

    tick(tab, ["Dormer", long_name])
    confirm_cut(tab)
    expect text_of(tab, "h1") == "To the table"
    expect shows_whole(tab, window_width, ["1200 × 1450", "597 × 797"])
  })
}

type WindowWidth = Int where 320 <= it <= 1_400

test "any size shows whole from 320 pixels up, whatever the names and the glass" (
  readings: Readings,
  pane_name: PaneName,
  glass: Stock,
  drawn_widths: [WindowWidth; 4],
) {
  (longest, window_widths) = ("w".repeat(60), [320] + drawn_widths.map(it => Int(it)))
  sizes: List<Text> = ["4999 × 4999", propose(readings, 3, glass).size()]
  play(() => {
    (gil, customer) = (invited(longest, :glazier).0, joined("m".repeat(60)))
    largest = send_pane(customer, longest, lettered([5_000; 8]))
    drawn = send_pane(customer, pane_name, readings)
    approve_now(gil, largest, clearance: 1, glass: glass)
    approve_now(gil, drawn, glass: glass)
    tab = gil.open_tab(list_address)
    for width in window_widths {
      tab.resize(width, 640)
      expect shows_whole(tab, width, sizes)
    }

    for id in [largest, drawn] { cut_now(gil, id) }
    tab.visit("/bench/to-the-table/{largest}/{drawn}")
    for width in window_widths {
      tab.resize(width, 640)
      expect shows_whole(tab, width, sizes)
    }
  })
}
