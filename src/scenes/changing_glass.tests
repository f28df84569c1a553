// Changing the glass of ticked panes, from the cutting list.
import calls { Edit }
import test_tabs { BrowserTab, css }
import server/scenarios { checkpoint, kill, start, wait }
import ../../share/stock { Stock }
import ../account { joined, signed_in }
import ../bench
import ../helpers/screens {
  change_to, confirm_cut, history, lines, list_address, pick, text_of, tick,
}
import ../helpers/steps { approve_now, cut_now, glazier, mail_to, measure_again, seen_now }
import ../helpers/to_cut { Bench, approve_flats, five_to_cut, four_to_cut }
import ../main { play }
import ../panes
import ../workshop

with scenarios, test_tabs

fn Bench.history_of(self, name: Str) -> List<Text> { history(@gil.open_tab("/bench/{@id(name)}")) }

fn is_asking(tab: BrowserTab) -> Bool { tab.is_visible("New glass") }

const just_approved: List<Text> = ["Sent to the glazier", "Approved"]

test "two panes move to another glass, which every screen and the letter then name" {
  play(() => {
    bench = four_to_cut()
    (tab, since) = (bench.gil.open_tab(list_address), checkpoint())
    tick(tab, ["Dormer", "Landing"])
    change_to(tab, :clear_6)
    expect tab.address() == list_address and not is_asking(tab)
    expect tab.is_visible("0 ticked") and tab.count(css("input:checked, .changed")) == 0
    expect mail_to("ann", since).is_empty() and mail_to("bo", since).is_empty()
    if each(false, true) {
      kill()
      start([])
      tab.reload()
    }

    expect lines(tab) == [
      "4 mm clear 1 pane, 0.48 m²",
      "ann Larder 797 × 597",
      "6 mm clear 2 panes, 0.97 m²",
      "ann Landing 997 × 497",
      "ann Dormer 597 × 797",
      "4 mm patterned 1 pane, 0.13 m²",
      "bo Bathroom 500 × 250",
    ]
    own = bench.ann.open_tab("/panes/{bench.id("Dormer")}")
    expect text_of(own, ".badge") == "Approved"
    for screen in [own, bench.gil.open_tab("/bench/{bench.id("Dormer")}")] {
      expect text_of(screen, ".stock") == "6 mm clear"
      expect history(screen) == just_approved + ["Glass changed to 6 mm clear"]
    }

    expect bench.gil.open_tab("/bench?tray=approved").texts(css(".glass span")).sorted()
      == ["4 mm clear", "4 mm patterned", "6 mm clear", "6 mm clear"]
    tick(tab, ["Dormer"])
    confirm_cut(tab)
    expect mail_to("ann", since).map(it => Text(it.lines()[0]))
      == ["The glass for “Dormer” has been cut, in 6 mm clear."]
  })
}

test "a pane keeps its own clearance, whatever the usual one is now" {
  play(() => {
    bench = four_to_cut()
    (gil, id) = (copy bench.gil, bench.id("Dormer"))
    gil.send(Server.bench.withdraw_approval(seen_now(gil, id)))
    approve_now(gil, id, clearance: 5)
    _ = gil.send(Server.workshop.set_usual_clearance(Edit.of(3, 2)))
    (tab, earlier) = (gil.open_tab(list_address), bench.history_of("Dormer"))
    for glass in [Stock.clear_laminated, :clear_4] {
      tick(tab, ["Dormer"])
      change_to(tab, glass)
      expect text_of(gil.open_tab("/bench/{id}"), ".size, .stock, .working dd")
        == "595 × 795 mm | {glass.title} | 600 − 5 = 595 | 800 − 5 = 795"
      if glass is :clear_laminated {
        expect lines(tab)[5..] == ["6.4 mm clear laminated 1 pane, 0.47 m²", "ann Dormer 595 × 795"]
      }
    }

    expect bench.history_of("Dormer")
      == earlier + ["Glass changed to 6.4 mm clear laminated", "Glass changed to 4 mm clear"]
  })
}

test "a pane that's already in that glass is left alone, and what was asked for stays" {
  play(() => {
    bench = four_to_cut()
    tab = bench.gil.open_tab(list_address)
    tick(tab, ["Larder", "Bathroom"])
    change_to(tab, :clear_4)
    expect lines(tab) == [
      "4 mm clear 4 panes, 1.57 m²",
      "ann Landing 997 × 497",
      "ann Dormer 597 × 797",
      "ann Larder 797 × 597",
      "bo Bathroom 500 × 250",
    ]
    expect tab.is_visible("0 ticked") and bench.history_of("Larder") == just_approved
    expect text_of(bench.bo.open_tab("/panes/{bench.id("Bathroom")}"), ".stock, .glass-kind")
      == "4 mm clear | Glass: Frosted or patterned"
  })
}

test "a ticked pane that changes stops them all until it's unticked, but a note doesn't" {
  play(() => {
    bench = four_to_cut()
    (tab, larder) = (bench.gil.open_tab(list_address), bench.id("Larder"))
    tick(tab, ["Dormer", "Larder"])
    has_picked = each(false, true)
    if has_picked { pick(tab, :clear_6) }
    meanwhile = each("measured", "cancelled", "cut", "noted")
    match meanwhile {
      "measured" => measure_again(bench.ann, larder, :top, 799)
      "cancelled" => bench.ann.send(Server.panes.cancel(larder))
      "cut" => cut_now(signed_in("admin"), larder)
      else => _ = bench.gil.send(Server.workshop.write_note(larder, Edit.of("", "Paid.")))
    }

    wait(2s)
    if not has_picked { pick(tab, :clear_6) }
    tab.click("Change the glass")
    if meanwhile != "noted" {
      expect text_of(tab, "dialog .form-error")
        == "No glass was changed, because “Larder” for ann has changed since you ticked it."
      expect lines(tab).first() == "4 mm clear 2 panes, 0.97 m²"
      expect bench.history_of("Dormer") == just_approved
      tab.click("Cancel")
      tab.click("Untick what has changed")
      change_to(tab, :clear_6)
    }

    expect bench.history_of("Dormer") == just_approved + ["Glass changed to 6 mm clear"]
  })
}

test "another glazier's tick is out of date, even once the glass is changed back" {
  play(() => {
    (tab, other) = (four_to_cut().gil.open_tab(list_address), signed_in("admin"))
    hers = other.open_tab(list_address)
    tick(hers, ["Dormer"])
    for glass in [Stock.clear_6, :clear_4] {
      tick(tab, ["Dormer"])
      change_to(tab, glass)
    }

    wait(2s)
    confirm_cut(hers)
    expect text_of(hers, ".form-error")
      == "Nothing was cut, because “Dormer” for ann has changed since you ticked it."
  })
}

test "she has to pick one of the five, and backing out keeps her ticks but not her pick" {
  play(() => {
    tab = four_to_cut().gil.open_tab(list_address)
    before = lines(tab)
    tick(tab, ["Dormer", "Bathroom"])
    pick(tab, :clear_6)
    expect text_of(tab, "dialog h2") == "Change the glass of 2 panes?"
    expect tab.texts(css("dialog option"))[1..] == Stock.all.map(it => Text(it.title))
    if each(true, false) { tab.click("Cancel") } else { tab.press("escape") }
    expect not is_asking(tab) and tab.is_visible("2 ticked")
    expect ["“Dormer” for ann", "“Bathroom” for bo"].all(it => tab.is_checked("Tick {it}"))

    tab.click("Change their glass")
    expect tab.value("New glass") == ""
    tab.click("Change the glass")
    expect text_of(tab, ".field-error") == "This is required."
    tab.reload()
    expect lines(tab) == before
  })
}

test "no ticks or 51 are refused before she's asked for a glass, and 50 are changed" {
  set_time_limit(120s)
  play(() => {
    gil = glazier()
    approve_flats(gil, joined("ann"), 51)
    tab = gil.open_tab(list_address)
    tab.click("Change their glass")
    expect text_of(tab, ".form-error") == "Tick from 1 to 50 panes." and not is_asking(tab)
    for flat in 0..51 { tick(tab, ["Flat {flat}"]) }
    tab.click("Change their glass")
    expect text_of(tab, ".form-error") == "Tick from 1 to 50 panes." and not is_asking(tab)

    tick(tab, ["Flat 7"])
    change_to(tab, :clear_6)
    expect text_of(tab, "h2") == "4 mm clear 1 pane, 0.48 m² | 6 mm clear 50 panes, 23.79 m²"
    expect text_of(tab, ".form-error") == ""
  })
}

test "she's told which pane needs safety glass, and can pick again" {
  play(() => {
    tab = five_to_cut().gil.open_tab(list_address)
    before = lines(tab)
    tick(tab, ["Dormer", "Back door"])
    change_to(tab, :clear_6)
    expect text_of(tab, "dialog .form-error")
      == "No glass was changed, because safety glass is needed in “Back door” for bo."
    expect lines(tab) == before

    tab.type("New glass", "frosted_laminated")
    tab.click("Change the glass")
    expect lines(tab)[5..] == [
      "6.4 mm frosted laminated 2 panes, 1.07 m²",
      "bo Back door 497 × 1197",
      "ann Dormer 597 × 797",
    ]
  })
}

test "the glass is changed once, and her ticks come off, whatever the network does" {
  play(() => {
    bench = four_to_cut()
    tab = bench.gil.open_tab(list_address)
    tick(tab, ["Dormer"])
    tab.set_network(each(:lost_request(1), :lost_reply(1), :repeat(5s)))
    change_to(tab, :clear_6)
    wait(30s)
    expect tab.is_visible("0 ticked") and not is_asking(tab) and text_of(tab, ".form-error") == ""
    expect bench.history_of("Dormer") == just_approved + ["Glass changed to 6 mm clear"]
  })
}

test "she can't back out of a change that's on its way" {
  play(() => {
    tab = four_to_cut().gil.open_tab(list_address)
    tick(tab, ["Dormer"])
    tab.set_network(:offline)
    change_to(tab, :clear_6)
    tab.press("escape")
    expect is_asking(tab) and tab.is_disabled("Cancel")
    tab.set_network(:ok)
    wait(20s)
    expect not is_asking(tab) and lines(tab).has("6 mm clear 1 pane, 0.48 m²")
  })
}
