// The menu, which is in the top bar on a wide screen and along the bottom on a phone.
import test_tabs { css, open_tab }
import server/scenarios
import ../account { joined }
import ../helpers/screens { text_of }
import ../helpers/steps { glazier }
import ../main { play }
import ../samples

with scenarios, test_tabs

test "Measure opens the form for anyone, on a wide screen or a phone" {
  play(() => {
    tab = match each(0..3) {
      0 => open_tab("/sign-in")
      1 => joined("ann").open_tab("/panes")
      else => glazier().open_tab("/bench")
    }

    is_phone = each(false, true)
    tab.resize(if is_phone { 360 } else { 1280 }, 800)
    expect (tab.bounding_box(css("nav")).y > 700.0) == is_phone
    tab.click("Measure")
    expect text_of(tab, "h1") == "Find the true opening"
  })
}

test "Measure leads back to the sheet as it was left" {
  play(() => {
    tab = joined("ann").open_tab("/?step=widths")
    tab.type("Width at the top", "600")
    tab.click("My panes")
    tab.click("Measure")
    tab.click("Start measuring")
    expect tab.value("Width at the top") == "600"
  })
}

table heading_for(entry: Str) -> Str {
  "Bench"   => "The bench"
  "Measure" => "Find the true opening"
  else      => entry
}

test "on every screen, each link has an address and each entry in the menu opens its own screen" {
  play(() => {
    gil = glazier()
    gil.send(Server.samples.load())
    tab = gil.open_tab("/")
    address = each(
      "/?step={each("prepare", "widths", "heights", "diagonals", "send")}",
      "/panes",
      "/panes/sample-mistyped",
      "/bench?tray=approved",
      "/bench/sample-mistyped",
      "/bench/cutting-list",
      "/bench/to-the-table/sample-approved",
      "/people",
      "/account",
      "/forgot-password",
      "/reset",
      "/nowhere",
    )

    entries = tab.texts(css("nav a"))
    expect entries == ["Bench", "Measure", "My panes", "People"]
    for entry in entries {
      tab.visit(address)
      expect tab.texts(css("a:not([href])")) == []
      tab.click(css("nav a", text: entry))
      expect text_of(tab, "h1") == heading_for(entry)
      expect text_of(tab, "header nav [aria-current]") == entry
    }
  })
}
