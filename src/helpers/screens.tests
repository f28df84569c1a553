// Reading and working the screens, for the tests in src/scenes/.
import test_tabs { BrowserTab, css }
import ../../share/readings { Line, Readings }
import ../../share/stock { Stock }

// ## Any screen

pub fn text_of(tab: BrowserTab, selector: Str) -> Text { tab.texts(css(selector)).join(" | ") }

// Each entry under "What has happened", on either screen for a pane.
pub fn history(tab: BrowserTab) -> List<Text> { tab.texts(css(".history span")) }

pub fn says_safety(tab: BrowserTab) -> Bool { tab.screen().contains("eeds safety glass") }

// ## The measuring form

// Fills in the three pages of readings, from the front page, and ends on the last step.
pub fn take_readings(tab: BrowserTab, readings: Readings) {
  tab.click("Start measuring")
  for line in Line.all {
    tab.type(line.title, "{readings.at(line)}")
    if line is :bottom | :right | :from_right { tab.click(css("form button.primary")) }
  }
}

// The same, and then says that the pane is nowhere that needs safety glass.
pub fn measure(tab: BrowserTab, readings: Readings) {
  take_readings(tab, readings)
  tab.click("None of these")
}

// ## The cutting list

pub const list_address = "/bench/cutting-list"

// Each heading and each row, from the top.
pub fn lines(tab: BrowserTab) -> List<Text> { tab.texts(css(".group :is(h2, tbody tr)")) }

pub fn tick(tab: BrowserTab, names: [Str]) {
  for name in names { tab.click(css("input[aria-label^='Tick “{name}”']")) }
}

pub fn confirm_cut(tab: BrowserTab) {
  tab.click("Mark the ticked panes cut")
  tab.click("Mark as cut")
}

pub fn pick(tab: BrowserTab, glass: Stock) {
  tab.click("Change their glass")
  tab.type("New glass", glass.name)
}

pub fn change_to(tab: BrowserTab, glass: Stock) {
  pick(tab, glass)
  tab.click("Change the glass")
}
