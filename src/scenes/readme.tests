// The example in README.md, press for press.
import test_tabs { open_tab }
import server/scenarios
import ../account { sign_in_by_form }
import ../helpers/openings { kitchen }
import ../helpers/screens { confirm_cut, lines, take_readings, text_of, tick }
import ../main { play }

with scenarios, test_tabs

test "the admin sends a pane, approves it, and marks it cut from the cutting list" {
  play(() => {
    tab = open_tab("/sign-in")
    sign_in_by_form(tab, "admin", "a-password")
    tab.click("Measure")
    take_readings(tab, kitchen)
    tab.type("Which window is it?", "Kitchen")
    tab.click("None of these")
    tab.type("What kind of glass?", "clear")
    tab.click("Send to the glazier")

    for link in ["Bench", "Kitchen"] { tab.click(link) }
    expect text_of(tab, ".size") == "597 × 796 mm" and tab.value("Glass") == "clear_4"
    for button in ["Approve this size", "Bench", "To cut 1", "Open the cutting list"] {
      tab.click(button)
    }

    tick(tab, ["Kitchen"])
    confirm_cut(tab)
    expect text_of(tab, "h1") == "To the table"
    expect lines(tab) == ["4 mm clear 1 pane, 0.48 m²", "Admin Kitchen 597 × 796"]
  })
}
