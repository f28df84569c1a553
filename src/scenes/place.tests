// Where a pane is, and whether that calls for safety glass, on each screen that says so.
import test_tabs { css, open_tab }
import server/scenarios
import ../../share/details { GlassKind, Place }
import ../account { joined, sign_in_by_form }
import ../helpers/openings { kitchen, named }
import ../helpers/screens { says_safety, take_readings, text_of }
import ../helpers/steps { approve_now, glazier, send_pane }
import ../main { play }
import ../panes
import ../samples

with scenarios, test_tabs

test "a place has to be picked, and outlasts a reload and signing in" {
  play(() => {
    (bo, tab) = (joined("bo"), open_tab("/"))
    take_readings(tab, kitchen)
    tab.type("Which window is it?", "Back door")
    tab.type("What kind of glass?", "clear")
    expect tab.texts(css(".places label")) == [
      "In a door",
      "Within 300 mm of a door",
      "Starts less than 800 mm above the floor",
      "None of these",
    ]
    expect Place.all.all(place => not tab.is_checked(place.title)) and not says_safety(tab)
    tab.click("Sign in to send it")
    expect text_of(tab, ".field-error") == "Say where the pane is."

    tab.click("In a door")
    expect says_safety(tab) and tab.count(css(".field-error")) == 0
    tab.reload()
    expect tab.is_checked("In a door") and says_safety(tab)
    tab.click("Sign in to send it")
    sign_in_by_form(tab, "bo", "a-password")
    expect tab.is_checked("In a door") and says_safety(tab)
    tab.click("Send to the glazier")
    expect bo.send(Server.panes.mine()).map(it => it.details) == [named("Back door", place: :door)]

    tab.visit("/")
    take_readings(tab, kitchen)
    expect not tab.is_checked("In a door")
  })
}

test "the form says that a pane needs safety glass just when it does" {
  play(() => {
    tab = open_tab("/")
    take_readings(tab, kitchen)
    for place in Place.all {
      tab.click(place.title)
      for asked_for in GlassKind.all {
        tab.type("What kind of glass?", asked_for.name)
        expect says_safety(tab) == (place is not :elsewhere or asked_for is :safety)
      }
    }
  })
}

test "her list and both screens say that a pane needs safety glass just when it does" {
  (place, asked_for) = (each(Place.all), each(GlassKind.clear, :safety))
  is_needed = place is not :elsewhere or asked_for is :safety
  play(() => {
    ann = joined("ann")
    id = send_pane(ann, "Hall", kitchen, asked_for, place)
    tab = glazier().open_tab("/bench")
    expect says_safety(tab) == is_needed and text_of(tab, "td .status") == "Agree"
    tab.click("Hall")
    for screen in [tab, ann.open_tab("/panes/{id}")] {
      expect text_of(screen, ".place") == "Place: {place.title}"
      expect says_safety(screen) == is_needed and screen.count(css(".unplaced")) == 0
    }
  })
}

test "changing the place withdraws an approval, and saving it unchanged doesn't" {
  play(() => {
    ann = joined("ann")
    id = send_pane(ann, "Hall", kitchen)
    approve_now(glazier(), id)
    tab = ann.open_tab("/panes/{id}")
    tab.click("Change the details")
    expect tab.value("Where is the pane?") == "elsewhere" and not tab.screen().contains("Not asked")
    tab.click("Save")
    expect text_of(tab, ".badge") == "Approved"

    tab.click("Change the details")
    tab.type("Where is the pane?", "low")
    expect text_of(tab, "dialog .safety") == "This pane needs safety glass."
    tab.click("Save")
    expect text_of(tab, ".badge") == "With the glazier" and says_safety(tab)
    expect text_of(tab, ".place") == "Place: Starts less than 800 mm above the floor"
  })
}

test "the samples have places" {
  play(() => {
    gil = glazier()
    gil.send(Server.samples.load())
    expect gil.send(Server.panes.mine()).count(it => it.details.place is not none) == 6
  })
}

test "an unsent sheet from before there were places keeps its readings, and asks for one" {
  play(() => {
    ann = joined("ann")
    tab = ann.open_tab("/")
    typed = `"top":"602","across_middle":"601","bottom":"600","left":"800","down_middle":"799","right":"801","from_left":"1001","from_right":"1000"`
    tab.store(
      :device,
      "sheet",
      `{"typed":{` + typed + `},"name":"Hall","glass":"clear","message":""}`,
    )
    tab.visit("/?step=send")
    tab.click("Send to the glazier")
    expect text_of(tab, ".field-error") == "Say where the pane is."
    tab.click("None of these")
    tab.click("Send to the glazier")
    expect ann.send(Server.panes.mine()).map(it => (it.details, it.readings))
      == [(named("Hall"), kitchen)]
  })
}
