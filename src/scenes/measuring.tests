// The public form, as a householder uses it.
import test_tabs { css, open_tab }
import server/scenarios { wait }
import ../../share/details { Details }
import ../../share/readings { Length, Line, Readings }
import ../account { join_by_form, joined }
import ../helpers/openings { kitchen }
import ../helpers/screens { measure, take_readings }
import ../helpers/steps { send_kitchen }
import ../main { play }
import ../panes

with scenarios, test_tabs

test "a visitor measures, joins, and sends what they had typed" {
  play(() => {
    tab = open_tab("/")
    measure(tab, kitchen)
    expect tab.is_visible("All eight readings agree with one another.")
    tab.type("Which window is it?", "Kitchen")
    tab.type("What kind of glass?", "safety")
    tab.type("Anything the glazier should know?", "It's in a door.")
    tab.click("Sign in to send it")
    join_by_form(tab, "ann")
    tab.click("Send to the glazier")

    sent = account.signed_in("ann").send(Server.panes.mine())
    expect sent.size == 1 and sent[0].readings == kitchen
    expect sent[0].details
      == Details { name: "Kitchen", glass: :safety, message: "It's in a door.", place: :elsewhere }
    tab.visit("/?step=widths")
    expect tab.value("Width at the top") == ""
  })
}

test "a reading in centimetres, or a blank one, is explained and stops the page" {
  play(() => {
    tab = open_tab("/?step=widths")
    tab.type("Width at the top", "602")
    tab.type("Width at the middle", each("60", "60.2", "", "two feet"))
    tab.type("Width at the bottom", "600")
    tab.click("Next: heights")
    expect tab.address() == "/?step=widths" and tab.count(css(".field-error")) == 1
    tab.type("Width at the middle", "60")
    tab.click("Next: heights")
    expect tab.texts(css(".field-error"))
      == ["Enter whole millimetres, from 100 to 5000. For 60.5 cm, type 605."]
  })
}

test "a reading with a comma in its thousands is on the sheet" {
  play(() => {
    ann = joined("ann")
    tab = ann.open_tab("/")
    measure(tab, kitchen)
    tab.click("Diagonals")
    tab.type("Diagonal from top left", "1,002")
    tab.click("Next: send")
    expect tab.texts(css(".missing a")).is_empty()
    tab.type("Which window is it?", "Kitchen")
    tab.click("Send to the glazier")
    expect ann.send(Server.panes.mine())[0].readings == Readings { ..kitchen, from_left: 1002 }
  })
}

// However a number is spelled, the form and the sheet have to agree on whether it's a reading.
test "Next goes on just when the reading is in the drawing" (length: Length) {
  play(() => {
    tab = open_tab("/?step=diagonals")
    tab.type("Diagonal from top right", "1000")
    for typed in spellings(length) {
      tab.type("Diagonal from top left", typed)
      drawn = tab.texts(css("[data-letter=G] .length")).join("")
      tab.click("Next: send")
      is_taken = tab.address() == "/?step=send"
      expect drawn == if is_taken { "{length}" } else { "···" }
      expect is_taken or typed != "{length}"
      if is_taken { tab.back() }
    }
  })
}

fn spellings(length: Length) -> List<Text> {
  var wide = "{length}"
  for digit, wide_digit in "０ １ ２ ３ ４ ５ ６ ７ ８ ９".split(' ').list() {
    wide = wide.replace("{digit}", wide_digit)
  }

  grouped = length.with_commas()
  [
    "{length}",
    " {length}\u{a0}",
    "+{length}",
    "0{length}",
    wide,
    grouped.replace(",", " "),
    grouped.replace(",", "."),
    grouped,
    "{length} mm",
    "{length / 10},{length % 10}",
    "{length / 100}",
    "",
  ]
}

test "the last page lists what's missing, and readings outlast a reload" {
  play(() => {
    tab = open_tab("/")
    measure(tab, kitchen)
    tab.click("Heights")
    tab.type("Height on the left", "")
    tab.reload()
    expect tab.value("Height on the right") == "801"
    tab.click("Send")
    expect tab.texts(css(".missing a")) == ["Height on the left"]
  })
}

test "a reading that disagrees is explained, and can still be sent" {
  play(() => {
    ann = joined("ann")
    tab = ann.open_tab("/")
    measure(tab, Readings { ..kitchen, across_middle: 661 })
    expect tab.texts(css(".doubt strong")) == ["B is 59 mm longer than the other widths suggest."]
    tab.click("Send to the glazier")
    expect tab.is_visible("Name the window, in up to 60 characters.")
    tab.type("Which window is it?", "Kitchen")
    tab.click("Send to the glazier")
    expect ann.send(Server.panes.mine())[0].readings.across_middle == 661
  })
}

test "a pane is sent once, whatever the network does" {
  play(() => {
    ann = joined("ann")
    tab = ann.open_tab("/")
    measure(tab, kitchen)
    tab.type("Which window is it?", "Kitchen")
    tab.set_network(each(:lost_request(1), :lost_reply(1), :repeat(5s)), only: "/_calls/panes/send")
    tab.click("Send to the glazier")
    wait(45s)
    expect ann.send(Server.panes.mine()).size == 1
    expect tab.address().starts_with("/panes")
  })
}

test "a sheet that has been sent already is refused, and its readings stay" {
  play(() => {
    ann = joined("ann")
    _ = send_kitchen(ann)
    tab = ann.open_tab("/")
    measure(tab, kitchen)
    tab.type("Which window is it?", "Kitchen")
    tab.click("Send to the glazier")
    expect tab.is_visible("You've already sent a pane with that name. It's under My panes.")
    tab.click("Widths")
    expect tab.value("Width at the top") == "602"
  })
}

test "starting again, or signing out, rubs out an unsent sheet" {
  play(() => {
    tab = joined("ann").open_tab("/")
    measure(tab, kitchen)
    for button in each("Start again,Rub out", "Sign out").split(',') { tab.click(button) }
    tab.visit("/?step=widths")
    expect tab.value("Width at the top") == ""
  })
}

test "the drawing follows each entry, and points at the one that disagrees" {
  play(() => {
    tab = open_tab("/?step=widths")
    tab.type("Width at the top", "602")
    tab.type("Width at the middle", "661")
    expect tab.texts(css(".length")) == ["602", "661", "···", "···", "···", "···", "···", "···"]
    expect tab.count(css(".hand")) == 0

    tab.type("Width at the bottom", "600")
    expect tab.count(css(".hand")) == 1 and tab.count(css("[data-letter=B] .hand")) == 1
    expect tab.texts(css(".doubt strong")) == ["B is 59 mm longer than the other widths suggest."]
    tab.type("Width at the middle", "601")
    expect tab.count(css(".hand")) == 0 and tab.count(css(".doubt")) == 0

    tab.click(css("[data-letter=E] .target"))
    expect tab.is_focused("Height at the middle")
  })
}

test "the figures are numbered in the order that they're met" {
  play(() => {
    tab = open_tab("/")
    expect tab.texts(css("figcaption b")) == ["Fig. 1.", "Fig. 2."]
    for (step, figure, letters) in [
      ("Widths", 3, "ABC"), ("Heights", 4, "DEF"), ("Diagonals", 5, "GH"),
    ] {
      tab.click(step)
      expect tab.texts(css("figcaption b")) == ["Fig. {figure}.", "Fig. 6."]
      expect tab.texts(css(".initial")).join("") == letters
    }

    tab.click("Prepare")
    take_readings(tab, kitchen)
    expect tab.texts(css("figcaption b")) == ["Fig. 6.", "Fig. 7."]
  })
}

test "on a phone, the drawing comes between the readings and the button that goes on" {
  play(() => {
    tab = open_tab("/")
    tab.resize(390, 800)
    measure(tab, kitchen)
    for (step, above) in [
      ("widths", "#reading-bottom"),
      ("heights", "#reading-right"),
      ("diagonals", "#reading-from_right"),
      ("send", ".alert"),
    ] {
      tab.visit("/?step={step}")
      first = tab.bounding_box(css(above))
      drawing = tab.bounding_box(css(".drawing"))
      button = tab.bounding_box(css("form button.primary"))
      expect first.y + first.height <= drawing.y and drawing.y + drawing.height <= button.y
    }
  })
}

test "on a slow network, a sheet that has gone isn't shown as unfinished" {
  play(() => {
    tab = joined("ann").open_tab("/")
    measure(tab, kitchen)
    tab.type("Which window is it?", "Kitchen")
    tab.set_network(:late_request(2s), only: "/_calls/panes/one")
    tab.click("Send to the glazier")
    expect tab.is_visible("Your readings are with the glazier.")
    wait(5s)
    expect tab.texts(css("h1")) == ["Kitchen"]
  })
}

test "a reading that's corrected while the sheet is on its way isn't rubbed out" {
  play(() => {
    tab = joined("ann").open_tab("/")
    measure(tab, kitchen)
    tab.type("Which window is it?", "Kitchen")
    tab.set_network(:late_request(10s), only: "/_calls/panes/send")
    tab.click("Send to the glazier")
    tab.click("Widths")
    tab.type("Width at the top", "590")
    wait(15s)
    tab.visit("/?step=widths")
    expect tab.value("Width at the top") == "590"
  })
}

test "a send only rubs out the sheet that went, and says if there's more on it" (line: Line?) {
  play(() => {
    ann = joined("ann")
    tab = ann.open_tab("/")
    measure(tab, kitchen)
    tab.type("Which window is it?", "Kitchen")
    tab.set_network(:late_reply(10s), only: "/_calls/panes/send")
    tab.click("Send to the glazier")

    // With no line, it's the message that's changed.
    field = line?.title else "Anything the glazier should know?"
    address = if line is some(it) { "/?step={it.direction.name}s" } else { "/?step=send" }
    tab.click("Prepare")
    tab.click(css(".contents a[href='{address}']"))
    tab.type(field, "777")

    wait(1m)
    expect ann.send(Server.panes.mine()).map(it => it.readings) == [kitchen]
    expect tab.screen().contains("without what you changed")
    tab.visit(address)
    expect tab.value(field) == "777"
  })
}
