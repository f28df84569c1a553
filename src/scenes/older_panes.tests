// Panes that were saved before there were places, and before the glass was recorded.
import test_tabs { css }
import server/scenarios { anonymous, checkpoint }
import ../account { mailed_code, signed_in }
import ../bench
import ../helpers/openings { kitchen }
import ../helpers/screens { change_to, confirm_cut, lines, says_safety, text_of, tick }
import ../helpers/steps { approve_now, glazier, mail_to, seen_now, send_pane }
import ../helpers/to_cut { Bench }
import ../main { play_with_files }
import ../panes
import ../reset

with scenarios, test_tabs

// This is the store's state.1, without its padding, as the build of commit 59c7108 wrote it. Ann
// has five panes, all with the kitchen's readings. Attic and Porch are open, Shed and Lobby are
// approved, and Study is cut. Porch and Lobby asked for "Toughened or laminated", and the rest for
// "Clear".
const journal: [u8] = embed "older_panes.journal"

fn play_older(scene: fn(Bench)) {
  play_with_files([("data/state.1", journal)], () => {
    // A scene can't check a password that was hashed outside it.
    for name in ["admin", "ann"] {
      since = checkpoint()
      anonymous().send(Server.reset.send_link("{name}@example.com"))
      anonymous().send(Server.reset.set_password(mailed_code(name, since), "a-password"))
    }

    ann = signed_in("ann")
    ids = Map.of(ann.send(Server.panes.mine()), it => ("{it.details.name}", it.id))
    scene(Bench { gil: glazier(), ann, bo: anonymous(), ids })
  })
}

test "each reads Not asked and warns her, and any that's approved or cut has no glass" {
  play_older(older => {
    for (name, status, glass) in [
      ("Attic", "To check", ""),
      ("Porch", "To check", ""),
      ("Shed", "To cut", "Glass not recorded"),
      ("Study", "Cut", "Glass not recorded"),
    ] {
      job = older.gil.open_tab("/bench/{older.id(name)}")
      expect text_of(job, ".badge") == status and job.count(css(".unplaced")) == 1
      for tab in [job, older.ann.open_tab("/panes/{older.id(name)}")] {
        expect text_of(tab, ".place") == "Place: Not asked" and text_of(tab, ".stock") == glass
        expect says_safety(tab) == (name == "Porch")
      }
    }

    expect text_of(older.gil.open_tab("/bench?tray=cut"), ".glass") == "Glass not recorded"
  })
}

test "one is renamed without a place and takes ordinary glass, unless it asked for safety glass" {
  play_older(older => {
    own = older.ann.open_tab("/panes/{older.id("Attic")}")
    own.click("Change the details")
    own.type("Which window is it?", "Loft")
    own.click("Save")
    expect text_of(own, "h1, .place") == "Loft | Place: Not asked"

    job = older.gil.open_tab("/bench/{older.id("Attic")}")
    job.click("Approve this size")
    expect text_of(job, ".stock") == "4 mm clear"
    expect approve_now(older.gil, older.id("Porch"), glass: :clear_4) fails e
      and e.message.contains("needs safety glass")
  })
}

test "an approval stands until the customer answers, and the answer can't be taken back" {
  play_older(older => {
    own = older.ann.open_tab("/panes/{older.id("Shed")}")
    own.click("Change the details")
    own.click("Save")
    expect text_of(own, ".badge") == "Approved"

    own.click("Change the details")
    own.type("Where is the pane?", "door")
    own.click("Save")
    expect text_of(own, ".badge, .place") == "With the glazier | Place: In a door"
    own.click("Change the details")
    expect own.count(css("option[value='']")) == 0
    expect older.gil.open_tab("/bench/{older.id("Shed")}").count(css(".unplaced")) == 0
  })
}

test "those that are approved are the list's last group, and can be marked cut" {
  play_older(older => {
    hall = send_pane(older.ann, "Hall", kitchen)
    approve_now(older.gil, hall, glass: :frosted_laminated)
    (tab, since) = (older.gil.open_tab("/bench/cutting-list"), checkpoint())
    expect lines(tab) == [
      "6.4 mm frosted laminated 1 pane, 0.48 m²",
      "ann Hall 597 × 796",
      "Glass not recorded 2 panes, 0.95 m²",
      "ann Shed 597 × 796",
      "ann Lobby Needs safety glass 597 × 796",
    ]

    tick(tab, ["Shed"])
    confirm_cut(tab)
    expect lines(tab) == ["Glass not recorded 1 pane, 0.48 m²", "ann Shed 597 × 796"]
    tab.visit("/bench/{older.id("Lobby")}")
    tab.click("Mark as cut")
    tab.click("Mark it cut")
    expect mail_to("ann", since).map(it => Text(it.lines()[0]))
      == ["The glass for “Shed” has been cut.", "The glass for “Lobby” has been cut."]
  })
}

test "one is given a glass like any other, at the size that it had, and still has no place" {
  play_older(older => {
    tab = older.gil.open_tab("/bench/cutting-list")
    tick(tab, ["Lobby"])
    change_to(tab, :clear_6)
    expect text_of(tab, ".form-error")
      == "No glass was changed, because safety glass is needed in “Lobby” for ann."
    tab.type("New glass", "clear_laminated")
    tab.click("Change the glass")

    tick(tab, ["Shed"])
    change_to(tab, :clear_6)
    expect lines(tab) == [
      "6 mm clear 1 pane, 0.48 m²",
      "ann Shed 597 × 796",
      "6.4 mm clear laminated 1 pane, 0.48 m²",
      "ann Lobby 597 × 796",
    ]
    id = older.id("Shed")
    for screen in [older.gil.open_tab("/bench/{id}"), older.ann.open_tab("/panes/{id}")] {
      expect text_of(screen, ".place") == "Place: Not asked"
      expect text_of(screen, ".stock") == "6 mm clear"
    }
  })
}

test "once its approval is withdrawn, it needs a glass to be approved again" {
  play_older(older => {
    id = older.id("Shed")
    as_it_was = older.gil.send(Server.bench.job(id)).cutting else panic("it's approved")
    tab = older.gil.open_tab("/bench/{id}")
    tab.click("Withdraw approval")
    expect older.gil.send(Server.bench.approve(seen_now(older.gil, id), as_it_was)) fails e
      and e.message == "Choose the glass."
    tab.click("Approve this size")
    expect text_of(tab, ".stock") == "4 mm clear"
  })
}
