// Deciding on a pane while the screen is still saving something else.
import test_tabs { BrowserTab, css }
import server/scenarios { TestClient, checkpoint, wait }
import ../account { joined }
import ../bench { glazier }
import ../main { play }
import ../pane_mail { mail_to }
import ../panes { measure_again, named, square }
import ../workshop
import ./job { text_of }

with scenarios, test_tabs

const stopped =
  "That wasn't saved, because this has changed since you opened it. Please check it and try again."

fn send_square(ann: TestClient) -> Text {
  ann.send(Server.panes.send(named("Kitchen"), square(600, 800)))
}

fn save_slow_note(tab: BrowserTab) {
  tab.type("Your notes", "Junk?")
  tab.set_network(:late_request(5s))
  tab.click("Save notes")
  tab.set_network(:ok)
}

test "a change while a note is being saved stops her turning the pane away, once" {
  play(() => {
    (gil, ann) = (glazier(), joined("ann"))
    id = send_square(ann)
    (tab, since) = (gil.open_tab("/bench/{id}"), checkpoint())
    save_slow_note(tab)
    tab.click("Turn this pane away…")
    measure_again(ann, id, :top, 550)
    wait(10s)
    tab.click("Turn it away")
    expect text_of(tab, ".form-error") == stopped
    expect gil.send(Server.bench.job(id)).status is :checking and mail_to("ann", since).is_empty()
    expect gil.send(Server.workshop.note(id)) == "Junk?"

    tab.click("Turn it away")
    expect text_of(tab, ".badge") == "Turned away" and mail_to("ann", since).size == 1
  })
}

test "a change while a note is being saved stops her approving, and a note alone doesn't" {
  play(() => {
    (gil, ann) = (glazier(), joined("ann"))
    id = send_square(ann)
    tab = gil.open_tab("/bench/{id}")
    save_slow_note(tab)
    is_changed = each(true, false)
    if is_changed { measure_again(ann, id, :top, 550) }
    wait(each(10s, 0s))
    if is_changed {
      tab.click("Approve this size")
      wait(10s)
      expect text_of(tab, ".badge, .form-error") == "To check | {stopped}"
    }

    tab.click("Approve this size")
    wait(10s)
    expect gil.send(Server.bench.job(id)).cutting?.size()
      == if is_changed { "547 × 797" } else { "597 × 797" }
  })
}
