// Decisions that are stopped because the pane has changed, as site/src/decisions.stet does it.
import test_server { NetworkMode }
import test_tabs { BrowserTab }
import server/scenarios { TestClient, checkpoint, wait }
import ../../share/readings { Line }
import ../account { joined }
import ../bench
import ../cutting_list
import ../helpers/openings { dormer }
import ../helpers/screens { history, text_of }
import ../helpers/steps {
  approve_now, glazier, mail_to, measure_again, seen_now, send_back_now, send_kitchen, send_pane,
}
import ../helpers/to_cut { listed }
import ../main { play }
import ../panes
import ../workshop

with scenarios, test_tabs

const stopped =
  "That wasn't saved, because this has changed since you opened it. Please check it and try again."

fn save_slow_note(tab: BrowserTab) {
  tab.type("Your notes", "Junk?")
  tab.set_network(:late_request(5s))
  tab.click("Save notes")
  tab.set_network(:ok)
}

// `last_entry` is what the decision adds to the history.
table Decision | button: Str               | last_entry: Str {
  approve      | "Approve this size"       | "Approved"
  withdraw     | "Withdraw approval"       | "Approval withdrawn"
  mark_cut     | "Mark it cut"             | "Glass cut"
  send_back    | "Send B back"             | "B sent back"
  rub_out      | "Rub out the circle on C" | "C no longer needs measuring again"
  turn_away    | "Turn it away"            | "Turned away"
}

fn Decision.needs_approval(self) -> Bool { self is :withdraw | :mark_cut }

// Opens her screen on a pane that the decision can be made on.
fn Decision.open_screen(self, gil: TestClient, id: Str) -> BrowserTab {
  if @needs_approval() { approve_now(gil, id) }
  if self is :rub_out { send_back_now(gil, id, :bottom) }
  gil.open_tab("/bench/{id}")
}

// Presses for the decision, and returns whether it was made. If it wasn't, she must be told why.
fn Decision.is_made(self, tab: BrowserTab) -> Bool {
  if not tab.is_visible(@button) {
    tab.click(match self {
      :mark_cut => "Mark as cut"
      :send_back => "Circle B"
      else => "Turn this pane away…"
    })
  }

  tab.click(@button)
  wait(1m)
  is_made = history(tab).last() == @last_entry
  expect tab.screen().contains(stopped) == not is_made
  is_made
}

// Changes a reading behind her screen, and leaves the decision as open to her as it was.
fn Decision.change_the_pane(self, gil: TestClient, ann: TestClient, id: Str) {
  measure_again(ann, id, :top, 550)
  if @needs_approval() { approve_now(gil, id) }
}

fn slow_network() -> NetworkMode { each(:late_request(5s), :late_reply(5s), :lost_reply(1)) }

// ## Someone else's change

test "Approve is stopped once if the customer has changed a figure under her" {
  play(() => {
    (gil, ann) = (glazier(), joined("ann"))
    id = send_kitchen(ann)
    tab = gil.open_tab("/bench/{id}")
    measure_again(ann, id, :top, 597)
    wait(2s)
    tab.click("Approve this size")
    expect text_of(tab, ".badge") == "To check" and tab.screen().contains("changed")
    tab.click("Approve this size")
    expect gil.send(Server.bench.job(id)).cutting?.width == 594
  })
}

test "a change while she's being asked to confirm stops the cut" {
  play(() => {
    (gil, ann) = (glazier(), joined("ann"))
    id = send_kitchen(ann)
    approve_now(gil, id)
    tab = gil.open_tab("/bench/{id}")
    tab.click("Mark as cut")
    measure_again(ann, id, :top, 590)
    approve_now(gil, id)
    wait(2s)
    tab.click("Mark it cut")
    expect text_of(tab, ".badge") == "To cut" and text_of(tab, ".size") == "587 × 796 mm"
    expect tab.screen().contains("changed")
  })
}

test "a change while she's being asked stops her turning it away, whether or not her screen has had it" {
  play(() => {
    (gil, ann) = (glazier(), joined("ann"))
    id = send_kitchen(ann)
    tab = gil.open_tab("/bench/{id}")
    since = checkpoint()
    tab.click("Turn this pane away…")
    field = "Tell ann why, if you like"
    tab.type(field, "Too far.")
    if each(false, true) { tab.set_network(:late_reply(20s), only: "/_calls/bench/job") }
    measure_again(ann, id, :across_middle, 603)
    wait(2s)
    tab.click("Turn it away")
    wait(1m)
    expect text_of(tab, ".form-error").contains("changed") and tab.value(field) == "Too far."
    expect gil.send(Server.bench.job(id)).status is :checking and mail_to("ann", since).is_empty()
  })
}

test "a change stops each part of her screen once, however long ago it came" {
  set_time_limit(120s)
  play(() => {
    (gil, ann) = (glazier(), joined("ann"))
    id = send_pane(ann, "Dormer", dormer)
    tab = Decision.rub_out.open_screen(gil, id)
    measure_again(ann, id, :top, 550)
    for decision in [Decision.rub_out, :approve] {
      wait(30m)
      expect not decision.is_made(tab) and decision.is_made(tab)
    }

    expect text_of(tab, ".badge, .size") == "To cut | 547 × 797 mm"
  })
}

test "a change of glass from the cutting list stops the cut once, and shows her the new glass" {
  play(() => {
    gil = glazier()
    id = send_pane(joined("ann"), "Dormer", dormer)
    tab = Decision.mark_cut.open_screen(gil, id)
    gil.send(Server.cutting_list.change_glass(listed(gil), :clear_6))
    wait(each(2s, 0s))
    expect not Decision.mark_cut.is_made(tab)
    expect text_of(tab, ".badge, .stock") == "To cut | 6 mm clear"
    expect Decision.mark_cut.is_made(tab)
    expect text_of(tab, ".badge, .stock") == "Cut | 6 mm clear"
  })
}

// ## Her own decisions, and buttons that come and go

test "her own decisions never stop one another" {
  play(() => {
    gil = glazier()
    tab = gil.open_tab("/bench/{send_pane(joined("ann"), "Dormer", dormer)}")
    for decision in [Decision.approve, :withdraw, :approve] { expect decision.is_made(tab) }
    tab.click("Circle C")
    tab.click("Send C back")
    for decision in [Decision.rub_out, :approve, each(:mark_cut, :turn_away)] {
      expect decision.is_made(tab)
    }
  })
}

test "a button that a change has brought is only stopped by a later change" {
  (decision, is_changed_later) =
    (each(Decision.approve, :withdraw, :mark_cut, :rub_out), each(true, false))
  play(() => {
    (gil, ann) = (glazier(), joined("ann"))
    id = send_pane(ann, "Dormer", dormer)
    if decision is :approve { approve_now(gil, id) }
    tab = gil.open_tab("/bench/{id}")
    is_saving = each(false, true)
    if is_saving { save_slow_note(tab) }
    match decision {
      :approve => measure_again(ann, id, :top, 599)
      :rub_out => send_back_now(gil, id, :bottom)
      else => approve_now(gil, id)
    }

    // During a save, both changes reach her screen together.
    if not is_saving { wait(2s) }
    if is_changed_later { decision.change_the_pane(gil, ann, id) }
    wait(10s)
    if is_changed_later { expect not decision.is_made(tab) }
    expect decision.is_made(tab)
  })
}

test "once she has approved a changed pane she can cut it, but is still stopped from turning it away" {
  play(() => {
    (gil, ann) = (glazier(), joined("ann"))
    id = send_pane(ann, "Dormer", dormer)
    approve_now(gil, id)
    tab = gil.open_tab("/bench/{id}")
    measure_again(ann, id, :top, 550)
    wait(2s)
    expect Decision.approve.is_made(tab)
    next = each(Decision.mark_cut, :turn_away)
    expect next.is_made(tab) == (next is :mark_cut)
  })
}

// ## While the screen is still saving something else

test "a change while a note is being saved stops her turning the pane away, once" {
  play(() => {
    (gil, ann) = (glazier(), joined("ann"))
    id = send_pane(ann, "Dormer", dormer)
    (tab, since) = (gil.open_tab("/bench/{id}"), checkpoint())
    save_slow_note(tab)
    tab.click("Turn this pane away…")
    measure_again(ann, id, :top, 550)
    wait(10s)
    tab.click("Turn it away")
    expect text_of(tab, ".form-error") == stopped
    expect gil.send(Server.bench.job(id)).status is :checking and mail_to("ann", since).is_empty()
    expect gil.send(Server.workshop.note(id)) == "Junk?"

    tab.click("Turn it away")
    expect text_of(tab, ".badge") == "Turned away" and mail_to("ann", since).size == 1
  })
}

test "a change while a note is being saved stops her approving, and a note alone doesn't" {
  play(() => {
    (gil, ann) = (glazier(), joined("ann"))
    id = send_pane(ann, "Dormer", dormer)
    tab = gil.open_tab("/bench/{id}")
    save_slow_note(tab)
    is_changed = each(true, false)
    if is_changed { measure_again(ann, id, :top, 550) }
    wait(each(10s, 0s))
    if is_changed {
      tab.click("Approve this size")
      wait(10s)
      expect text_of(tab, ".badge, .form-error") == "To check | {stopped}"
    }

    tab.click("Approve this size")
    wait(10s)
    expect gil.send(Server.bench.job(id)).cutting?.size()
      == if is_changed { "547 × 797" } else { "597 × 797" }
  })
}

test "each decision is stopped once by a change, and never by a note, however the note goes" {
  (decision, is_changed, pause) = (each(Decision.all), each(true, false), each(10s, 0s))
  play(() => {
    (gil, ann) = (glazier(), joined("ann"))
    id = send_pane(ann, "Dormer", dormer)
    tab = decision.open_screen(gil, id)
    if decision is :send_back { tab.click("Circle B") }
    tab.type("Your notes", "Junk?")
    tab.set_network(slow_network())
    tab.click("Save notes")
    tab.set_network(:ok)
    if is_changed { decision.change_the_pane(gil, ann, id) }
    wait(pause)
    if is_changed { expect not decision.is_made(tab) }
    expect decision.is_made(tab)
  })
}

test "a change that comes with the answer to her own decision stops the next, and hers doesn't" {
  (next, is_changed) = (each(Decision.approve, :send_back, :rub_out, :turn_away), each(true, false))
  play(() => {
    (gil, ann) = (glazier(), joined("ann"))
    id = send_pane(ann, "Dormer", dormer)
    send_back_now(gil, id, :from_right)
    tab = next.open_screen(gil, id)
    if next is :send_back { tab.click("Circle B") }
    tab.set_network(each(:late_reply(5s), :lost_reply(1)))
    tab.click("Rub out the circle on H")
    tab.set_network(:ok)
    if is_changed { next.change_the_pane(gil, ann, id) }
    wait(10s)
    if is_changed { expect not next.is_made(tab) }
    expect next.is_made(tab)
  })
}

test "a button that her own slow decision brings is stopped by a change that comes with it" {
  (button, next) = each(
    ("Withdraw approval", Decision.approve),
    ("Approve this size", Decision.mark_cut),
    ("Send C back", Decision.rub_out),
  )
  play(() => {
    (gil, ann) = (glazier(), joined("ann"))
    id = send_pane(ann, "Dormer", dormer)
    if next is not :mark_cut { approve_now(gil, id) }
    tab = gil.open_tab("/bench/{id}")
    if next is :rub_out { tab.click("Circle C") }
    tab.set_network(:late_reply(5s))
    tab.click(button)
    tab.set_network(:ok)
    next.change_the_pane(gil, ann, id)
    wait(10s)
    expect not next.is_made(tab) and next.is_made(tab)
  })
}

test "a customer is stopped once by a new circle, whatever else they're saving" {
  (other_save, button) = each(
    ("Save", "Send reading C"),
    ("Send reading A", "Send reading C"),
    ("Send reading A", "Save"),
  )
  play(() => {
    (gil, ann) = (glazier(), joined("ann"))
    id = send_pane(ann, "Dormer", dormer)
    for line in [Line.top, :bottom] { send_back_now(gil, id, line) }
    tab = ann.open_tab("/panes/{id}")
    tab.type("Width at the top", "601")
    if other_save == "Save" {
      tab.click("Change the details")
      tab.type("Which window is it?", "Scullery")
    }

    tab.set_network(slow_network())
    tab.click(other_save)
    tab.set_network(:ok)
    if button == "Save" { tab.click("Change C") }
    gil.send(Server.bench.uncircle(seen_now(gil, id), :bottom))
    send_back_now(gil, id, :bottom, "Get into the corner.")
    wait(10s)
    tab.type(if button == "Save" { "New reading" } else { "Width at the bottom" }, "602")
    tab.click(button)
    expect text_of(tab, ".form-error") == stopped
    tab.click(button)
    expect ann.send(Server.panes.one(id)).readings.bottom == 602
  })
}
