// A customer's calls, made directly, as anyone could make them.
import server/scenarios { TestClient, anonymous, wait }
import ../share/details
import ./account { joined }
import ./helpers/openings { kitchen, named }
import ./helpers/steps {
  approve_now, cut_now, glazier, measure_again, seen_reading, send_kitchen, send_pane,
  turn_away_now,
}
import ./main { play }
import ./samples

with scenarios

test "a customer sees only their own panes, with the newest first" {
  play(() => {
    (ann, bo) = (joined("ann"), joined("bo"))
    for name in ["Kitchen", "Attic", "Porch"] {
      _ = send_pane(ann, name, kitchen)
      wait(1m)
    }

    expect ann.send(Server.panes.mine()).map(it => it.details.name) == ["Porch", "Attic", "Kitchen"]
    expect bo.send(Server.panes.mine()).is_empty()
  })
}

test "a visitor has to sign in to send a pane" {
  play(() => {
    expect send_pane(anonymous(), "Kitchen", kitchen) fails e and e.kind is :signed_out
  })
}

test "a pane can't be sent without a place, nor have its place taken away" {
  play(() => {
    ann = joined("ann")
    nowhere = named("Kitchen", place: none)
    expect ann.send(Server.panes.send(nowhere, kitchen)) fails e and e.message == place_wanted
    expect ann.send(Server.panes.mine()).is_empty()

    in_door = named("Kitchen", place: :door)
    id = ann.send(Server.panes.send(in_door, kitchen))
    expect ann.send(Server.panes.describe(id, Edit.of(in_door, nowhere))) fails e
      and e.message == place_wanted
    expect ann.send(Server.panes.one(id)).details == in_door
  })
}

test "to another customer, a pane is just like one that doesn't exist" {
  play(() => {
    (ann, bo) = (joined("ann"), joined("bo"))
    id = send_kitchen(ann)
    tried = each(copy id, "no-such-id")
    seen = Seen.of(Reading { ..seen_reading(ann, id, :top).value, pane_id: tried })
    renaming = Edit.of(named("Kitchen"), named("Mine"))
    missing = "There's no such pane."
    expect bo.send(Server.panes.one(tried)) fails e and e.message == missing
    expect bo.send(Server.panes.measure(seen, 500)) fails e and e.message == missing
    expect bo.send(Server.panes.describe(tried, renaming)) fails e and e.message == missing
    expect bo.send(Server.panes.cancel(tried)) fails e and e.message == missing
  })
}

test "a correction changes one reading, and a late one doesn't overwrite it" {
  play(() => {
    ann = joined("ann")
    id = send_kitchen(ann)
    on_her_phone = seen_reading(ann, id, :left)
    measure_again(ann, id, :left, 803)
    expect ann.send(Server.panes.measure(on_her_phone, 790)) fails e
      and e.code == "changed_elsewhere"
    expect ann.send(Server.panes.one(id)).readings == Readings { ..kitchen, left: 803 }
  })
}

test "two of a customer's panes can't share a name until one is finished" {
  play(() => {
    ann = joined("ann")
    id = send_kitchen(ann)
    porch = send_pane(ann, "Porch", kitchen)
    taken = "You've already sent a pane with that name. It's under My panes."
    expect send_pane(ann, " KITCHEN ", kitchen) fails e and e.message == taken
    expect ann.send(Server.panes.describe(porch, Edit.of(named("Porch"), named("Kitchen")))) fails e
      and e.message == taken

    _ = send_kitchen(joined("bo"))
    ann.send(Server.panes.cancel(id))
    _ = send_kitchen(ann)
  })
}

test "a sample doesn't stand in the way of a real pane with its name, nor the other way round" {
  play(() => {
    gil = glazier()
    id = send_pane(gil, "Bathroom", kitchen)
    gil.send(Server.samples.load())
    for pane_id in [id[..], "sample-sent_back"] {
      was = gil.send(Server.panes.one(pane_id)).details
      safer = Details { ..was, glass: :safety }
      expect gil.send(Server.panes.describe(pane_id, Edit.of(was, safer))) == safer
    }

    expect send_pane(gil, "Fanlight", kitchen) succeeds
  })
}

test "a reading that no window could have is refused" {
  play(() => {
    ann = joined("ann")
    call = ann.new_call(Server.panes.send(named("Kitchen"), kitchen))
    tampered = call.body.replace("602", each("99", "5001", "-602", "602.5"))
    expect ann.post(call.path, tampered).status() == 400
    expect ann.send(Server.panes.mine()).is_empty()
  })
}

test "a pane can't be corrected for ever, but can always be cancelled" {
  set_time_limit(120s)
  play(() => {
    ann = joined("ann")
    id = send_kitchen(ann)
    for change in 1..300 { measure_again(ann, id, :top, 700 + change) }
    expect measure_again(ann, id, :top, 602) fails e and e.message.contains("too many times")
    ann.send(Server.panes.cancel(id))
  })
}

// It's more than anyone would have measured at once, at ten minutes each.
fn send_a_block_of_flats(customer: TestClient) -> List<Text> {
  List.filled_by(200, flat => send_pane(customer, "Flat {flat}", kitchen))
}

test "one account can't bury the bench, even by cancelling and sending again" {
  set_time_limit(120s)
  play(() => {
    (gil, ann) = (glazier(), joined("ann"))
    ids = send_a_block_of_flats(ann)
    expect send_kitchen(ann) fails e and e.message.contains("200 panes")
    expect send_kitchen(joined("bo")) succeeds

    // A pane that's cancelled or turned away stops counting a day after it was sent, and a cut one
    // at once.
    if each(true, false) {
      ann.send(Server.panes.cancel(ids[0]))
    } else {
      turn_away_now(gil, ids[0])
    }

    wait(23h)
    expect send_kitchen(ann) fails e and e.message.contains("200 panes")
    wait(1h)
    expect send_kitchen(ann) succeeds
    approve_now(gil, ids[1])
    expect send_pane(ann, "Porch", kitchen) fails e and e.message.contains("200 panes")
    cut_now(gil, ids[1])
    expect send_pane(ann, "Porch", kitchen) succeeds
  })
}
