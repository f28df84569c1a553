// The glazier's calls, made directly, and what happens between her and her customers.
import tasks
import server/scenarios { TestClient, anonymous, kill, start }
import ../share/details { Place }
import ../share/stock { Stock }
import ./account { joined, signed_in }
import ./helpers/openings { kitchen, named }
import ./helpers/steps {
  approve_now, cut_now, first_wins, glazier, measure_again, seen_now, seen_reading, send_back_now,
  send_kitchen, send_pane, turn_away_now,
}
import ./main { play }
import ./panes
import ./samples
import ./workshop

with scenarios

const kitchen_size = Cutting { width: 597, height: 796, clearance: 3, glass: :clear_4 }

fn status(gil: TestClient, id: Str) -> Status { gil.send(Server.bench.job(id)).status }

test "one reading goes back, is measured again, and sets the size" {
  play(() => {
    (gil, ann) = (glazier(), joined("ann"))
    id = send_kitchen(ann)
    send_back_now(gil, id, :bottom, "Get into the corner.")
    expect ann.send(Server.panes.one(id)).readings == kitchen
    expect approve_now(gil, id) fails e and e.message.contains("while a reading is out")
    expect send_back_now(gil, id, :bottom) fails e
      and e.message == "Reading C has already been sent back."

    measure_again(ann, id, :bottom, 603)
    approve_now(gil, id, clearance: 4)
    approved = gil.send(Server.bench.job(id))
    expect approved.readings == Readings { ..kitchen, bottom: 603 }
    expect approved.cutting == Cutting { width: 597, height: 795, clearance: 4, glass: :clear_4 }
  })
}

test "each kind of change withdraws approval, and the glass can't then be marked cut" {
  play(() => {
    (gil, ann) = (glazier(), joined("ann"))
    id = send_kitchen(ann)
    approve_now(gil, id)
    match each(0..5) {
      0 => measure_again(ann, id, :from_right, 999)
      1 => _ = ann.send(Server.panes.describe(id, calls.Edit.of(named("Kitchen"), named("Larder"))))
      2 => ann.send(Server.panes.cancel(id))
      3 => send_back_now(gil, id, :top)
      else => gil.send(Server.bench.withdraw_approval(seen_now(gil, id)))
    }

    expect gil.send(Server.bench.job(id)).cutting is none
    expect cut_now(gil, id) fails e and e.kind is :invalid
  })
}

test "once the glass is cut, everyone is told that the figures are locked" {
  play(() => {
    (gil, ann) = (glazier(), joined("ann"))
    id = send_kitchen(ann)
    approve_now(gil, id)
    cut_now(gil, id)
    kill()
    start([])

    locked = "The glass has been cut, so the figures are locked."
    renaming = calls.Edit.of(named("Kitchen"), named("Larder"))
    expect measure_again(ann, id, :top, 700) fails e and e.message == locked
    expect ann.send(Server.panes.describe(id, renaming)) fails e and e.message == locked
    expect ann.send(Server.panes.cancel(id)) fails e and e.message == locked
    expect send_back_now(gil, id, :top) fails e and e.message == locked
    expect approve_now(gil, id, clearance: 9) fails e and e.message == locked
    expect gil.send(Server.bench.withdraw_approval(seen_now(gil, id))) fails e
      and e.message == locked
    expect gil.send(Server.bench.job(id)).cutting == kitchen_size
  })
}

test "a pane that's turned away refuses everyone and frees its name, even after a restart" {
  play(() => {
    (gil, ann) = (glazier(), joined("ann"))
    id = send_kitchen(ann)
    send_back_now(gil, id, :top)
    answering = seen_reading(ann, id, :top)
    turn_away_now(gil, id, "I don't cut sealed units.")
    if each(false, true) {
      kill()
      start([])
    }

    refusal = "This pane has been turned away."
    renaming = calls.Edit.of(named("Kitchen"), named("Larder"))
    expect ann.send(Server.panes.measure(answering, 603)) fails e and e.message == refusal
    expect ann.send(Server.panes.describe(id, renaming)) fails e and e.message == refusal
    expect ann.send(Server.panes.cancel(id)) fails e and e.message == refusal
    expect approve_now(gil, id) fails e and e.message == refusal
    expect turn_away_now(gil, id) fails e and e.message == refusal

    after = ann.send(Server.panes.one(id))
    expect after.status is :turned_away
      and after.remeasures.is_empty()
      and after.readings == kitchen
    expect send_kitchen(ann) succeeds
  })
}

test "an approved pane can be turned away, and a cut or cancelled one can't" {
  play(() => {
    (gil, ann) = (glazier(), joined("ann"))
    ids = ["Attic", "Porch", "Shed"].map(name => send_pane(ann, name, kitchen))
    for id in ids { approve_now(gil, id) }
    cut_now(gil, ids[1])
    ann.send(Server.panes.cancel(ids[2]))

    turn_away_now(gil, ids[0])
    expect gil.send(Server.bench.tray(:approved)).panes.is_empty()
    expect gil.send(Server.bench.job(ids[0])).cutting is none
    expect cut_now(gil, ids[0]) fails e and e.message == "This pane has been turned away."
    expect turn_away_now(gil, ids[1]) fails e and e.message.contains("has been cut")
    expect turn_away_now(gil, ids[2]) fails e and e.message == "This pane has been cancelled."
    expect ids.map(id => status(gil, id)) == [Status.turned_away, :cut, :cancelled]
  })
}

test "only a glazier can turn a pane away" {
  play(() => {
    (gil, ann) = (glazier(), joined("ann"))
    id = send_kitchen(ann)
    call = Server.bench.turn_away(seen_now(gil, id), "")
    expect ann.send(call) fails e and e.kind is :forbidden
    expect joined("bo").send(call) fails e and e.kind is :forbidden
    expect anonymous().send(call) fails e and e.kind is :signed_out
    expect status(gil, id) is :checking
  })
}

test "nothing is approved or cut from a screen that's out of date" {
  play(() => {
    (gil, other, ann) = (glazier(), signed_in("admin"), joined("ann"))
    id = send_kitchen(ann)
    before_the_change = seen_now(gil, id)
    measure_again(ann, id, :top, 590)
    expect gil.send(Server.bench.approve(before_the_change, kitchen_size)) fails e
      and e.message == changed

    approve_now(gil, id)
    first_approval = seen_now(gil, id)
    measure_again(ann, id, :top, 580)
    approve_now(other, id)
    expect gil.send(Server.bench.mark_cut(first_approval)) fails e and e.message == changed
  })
}

test "a size that the readings don't give is refused, and no other is saved in its place" {
  play(() => {
    gil = glazier()
    id = send_kitchen(joined("ann"))
    shown = each(
      Cutting { ..kitchen_size, width: 598 },
      Cutting { ..kitchen_size, height: 795 },
      Cutting { ..kitchen_size, clearance: 4 },
    )
    expect gil.send(Server.bench.approve(seen_now(gil, id), shown)) fails e
      and e.message == wrong_size
    expect status(gil, id) is :checking
  })
}

test "an approval needs a glass, and safety glass wherever that's called for" {
  (place, asked_for) = (each(Place.all), each(GlassKind.all))
  takes_ordinary = place is :elsewhere and asked_for is not :safety
  play(() => {
    gil = glazier()
    id = send_pane(joined("ann"), "Hall", kitchen, asked_for, place)
    without_glass = Cutting { ..kitchen_size, glass: none }
    expect gil.send(Server.bench.approve(seen_now(gil, id), without_glass)) fails e
      and e.message == "Choose the glass."

    for glass in Stock.all {
      if takes_ordinary or glass.title.ends_with("laminated") {
        approve_now(gil, id, glass: glass)
        expect gil.send(Server.bench.job(id)).cutting == Cutting { ..kitchen_size, glass }
        gil.send(Server.bench.withdraw_approval(seen_now(gil, id)))
      } else {
        expect approve_now(gil, id, glass: glass) fails e
          and e.message == "This pane needs safety glass, so it can't be approved in {glass.title}."
      }
    }
  })
}

test "if approving ordinary glass races a move into a door, the door never gets it" {
  play(() => {
    (gil, ann) = (glazier(), joined("ann"))
    id = send_kitchen(ann)
    moving = calls.Edit.of(named("Kitchen"), named("Kitchen", place: :door))
    racing = [
      gil.new_call(Server.bench.approve(seen_now(gil, id), kitchen_size)),
      ann.new_call(Server.panes.describe(id, moving)),
    ]
    _ = simulate(only: [], () => tasks.map_index(2, i => racing[i].send().status()))
    after = gil.send(Server.bench.job(id))
    expect after.details.place is some(:door) and after.cutting is none
  })
}

test "a screen of one sample doesn't do for another that has been loaded in its place" {
  play(() => {
    gil = glazier()
    gil.send(Server.samples.load())
    first_load = seen_now(gil, "sample-approved")
    gil.send(Server.samples.clear())
    _ = gil.send(Server.workshop.set_usual_clearance(calls.Edit.of(3, 9)))
    gil.send(Server.samples.load())
    expect gil.send(Server.bench.mark_cut(first_load)) fails e and e.message == changed
    cut_now(gil, "sample-approved")
  })
}

test "an answer that was given before a reading was circled doesn't count for it" {
  play(() => {
    (gil, ann) = (glazier(), joined("ann"))
    id = send_kitchen(ann)
    late = seen_reading(ann, id, :top)
    send_back_now(gil, id, :top)
    expect ann.send(Server.panes.measure(late, 602)) fails e and e.code == "changed_elsewhere"
    expect status(gil, id) is :remeasuring
  })
}

test "the glazier can rub out one circle, and the other stays" {
  play(() => {
    (gil, ann) = (glazier(), joined("ann"))
    id = send_kitchen(ann)
    for line in [Line.top, :left] { send_back_now(gil, id, line) }
    gil.send(Server.bench.uncircle(seen_now(gil, id), :top))
    expect ann.send(Server.panes.one(id)).remeasures.map(it => it.line) == [Line.left]
  })
}

test "a tray doesn't carry the customers' messages, which it doesn't show" {
  play(() => {
    details = Details { ..named("Kitchen"), message: "Ring twice." }
    _ = joined("ann").send(Server.panes.send(details, kitchen))
    tray = glazier().post_call(Server.bench.tray(:checking))
    expect tray.contains("Kitchen") and not tray.contains("Ring twice.")
  })
}

test "if a change races the cut, exactly one of them wins" {
  play(() => {
    (gil, ann) = (glazier(), joined("ann"))
    id = send_kitchen(ann)
    approve_now(gil, id)
    is_cut = first_wins([
      gil.new_call(Server.bench.mark_cut(seen_now(gil, id))),
      ann.new_call(Server.panes.measure(seen_reading(ann, id, :top), 590)),
    ])
    after = gil.send(Server.bench.job(id))
    expect (after.status, after.readings.top) == if is_cut { (:cut, 602) } else { (:checking, 590) }
  })
}

test "if an approval races a second glazier's circle, exactly one of them wins" {
  play(() => {
    (gil, other) = (glazier(), signed_in("admin"))
    id = send_kitchen(joined("ann"))
    is_approved = first_wins([
      gil.new_call(Server.bench.approve(seen_now(gil, id), kitchen_size)),
      other.new_call(Server.bench.send_back(seen_now(other, id), :top, "")),
    ])
    expect status(gil, id) == if is_approved { :approved } else { :remeasuring }
  })
}

test "if turning away races a change, a cancellation or the cut, exactly one of them wins" {
  play(() => {
    (gil, other, ann) = (glazier(), signed_in("admin"), joined("ann"))
    id = send_kitchen(ann)
    approve_now(gil, id)
    (rival, if_rival_wins) = match each(0..3) {
      0 => (ann.new_call(Server.panes.measure(seen_reading(ann, id, :top), 590)), Status.checking)
      1 => (ann.new_call(Server.panes.cancel(id)), Status.cancelled)
      else => (other.new_call(Server.bench.mark_cut(seen_now(other, id))), Status.cut)
    }

    is_turned_away =
      first_wins([gil.new_call(Server.bench.turn_away(seen_now(gil, id), "")), rival])
    expect status(gil, id) == if is_turned_away { :turned_away } else { if_rival_wins }
  })
}

test "a change withdraws approval once, even if the server crashes or its disk fails" {
  play(() => {
    (gil, ann) = (glazier(), joined("ann"))
    id = send_kitchen(ann)
    approve_now(gil, id)
    change = Server.panes.measure(seen_reading(ann, id, :top), 590)
    same_call = ann.with_header("idempotency-key", "first-change")
    _ = simulate(() => same_call.post_call(change))
    same_call.send(change)
    after = gil.send(Server.bench.job(id))
    expect after.status is :checking and after.readings.top == 590 and after.history.size == 4
  })
}

test "a customer can't act as the glazier, nor the glazier as a customer" {
  play(() => {
    (gil, ann) = (glazier(), joined("ann"))
    id = send_kitchen(ann)
    seen = seen_now(gil, id)
    expect ann.send(Server.bench.job(id)) fails e and e.kind is :forbidden
    expect ann.send(Server.bench.approve(seen, kitchen_size)) fails e and e.kind is :forbidden
    expect ann.send(Server.bench.uncircle(seen, :top)) fails e and e.kind is :forbidden
    expect anonymous().send(Server.bench.job(id)) fails e and e.kind is :signed_out
    expect gil.send(Server.panes.measure(seen_reading(ann, id, :top), 590)) fails e
      and e.kind is :not_found
  })
}
