import calls { Seen }
import server/scenarios { Reply, TestClient, anonymous }
import server/two_worlds
import ../share/cutting { propose }
import ./account { joined, signed_in }
import ./bench { Version }
import ./helpers/openings { kitchen }
import ./helpers/outsiders { Sequel, ask_about, follow_approval, try_each_step }
import ./helpers/steps { approve_now, cut_now, glazier, seen_now, send_kitchen }
import ./main { play }

with scenarios

test "a note is kept, even on cut glass, and one glazier doesn't overwrite another's" {
  play(() => {
    (gil, other) = (glazier(), signed_in("admin"))
    id = send_kitchen(joined("ann"))
    approve_now(gil, id)
    cut_now(gil, id)
    _ = gil.send(Server.workshop.write_note(id, Edit.of("", "Bring a ladder.")))
    expect other.send(Server.workshop.write_note(id, Edit.of("", "Paid."))) fails e
      and e.code == "changed_elsewhere"
    expect other.send(Server.workshop.note(id)) == "Bring a ladder."
    expect gil.send(Server.workshop.write_note("no-such-id", Edit.of("", "Hello."))) fails e
      and e.kind is :not_found
  })
}

test "a new usual clearance leaves an approved size as it was" {
  play(() => {
    gil = glazier()
    id = send_kitchen(joined("ann"))
    approve_now(gil, id, clearance: 3)
    _ = gil.send(Server.workshop.set_usual_clearance(Edit.of(3, 6)))
    expect gil.send(Server.workshop.usual_clearance()) == 6
    expect gil.send(Server.bench.job(id)).cutting?.width == 597
  })
}

// Each of these plays its scene twice, changing only the secret, and fails if any route then sends
// an outsider something different.
test "a customer can't tell whether there's a note on their pane" {
  set_time_limit(5m)
  sequel = each(none, some(Sequel.cut), some(Sequel.sent_back), some(Sequel.turned_away))
  two_worlds.run(play, worlds => {
    (gil, ann) = (glazier(), joined("ann"))
    id = send_kitchen(ann)
    _ = worlds.secretly(owner: gil, outsiders: [ann, anonymous()], () => {
      gil.post_call(Server.workshop.write_note(id, Edit.of("", "Slow to pay.")))
    })

    if sequel is some(next) {
      approve_now(gil, id)
      follow_approval(gil, ann, id, next)
    }

    ask_about(ann, id)
    try_each_step(ann)
  })
}

test "a customer can't tell what clearance or size their pane was approved with" {
  set_time_limit(5m)
  sequel = each(Sequel.all)
  two_worlds.run(play, worlds => {
    (gil, ann) = (glazier(), joined("ann"))
    id = send_kitchen(ann)
    seen = seen_now(gil, id)
    _ = worlds.secretly_either(
      owner: gil,
      outsiders: [ann, anonymous()],
      () => set_and_approve(gil, seen, 4),
      () => set_and_approve(gil, seen, 7),
    )
    follow_approval(gil, ann, id, sequel)
    ask_about(ann, id)
    try_each_step(ann)
  })
}

fn set_and_approve(gil: TestClient, seen: Seen<Version>, clearance: Clearance) -> Reply {
  _ = gil.send(Server.workshop.set_usual_clearance(Edit.of(3, clearance)))
  gil.post_call(Server.bench.approve(seen, propose(kitchen, clearance, :clear_4)))
}
