// The parts of a `two_worlds` scene, which checks that an outsider can't tell a secret.
import calls { Edit, Seen }
import server/scenarios { TestClient }
import ../../share/cutting { propose }
import ../../share/readings { Length }
import ../bench { Version }
import ../cutting_list
import ../panes { Reading }
import ../workshop
import ./openings { kitchen, named }
import ./steps { cut_now, measure_again, seen_now, send_back_now, send_pane, turn_away_now }
import ./to_cut { listed }

// What may happen to a pane once it's approved.
pub type Sequel =
  | still_approved
  | cut
  | cut_from_list
  | glass_changed
  | withdrawn
  | sent_back
  | changed
  | cancelled
  | turned_away

pub fn follow_approval(gil: TestClient, customer: TestClient, id: Str, sequel: Sequel) {
  match sequel {
    :still_approved => {}
    :cut => cut_now(gil, id)
    :cut_from_list => gil.send(Server.cutting_list.mark_all_cut(listed(gil)))
    :glass_changed => gil.send(Server.cutting_list.change_glass(listed(gil), :clear_6))
    :withdrawn => gil.send(Server.bench.withdraw_approval(seen_now(gil, id)))
    :sent_back => send_back_now(gil, id, :top)
    :changed => measure_again(customer, id, :left, 790)
    :cancelled => customer.send(Server.panes.cancel(id))
    :turned_away => turn_away_now(gil, id, "Too far to drive.")
  }
}

// Makes calls about a pane that has the kitchen's readings, which leave it as it is. It's
// two_worlds that checks the replies, which may be refusals.
pub fn ask_about(outsider: TestClient, id: Str) {
  _ = outsider.post_call(Server.panes.one(id))
  _ = outsider.post_call(Server.cutting_list.already_cut(Set.of([Text(id)])))
  for length in [Length(500), kitchen.bottom] {
    seen = Seen.of(Reading { pane_id: id, line: :bottom, length, remeasure: none })
    _ = outsider.post_call(Server.panes.measure(seen, kitchen.bottom))
  }

  _ = outsider.post_call(Server.panes.describe(id, Edit.of(named("Shed"), named("Porch"))))
}

// Makes the calls whose arguments have to agree, which two_worlds can't make up by itself.
pub fn try_each_step(outsider: TestClient) {
  id = send_pane(outsider, "Landing", kitchen)
  measure_again(outsider, id, :top, 603)
  seen = Seen.of(Version { id, sent: outsider.send(Server.panes.one(id)).sent, number: 2 })
  size = propose(kitchen, 3, :clear_4)
  expect outsider.send(Server.bench.approve(seen, size)) fails e and e.kind is :forbidden
  expect outsider.send(Server.bench.uncircle(seen, :top)) fails e and e.kind is :forbidden
  expect outsider.send(Server.bench.withdraw_approval(seen)) fails e and e.kind is :forbidden
  expect outsider.send(Server.bench.mark_cut(seen)) fails e and e.kind is :forbidden
  expect outsider.send(Server.cutting_list.mark_all_cut([])) fails e and e.kind is :forbidden
  expect outsider.send(Server.cutting_list.change_glass([], :clear_6)) fails e
    and e.kind is :forbidden
  expect outsider.send(Server.bench.turn_away(seen, "")) fails e and e.kind is :forbidden
  expect outsider.send(Server.workshop.write_note(id, Edit.of("", "Paid."))) fails e
    and e.kind is :forbidden
}
