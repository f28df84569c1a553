// Taking a pane through its steps by calling the server, with no page.
import calls { Seen }
import tasks
import server/scenarios { Call, Checkpoint, TestClient, wait }
import ../../share/cutting { Clearance, propose }
import ../../share/details { GlassKind, Message, Place }
import ../../share/readings { Length, Line, Readings }
import ../../share/stock { Stock }
import ../bench { Version }
import ../panes { Reading }
import ../people { invited }
import ./openings { kitchen, named }

// ## A customer's steps

// Returns the new pane's id.
pub fn send_pane(
  customer: TestClient,
  name: Str,
  readings: Readings,
  asked_for: GlassKind = :clear,
  place: Place = :elsewhere,
) -> Text {
  customer.send(Server.panes.send(named(name, asked_for, place), readings))
}

pub fn send_kitchen(customer: TestClient) -> Text { send_pane(customer, "Kitchen", kitchen) }

// What a page that was opened just now would say that it had seen.
pub fn seen_reading(customer: TestClient, id: Str, line: Line) -> Seen<Reading> {
  pane = customer.send(Server.panes.one(id))
  remeasure = pane.remeasures.first_where(it => it.line == line)
  Seen.of(Reading { pane_id: id, line, length: pane.readings.at(line), remeasure })
}

pub fn measure_again(customer: TestClient, id: Str, line: Line, length: Length) {
  customer.send(Server.panes.measure(seen_reading(customer, id, line), length))
}

// ## The glazier's steps

pub fn glazier() -> TestClient { invited("gil", :glazier).0 }

// What a screen that was opened just now would say that it had seen.
pub fn seen_now(gil: TestClient, id: Str) -> Seen<Version> {
  Seen.of(gil.send(Server.bench.job(id)).version)
}

pub fn approve_now(gil: TestClient, id: Str, clearance: Clearance = 3, glass: Stock = :clear_4) {
  job = gil.send(Server.bench.job(id))
  gil.send(Server.bench.approve(Seen.of(job.version), propose(job.readings, clearance, glass)))
}

pub fn send_back_now(gil: TestClient, id: Str, line: Line, message: Message = "") {
  gil.send(Server.bench.send_back(seen_now(gil, id), line, message))
}

pub fn cut_now(gil: TestClient, id: Str) { gil.send(Server.bench.mark_cut(seen_now(gil, id))) }

pub fn turn_away_now(gil: TestClient, id: Str, message: Message = "") {
  gil.send(Server.bench.turn_away(seen_now(gil, id), message))
}

// ## What comes of them

pub fn mail_to(name: Str, since: Checkpoint) -> List<Text> {
  wait(30s)
  since.outgoing_calls("MAIL {name}@example.com").map(call => call.body.replace("\r", ""))
}

// Sends two calls at once, in many orders, and returns whether the first was the one to be saved.
pub fn first_wins(racing: [Call]) -> Bool {
  won = simulate(only: [], () => tasks.map_index(2, i => racing[i].send().status() == 200))
  expect won[0] != won[1]
  won[0]
}
