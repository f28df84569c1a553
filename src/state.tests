// These tests break each rule in `State.rules` on purpose. The mutations never do, so nothing else
// would notice if a rule were weakened or removed.
import ../share/cutting { Cutting }
import ../share/history { Entry, Event }
import ../share/readings { Line }
import ../share/stock { Stock }
import ./helpers/openings { named }
import ./helpers/stages {
  approved_pane, cancelled_pane, circled_pane, cut_pane, new_pane, turned_away_pane,
}

// Returns the name of the rule that the edit breaks, if any. Ann has one pane, and Gil, the
// glazier, has a sample.
fn broken_rule(user_id: Str, pane: Pane, make_edit: fn(edit State)) -> Text? {
  role = if user_id == "gil" { Role.glazier } else { Role.customer }
  var before = State {}
  before.panes.insert("1", Private("ann", pane))
  before.panes.insert("sample-1", Private("gil", pane))
  var after = copy before, tx = saved_state.fake_tx(user_id, Moment.epoch(), role.rank())
  make_edit(edit after)
  saved_state.run_rules(before, after, edit tx)
  tx.broken_rule.map(rule => "{rule.text()}")
}

fn broken_by_saving(user_id: Str, before: Pane, after: Pane) -> Text? {
  broken_rule(user_id, before, db => db.panes.put("1", Private("ann", after)))
}

// For trying a rule's test by itself, on a change that an earlier rule refuses first.
fn change_by(user_id: Str, before: Pane, after: Pane) -> Change {
  (is_by_owner, is_by_glazier) = (user_id == "ann", user_id == "gil")
  Change { before, after, is_new: false, is_by_owner, is_by_glazier }
}

fn with_event(pane: Pane, event: Event) -> Pane {
  Pane { ..pane, history: pane.history + [Entry { at: pane.sent, event }] }
}

fn widened(pane: Pane) -> Pane {
  var wider = with_event(pane, :measured(:top, 602, 603))
  wider.readings.top += 1
  wider
}

fn renamed(pane: Pane) -> Pane {
  var other = with_event(pane, :details_changed)
  other.details.name = "Porch"
  other
}

fn turned_away(pane: Pane) -> Pane {
  Pane { ..with_event(pane, :turned_away("")), stage: :turned_away }
}

const too_big = Cutting { width: 599, height: 796, clearance: 3, glass: :clear_4 }

// The pane, approved or cut at the same size in another glass.
fn in_glass(pane: Pane, glass: Stock?) -> Pane {
  match pane.stage {
    :approved(it) => Pane { ..pane, stage: :approved(Cutting { ..it, glass }) }
    :cut(it) => Pane { ..pane, stage: :cut(Cutting { ..it, glass }) }
    else => panic("it has no glass")
  }
}

fn reglazed(pane: Pane, glass: Stock) -> Pane {
  with_event(in_glass(pane, glass), :glass_changed(glass))
}

// Takes every circle off, and adds an event that may or may not account for that.
fn cleared(pane: Pane, event: Event) -> Pane {
  Pane { ..with_event(pane, event), stage: :open([]) }
}

// ## Whose pane it is

test "a pane is sent in its sender's name, and never changes hands" {
  pane = new_pane()
  expect broken_rule("bo", pane, db => db.panes.put("2", Private("bo", pane))) is none
  expect broken_rule(
    each("ann", "gil"),
    pane,
    db => db.panes.put(each("1", "2"), Private("bo", pane)),
  ) == "a pane is sent in its sender's name, and never changes hands"
}

test "who sent a pane, and when, never changes" {
  var changed = renamed(new_pane())
  if each(true, false) { changed.contact.email = "bo@example.com" } else { changed.sent += 1s }
  expect broken_by_saving("ann", new_pane(), changed) == "who sent a pane, and when, never changes"
}

test "only a glazier can add a sample" {
  pane = new_pane()
  expect broken_rule("gil", pane, db => db.panes.put("sample-2", Private("gil", pane))) is none
  expect broken_rule("ann", pane, db => db.panes.put("sample-2", Private("ann", pane)))
    == "only a glazier can add a sample"
}

test "only a sample is ever removed, and only by a glazier" {
  rule = "only a sample is ever removed, and only by a glazier"
  expect broken_rule(each("ann", "gil"), cut_pane(), db => db.panes.remove("1")) == rule
  expect broken_rule("ann", cut_pane(), db => db.panes.remove("sample-1")) == rule
  expect broken_rule("gil", cut_pane(), db => db.panes.remove("sample-1")) is none
}

// ## Who may change what

test "only a glazier can set someone else's name" {
  expect broken_rule(each("ann", "gil"), new_pane(), db => db.names.put("ann", "Ann")) is none
  expect broken_rule("bo", new_pane(), db => db.names.put("ann", "Ann"))
    == "only a glazier can set someone else's name"
}

test "only a glazier can write notes or set the clearance" {
  rule = "only a glazier can write notes or set the clearance"
  note = Private(workshop, Note("Paid."))
  expect broken_rule("gil", new_pane(), db => db.notes.put("1", note)) is none
  expect broken_rule("ann", new_pane(), db => db.notes.put("1", note)) == rule
  expect broken_rule("gil", new_pane(), db => { db.usual_clearance = 5 }) is none
  expect broken_rule("ann", new_pane(), db => { db.usual_clearance = 5 }) == rule
}

test "only its customer can change or cancel a pane" {
  changed = each(widened(new_pane()), renamed(new_pane()), cancelled_pane())
  expect broken_by_saving("ann", new_pane(), changed) is none
  expect broken_by_saving(each("bo", "gil"), new_pane(), changed)
    == "only its customer can change or cancel a pane"
}

test "only a glazier can send back, approve or cut" {
  (before, after) =
    each((new_pane(), circled_pane()), (new_pane(), approved_pane()), (approved_pane(), cut_pane()))
  rule = "only a glazier can send back, approve or cut"
  expect broken_by_saving("gil", before, after) is none
  expect broken_by_saving("ann", before, after) == rule
  expect broken_rule("ann", before, db => db.panes.put("2", Private("ann", after))) == rule
}

test "only a glazier can change the glass" {
  before = in_glass(approved_pane(), each(none, some(Stock.clear_4)))
  expect broken_by_saving("gil", before, reglazed(before, :clear_6)) is none
  expect broken_by_saving(each("ann", "bo"), before, reglazed(before, :clear_6))
    == "only a glazier can change the glass"
}

test "only a glazier can turn a pane away, and never one that's cut or cancelled" {
  before = each(new_pane(), circled_pane(), approved_pane())
  rule = "only a glazier can turn a pane away"
  expect broken_by_saving("gil", before, turned_away(before)) is none
  expect broken_by_saving(each("ann", "bo"), before, turned_away(before)) == rule
  expect broken_rule("ann", before, db => db.panes.put("2", Private("ann", turned_away_pane())))
    == rule
  expect broken_by_saving("gil", cut_pane(), turned_away(cut_pane()))
    == "once the glass is cut, the figures lock"
  expect broken_by_saving("gil", cancelled_pane(), turned_away(cancelled_pane()))
    == "a cancelled pane can't be changed"
}

test "only its customer or a glazier can touch a pane" {
  withdrawn = cleared(approved_pane(), :approval_withdrawn)
  expect broken_by_saving("gil", approved_pane(), withdrawn) is none
  rule = "only its customer or a glazier can touch a pane"
  expect broken_by_saving(each("bo", ""), approved_pane(), withdrawn) == rule
  answered = cleared(circled_pane(), :measured(:bottom, 600, 600))
  expect broken_by_saving("bo", circled_pane(), answered) == rule
}

// ## A finished pane is locked

test "once the glass is cut, the figures lock" {
  rule = "once the glass is cut, the figures lock"
  expect broken_by_saving("ann", cut_pane(), each(widened(new_pane()), cancelled_pane())) == rule
  expect broken_by_saving("gil", cut_pane(), each(new_pane(), circled_pane())) == rule
}

test "a cancelled pane can't be changed" {
  (pane, rule) = (cancelled_pane(), "a cancelled pane can't be changed")
  expect broken_by_saving(each("ann", "gil"), pane, cleared(pane, :sent)) == rule
  expect broken_by_saving("ann", pane, each(widened(pane), renamed(pane))) == rule
  expect broken_by_saving("gil", pane, approved_pane()) == rule
}

test "a pane that's turned away can't be changed" {
  (pane, rule) = (turned_away_pane(), "a pane that's turned away can't be changed")
  expect broken_by_saving("gil", pane, each(cleared(pane, :sent), turned_away(pane))) == rule
  expect broken_by_saving("ann", pane, each(widened(pane), renamed(pane), cancelled_pane())) == rule
}

// ## Steps that leave the readings alone

test "sending a reading back changes no reading, even of the glazier's own pane" {
  changed = Private("gil", widened(circled_pane()))
  expect broken_rule("gil", new_pane(), db => db.panes.put("sample-1", changed))
    == "sending a reading back changes no reading"
}

test "turning a pane away changes no reading, even of the glazier's own pane" {
  changed = Private("gil", turned_away(each(widened(new_pane()), renamed(new_pane()))))
  expect broken_rule("gil", new_pane(), db => db.panes.put("sample-1", changed))
    == "turning a pane away changes no reading"
}

test "answering a circle changes no other reading" {
  var answered = circled_pane()
  answered.measure(:bottom, 610, answered.sent)
  expect broken_by_saving("ann", circled_pane(), answered) is none
  expect broken_by_saving("ann", circled_pane(), widened(answered))
    == "answering a circle changes no other reading"
}

// ## Approving and cutting

test "a pane is approved only when no remeasure is outstanding" {
  expect broken_by_saving("gil", circled_pane(), approved_pane())
    == "a pane is approved only when no remeasure is outstanding"
  expect not change_by("gil", cancelled_pane(), approved_pane()).approves_only_when_clear()
}

test "the size is the tightest readings less the clearance" {
  expect broken_by_saving("gil", new_pane(), Pane { ..new_pane(), stage: :approved(too_big) })
    == "the size is the tightest readings less the clearance"
}

test "every new approval has a glass, though an older one can be cut without" {
  older = in_glass(approved_pane(), none)
  expect broken_by_saving("gil", new_pane(), older) == "every new approval has a glass"
  expect broken_by_saving("gil", older, in_glass(cut_pane(), none)) is none
}

test "any later change withdraws approval" {
  changed = each(widened(approved_pane()), renamed(approved_pane()))
  expect broken_by_saving("ann", approved_pane(), changed) == "any later change withdraws approval"
  expect broken_by_saving("ann", approved_pane(), Pane { ..changed, stage: :open([]) }) is none
}

test "an approval that stands can only be given another glass" {
  amended = each(
    Cutting { width: 596, height: 796, clearance: 3, glass: :clear_6 },
    Cutting { width: 597, height: 795, clearance: 3, glass: :clear_6 },
    Cutting { width: 597, height: 796, clearance: 4, glass: :clear_6 },
    Cutting { width: 596, height: 795, clearance: 4, glass: :clear_4 },
    Cutting { width: 597, height: 796, clearance: 3, glass: none },
  )
  after = Pane { ..reglazed(approved_pane(), :clear_6), stage: :approved(amended) }
  expect broken_by_saving("gil", approved_pane(), after)
    == "an approval that stands can only be given another glass"
}

test "a change of glass is no way round the rules for readings, safety glass or cut glass" {
  changed = Private("gil", widened(reglazed(approved_pane(), :clear_6)))
  expect broken_rule("gil", approved_pane(), db => db.panes.put("sample-1", changed))
    == "any later change withdraws approval"

  door = Pane { ..approved_pane(), details: named("Kitchen", place: :door) }
  before = in_glass(door, each(none, some(Stock.clear_laminated)))
  expect broken_by_saving("gil", before, reglazed(before, :clear_6))
    == "a pane that needs safety glass never has ordinary glass"
  expect broken_by_saving("gil", cut_pane(), reglazed(cut_pane(), :clear_6))
    == "once the glass is cut, the figures lock"
}

test "glass is cut only as it was approved" {
  rule = "glass is cut only as it was approved"
  expect broken_by_saving("gil", each(new_pane(), circled_pane()), cut_pane()) == rule
  expect broken_by_saving("gil", approved_pane(), Pane { ..cut_pane(), stage: :cut(too_big) })
    == rule
}

test "the glass that was approved is the one that's cut, and then it locks" {
  other = in_glass(cut_pane(), each(none, some(Stock.clear_6)))
  expect broken_by_saving("gil", approved_pane(), other) == "glass is cut only as it was approved"
  expect broken_by_saving("gil", cut_pane(), other) == "once the glass is cut, the figures lock"
}

// ## What's never lost

const circle_rule =
  "a circle stays until it's answered or rubbed out, or its pane is cancelled or turned away"

// In these, the circle is on the bottom, which is 600 mm.
test "only its customer's answer to that very reading answers a circle" {
  pane = circled_pane()
  answered = cleared(pane, :measured(:bottom, 600, 600))
  expect broken_by_saving("ann", pane, answered) is none
  expect broken_by_saving("gil", pane, answered) == circle_rule
  expect not change_by("bo", pane, answered).accounts_for_each_circle()

  something_else =
    each(Event.measured(:top, 602, 602), :measured(:bottom, 600, 610), :details_changed)
  expect broken_by_saving("ann", pane, cleared(pane, something_else)) == circle_rule
}

test "an answer from before a reading was circled again doesn't count" {
  var pane = circled_pane()
  pane.measure(:bottom, 600, pane.sent)
  pane.send_back(:bottom, "", pane.sent)
  expect broken_by_saving("ann", pane, cleared(pane, :details_changed)) == circle_rule
}

test "only a glazier can rub out a circle, and only the one that she names" {
  var pane = circled_pane()
  expect broken_by_saving("gil", pane, cleared(pane, :uncircled(:bottom))) is none
  expect broken_by_saving("ann", pane, cleared(pane, :uncircled(:bottom))) == circle_rule
  pane.send_back(:left, "", pane.sent)
  expect broken_by_saving("gil", pane, cleared(pane, :uncircled(:bottom))) == circle_rule
}

test "a circle goes when its pane is cancelled" {
  var pane = circled_pane()
  pane.cancel(pane.sent)
  expect broken_by_saving("ann", circled_pane(), pane) is none
}

test "a new pane has a place, and no pane loses its place" {
  rule = "a new pane has a place, and no pane loses its place"
  var older = new_pane()
  older.details.place = none
  expect broken_rule("ann", older, db => db.panes.put("2", Private("ann", older))) == rule
  expect broken_by_saving("ann", new_pane(), renamed(older)) == rule
  expect broken_by_saving("ann", older, each(renamed(older), renamed(new_pane()))) is none
}

test "every change adds to the history, and none rewrites it" {
  (pane, rule) = (approved_pane(), "every change adds to the history, and none rewrites it")
  unrecorded = each(pane.history, pane.history[..1].list(), widened(circled_pane()).history)
  changed = Pane { ..widened(pane), stage: :open([]), history: unrecorded }
  expect broken_by_saving("ann", pane, changed) == rule
  expect broken_by_saving("gil", pane, Pane { ..pane, stage: :open([]) }) == rule
}

// ## The harms that the other rules are there to stop

// The rules before this one refuse each of these first, so it's tried by itself.
test "the glass is smaller than every width and height" {
  (before, line) = (each(approved_pane(), cut_pane()), each(Line.all))
  var after = copy before
  after.readings.set(line, if line.direction is :width { 597 } else { 796 })
  expect change_by("ann", before, after).keeps_glass_smaller_than_opening()
    == (line.direction is :diagonal)
}

test "a pane that needs safety glass never has ordinary glass" {
  details = each(
    named("Kitchen", place: :door),
    named("Kitchen", place: :near_door),
    named("Kitchen", place: :low),
    named("Kitchen", :safety),
    named("Kitchen", :safety, none),
  )
  (before, after) = (Pane { ..new_pane(), details }, Pane { ..approved_pane(), details })
  for glass in [Stock.clear_4, :clear_6, :patterned_4] {
    expect broken_by_saving("gil", before, in_glass(after, glass))
      == "a pane that needs safety glass never has ordinary glass"
  }

  for glass in [Stock.clear_laminated, :frosted_laminated] {
    expect broken_by_saving("gil", before, in_glass(after, glass)) is none
  }
}
