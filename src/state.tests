// These tests break each rule in `State.rules` on purpose. The mutations never do, so nothing else
// would notice if a rule were weakened or removed.
import ./pane { new_pane }

// Returns the name of the rule that the edit breaks, if any. Ann has one pane, and Gil is the
// glazier.
fn broken_rule(user_id: Str, pane: Pane, make_edit: fn(edit State)) -> Text? {
  role = if user_id == "gil" { Role.glazier } else { Role.customer }
  var before = State {}
  before.panes.insert("1", Private("ann", pane))
  var after = copy before, tx = saved_state.fake_tx(user_id, Moment.epoch(), role.rank())
  make_edit(edit after)
  saved_state.run_rules(before, after, edit tx)
  tx.broken_rule.map(rule => "{rule.text()}")
}

test "only a glazier can set someone else's name" {
  expect broken_rule(each("ann", "gil"), new_pane(), db => db.names.put("ann", "Ann")) is none
  expect broken_rule("bo", new_pane(), db => db.names.put("ann", "Ann"))
    == "only a glazier can set someone else's name"
}

test "a pane is sent in its sender's name, and never changes hands" {
  pane = new_pane()
  expect broken_rule("bo", pane, db => db.panes.put("2", Private("bo", pane))) is none
  expect broken_rule(
    each("ann", "gil"),
    pane,
    db => db.panes.put(each("1", "2"), Private("bo", pane)),
  ) == "a pane is sent in its sender's name, and never changes hands"
}
