// The steps of a pane's life, with no server.
import ../share/history { is_side_effect }
import ./helpers/openings { kitchen, named }
import ./helpers/stages {
  approved_pane, cancelled_pane, circled_pane, cut_pane, new_pane, turned_away_pane,
}

const now = Moment.epoch()

fn events(pane: Pane) -> List<Event> { pane.history.map(entry => entry.event) }

test "the cutting size is the tightest readings less the clearance" {
  expect approved_pane().stage
    == :approved(Cutting { width: 597, height: 796, clearance: 3, glass: :clear_4 })
}

test "approval waits for every remeasure, and the same length is an answer" {
  var pane = circled_pane()
  pane.send_back(:left, "", now)
  pane.measure(:bottom, 600, now)
  expect pane.approve(3, :clear_4, now) fails e and e.message.contains("while a reading is out")
  pane.measure(:left, 790, now)
  pane.approve(3, :clear_4, now)
  expect pane.stage == :approved(Cutting { width: 597, height: 787, clearance: 3, glass: :clear_4 })
}

test "a change to something else doesn't answer a remeasure" {
  var pane = circled_pane()
  pane.measure(:top, 603, now)
  pane.describe(named("Scullery"), now)
  expect pane.remeasures().map(it => it.line) == [Line.bottom]
}

test "changing a reading and changing it back doesn't restore the approval" {
  var pane = approved_pane()
  pane.measure(:from_left, 1002, now)
  pane.measure(:from_left, 1001, now)
  expect pane.stage == :open([])
  expect events(pane) == [
    Event.sent,
    :approved,
    :measured(:from_left, 1001, 1002),
    :approval_withdrawn,
    :measured(:from_left, 1002, 1001),
  ]
}

test "saving what's already there isn't a change" {
  var pane = approved_pane()
  pane.measure(:top, 602, now)
  pane.describe(named("Kitchen"), now)
  expect pane == approved_pane()
}

test "a change of glass keeps the size and the clearance, and the same glass isn't a change" {
  var pane = new_pane()
  pane.approve(5, :clear_4, now)
  for _ in 0..2 { pane.change_glass(:clear_6, now) }
  expect pane.stage == :approved(Cutting { width: 595, height: 794, clearance: 5, glass: :clear_6 })
  expect events(pane) == [Event.sent, :approved, :glass_changed(:clear_6)]
}

test "a change of glass doesn't approve a pane, or put ordinary glass in a door" {
  var pane = each(new_pane(), circled_pane())
  expect pane.change_glass(:clear_6, now) fails e and e.message == "This pane isn't approved."

  var door = Pane { ..new_pane(), details: named("Back door", place: :door) }
  door.approve(3, :clear_laminated, now)
  expect door.change_glass(:clear_6, now) fails e and e.message.contains("needs safety glass")
}

test "turning a pane away takes off its circles or its approval, and leaves its readings" {
  var pane = each(new_pane(), circled_pane(), approved_pane())
  earlier = events(pane)
  pane.turn_away("Too far.", now)
  expect pane.status() is :turned_away and pane.remeasures().is_empty() and pane.cutting() is none
  expect pane.readings == kitchen and events(pane) == earlier + [Event.turned_away("Too far.")]
}

test "a pane that's cut, cancelled or turned away refuses every step" (step: Step) {
  var pane = each(cut_pane(), cancelled_pane(), turned_away_pane())
  expect pane.take_step(step, now) fails _
}

// The glazier's screen counts on this to tell that a pane has changed.
test "every change adds to the history" (steps: List<Step>) {
  var pane = new_pane()
  for step in steps {
    before = copy pane
    pane.take_step(step, now) catch _ {}
    expect pane == before or pane.history.size > before.history.size
  }
}

// And on this, to tell where one step ends and the next begins.
test "a step's own entry comes first, and any after it is a side effect" (steps: List<Step>) {
  var pane = new_pane()
  for step in steps {
    // Only an approved pane has side effects, and drawn steps seldom leave it approved.
    for next in [Step.approve(3, :clear_laminated), step] {
      first = pane.history.size
      pane.take_step(next, now) catch _ {}
      for number in first..pane.history.size {
        expect is_side_effect(pane.history, number) == (number > first)
      }
    }
  }
}
