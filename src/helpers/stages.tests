// The kitchen's pane at each stage of its life, for tests with no server.
import ../pane { Contact, Pane }
import ./openings { kitchen, named }

const now = Moment.epoch()

pub fn new_pane() -> Pane {
  Pane(Contact { name: "Ann", email: "ann@example.com" }, named("Kitchen"), kitchen, now)
}

pub fn circled_pane() -> Pane {
  var pane = new_pane()
  pane.send_back(:bottom, "", now)
  pane
}

pub fn approved_pane() -> Pane {
  var pane = new_pane()
  pane.approve(3, :clear_4, now)
  pane
}

pub fn cut_pane() -> Pane {
  var pane = approved_pane()
  pane.mark_cut(now)
  pane
}

pub fn cancelled_pane() -> Pane {
  var pane = new_pane()
  pane.cancel(now)
  pane
}

pub fn turned_away_pane() -> Pane {
  var pane = new_pane()
  pane.turn_away("", now)
  pane
}
