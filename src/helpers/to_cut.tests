// Benches that have approved panes, for tests of the cutting list.
import server/scenarios { TestClient, wait }
import ../../share/details { GlassKind }
import ../account { joined }
import ../cutting_list { Piece }
import ./openings { dormer, square }
import ./steps { approve_now, glazier, send_pane }

pub data Bench {
  gil: TestClient,
  ann: TestClient,
  bo: TestClient,
  ids: Map<Text, Text>,  // by name
}

// Ann has three panes in 4 mm clear, and Bo has one in patterned.
pub fn four_to_cut() -> Bench {
  (gil, ann, bo) = (glazier(), joined("ann"), joined("bo"))
  var ids = Map<Text, Text>()
  for (customer, name, readings, asked_for) in [
    (ann, "Dormer", dormer, GlassKind.clear),
    (ann, "Larder", square(800, 600), GlassKind.clear),
    (ann, "Landing", square(1000, 500), GlassKind.clear),
    (bo, "Bathroom", square(503, 253), GlassKind.obscured),
  ] {
    ids[name] = send_pane(customer, name, readings, asked_for)
    wait(1s)
  }

  bench = Bench { gil, ann, bo, ids }
  approve_now(gil, bench.id("Bathroom"), glass: :patterned_4)
  for name in ["Larder", "Dormer", "Landing"] { approve_now(gil, bench.id(name)) }
  bench
}

// Bo also has a door, in laminated.
pub fn five_to_cut() -> Bench {
  var bench = four_to_cut()
  door = send_pane(bench.bo, "Back door", square(500, 1200), place: :door)
  approve_now(bench.gil, door, glass: :clear_laminated)
  bench.ids["Back door"] = door
  bench
}

pub fn approve_flats(gil: TestClient, ann: TestClient, count: Size) {
  for flat in 0..count { approve_now(gil, send_pane(ann, "Flat {flat}", dormer)) }
}

pub fn Bench.id(self, name: Str) -> Text { @ids.get(name) else panic("there's no {name}") }

pub fn listed(gil: TestClient) -> List<Piece> {
  gil.send(Server.cutting_list.to_cut()).flat_map(group => group.pieces)
}

pub fn Bench.still_to_cut(self) -> List<Text> { listed(@gil).map(it => it.name) }

pub fn Bench.tick(self, names: [Str]) -> List<Piece> {
  listed(@gil).filter(it => names.has(it.name))
}
