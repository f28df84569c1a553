// The cutting list's order and sums, and its calls, made directly.
import server/scenarios { TestClient, anonymous, wait }
import ../share/readings { Length }
import ./account { joined }
import ./bench { approve_now, glazier }
import ./main { play }
import ./panes { named, square }

with scenarios

// Ann has three panes in 4 mm clear, and Bo has one in patterned and one in laminated.
pub data Bench {
  gil: TestClient,
  ann: TestClient,
  bo: TestClient,
  ids: Map<Text, Text>,  // by name
}

pub fn five_to_cut() -> Bench {
  (gil, ann, bo) = (glazier(), joined("ann"), joined("bo"))
  var ids = Map<Text, Text>()
  for (customer, details, readings) in [
    (ann, named("Kitchen"), square(600, 800)),
    (ann, named("Larder"), square(800, 600)),
    (ann, named("Landing"), square(1000, 500)),
    (bo, named("Bathroom"), square(503, 253)),
    (bo, named("Back door", place: :door), square(500, 1200)),
  ] {
    ids[details.name] = customer.send(Server.panes.send(details, readings))
    wait(1s)
  }

  bench = Bench { gil, ann, bo, ids }
  approve_now(gil, bench.id("Back door"), glass: :clear_laminated)
  approve_now(gil, bench.id("Bathroom"), glass: :patterned_4)
  for name in ["Larder", "Kitchen", "Landing"] { approve_now(gil, bench.id(name)) }
  bench
}

pub fn Bench.id(self, name: Str) -> Text { @ids.get(name) else panic("there's no {name}") }

fn piece(number: Int, glass: Stock?, width: Int, height: Int, day: u8 = 0) -> Piece {
  sent = Moment.epoch() + 24h * Int(day)
  Piece {
    version: Version { id: "{number}", sent, number: 2 },
    customer: "Ann",
    name: "Pane {number}",
    cutting: Cutting { width, height, clearance: 3, glass },
    needs_safety_glass: false,
  }
}

fn area_of(sizes: [(Int, Int)]) -> Text {
  "{grouped(sizes.map(it => piece(0, :clear_4, it.0, it.1)))[0].area}"
}

test "a total is rounded once, with halves up" {
  expect area_of([(500, 250)]) == "0.13" and area_of([(500, 290)]) == "0.15"
  expect area_of([(2551, 49)]) == "0.12" and area_of([(1000, 1005)]) == "1.01"
  expect area_of([(500, 250), (500, 250)]) == "0.25"
  expect area_of([(80, 80)]) == "0.01" and area_of([(1000, 1000)]) == "1.00"
}

type Side = Int where 498 <= it <= 501  // so that areas are often equal

test "each piece is listed once, under its glass, largest first and then earliest sent" (
  drawn: List<(Stock?, Side, Side, u8)>,
) {
  pieces = List.filled_by(drawn.size, i => piece(i, drawn[i].0, drawn[i].1, drawn[i].2, drawn[i].3))
  groups = grouped(pieces)
  listed = groups.flat_map(group => group.pieces)
  expect listed.size == pieces.size and pieces.all(it => listed.has(it))

  ranks = groups.map(group => group.glass.map(it => Int(it)) else 99)
  for i in 1..ranks.size { expect ranks[i - 1] < ranks[i] }
  for group in groups {
    expect not group.pieces.is_empty() and group.pieces.all(it => it.cutting.glass == group.glass)
    for i in 1..group.pieces.size {
      (a, b) = (group.pieces[i - 1], group.pieces[i])
      gap = a.cutting.width * a.cutting.height - b.cutting.width * b.cutting.height
      expect gap > 0 or (gap == 0 and a.version.sent <= b.version.sent)
    }
  }
}

test "only a glazier can read the cutting list" {
  play(() => {
    bench = five_to_cut()
    call = Server.cutting_list.to_cut()
    expect bench.ann.send(call) fails e and e.kind is :forbidden
    expect anonymous().send(call) fails e and e.kind is :signed_out
  })
}
