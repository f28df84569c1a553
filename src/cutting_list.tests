// The cutting list's order and sums, and its calls, made directly.
import calls { Edit }
import server/scenarios { anonymous, checkpoint, wait }
import ../share/history { Event }
import ./account { joined, signed_in }
import ./bench { Job }
import ./helpers/openings { dormer, square }
import ./helpers/steps {
  approve_now, cut_now, first_wins, glazier, mail_to, measure_again, seen_now, seen_reading,
  send_pane, turn_away_now,
}
import ./helpers/to_cut { Bench, approve_flats, five_to_cut, listed }
import ./main { play }
import ./panes
import ./samples
import ./workshop

with scenarios

fn piece(number: Int, glass: Stock?, width: Int, height: Int, day: u8 = 0) -> Piece {
  sent = Moment.epoch() + 24h * Int(day)
  Piece {
    version: Version { id: "{number}", sent, number: 2 },
    customer: "Ann",
    name: "Pane {number}",
    cutting: Cutting { width, height, clearance: 3, glass },
    needs_safety_glass: false,
  }
}

fn area_of(sizes: [(Int, Int)]) -> Text {
  "{grouped(sizes.map(it => piece(0, :clear_4, it.0, it.1)))[0].area}"
}

test "a total is rounded once, with halves up" {
  expect area_of([(500, 250)]) == "0.13" and area_of([(500, 290)]) == "0.15"
  expect area_of([(2551, 49)]) == "0.12" and area_of([(1000, 1005)]) == "1.01"
  expect area_of([(500, 250), (500, 250)]) == "0.25"
  expect area_of([(80, 80)]) == "0.01" and area_of([(1000, 1000)]) == "1.00"
}

type Side = Int where 498 <= it <= 501  // so that areas are often equal

test "each piece is listed once, under its glass, largest first and then earliest sent" (
  drawn: List<(Stock?, Side, Side, u8)>,
) {
  pieces = List.filled_by(drawn.size, i => piece(i, drawn[i].0, drawn[i].1, drawn[i].2, drawn[i].3))
  groups = grouped(pieces)
  rows = groups.flat_map(group => group.pieces)
  expect rows.size == pieces.size and pieces.all(it => rows.has(it))

  ranks = groups.map(group => group.glass.map(it => Int(it)) else 99)
  for i in 1..ranks.size { expect ranks[i - 1] < ranks[i] }
  for group in groups {
    expect not group.pieces.is_empty() and group.pieces.all(it => it.cutting.glass == group.glass)
    for i in 1..group.pieces.size {
      (a, b) = (group.pieces[i - 1], group.pieces[i])
      gap = a.cutting.width * a.cutting.height - b.cutting.width * b.cutting.height
      expect gap > 0 or (gap == 0 and a.version.sent <= b.version.sent)
    }
  }
}

test "only a glazier can read the cutting list, or mark panes cut" {
  play(() => {
    bench = five_to_cut()
    call = Server.cutting_list.to_cut()
    expect bench.ann.send(call) fails e and e.kind is :forbidden
    expect anonymous().send(call) fails e and e.kind is :signed_out

    cutting = Server.cutting_list.mark_all_cut(bench.tick(["Dormer"]))
    expect bench.ann.send(cutting) fails e and e.kind is :forbidden
    expect anonymous().send(cutting) fails e and e.kind is :signed_out
    expect bench.still_to_cut().size == 5
  })
}

test "each ticked pane is cut and mailed as if singly, and a note doesn't stop that" {
  play(() => {
    bench = five_to_cut()
    ticked = bench.tick(["Dormer", "Landing", "Bathroom"])
    _ = bench.gil.send(Server.workshop.write_note(bench.id("Dormer"), Edit.of("", "Paid.")))
    since = checkpoint()
    bench.gil.send(Server.cutting_list.mark_all_cut(ticked))

    expect bench.still_to_cut() == ["Larder", "Back door"]
    for piece in ticked {
      job = bench.gil.send(Server.bench.job(piece.version.id))
      expect job.status is :cut and job.cutting == piece.cutting
      expect job.history.map(it => it.event) == [Event.sent, :approved, :cut]
    }

    expect mail_to("ann", since).map(it => Text(it.lines()[0])).sorted() == [
      "The glass for “Dormer” has been cut, in 4 mm clear.",
      "The glass for “Landing” has been cut, in 4 mm clear.",
    ]
    expect mail_to("bo", since).map(it => Text(it.lines()[0]))
      == ["The glass for “Bathroom” has been cut, in 4 mm patterned."]
  })
}

type Upset = other_glass | same_again | changed_back | measured | cancelled | cut | turned_away

// Someone else changes a pane of Ann's that's approved in 4 mm clear.
fn Bench.upset(self, name: Str, upset: Upset) {
  (other, id) = (signed_in("admin"), @id(name))
  match upset {
    :other_glass | :same_again => {
      other.send(Server.bench.withdraw_approval(seen_now(other, id)))
      approve_now(other, id, glass: if upset is :same_again { :clear_4 } else { :clear_6 })
    }
    :changed_back => for glass in [Stock.clear_6, :clear_4] {
      other.send(Server.cutting_list.change_glass(@tick([name]), glass))
    }
    :measured => measure_again(@ann, id, :top, 801)
    :cancelled => @ann.send(Server.panes.cancel(id))
    :cut => cut_now(other, id)
    :turned_away => turn_away_now(other, id)
  }
}

test "if a ticked pane has changed in any way, none is cut or mailed, and she's told which" {
  play(() => {
    bench = five_to_cut()
    ticked = bench.tick(["Dormer", "Larder", "Bathroom"])
    bench.upset("Larder", each(Upset.all))
    wait(30s)
    (before, since) = (listed(bench.gil), checkpoint())
    expect bench.gil.send(Server.cutting_list.mark_all_cut(ticked)) fails e
      and e.message == "Nothing was cut, because “Larder” for ann has changed since you ticked it."
    expect listed(bench.gil) == before
    expect mail_to("ann", since).is_empty() and mail_to("bo", since).is_empty()
  })
}

test "every pane that has changed is named, even a sample that has been cleared away" {
  play(() => {
    bench = five_to_cut()
    bench.gil.send(Server.samples.load())
    ticked = bench.tick(["Dormer", "Larder", "Porch door"])
    bench.gil.send(Server.samples.clear())
    bench.ann.send(Server.panes.cancel(bench.id("Larder")))
    expect bench.gil.send(Server.cutting_list.mark_all_cut(ticked)) fails e
      and e.message.contains("because “Larder” for ann, “Porch door” for Dev Sandhu have changed")
  })
}

test "a pane that's given twice, or at a size that it hasn't, stops them all" {
  play(() => {
    bench = five_to_cut()
    var ticked = bench.tick(["Dormer", "Larder"])
    if each(true, false) { ticked.push(copy ticked[0]) } else { ticked[1].cutting.width += 1 }
    since = checkpoint()
    expect bench.gil.send(Server.cutting_list.mark_all_cut(ticked)) fails e and e.kind is :invalid
    expect bench.still_to_cut().size == 5 and mail_to("ann", since).is_empty()
  })
}

test "no ticks or 51 are refused, and 50 are cut" {
  set_time_limit(120s)
  play(() => {
    gil = glazier()
    approve_flats(gil, joined("ann"), 51)
    (all, since) = (listed(gil), checkpoint())
    for count in [0, 51] {
      expect gil.send(Server.cutting_list.mark_all_cut(all[..count].list())) fails e
        and e.message == "Tick from 1 to 50 panes."
    }

    gil.send(Server.cutting_list.mark_all_cut(all[..50].list()))
    expect listed(gil) == all[50..] and mail_to("ann", since).size == 50
  })
}

test "if a batch races a change or a batch that overlaps it, exactly one of them wins" {
  play(() => {
    bench = five_to_cut()
    (rival, if_rival_wins) = if each(true, false) {
      change = Server.panes.measure(seen_reading(bench.ann, bench.id("Larder"), :top), 790)
      (bench.ann.new_call(change), "Landing, Dormer, Bathroom, Back door")
    } else {
      overlapping = Server.cutting_list.mark_all_cut(bench.tick(["Larder", "Bathroom"]))
      (signed_in("admin").new_call(overlapping), "Landing, Dormer, Back door")
    }

    batch = Server.cutting_list.mark_all_cut(bench.tick(["Dormer", "Larder"]))
    is_cut = first_wins([bench.gil.new_call(batch), rival])
    expect bench.still_to_cut().join(", ")
      == if is_cut { "Landing, Bathroom, Back door" } else { if_rival_wins }
  })
}

test "a batch is cut whole or not at all, even if the server crashes or its disk fails" {
  set_time_limit(120s)
  play(() => {
    bench = five_to_cut()
    batch = Server.cutting_list.mark_all_cut(bench.tick(["Dormer", "Larder", "Bathroom"]))
    same_call = bench.gil.with_header("idempotency-key", "first-batch")
    _ = simulate(() => same_call.post_call(batch))
    expect bench.still_to_cut().size is 2 | 5
    same_call.send(batch)
    expect bench.still_to_cut() == ["Landing", "Back door"]
  })
}

// ## Changing the glass

fn Bench.job_of(self, name: Str) -> Job { @gil.send(Server.bench.job(@id(name))) }

fn Bench.jobs(self) -> List<Job> { @ids.keys().map(name => @job_of(name)) }

fn Bench.in_glass(self, glass: Stock) -> Text {
  listed(@gil).filter(it => it.cutting.glass == glass).map(it => it.name).join(", ")
}

test "only a glazier can change the glass" {
  play(() => {
    bench = five_to_cut()
    before = bench.jobs()
    call = Server.cutting_list.change_glass(bench.tick(["Dormer"]), :clear_6)
    expect bench.ann.send(call) fails e and e.kind is :forbidden
    expect anonymous().send(call) fails e and e.kind is :signed_out
    expect bench.jobs() == before
  })
}

test "ticked panes get the glass and one entry, and nothing else changes or is mailed" {
  play(() => {
    bench = five_to_cut()
    var ticked = bench.tick(["Dormer", "Landing", "Bathroom"])
    if each(false, true) { ticked.push(copy ticked[0]) }
    _ = bench.gil.send(Server.workshop.write_note(bench.id("Dormer"), Edit.of("", "Paid.")))
    (before, since) = (bench.jobs(), checkpoint())
    bench.gil.send(Server.cutting_list.change_glass(ticked, :patterned_4))

    for was in before {
      job = bench.job_of(was.details.name)
      var expected = copy was
      if was.details.name is "Dormer" | "Landing" {
        expected.cutting = was.cutting.map(it => Cutting { ..it, glass: :patterned_4 })
        expected.history.push(Entry { ..job.history[2], event: :glass_changed(:patterned_4) })
        expected.version.number = 3
      }

      expect job == expected
    }

    expect mail_to("ann", since).is_empty() and mail_to("bo", since).is_empty()
  })
}

test "if a ticked pane has changed, even one that's in that glass, no glass is changed" {
  play(() => {
    bench = five_to_cut()
    ticked = bench.tick(["Dormer", "Larder", "Bathroom"])
    bench.upset("Larder", each(Upset.all))
    before = bench.jobs()
    for glass in [Stock.clear_4, :clear_6] {
      expect bench.gil.send(Server.cutting_list.change_glass(ticked, glass)) fails e
        and e.message
          == "No glass was changed, because “Larder” for ann has changed since you ticked it."
    }

    expect bench.jobs() == before
  })
}

test "ordinary glass is refused for them all if any needs safety glass, and each is named" {
  play(() => {
    bench = five_to_cut()
    porch = send_pane(bench.ann, "Porch", square(300, 300), :safety)
    approve_now(bench.gil, porch, glass: :frosted_laminated)
    (ticked, before) = (bench.tick(["Dormer", "Back door", "Porch"]), listed(bench.gil))
    for glass in [Stock.clear_4, :clear_6, :patterned_4] {
      expect bench.gil.send(Server.cutting_list.change_glass(ticked, glass)) fails e
        and e.message
          == "No glass was changed, because safety glass is needed in “Back door” for bo, “Porch” for ann."
    }

    disguised = ticked.map(it => Piece { ..it, needs_safety_glass: false })
    expect bench.gil.send(Server.cutting_list.change_glass(disguised, :clear_6)) fails e
      and e.kind is :invalid
    expect listed(bench.gil) == before

    bench.gil.send(Server.cutting_list.change_glass(ticked, :frosted_laminated))
    expect bench.in_glass(:frosted_laminated) == "Back door, Dormer, Porch"
  })
}

test "a change of glass takes 50 ticks, and refuses none or 51" {
  set_time_limit(120s)
  play(() => {
    gil = glazier()
    approve_flats(gil, joined("ann"), 51)
    all = listed(gil)
    for count in [0, 51] {
      expect gil.send(Server.cutting_list.change_glass(all[..count].list(), :clear_6)) fails e
        and e.message == "Tick from 1 to 50 panes."
    }

    gil.send(Server.cutting_list.change_glass(all[..50].list(), :clear_6))
    groups = gil.send(Server.cutting_list.to_cut())
    expect groups.size == 2 and groups[0].pieces == all[50..]
    expect groups[1].glass is some(:clear_6) and groups[1].pieces.size == 50
  })
}

test "if a change of glass races a cut or another change of glass, exactly one of them wins" {
  play(() => {
    bench = five_to_cut()
    (other, overlapping) = (signed_in("admin"), bench.tick(["Larder", "Bathroom"]))
    rival = if each(true, false) {
      other.new_call(Server.cutting_list.mark_all_cut(overlapping))
    } else {
      other.new_call(Server.cutting_list.change_glass(overlapping, :clear_laminated))
    }

    change = Server.cutting_list.change_glass(bench.tick(["Dormer", "Larder"]), :clear_6)
    is_changed = first_wins([bench.gil.new_call(change), rival])
    expect (bench.in_glass(:clear_6), bench.in_glass(:patterned_4))
      == if is_changed { ("Dormer, Larder", "Bathroom") } else { ("", "") }
  })
}

test "the glass is changed for all or none, and once, even if the server crashes or its disk fails" {
  set_time_limit(120s)
  play(() => {
    bench = five_to_cut()
    change = Server.cutting_list.change_glass(bench.tick(["Dormer", "Bathroom"]), :clear_6)
    same_call = bench.gil.with_header("idempotency-key", "first-change")
    _ = simulate(() => same_call.post_call(change))
    expect bench.in_glass(:clear_6) is "" | "Dormer, Bathroom"
    same_call.send(change)
    expect bench.in_glass(:clear_6) == "Dormer, Bathroom"
      and bench.job_of("Dormer").history.size == 3
  })
}

test "a pane that's given twice has its glass changed once" {
  play(() => {
    gil = glazier()
    id = send_pane(joined("ann"), "Dormer", dormer)
    approve_now(gil, id)
    gil.send(Server.cutting_list.change_glass(listed(gil) + listed(gil), :clear_6))
    expect gil.send(Server.bench.job(id)).history.map(it => it.event)
      == [Event.sent, :approved, :glass_changed(:clear_6)]
  })
}
