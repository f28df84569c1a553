import calls { Edit }
import server/scenarios { checkpoint, kill, set_peer, start, wait }
import ../share/readings { Line }
import ./account { joined }
import ./bench
import ./helpers/stages { new_pane }
import ./helpers/steps {
  approve_now, cut_now, glazier, mail_to, seen_now, send_back_now, send_kitchen, turn_away_now,
}
import ./main { play }
import ./samples
import ./workshop

with scenarios

test "a customer is told which reading to take again, even of an approved pane" {
  play(() => {
    gil = glazier()
    id = send_kitchen(joined("ann"))
    if each(false, true) { approve_now(gil, id) }
    since = checkpoint()
    send_back_now(gil, id, :bottom, "Get into the corner.")
    expect send_back_now(gil, id, :bottom) fails _

    [letter] = mail_to("ann", since) else panic("there should be just one")
    expect letter.lines().filter(line => not line.is_blank()) == [
      "Please take one reading of “Kitchen” again: C, width at the bottom. The others stand.",
      "The glazier says: Get into the corner.",
      "https://app.example/panes/{id}",
    ]
  })
}

test "a second letter doesn't take back the first" {
  play(() => {
    gil = glazier()
    id = send_kitchen(joined("ann"))
    since = checkpoint()
    for line in [Line.top, :left] { send_back_now(gil, id, line) }
    expect mail_to("ann", since)[1].lines()[..3] == [
      "Please take one reading of “Kitchen” again: D, height on the left. The others stand, except:",
      "- A, width at the top",
      "",
    ]
  })
}

test "a letter names every reading that's out, and no other" (circled: List<Line>) {
  var pane = new_pane()
  for line in circled {
    since = pane.history.size
    pane = pane.after(:send_back(line, ""), pane.sent) else continue
    [letter] = letters("1", pane, since) else panic("there should be just one")
    expect Line.all.all(it => letter.text.contains("{it.letter}, ") == pane.is_circled(it))
  }
}

test "news of the cut outlasts a mail outage and a restart, and doesn't give the size" {
  play(() => {
    gil = glazier()
    id = send_kitchen(joined("ann"))
    set_peer("smtp", :down)
    approve_now(gil, id)
    cut_now(gil, id)
    wait(1m)
    kill()
    since = checkpoint()
    set_peer("smtp", :ok)
    start([])
    wait(15m)

    [letter] = mail_to("ann", since) else panic("there should be just one")
    expect letter.trim()
      == "The glass for “Kitchen” has been cut, in 4 mm clear.\n\nhttps://app.example/panes/{id}"
  })
}

test "a customer who is turned away gets one letter, with her message and nothing of her note" {
  play(() => {
    gil = glazier()
    id = send_kitchen(joined("ann"))
    _ = gil.send(Server.workshop.write_note(id, Edit.of("", "Slow to pay.")))
    if each(false, true) { approve_now(gil, id) } else { send_back_now(gil, id, :top) }
    (message, remark) = each(
      ("I don't cut sealed units.", "\n\nThe glazier says: I don't cut sealed units."),
      ("", ""),
    )
    wait(30s)
    since = checkpoint()
    turn_away_now(gil, id, message)
    expect turn_away_now(gil, id, message) fails _

    [letter] = mail_to("ann", since) else panic("there should be just one")
    news = "The glazier has turned away “Kitchen”, so no glass will be cut."
    expect letter.trim() == "{news}{remark}\n\nhttps://app.example/panes/{id}"
  })
}

test "no other step is mailed, and no letter goes twice" {
  play(() => {
    gil = glazier()
    id = send_kitchen(joined("ann"))
    since = checkpoint()
    send_back_now(gil, id, :bottom)
    gil.send(Server.bench.uncircle(seen_now(gil, id), :bottom))
    approve_now(gil, id)
    gil.send(Server.bench.withdraw_approval(seen_now(gil, id)))
    expect mail_to("ann", since).size == 1 and mail_to("gil", since).is_empty()
  })
}

test "nobody is mailed about a sample" {
  play(() => {
    gil = glazier()
    gil.send(Server.samples.load())
    since = checkpoint()
    cut_now(gil, "sample-approved")
    turn_away_now(gil, "sample-leaning", "Too crooked.")
    expect mail_to(each("sample", "gil"), since).is_empty()
  })
}
