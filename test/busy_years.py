#!/usr/bin/env python3
"""Takes 2,400 panes through the built server, kills it, and checks that the bench is as it was."""
import json
import time
import urllib.error

from built_server import URL, browser, call, sign_in, start

PANES = 2000
TURNED_AWAY = 200  # the most that one account can have in a day
BATCHES, MOST_TICKED = 4, 50  # together, the most that one account can have waiting
LONGEST_MESSAGE = "é" * 1000
READINGS = dict(
    top=602, across_middle=601, bottom=600, left=800, down_middle=799, right=801,
    from_left=1001, from_right=1000,
)
SIZE = dict(width=597, height=796, clearance=3, glass="clear_4")


def send(name):
    """Returns the new pane's version."""
    details = dict(name=name, glass="clear", place="elsewhere", message=LONGEST_MESSAGE)
    pane = call("panes/send", details=details, readings=READINGS)
    return call("bench/job", id=pane)["version"]


def send_approve_and_cut(number):
    seen = send(f"Pane {number}")
    call("bench/approve", seen=seen, shown=SIZE)
    call("bench/mark_cut", seen=dict(seen, number=2))


def to_cut():
    return [piece for group in call("cutting_list/to_cut") for piece in group["pieces"]]


def expect_all_named(export, ticked, **arguments):
    try:
        call(export, ticked=ticked, **arguments)
        raise SystemExit(f"{export} took a batch twice.")
    except urllib.error.HTTPError as refusal:
        reply = json.dumps(json.load(refusal), ensure_ascii=False)
        assert all(piece["name"] in reply for piece in ticked)


def cut_in_batches():
    """Approves panes in another glass, changes that, and returns the ids in the last batch cut."""
    for number in range(BATCHES * MOST_TICKED):
        seen = send(f"{number:03}" + "🪟" * 57)
        call("bench/approve", seen=seen, shown=dict(SIZE, glass="clear_6"))
    for _ in range(BATCHES):
        ticked = to_cut()[-MOST_TICKED:]
        call("cutting_list/change_glass", ticked=ticked, glass=SIZE["glass"])
    expect_all_named("cutting_list/change_glass", ticked, glass="patterned_4")

    for _ in range(BATCHES):
        ticked = to_cut()[:MOST_TICKED]
        call("cutting_list/mark_all_cut", ticked=ticked)
    assert to_cut() == []
    expect_all_named("cutting_list/mark_all_cut", ticked)
    return [piece["version"]["id"] for piece in ticked]


server = start()
try:
    sign_in()
    for number in range(PANES):
        send_approve_and_cut(number)
    last_batch = cut_in_batches()
    for _ in range(TURNED_AWAY):
        call("bench/turn_away", seen=send("Junk"), message=LONGEST_MESSAGE)
    server.kill()
    server.wait()

    server = start()
    began = time.monotonic()
    cut = call("bench/tray", status="cut")["panes"]
    print(f"The tray of {len(cut)} cut panes took {time.monotonic() - began:.2f} s.")
    assert len(cut) == PANES + BATCHES * MOST_TICKED
    assert all(pane["cutting"] == SIZE for pane in cut)

    # The server doesn't draw a glazier's screens, so this only shows that the address isn't too long.
    browser.open(f"{URL}/bench/to-the-table/{'/'.join(last_batch)}", timeout=60)
    [group] = call("cutting_list/already_cut", ids=last_batch)
    assert len(group["pieces"]) == MOST_TICKED and group["area"] == 23.76

    junk = call("bench/tray", status="cancelled")["panes"]
    assert [pane["status"] for pane in junk] == ["turned_away"] * TURNED_AWAY
    last_event = call("bench/job", id=junk[-1]["id"])["history"][-1]["event"]
    assert last_event == dict(turned_away=LONGEST_MESSAGE)
finally:
    server.kill()
    server.wait()
