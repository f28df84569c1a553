#!/usr/bin/env python3
"""Prints 50 panes on A4, from the cutting list and "To the table", and reads each sheet alone."""
import os
import re

import paper
from built_server import URL, call, cookies, sign_in, start

TITLES = dict(
    clear_4="4 mm clear", clear_6="6 mm clear", patterned_4="4 mm patterned",
    clear_laminated="6.4 mm clear laminated", frosted_laminated="6.4 mm frosted laminated",
)


def approve(glasses, name):
    """Approves a pane in each glass, and returns their glasses' titles by their sizes."""
    titles = {}
    for number, glass in enumerate(glasses):
        width = 1203 + number
        readings = dict(
            top=width, across_middle=width, bottom=width, left=1453, down_middle=1453, right=1453,
            from_left=1900, from_right=1900,
        )
        details = dict(name=f"{name} {number}", glass="clear", place="elsewhere", message="")
        pane = call("panes/send", details=details, readings=readings)
        shown = dict(width=width - 3, height=1450, clearance=3, glass=glass)
        call("bench/approve", seen=call("bench/job", id=pane)["version"], shown=shown)
        titles[f"{width - 3} × 1450"] = TITLES[glass]
    return titles


def expect_each_glass(tab, address, titles):
    sheets = paper.sheets(tab.print_on_a4(URL + address, when_it_has="tbody tr"))
    assert len(sheets) > 1, "It all fits on one sheet, so this tries nothing."
    printed = []
    for number, lines in enumerate(sheets, 1):
        glass = None  # the last that this sheet has named, above a size or beside it
        for line in lines:
            glass = max((it for it in TITLES.values() if it in line), key=len, default=glass)
            for size in re.findall(r"\d+ × \d+", line):
                assert glass == titles[size], f"Sheet {number} gives {glass} for {size}, in {titles[size]}."
                printed.append(size)
    assert sorted(printed) == sorted(titles), "A pane is missing, or is printed twice."


if not paper.CHROMIUM:
    with open(os.environ["SKIP_FILE"], "w") as reason:
        reason.write("Chromium isn't installed.")
    raise SystemExit

server = start()
try:
    sign_in()
    with paper.Tab() as tab:
        for cookie in cookies:
            tab.ask("Network.setCookie", name=cookie.name, value=cookie.value, url=URL)
        for glasses, name in [
            (["clear_4"] * 17 + ["clear_6"] * 17 + ["patterned_4"] * 16, "Flat"),
            (["clear_laminated"] * 50, "Flat"),
            (list(TITLES) * 10, "W" * 57),  # The longest names make rows of several lines.
        ]:
            titles = approve(glasses, name)
            expect_each_glass(tab, "/bench/cutting-list", titles)
            ticked = [piece for group in call("cutting_list/to_cut") for piece in group["pieces"]]
            call("cutting_list/mark_all_cut", ticked=ticked)
            ids = "/".join(piece["version"]["id"] for piece in ticked)
            expect_each_glass(tab, f"/bench/to-the-table/{ids}", titles)
finally:
    server.kill()
    server.wait()
