# Reviews

## 2027-01-09, at f6c6d20
I read all the code and the claims, and drove the built server from Chromium. I found three small bugs. None saves a wrong size, shows one customer another's pane, or loses anything that was saved.

These were tried, and held:
- Another customer and a visitor calling for a pane, a note and the cutting list. Back after signing out.
- 60 races of a change of glass, a batch cut and a customer's edit. A pane given twice in a batch. A change under each confirmation, apart from bug 1.
- Killing the server before a change of glass, and before the reply to a batch cut. Letters queued with the relay down, through a restart.
- Odd names (NUL, line breaks, markup, reversed text, 60 emoji) through saving details unchanged, changing the glass and cutting. Lengths such as 60,5 and 1.200, in English and German browsers.
- 631 panes on the cutting list and a batch of 50, the limits of 200 panes and 300 entries, the wildest readings, and the older store.

### Bugs
**1. If a note is slow to save, she can turn away a pane that has changed since she saw it.**
- Input: on Kitchen's screen she presses "Save notes", and that request is slow to reach the server. She presses "Turn this pane away…". Ann changes A to 550. The note then arrives, and she presses "Turn it away".
- Right: it's stopped with "this has changed since you opened it", as it is without the note. NOTES.md says that she never turns away a pane that has changed since she saw it.
- Seen: the figures change behind the dialog, with no message. The first press turns the pane away for good, and Ann is mailed. If A changes while a note is on its way, "Approve this size" isn't stopped either, though it saves the size that's then on the card. "Mark it cut" is stopped.

I saw it in Chromium, and this scene gives `turned_away` too:

    stet eval src/main.stet <<'END'
    gil = bench.glazier(); ann = joined("ann"); id = panes.send_kitchen(ann); tab = gil.open_tab("/bench/{id}"); tab.type("Your notes", "Junk?")
      tab.set_network(:late_request(5s)); tab.click("Save notes"); tab.set_network(:ok); tab.click("Turn this pane away…"); panes.measure_again(ann, id, :top, 550); wait(10s); tab.click("Turn it away"); wait(2s); gil.send(Server.bench.job(id)).status
    END

**2. On a narrow phone, the cutting list and "To the table" cut off the end of every height.**
- Input: approve openings of 600 by 800 and 1203 by 1453, and open either page at 360 pixels wide.
- Right: "597 × 797" and "1200 × 1450", since those are the figures that she cuts to.
- Seen: "597 × 7" and "1200 × 14", until she scrolls that table sideways. At 375 pixels half of the last digit is gone, so 1450 can't be told from 1456. Short names make no difference.

**3. A glass that she picked comes back, when her screen should have started afresh.**
- Input: on a "Clear" pane she picks 6 mm clear, and doesn't approve it. Ann changes the kind to "Frosted or patterned", and then back to "Clear".
- Right: 4 mm clear. NOTES.md says that her screen starts afresh if the customer changes the place or the kind of glass, or if the approval is lost.
- Seen: 4 mm patterned, and then 6 mm clear again. It's the same if the place is changed and changed back, or if another glazier approves the pane and that approval is lost. She can see the glass before she approves it.

### For the owner to decide
I tried each of these. The first three are gaps that README.md or NOTES.md names.
- **Older panes and safety glass.** One whose place is "Not asked" can be changed from laminated to 4 mm clear. Its own screen warns that it may be in a door, but the cutting list and the dialog don't. One that asked for "Toughened or laminated" can be cut with no glass recorded, though both pages do say that it needs safety glass.
- **Centimetres.** A patio door of 120 by 250 cm, typed as 120 and 250, gets "All eight readings agree". Her list says "Agree", and proposes 117 × 247.
- **A pane that won't fit may get no warning that it binds.** Readings of 298, 299, 300, 402, 414, 427, 523 and 498 can come from an opening that needs about 5 mm. At 3 mm she's only told that D and F are in doubt. And if both sides bow 5 mm the same way, the readings are those of a square opening, so it says "Agree".
- **A batch's page can be missed.** If she confirms a batch and goes to the bench before a slow reply comes, the panes are cut and mailed. She's told nothing and never gets the page's address, so she has to pick them out of the Cut tray.
- **A note that she hasn't saved is dropped** without a question when she follows a link off the pane's screen.
- **Any small edit undoes a change of glass.** She changes a pane to 6 mm clear, and Ann corrects A by 1 mm. Her screen then starts on 4 mm clear, which she has run out of, and on the usual clearance and not the one that she chose. The history still names the glass, but nothing keeps that clearance.

## 2027-01-09, at 47b734c
I read the code, and drove the built server from Chromium where the review above hadn't. I found one bug that anyone can meet, and three slight ones. None saves a wrong size, leaks a pane or loses anything that was saved. The code hasn't changed, so the three bugs above are still open.

These were tried, and held:
- The sheet in two tabs, after Back, with the browser's storage full, and typed before the script had come. Leaving during a send. Back to the cutting list and to a pane that had changed.
- Joining from the form, a forgotten password, a session that ends mid-sheet, a glazier who's demoted with her screens open, and inviting an address that's taken or already invited.
- Odd spellings of a clearance and of a changed reading. Notes and details edited in two tabs. A circle drawn or rubbed out while the customer types. Samples cleared and loaded again under a tick.
- Letters through a small SMTP relay: accented addresses, a lone dot in a message, and 30 refused or deferred letters ahead of a good one.
- 15,000 cut panes, whose tray opens in 0.4 s. A journal cut short and a missing data folder, each of which stops the server with a plain message.

I couldn't try `out/backup`, since the tool that `stet deploy docker` needs isn't installed here.

### Bugs
**1. "Measure" in the menu does nothing.**
- Input: press "Measure", in the top bar or in a phone's bottom bar. I tried a visitor on the sign-in screen, a customer on My panes, a pane and their account, and a glazier on the bench.
- Right: the measuring form opens. That's what the entry is for, and a customer may be told that their unsent change is "still under Measure".
- Seen: the screen stays as it is, with no message. The link has no address, and the page throws "this link has data that doesn't fit in its address, such as an empty part of its path". The "New Pane" logo and "Measure a window" still lead to the form.

This scene panics in the same way:

    stet eval src/main.stet <<'END'
    tab = joined("ann").open_tab("/panes"); tab.click("Measure"); tab.texts(css("h1"))
    END

**2. The bench's search matches words that aren't on the screen.**
- Input: load the samples, have a customer called Lea send a "Not sure" pane, and type "Lea" in "Find a pane or a customer". Then try "Frosted" and "obscured".
- Right: Lea's pane alone, if it goes by names. If it goes by glass too, "Frosted" finds Fanlight, whose row says "Frosted or patterned".
- Seen: "Lea" also finds every "Clear" pane. "Frosted" finds nothing, but "obscured", which no screen shows, finds Fanlight. Under To cut, "6 mm" and "patterned" find none of the panes that are in those glasses.

**3. On an upright tablet, the bench breaks ordinary names in mid-word.**
- Input: load the samples, and open the bench at 800 to 900 pixels wide. It's fine at 768 and 1024.
- Right: "Fanlight" and "Cottage landing".
- Seen: "Fanlig / ht" and "Cottag / e / landin / g". At 820 pixels, "Last change" is off the edge too, until she scrolls sideways.

**4. A pane that's cut can still show a circle, and offer to send it back.**
- Input: on an approved pane she presses "Circle" by B, doesn't send it, and marks the pane cut.
- Right: no circle and no form, since the figures are locked. Turning the pane away does put the form away.
- Seen: B stays circled, and "Send B back" stays on offer. Pressing it is refused, so nothing is saved.

### For the owner to decide
I tried each of these.
- **A printed sheet may not say which glass its panes are in.** I printed "To the table" on A4, with 17 panes in 4 mm clear, 17 in 6 mm clear and 16 in 4 mm patterned. Sheet 2 starts with sixteen 6 mm clear panes under no heading, and the only glass that it names is "4 mm patterned", further down. Sheet 3 names none.
- **A mistyped width can hide the warning that a pane may bind.** Readings of 510, 510, 509, 905, 906, 906, 1033 and 1046 get "needs about 6 mm of clearance". With A typed as 570, the size is still 506 × 902 and the lean still 12 mm, but that warning is gone. She's told that A is too long, which she may let pass, since the size doesn't use it.
- **Samples look like real work on the cutting list.** Dev Sandhu's "Porch door", in laminated glass, is there as soon as they're loaded, and nothing on that page says that it's made up.
- **A disabled customer is still asked to measure again.** They're mailed a link, but can't sign in to answer. The pane waits under "With customer", and the bench doesn't say why.
- **A message that she's typing is dropped** without a word if she circles another reading before sending it.
