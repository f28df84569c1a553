# Reviews

## 2027-01-09, at f6c6d20
I read all the code and the claims, and drove the built server from Chromium. I found three small bugs. None saves a wrong size, shows one customer another's pane, or loses anything that was saved.

These were tried, and held:
- Another customer and a visitor calling for a pane, a note and the cutting list. Back after signing out.
- 60 races of a change of glass, a batch cut and a customer's edit. A pane given twice in a batch. A change under each confirmation, apart from bug 1.
- Killing the server before a change of glass, and before the reply to a batch cut. Letters queued with the relay down, through a restart.
- Odd names (NUL, line breaks, markup, reversed text, 60 emoji) through saving details unchanged, changing the glass and cutting. Lengths such as 60,5 and 1.200, in English and German browsers.
- 631 panes on the cutting list and a batch of 50, the limits of 200 panes and 300 entries, the wildest readings, and the older store.

### Bugs
**1. If a note is slow to save, she can turn away a pane that has changed since she saw it.**
- Input: on Kitchen's screen she presses "Save notes", and that request is slow to reach the server. She presses "Turn this pane away…". Ann changes A to 550. The note then arrives, and she presses "Turn it away".
- Right: it's stopped with "this has changed since you opened it", as it is without the note. NOTES.md says that she never turns away a pane that has changed since she saw it.
- Seen: the figures change behind the dialog, with no message. The first press turns the pane away for good, and Ann is mailed. If A changes while a note is on its way, "Approve this size" isn't stopped either, though it saves the size that's then on the card. "Mark it cut" is stopped.

I saw it in Chromium, and this scene gives `turned_away` too:

    stet eval src/main.stet <<'END'
    gil = bench.glazier(); ann = joined("ann"); id = panes.send_kitchen(ann); tab = gil.open_tab("/bench/{id}"); tab.type("Your notes", "Junk?")
      tab.set_network(:late_request(5s)); tab.click("Save notes"); tab.set_network(:ok); tab.click("Turn this pane away…"); panes.measure_again(ann, id, :top, 550); wait(10s); tab.click("Turn it away"); wait(2s); gil.send(Server.bench.job(id)).status
    END

**2. On a narrow phone, the cutting list and "To the table" cut off the end of every height.**
- Input: approve openings of 600 by 800 and 1203 by 1453, and open either page at 360 pixels wide.
- Right: "597 × 797" and "1200 × 1450", since those are the figures that she cuts to.
- Seen: "597 × 7" and "1200 × 14", until she scrolls that table sideways. At 375 pixels half of the last digit is gone, so 1450 can't be told from 1456. Short names make no difference.

**3. A glass that she picked comes back, when her screen should have started afresh.**
- Input: on a "Clear" pane she picks 6 mm clear, and doesn't approve it. Ann changes the kind to "Frosted or patterned", and then back to "Clear".
- Right: 4 mm clear. NOTES.md says that her screen starts afresh if the customer changes the place or the kind of glass, or if the approval is lost.
- Seen: 4 mm patterned, and then 6 mm clear again. It's the same if the place is changed and changed back, or if another glazier approves the pane and that approval is lost. She can see the glass before she approves it.

### For the owner to decide
I tried each of these. The first three are gaps that README.md or NOTES.md names.
- **Older panes and safety glass.** One whose place is "Not asked" can be changed from laminated to 4 mm clear. Its own screen warns that it may be in a door, but the cutting list and the dialog don't. One that asked for "Toughened or laminated" can be cut with no glass recorded, though both pages do say that it needs safety glass.
- **Centimetres.** A patio door of 120 by 250 cm, typed as 120 and 250, gets "All eight readings agree". Her list says "Agree", and proposes 117 × 247.
- **A pane that won't fit may get no warning that it binds.** Readings of 298, 299, 300, 402, 414, 427, 523 and 498 can come from an opening that needs about 5 mm. At 3 mm she's only told that D and F are in doubt. And if both sides bow 5 mm the same way, the readings are those of a square opening, so it says "Agree".
- **A batch's page can be missed.** If she confirms a batch and goes to the bench before a slow reply comes, the panes are cut and mailed. She's told nothing and never gets the page's address, so she has to pick them out of the Cut tray.
- **A note that she hasn't saved is dropped** without a question when she follows a link off the pane's screen.
- **Any small edit undoes a change of glass.** She changes a pane to 6 mm clear, and Ann corrects A by 1 mm. Her screen then starts on 4 mm clear, which she has run out of, and on the usual clearance and not the one that she chose. The history still names the glass, but nothing keeps that clearance.
