# Notes

## Open questions
- Should a doubted C also make the lean "Can't tell"? The lean is worked out over the bottom width, so a slip in C makes a real lean look bigger or smaller, though it can't invent one. For now the list follows the pane's screen, which trusts it.
- Should her list say "May bind" beside "sent back", "in doubt" or "Very small"? For now it shows only the first that applies, and the pane's screen shows them all.

## Rules that always hold
Who may see and do what:
- A visitor can fill in the whole form, but has to sign in to send it.
- A customer sees only their own panes. To them, someone else's pane doesn't exist.
- A customer never sees the glazier's notes, her clearance or a cutting size, even if their pane is turned away.
- A pane is sent in its sender's own name, and never changes hands.
- Only its customer can change a pane's readings or details, or cancel it. The glazier can't.
- Only a glazier can send a reading back, approve a pane, mark it cut or turn it away.
- Only a glazier can write notes, set the usual clearance or load the samples.
- An admin is a glazier who can also give out roles. Joining only ever makes a customer.

A pane's life:
- A pane is approved only when no remeasure is outstanding.
- A circle stays until its customer answers that reading or cancels the pane, or the glazier rubs it out or turns the pane away.
- Any later change by the customer withdraws the approval.
- Sending one reading back leaves the others untouched, and so does answering it.
- The cutting size is the tightest width and the tightest height, each less the clearance. So the glass is always smaller than every width and height that was measured.
- Only an approved pane is marked cut, and at the size that was approved.
- Once the glass is marked cut, the figures lock. Nobody can change them, not even the glazier.
- A pane that's cut is never turned away. Turning one away leaves its readings as they were.
- The glazier never approves, cuts or turns away a pane that has changed since she saw it.
- The size on her screen when she presses Approve is the size that's saved.
- Every change to a pane adds to its history, which is never rewritten.
- A real pane is never removed. One that's cancelled or turned away stays on both lists, and never changes again.

## Other rules that a user would notice
Measuring:
- A reading is a whole number of millimetres, from 100 to 5000. It may have a comma in its thousands.
- A width or a height is pointed at if it's over 5 mm from the middle one of its three, once all three are in.
- A diagonal is pointed at if it's over 6 mm from what the widths and heights give. If one is long by as much as the other is short, give or take 6 mm, that's a lean, and each may be 25 mm out. So may the first, until the second is in.
- A reading that's pointed at can still be sent, and approved.
- An opening is very small if all three widths and all three heights are under 250 mm. The form's last page then asks whether it was measured in centimetres, and doesn't say that the readings agree. The customer's pane asks too, until it's finished, and the glazier's screen for it warns her, even afterwards. It can still be sent, and approved.
- An unsent sheet stays in the browser until it's sent, started again, or someone presses Sign out there. All its tabs share the one sheet.
- If the sheet is changed while it's being sent, the change doesn't go. The sheet stays, and they're told.
- A customer can't have two unfinished panes with the same name. The samples don't count.
- A customer can't send a pane while 200 of theirs are unfinished, or are cancelled or turned away and were sent in the last day. Cut panes and samples don't count.

After sending:
- A customer changes one reading at a time. Saving what's already there isn't a change, and leaves an approval standing.
- Sending the same length again answers a remeasure. Changing anything else doesn't.
- A customer can cancel a pane until it's cut, and that can't be undone.
- Once a pane's history has 300 entries, its customer can only answer remeasures or cancel it.
- A customer is mailed when a reading is sent back, with the glazier's message and any other readings that are still out, when the glass is cut, and when the pane is turned away, with her message. The glazier isn't mailed.

On the bench:
- The clearance is 1 to 20 mm, and comes off the width once and the height once. The usual one starts at 3 mm, and she can use another for any pane. Changing it leaves approved sizes alone.
- She circles one reading at a time, and several may be out at once.
- She can rub out a circle, or withdraw an approval. Circling a reading of an approved pane withdraws it too.
- The clearance that a lean needs is what the readings give, rounded up, plus 1 mm. So a square opening needs 1 mm. Her list and the pane's screen warn whenever the clearance is less, but a lean never stops an approval.
- If it needs over 20 mm, she's given no figure, and is told that it needs a template.
- She's warned of a pane that may bind even while a diagonal is in doubt, since it may turn out to be right.
- Her list shows one thing about a pane's readings, the first of these that applies: "Turned away", sent back, in doubt, "Very small", "May bind" and "Agree".
- A lean is given as how far the top is from above the sill, taking the sill to be level. It's drawn that way too, so any difference in the heights shows at the top.
- A lean isn't trusted while D, F or a diagonal is in doubt. The pane's screen says so, and her list reads "Can't tell". Both still draw the readings as they are.
- She can turn away any unfinished pane from its screen, after a confirmation, with an optional message of up to 1,000 characters. That finishes it as a cancellation does: its circles and any approval go, and its name is free again.
- A pane that's turned away lies in the Cancelled tray. Both lists, both of its screens and its history say "Turned away", and never that its customer cancelled it. Both screens show her message.
- All glaziers share one bench, one usual clearance and the notes. Notes can still be written after the cut.
- The samples belong to the glazier who loads them, so she can change them as their customer. Nobody is mailed about them, and clearing them removes even one that's cut.
