# Notes

## Open questions
- **Should a customer see the cutting size?** The brief has the glazier settle it "privately", so today they don't. They see that the pane is approved or cut, and neither its size nor her clearance.
- **Should a lean stop an approval?** The tightest readings less the clearance can still be too big for an opening that leans. The brief gives that sum, so it's what is proposed. She is warned, told about what clearance would fit, and may approve anyway. That figure can be 1.5 mm short, and a great lean needs more than the 20 mm that she can enter.
- **May more than one reading be out at once?** She circles one at a time, and today she may circle another before the first comes back.
- **Should the glazier be able to turn a pane away?** Today only its customer can cancel it, so a junk or abandoned pane stays on her bench for good, even if she disables its account. One account is held to 200 waiting panes, which the brief doesn't ask for, but anyone can open more accounts.
- **Should a very small opening be queried?** A window of 120 by 150 cm that's typed all in centimetres is taken as 120 by 150 mm, and its readings agree. Only the size on her screen gives it away.

## Rules that always hold
Who may see and do what:
- A visitor can fill in the whole form, but has to sign in to send it.
- A customer sees only their own panes. To them, someone else's pane doesn't exist.
- A customer never sees the glazier's notes, her clearance or a cutting size.
- A pane is sent in its sender's own name, and never changes hands.
- Only its customer can change a pane's readings or details, or cancel it. The glazier can't.
- Only a glazier can send a reading back, approve a pane or mark it cut.
- Only a glazier can write notes, set the usual clearance or load the samples.
- An admin is a glazier who can also give out roles. Joining only ever makes a customer.

A pane's life:
- A pane is approved only when no remeasure is outstanding.
- A circle stays until its customer answers that reading or cancels the pane, or the glazier rubs it out.
- Any later change by the customer withdraws the approval.
- Sending one reading back leaves the others untouched, and so does answering it.
- The cutting size is the tightest width and the tightest height, each less the clearance. So the glass is always smaller than every width and height that was measured.
- Only an approved pane is marked cut, and at the size that was approved.
- Once the glass is marked cut, the figures lock. Nobody can change them, not even the glazier.
- The glazier never approves or cuts from figures that have changed since she saw them.
- The size on her screen when she presses Approve is the size that's saved.
- Every change to a pane adds to its history, which is never rewritten.
- A real pane is never removed. A cancelled one stays on both lists, and can't be changed.

## Other rules that a user would notice
Measuring:
- A reading is a whole number of millimetres, from 100 to 5000. It may have a comma in its thousands.
- A width or a height is pointed at if it's over 5 mm from the middle one of its three, once all three are in.
- A diagonal is pointed at if it's over 6 mm from what the widths and heights give. If one is long by as much as the other is short, give or take 6 mm, that's a lean, and each may be 25 mm out. So may the first, until the second is in.
- A reading that's pointed at can still be sent, and approved.
- An unsent sheet stays in the browser until it's sent, started again, or someone presses Sign out there. All its tabs share the one sheet.
- If the sheet is changed while it's being sent, the change doesn't go. The sheet stays, and they're told.
- A customer can't have two unfinished panes with the same name. The samples don't count.
- A customer can't send a pane while 200 of theirs are unfinished, or are cancelled and were sent in the last day. Cut panes and samples don't count.

After sending:
- A customer changes one reading at a time. Saving what's already there isn't a change, and leaves an approval standing.
- Sending the same length again answers a remeasure. Changing anything else doesn't.
- A customer can cancel a pane until it's cut, and that can't be undone.
- Once a pane's history has 300 entries, its customer can only answer remeasures or cancel it.
- A customer is mailed when a reading is sent back, with the glazier's message and any other readings that are still out, and when the glass is cut. The glazier isn't mailed.

On the bench:
- The clearance is 1 to 20 mm, and comes off the width once and the height once. The usual one starts at 3 mm, and she can use another for any pane. Changing it leaves approved sizes alone.
- She can rub out a circle, or withdraw an approval. Circling a reading of an approved pane withdraws it too.
- She's warned of a pane that may bind even while a diagonal is in doubt, since it may turn out to be right.
- A lean is given as how far the top is from above the sill, taking the sill to be level. It's drawn that way too, so any difference in the heights shows at the top.
- All glaziers share one bench, one usual clearance and the notes. Notes can still be written after the cut.
- The samples belong to the glazier who loads them, so she can change them as their customer. Nobody is mailed about them, and clearing them removes even one that's cut.
