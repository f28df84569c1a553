# Notes

## Open questions
- **Should a customer see the cutting size?** The brief has the glazier settle it "privately", so today they don't. They see that the pane is approved or cut, and neither its size nor her clearance.
- **Should a lean stop an approval?** The tightest readings less the clearance can still be too big for an opening that leans. The brief gives that sum, so it's what is proposed. She is warned, told what clearance would fit, and may approve anyway.
- **May more than one reading be out at once?** She circles one at a time, and today she may circle another before the first comes back.

## Rules that always hold
Who may see and do what:
- A visitor can fill in the whole form, but has to sign in to send it.
- A customer sees only their own panes. To them, someone else's pane doesn't exist.
- A customer never sees the glazier's notes, her clearance or a cutting size.
- A pane is sent in its sender's own name, and never changes hands.
- Only its customer can change a pane's readings or details, or cancel it. The glazier can't.
- Only a glazier can send a reading back, approve a pane or mark it cut.
- Only a glazier can write notes, set the usual clearance or load the samples.
- An admin is a glazier who can also give out roles. Joining only ever makes a customer.

A pane's life:
- A pane is approved only when no remeasure is outstanding.
- Any later change by the customer withdraws the approval.
- Sending one reading back leaves the others untouched, and so does answering it.
- The cutting size is the tightest width and the tightest height, each less the clearance. So the glass is always smaller than every width and height that was measured.
- Only an approved pane is marked cut, and at the size that was approved.
- Once the glass is marked cut, the figures lock. Nobody can change them, not even the glazier.
- The glazier never approves or cuts from figures that have changed since she saw them.
- Real panes are never removed. A cancelled one stays on both lists.
