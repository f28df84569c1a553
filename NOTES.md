# Notes

## Open questions
There are none.

## Rules that always hold
Who may see and do what:
- A visitor can fill in the whole form, but has to sign in to send it.
- A customer sees only their own panes. To them, someone else's pane doesn't exist.
- A customer never sees the glazier's notes, her clearance or a cutting size, even if their pane is turned away.
- A pane is sent in its sender's own name, and never changes hands.
- Only its customer can change a pane's readings or details, or cancel it. The glazier can't.
- Only a glazier can send a reading back, approve a pane, change its glass, mark it cut or turn it away.
- Only a glazier can see the cutting list, or the page of panes that were cut together.
- Only a glazier can write notes, set the usual clearance or load the samples.
- An admin is a glazier who can also give out roles. Joining only ever makes a customer.

A pane's life:
- A pane is approved only when no remeasure is outstanding.
- A circle stays until its customer answers that reading or cancels the pane, or the glazier rubs it out or turns the pane away.
- Any later change by the customer withdraws the approval.
- Sending one reading back leaves the others untouched, and so does answering it.
- The cutting size is the tightest width and the tightest height, each less the clearance. So the glass is always smaller than every width and height that was measured.
- A width or a height that's in doubt for being too long never costs the glazier the warning that a pane may bind, which she'd get if it were the middle one of its three.
- A new pane has a place. Once a pane has one, it can be changed but never taken away.
- Every new approval has a glass, and losing the approval drops it.
- A pane that needs safety glass is never approved or cut in ordinary glass. It needs it if it's in a door, within 300 mm of one or starts less than 800 mm above the floor, or if its customer asked for "Toughened or laminated".
- Only an approved pane has its glass changed, and it's then approved in the new glass. That changes no size, clearance, reading or detail, and touches no pane that she didn't tick.
- Panes whose glass is changed together all end up in the glass that she picked, or none is changed.
- Only an approved pane is marked cut, and at the size and in the glass that were approved.
- Panes that are ticked together are all cut, each as she saw it when she ticked it, or none is.
- Once the glass is marked cut, the figures, the place and the glass lock. Nobody can change them, not even the glazier.
- A pane that's cut is never turned away. Turning one away leaves its readings as they were.
- The glazier never approves, cuts, turns away or changes the glass of a pane that has changed since she saw it, whatever else her screen is still saving.
- The size and the glass on her screen when she presses Approve are the ones that are saved.
- Wherever she cuts from, on any one printed sheet or on a phone, she can read each pane's whole size and its glass.
- Every change to a pane adds to its history, which is never rewritten.
- A real pane is never removed. One that's cancelled or turned away stays on both lists, and never changes again.

## Other rules that a user would notice
Measuring:
- A reading is a whole number of millimetres, from 100 to 5000. It may have a comma in its thousands.
- A width or a height is pointed at if it's over 5 mm from the middle one of its three, once all three are in.
- A diagonal is pointed at if it's over 6 mm from what the widths and heights give. If one is long by as much as the other is short, give or take 6 mm, that's a lean, and each may be 25 mm out. So may the first, until the second is in.
- A reading that's pointed at can still be sent, and approved.
- An opening is very small if all three widths and all three heights are under 250 mm. The form's last page then asks whether it was measured in centimetres, and doesn't say that the readings agree. The customer's pane asks too, until it's finished, and the glazier's screen for it warns her, even afterwards. It can still be sent, and approved.
- The last page asks where the pane is, with nothing preselected, and says so if it needs safety glass. So do both of the pane's screens and her list, even once it's finished.
- On a phone, the drawing comes between the readings and Next. On the last page it comes before the questions.
- An unsent sheet stays in the browser until it's sent, started again, or someone presses Sign out there. All its tabs share the one sheet.
- If the sheet is changed while it's being sent, the change doesn't go. The sheet stays, and they're told.
- A customer can't have two unfinished panes with the same name. The samples don't count.
- A customer can't send a pane while 200 of theirs are unfinished, or are cancelled or turned away and were sent in the last day. Cut panes and samples don't count.

After sending:
- A customer changes one reading at a time. Saving what's already there isn't a change, and leaves an approval standing.
- Sending the same length again answers a remeasure. Changing anything else doesn't.
- If a reading or its circle changes while they have its form open, their first press is stopped, whatever else they're saving.
- A customer can cancel a pane until it's cut, and that can't be undone.
- Once a pane's history has 300 entries, its customer can only answer remeasures or cancel it.
- A customer is mailed when a reading is sent back, with the glazier's message and any other readings that are still out, when the glass is cut, with the name of that glass, and when the pane is turned away, with her message. The glazier isn't mailed.

On the bench:
- The clearance is 1 to 20 mm, and comes off the width once and the height once. The usual one starts at 3 mm, and she can use another for any pane. Changing it leaves approved sizes alone.
- She stocks, in order, 4 mm clear, 6 mm clear, 4 mm patterned, 6.4 mm clear laminated and 6.4 mm frosted laminated. The last two are safety glass, and are all that's offered when she approves a pane that needs it.
- Her screen starts on 4 mm clear for "Clear" and 4 mm patterned for "Frosted or patterned", or on the matching laminated if safety glass is needed. It starts on clear laminated for "Toughened or laminated", and on nothing for "Not sure".
- A glass that she has picked stays while the readings change. Her screen starts afresh if the customer changes the place or the kind of glass, or if her approval is lost.
- While a pane is approved or cut, her list and both of its screens name its glass. Otherwise her list gives the kind that was asked for.
- If someone else changes a pane while its screen is open, her next decision in each part of that screen is stopped with "this has changed since you opened it", and she can then press again. A button that the change brought is only stopped by later ones. A note stops nothing, and nor does a decision of her own that has been saved.
- She circles one reading at a time, and several may be out at once.
- She can rub out a circle, or withdraw an approval. Circling a reading of an approved pane withdraws it too.
- The clearance that a lean needs is what the readings give, rounded up, plus 1 mm. So a square opening needs 1 mm. Her list and the pane's screen warn whenever the clearance is less, but a lean never stops an approval.
- That's also worked out with each width or height that's in doubt for being too long taken as the middle one of its three. If that gives more, it's the figure that she gets, and the warning names all those readings and says that it supposes they're slips. One that's too short is taken as it is. Nothing but the warning supposes this.
- If it needs over 20 mm, she's given no figure, and is told that it needs a template.
- She's warned of a pane that may bind even while a diagonal is in doubt, since it may turn out to be right.
- Her list shows one thing about a pane's readings, the first of these that applies: "Turned away", sent back, in doubt, "Very small", "May bind" and "Agree".
- A lean is given as how far the top is from above the sill, taking the sill to be level. It's drawn that way too, so any difference in the heights shows at the top.
- A lean isn't trusted while C, D, F or a diagonal is in doubt. The pane's screen says so, and her list reads "Can't tell". Both still draw the readings as they are.
- She can turn away any unfinished pane from its screen, after a confirmation, with an optional message of up to 1,000 characters. That finishes it as a cancellation does: its circles and any approval go, and its name is free again.
- A pane that's turned away lies in the Cancelled tray. Both lists, both of its screens and its history say "Turned away", and never that its customer cancelled it. Both screens show her message.
- All glaziers share one bench, one usual clearance and the notes. Notes can still be written after the cut.
- The samples belong to the glazier who loads them, so she can change them as their customer. Nobody is mailed about them, and clearing them removes even one that's cut.

The cutting list:
- It opens from To cut, and has every approved pane on one page, samples too. They're grouped by glass in stock order, with no empty groups. In a group the largest area comes first, and then the earliest sent.
- A group's heading has its count, and its total area in square metres to two decimals, rounded once, with halves up.
- She ticks 1 to 50 panes, and marks them cut after one confirmation. Each is cut and mailed as if she'd done it singly.
- A tick stays even if its pane changes or leaves the list. Marking them cut or changing their glass is then refused, and names each such pane as it was when she ticked it. The list warns her of them as soon as it hears, and has a button that unticks just those. A change of glass is a change, even if it's changed back, and a note isn't.
- A reload, or leaving the list, takes every tick off.
- Once they're marked cut, she's shown those panes alone, laid out the same way. Only its address leads back to that page. It lasts, prints without menus, buttons or notes, and never lists a pane that isn't cut.
- On paper, that page and the list name each pane's glass beside its size, as well as in its group's heading.
- From 320 pixels wide, both show each size whole and on one line, with no scrolling sideways. On a phone, a pane's name goes under its customer's, and either may wrap.

Changing the glass:
- On the cutting list she ticks 1 to 50 panes from any groups, presses "Change their glass", picks one of all five glasses and confirms. None is preselected, even the second time.
- She then stays on the list, with nothing ticked. If she backs out or is refused, nothing changes and her ticks stay. Once she has confirmed, she can't back out while it's being sent.
- A change to ordinary glass is refused whole if any ticked pane needs safety glass, and each such pane is named.
- Each pane's history gains one entry, such as "Glass changed to 6 mm clear", which its customer sees too. Nobody is mailed.
- A pane that's already in that glass is left alone, with no entry. It still counts toward the 50, and still stops the rest if it has changed since she ticked it.

Older panes:
- One that was sent before the form asked for a place reads "Not asked" until its customer answers, which they needn't do to change other details. Her screen for it warns her, but that alone doesn't call for safety glass.
- Answering is a change like any other, so it withdraws an approval.
- One that was approved or cut with no glass says "Glass not recorded". That's the cutting list's last group, and changing its glass there gives it one like any other.
- It can be marked cut as it is, and its letter then names no glass. That goes even for one that asked for "Toughened or laminated", though the list says beside it that it needs safety glass.
