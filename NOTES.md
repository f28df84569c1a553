# Notes

## Open questions
There are none.

## Rules that always hold
Who may see and do what:
- A visitor can fill in the whole form, but has to sign in to send it. A pane is sent in its sender's own name, and never changes hands.
- A customer sees only their own panes. To them, someone else's pane doesn't exist.
- A customer never sees the glazier's notes, her clearance or a cutting size.
- Only its customer can change a pane's readings or details, or cancel it. The glazier can't.
- Only a glazier can send a reading back, approve a pane, change its glass, mark it cut or turn it away.
- Only a glazier can see the bench, the cutting list or "To the table", write notes, set the usual clearance or load the samples.
- An admin is a glazier who can also give out roles. Joining only ever makes a customer.

What's kept:
- A pane that's cut, cancelled or turned away is finished. Nobody can change it again, not even the glazier.
- A real pane is never removed, and stays on both lists once it's finished.
- Every change to a pane adds to its history, which is never rewritten.
- A new pane has a place. Once a pane has one, it can be changed but never taken away.

Measuring again:
- A circle stays until its customer answers that reading or cancels the pane, or the glazier rubs it out or turns the pane away.
- Sending a reading back or turning a pane away changes no reading, and answering a circle changes no other.

Approving and cutting:
- A pane is approved only when no remeasure is outstanding, and any later change by the customer withdraws the approval.
- The cutting size is the tightest width and the tightest height, each less the clearance. So the glass is always smaller than every width and height that was measured.
- Every new approval has a glass, and losing the approval drops it.
- A pane that needs safety glass is never approved or cut in ordinary glass. It needs it if it's in a door, within 300 mm of one or starts less than 800 mm above the floor, or if its customer asked for "Toughened or laminated".
- Only an approved pane has its glass changed. It stays approved, with the same size, clearance, readings and details.
- Only an approved pane is marked cut, and at the size and in the glass that were approved.
- Panes that are ticked together are all cut, or all end up in the glass that she picked, or else none is changed. No other pane is touched.

What the glazier is shown:
- She never approves, cuts, turns away or changes the glass of a pane that has changed since she saw it or ticked it, whatever else her screen is still saving.
- The size and the glass on her screen when she presses Approve are the ones that are saved.
- A width or a height that's in doubt for being too long never costs her the warning that a pane may bind, which she'd get if it were the middle one of its three.
- Wherever she cuts from, on any one printed sheet or on a phone, she can read each pane's whole size and its glass.

## Other rules that a user would notice
Measuring:
- A reading is a whole number of millimetres, from 100 to 5000. It may have a comma in its thousands.
- A width or a height is pointed at, or "in doubt", if it's over 5 mm from the middle one of its three, once all three are in.
- A diagonal is pointed at if it's over 6 mm from what the widths and heights give. If one is long by as much as the other is short, give or take 6 mm, that's a lean, and each may be 25 mm out. So may the first, until the second is in.
- An opening is very small if all three widths and all three heights are under 250 mm. The form's last page then asks whether it was measured in centimetres, and doesn't say that the readings agree. The customer's pane asks too, until it's finished, and the glazier's screen for it warns her, even afterwards.
- No doubt, lean or very small opening stops a pane from being sent or approved.
- The last page asks where the pane is, with nothing preselected, and says so if it needs safety glass. So do both of the pane's screens and her list, even once it's finished.
- On a phone, the drawing comes between the readings and Next. On the last page it comes before the questions.
- An unsent sheet stays in the browser until it's sent, started again, or someone presses Sign out there. All its tabs share the one sheet.
- If the sheet is changed while it's being sent, the change doesn't go. The sheet stays, and they're told.
- A customer can't have two unfinished panes with the same name. The samples don't count.
- A customer can't send a pane while 200 of theirs are unfinished, or are cancelled or turned away and were sent in the last day. Cut panes and samples don't count.

After sending:
- A customer changes one reading at a time, and can cancel any unfinished pane.
- Saving what's already there isn't a change, and leaves an approval standing. Sending the same length again does answer a circle.
- If a reading or its circle changes while they have its form open, their first press is stopped, whatever else they're saving.
- Once a pane's history has 300 entries, its customer can only answer circles or cancel it.
- A customer is mailed when a reading is sent back, with the glazier's message and any other readings that are still out, when the glass is cut, with the name of that glass, and when the pane is turned away, with her message. No other step is mailed, and the glazier isn't mailed.

On the bench:
- All glaziers share one bench, one usual clearance and the notes. Notes can be written even on a finished pane.
- The clearance is 1 to 20 mm, and comes off the width once and the height once. The usual one starts at 3 mm, and she can use another for any pane. Changing it leaves approved sizes alone.
- She stocks, in order, 4 mm clear, 6 mm clear, 4 mm patterned, 6.4 mm clear laminated and 6.4 mm frosted laminated. The last two are safety glass, and are all that's offered when she approves a pane that needs it.
- Her screen starts on 4 mm clear for "Clear" and 4 mm patterned for "Frosted or patterned", or on the matching laminated if safety glass is needed. It starts on clear laminated for "Toughened or laminated", and on nothing for "Not sure".
- A glass that she has picked stays while the readings change. Her screen starts afresh if the customer changes the place or the kind of glass, or if her approval is lost.
- While a pane is approved or cut, her list and both of its screens name its glass. Otherwise her list gives the kind that was asked for.
- If someone else changes a pane while its screen is open, her next decision in each part of that screen is stopped with "this has changed since you opened it", and she can then press again. A button that the change brought is only stopped by later ones. A note stops nothing, and nor does a decision of her own that has been saved.
- She circles one reading at a time, and several may be out at once. She can withdraw an approval, and circling a reading withdraws it too.
- She can turn away any unfinished pane from its screen, with an optional message of up to 1,000 characters. It loses its circles and any approval, and lies in the Cancelled tray. Both lists, both of its screens and its history say "Turned away", and never that its customer cancelled it. Both screens show her message.
- Her list shows one thing about a pane's readings, the first of these that applies: "Turned away", sent back, in doubt, "Very small", "May bind" and "Agree".
- The samples belong to the glazier who loads them, so she can change them as their customer. Nobody is mailed about them, and clearing them removes even one that's cut.

A lean:
- It's given as how far the top is from above the sill, taking the sill to be level. It's drawn that way too, so any difference in the heights shows at the top.
- It isn't trusted while C, D, F or a diagonal is in doubt. The pane's screen says so and her list reads "Can't tell", though both draw the readings as they are.
- Her list and the pane's screen warn that a pane may bind whenever its clearance is less than the advised one, even while a diagonal is in doubt. Over 20 mm she's given no figure, and is told that it needs a template.
- If the advised clearance supposes that readings are slips, the warning says so and names each one that's in doubt for being too long.

The cutting list:
- It opens from To cut, and has every approved pane on one page, samples too. They're grouped by glass in stock order, with no empty groups. In a group the largest area comes first, and then the earliest sent.
- A group's heading has its count, and its total area in square metres to two decimals, rounded once, with halves up.
- She ticks 1 to 50 panes from any groups, and after one confirmation marks them cut or changes their glass. A reload, or leaving the list, takes every tick off.
- A tick stays even if its pane changes or leaves the list. Either action is then refused, and names each such pane as it was when she ticked it. The list warns her of them as soon as it hears, and has a button that unticks just those. A change of glass is a change, even if it's changed back, and a note isn't.
- Each pane is cut and mailed as if she'd done it singly. She's then shown those panes alone, laid out the same way, on "To the table". Only its address leads back to that page. It lasts, prints without menus, buttons or notes, and never lists a pane that isn't cut.
- On paper, both pages name each pane's glass beside its size, as well as in its group's heading.
- From 320 pixels wide, both keep each size on one line, with no scrolling sideways. On a phone, a pane's name goes under its customer's, and either may wrap.

Changing the glass:
- She picks one of all five glasses, and none is ever preselected. Once she has confirmed, she can't back out while it's being sent.
- She then stays on the list, with nothing ticked. If she backs out or is refused, her ticks stay.
- A refusal of ordinary glass names each ticked pane that needs safety glass.
- Each pane's history gains one entry, such as "Glass changed to 6 mm clear", which its customer sees too.
- A pane that's already in that glass is left alone, with no entry. It counts toward the 50, and stops the rest if it has changed since she ticked it.

Older panes:
- One that was sent before the form asked for a place reads "Not asked" until its customer answers, which they needn't do to change other details. Her screen for it warns her, but that alone doesn't call for safety glass.
- One that was approved or cut with no glass says "Glass not recorded", which is the cutting list's last group. She can give it a glass there, or mark it cut as it is, and its letter then names no glass. If it asked for "Toughened or laminated", the list says beside it that it needs safety glass.
