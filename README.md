# Measure for a New Pane

This is a web app for a glazier who cuts replacement panes, and who loses afternoons to her customers' bad measurements.

A householder measures their window opening through a form that's drawn like a workshop manual. It asks for three widths, three heights and both diagonals, which are lettered A to H, and points at any reading that disagrees with the rest. They say where the pane is, since that may call for safety glass, and sign in to send it.

The glazier sees each opening on her private bench, with a proposed cutting size. That's the tightest width and the tightest height, each less a few millimetres of clearance. She approves it in one of the glasses that she stocks, circles a reading and sends just that back, or turns the pane away. Approved panes go on her cutting list, where she marks them cut, prints them for the cutting table, or changes their glass if she has run out.

[SPEC.md](SPEC.md) is the owner's brief, and [NOTES.md](NOTES.md) has the rules.

## Taking a pane from measured to cut
You need Stet, and Node 22.15 or later. Start the app from this folder:

    ADMIN_EMAIL=you@example.com ADMIN_PASSWORD=a-long-password stet run --watch

That adds an admin, who is a glazier and can send panes too. So one account is enough for this example.

1. Open http://127.0.0.1:8081/sign-in, and sign in as `you@example.com` with the password `a-long-password`.
2. Press **Measure**, and then **Start measuring**. Type these readings, and press **Next** after each row.

   | Page | Readings, in millimetres |
   |-|-|
   | Widths | A 602, B 601, C 600 |
   | Heights | D 800, E 799, F 801 |
   | Diagonals | G 1001, H 1000 |

3. Name the window `Kitchen`. Pick **None of these** for where it is and **Clear** for its glass, and press **Send to the glazier**.
4. Press **Bench**, and open **Kitchen**. The proposed size is **597 × 796 mm**, which is C and E less the usual clearance of 3 mm. Leave the glass at 4 mm clear, and press **Approve this size**.
5. Press **Bench**, then **To cut**, and then **Open the cutting list**. Tick Kitchen, press **Mark the ticked panes cut**, and confirm with **Mark as cut**.

You're now on "To the table", which lists Kitchen at 597 × 796 under 4 mm clear, ready to print. Its figures are locked.

For more to try, press **Load sample jobs** on the bench. Anyone else who joins is a customer, and mail, such as their code to join, is printed in the terminal. An admin gives out roles under **People**, and admins can demote or disable each other. With no settings the server still starts, but has no glazier. It saves everything in data/.

## What's proved
`stet prove` shows that these hold for every input. The proofs take Stet's store, accounts and page runtime on trust, and say nothing of a call that panics.

### Every change that the server saves
These rules are in src/state.stet, and are also checked as the server runs. They don't vouch for what an earlier release saved.
- A pane never changes hands, and only its customer or a glazier can touch it.
- Only a glazier can add a sample or remove one, and no other pane is ever removed.
- Only its customer can change a pane's readings or details, or cancel it.
- Only a glazier can send a reading back, approve, change the glass, cut, turn a pane away, write notes, set the usual clearance or set someone else's name.
- A pane that's cut, cancelled or turned away never changes again.
- Sending a reading back or turning a pane away changes no reading, and answering a circle changes no other.
- A pane is approved only when no remeasure is outstanding, and every new approval has a glass.
- The approved size is the tightest width and the tightest height, each less the clearance.
- Changing a pane's readings or details withdraws its approval.
- While an approval stands, its size and clearance never change. Its glass can be changed, but not taken away.
- Glass is marked cut only at the size and in the glass that were approved.
- A circle stays until its customer answers that very reading or cancels the pane, or a glazier rubs out that very circle or turns the pane away.
- A new pane has a place, and no pane loses its place.
- Every change to a pane adds to its history, and none rewrites it.
- No change leaves approved or cut glass as big as any width or height that was measured.
- No change leaves a pane approved or cut in ordinary glass if its customer said that it's in a door, near one or low down, or asked for "Toughened or laminated".

### Each call
These claims are in src/panes.stet, src/bench.stet and src/cutting_list.stet.
- An action on one pane does what it's named for, to the pane and the reading that it was given, and changes no other pane. It succeeds whenever the rules and limits in NOTES.md allow it.
- The server refuses a glazier's decision on any version of a pane but the latest. A sample that a script clears and loads again within a millisecond isn't seen as changed.
- A customer's answer is refused if that reading or its circle is no longer as their page had it.
- A pane is saved with its sender's own address. It's refused if that account already has 200 real panes waiting.
- Cutting ticked panes and changing their glass both need 1 to 50 panes, each still approved and unchanged since it was ticked. Neither changes any other pane.
- Marking them cut succeeds just when that's so and none is given twice, and each is then cut. That a refused call saves nothing rests on Stet's store.
- Changing their glass succeeds just when that's so and it would give ordinary glass to none that needs safety glass. Each is then approved in that glass, with one more entry in its history, and is otherwise as it was. One that was already in that glass doesn't change at all. A refused call changes nothing, and the call never queues a letter.

### Privacy
A customer learns nothing of other people's panes, the glazier's notes, a clearance or a cutting size. The glass that she approves is no secret from its customer.
- When they list, open, send, measure, describe or cancel a pane, the reply or the refusal is the same whatever those secrets are.
- Nothing that they, another customer or the glazier does to a pane copies a secret to where they can see it. Nor does writing a note or setting the usual clearance.
- A letter doesn't depend on the size, and is addressed to the pane's sender. One is written for sending back, cutting and turning away, unless it's a sample, and none for any other step.

That proof covers the calls that are listed in src/privacy.stet, and a new one has to be added there. It leaves out the samples, signing in, People, and how long a reply takes. The compiler also checks that only src/access.stet and the rules can open a saved pane or note.

### The page
- Only the "Proposed cutting size" card can approve a pane. It sends the size and the glass that it holds, and the server saves those or nothing.
- Marking glass cut, singly or from the list, and cancelling a pane each need a confirmation.
- The measuring form is complete only with all eight lengths, each under its own letter.

## What's only tested
`stet test --scripts` tries these on examples, on generated inputs and in simulations. None of them is proved.

**The page.** The server goes by what the page sends it, so these matter most.
- The page sends what the person saw, ticked or picked. The size card shows what it holds, and the form gets its lengths from what was typed.
- A decision is stopped when a change has reached the screen unnoticed, even while a note or another decision is being saved.
- Turning a pane away and changing the glass each need a confirmation.
- Her screen offers the right glasses and starts on the right one, and the screens say when a pane needs safety glass.
- An unsent sheet is kept, even if it's changed while it's being sent.
- Each screen and drawing shows what it should, each button makes the right call, and each entry in the menu opens its own screen.

**The readings.**
- The right readings are pointed at, which is compared with a plain model.
- An opening under 250 mm each way is queried, in case it was measured in centimetres.
- The lean and the advised clearance are compared with openings that are built from their corners. The advice is an estimate, and **nothing proves that a pane will fit** an opening that leans.
- She's warned of a pane that may bind, even if a width or a height is in doubt for being too long. Her list gives no lean whenever the pane's screen says that it can't be trusted.

**The bench and the cutting list.**
- Each tray has the right panes, in the right order.
- The cutting list has every approved pane, with the right order and areas, and a refusal names the right panes. "To the table" shows and prints the right ones.
- Each printed A4 sheet names the glass of every pane on it, and each size shows whole from 320 pixels wide. Both are tried in Chromium only.

**The server.**
- No route gives away a secret, including any that's added later, and customers are refused the glazier's calls. Scenes are played with and without a secret, at each stage of a pane's life, and what the customer is sent is compared.
- Letters say the right thing, and are queued and delivered. A pane's history names the right step.
- Panes that were cancelled or turned away count toward the limit of 200 for as long as they should.
- Races, lost replies, crashes and restarts lose nothing and repeat nothing.
- Accounts and roles work, and so do the panes in a small store that an older release wrote.

The limits on a length, a clearance or a text are checked at run time, as each call is read. So is the rule that a real pane's id isn't a sample's.

## How short the advised clearance can be
A square pane needs more clearance in an opening that leans. The advised clearance is what the readings give, rounded up, plus 1 mm for the rounding of the readings. So a square opening needs 1 mm. It **can still be short.** These figures are for straight sides, with every reading right to the nearest millimetre.
- For sides of 300 to 2000 mm whose top corners are within 12 mm of true, the tests allow it to be 0.5 mm short. If such an opening only leans, they don't allow it to be short at all.
- It's worse for a great lean in a small opening. With no width or height in doubt, a one-off search found it 0.8 mm short where every side is at least 250 mm, and 3.4 mm short in an opening of about 100 by 100.
- If the widths or the heights really differ by enough to be in doubt, it can be shorter still, and no limit is known.
- **Sides that bow the same way aren't noticed.** Their readings are those of a square opening, so her list says "Agree".

The readings can't say whether one of them is a slip. So the clearance is also worked out with each width or height that's in doubt for being too long taken as the middle one of its three, and she's given the greater figure. That rule has limits:
- A slip of 5 mm or less isn't in doubt, so it still lowers the figure. In the sample "Cottage landing", an A of 515 for 510 gives 5 mm and not 6.
- A reading that's too short is taken as it is, and can hide the warning. It makes the glass smaller, and an A of 450 there gives a pane that's 59 mm too narrow.
- If two of the three are too long, the middle one is wrong too. The right one then looks too short, and the warning can be lost.
- The middle one needn't be what a slip should have been, so the figure can still be out. A slip in a diagonal is always taken as it is.
- An opening that really tapers can get a warning, or a call for a template, that it doesn't need. Sending the reading back doesn't clear that, if it comes back the same.

## Known faults and limits
These are faults, and haven't been fixed.
- The bench's search matches hidden words for the kind of glass, and not the ones that are shown. "Lea" finds every "Clear" pane, and "obscured" finds a frosted one where "Frosted" doesn't.
- On an upright tablet, 800 to 900 pixels wide, the bench breaks names in mid-word, and "Last change" can be off the edge.
- A glass that she picked but didn't approve can come back when her screen should start afresh. That happens if the customer changes the kind or the place and changes it back, or if another glazier's approval is lost.
- If she circles a reading, doesn't send it and marks the pane cut, the circle and its form stay on her screen. Sending it is refused.

These are limits.
- An older pane whose place wasn't asked can be given ordinary glass, and only its own screen warns her. One that was approved with no glass recorded can be cut as it is, even if it asked for safety glass.
- Readings in centimetres are only caught in a small opening, so 120 by 250 cm passes as 120 by 250 mm.
- Any edit by the customer undoes a change of glass, along with the approval. Her screen then opens on the usual glass and the usual clearance.
- If she leaves the cutting list before a slow reply comes, the batch is cut and mailed, but she never gets its "To the table" page.
- She isn't asked before leaving an unsaved note, which only that tab remembers. A message that she's typing is dropped if she circles another reading.
- Nothing on the cutting list says that a sample is made up.
- A disabled customer is still mailed to measure again, but can't sign in to answer, and the bench doesn't say why.
- The limit of 200 panes is for each account, and anyone can open more accounts.

## Finding your way
- share/ has the sums that both sides use: readings, doubts, lean, cutting size and the stock of glass.
- src/ is the server. Start with pane.stet for a pane's life, state.stet for the rules, and access.stet for who may see what. The customer's calls are in panes.stet, and the glazier's are in bench.stet, cutting_list.stet and workshop.stet.
- site/ is the page, which starts in site/src/app.stet. Its buttons decide through decisions.stet.
- A module's tests are beside it, and those of the screens are in src/scenes/. The helpers that they share are in src/helpers/, apart from the starter's own for accounts and for starting a scene. The scripts in test/ run the built server.

The page uses Stet's look, data_table, dialog, tabs, toasts, relative_time and icons. It leaves these parts that might have fitted:
- `drafts`, since an unsent sheet has to pass from a visitor to the account that they sign in to. It's in a `storage.slot`.
- `zoomable`, since the whole drawing fits a phone, and faults are already enlarged.
- `data_table` for a customer's panes and for the eight readings, which are short lists with nothing to sort. The bench and the cutting list use it.
- `data_table`'s groups and selection, on the cutting list. Its groups fold and draw only the rows in view, and its selection belongs to one table and its present rows. A tick here has to outlast its pane's moving to another group or leaving the list, so that she's told.

## Putting it online
Stet's pages are experimental, and `stet doc KNOWN.pages` lists their known bugs.

For a hosting service, run `stet release --verify --target x86_64-linux-gnu` and then `stet deploy docker`, which adds a Dockerfile and out/backup. Ship everything in out/, and give it these settings. `stet doc DEPLOY BACKUPS` has the rest.
- HOST=0.0.0.0 serves other machines, and PORT is 8080 by default. HOSTS lists the names that people call it by, separated by commas, such as notes.example.com or a router's nas.lan or nas.fritz.box. The server refuses any other, apart from an address or a local name such as localhost.
- STET_BEHIND_PROXY=https says that a proxy in front of it handles TLS. With no proxy, as on a local network, set it to `none`. Passwords and cookies then travel unencrypted.
- DATA is the folder that it saves in, which has to be on a disk that lasts. After the first start, set DATA_THERE=1, so that it won't start empty if that disk is missing. Back it up with `out/backup --from FOLDER --to NEW_FOLDER`, and never with cp. Once a pane has been turned away, has a place or a glass, or has had its glass changed, a release from before those refuses to open the folder.
- ADMIN_EMAIL and ADMIN_PASSWORD add an admin. Use an address that's yours, since its mail can reset the password. If no admin can sign in, a new address adds another.
- SMTP is the mail relay's HOST:PORT, and SMTP_LOGIN is user:password@HOST if it needs a login. MAIL_FROM is the sender's address, and SITE_URL is where a mail's links lead.
