# Measure for a New Pane

A householder measures a window opening through a form that's drawn like a workshop manual: three widths, three heights and both diagonals. A drawing follows their entries, and a hand points at any that disagrees. They say where the pane is, which may call for safety glass, and sign in to send it. On her private bench the glazier sees each opening with its lean exaggerated, and a proposed cutting size. She approves it in one of the glasses that she stocks, circles one reading and sends just that back, or turns the pane away. Her cutting list has every approved pane by its glass. She marks up to 50 cut at once, and prints those to take to the table. If she runs out of a glass, she changes up to 50 to another. [NOTES.md](NOTES.md) has the rules and the open questions.

## Starting it
    ADMIN_EMAIL=you@example.com ADMIN_PASSWORD=… stet run --watch

Open http://127.0.0.1:8081, sign in as that admin, and press **Load sample jobs** on the bench. Anyone else who joins is a customer, and mail, such as their code to join, is printed in the terminal. An admin is a glazier who can also give out roles, under People. Admins can demote or disable each other. With no settings the server still starts, but has no glazier.

`stet prove` checks the proofs, and `stet test --scripts` runs the tests. The tests and `stet run --watch` need Node 22.15 or later.

## What's proved
The proofs take Stet's store, accounts and page runtime on trust, and say nothing of a call that panics. Apart from those under "On the page", they're about the server, which goes by what the page sends it. **That the page sends what the person saw, ticked or picked is only tested.**

**Every change that the server can save** keeps these rules, which are also checked as it runs (src/state.stet). They don't vouch for what an earlier release saved.
- A pane is approved only when no remeasure is outstanding.
- A circle stays until its customer answers that very reading or cancels the pane, or a glazier rubs out that very circle or turns the pane away.
- Sending a reading back changes no reading, and answering it changes no other. Turning a pane away changes no reading either.
- Changing a pane's readings or details withdraws its approval.
- The approved size is the tightest width and the tightest height, each less the clearance. No change leaves approved or cut glass as big as any width or height that was measured.
- A new pane has a place, and no pane loses its place.
- Every new approval has a glass. No change leaves a pane approved or cut in ordinary glass if it's in a door, near one or low down, or if "Toughened or laminated" was asked for. **That goes by what the customer said.** An older pane whose place wasn't asked can be given ordinary glass, and one that was approved with no glass recorded can be cut as it is.
- While an approval stands, its size and clearance never change. Its glass can be changed, but not taken away.
- Glass is marked cut only at the size and in the glass that were approved. A pane that's cut, cancelled or turned away never changes again, so one that's cut is never turned away.
- Every change to a pane adds to its history, and none rewrites it.
- A pane never changes hands, and only its customer or a glazier can touch it. Only its customer can change its readings or details, or cancel it.
- Only a glazier can send a reading back, approve, change the glass, cut, turn a pane away, write notes, set the usual clearance or set someone else's name.
- Only a sample can be removed, and only a glazier can add or remove one.

**Each action on one pane,** such as measuring again or approving, does what it's named for, to the pane and the reading that it was given, and changes no other pane. It succeeds whenever the rules and limits in NOTES.md allow it (src/panes.stet, src/bench.stet). Among other things:
- The glazier never approves, cuts or turns away a pane that has changed since she saw it. The proved part is that the server refuses a decision on any version of a pane but the latest. Stopping her when a change reaches her screen unnoticed is only tested, for each decision, and with a note or another decision still being saved. A sample that a script clears and loads again within a millisecond isn't seen as changed.
- A customer's answer is refused if that reading or its circle is no longer as their page had it.
- A sent pane is saved with its sender's own address. It's refused if they already have 200 real panes waiting. Which other panes count toward that limit is only tested. The limit is for each account only, and anyone can open more accounts.

**Panes that are ticked together** (src/cutting_list.stet). Cutting them and changing their glass both need 1 to 50 panes, each still approved and unchanged since it was ticked. Neither changes any other pane.
- Marking them cut succeeds just when that's so and none is given twice. Each is then cut. That a refused call saves nothing rests on Stet's store.
- Changing their glass succeeds just when that's so and it would give ordinary glass to none that needs safety glass. Each is then approved in that glass, with one more entry in its history, and is otherwise as it was. One that was already in that glass doesn't change at all. A refused call changes nothing, and the call never queues a letter.

That the page waits for her to confirm a change of glass, and that a refusal names the right panes, are only tested.

**On the page:**
- Only the "Proposed cutting size" card can approve a pane. It sends the size and the glass that it holds, and the server saves those or nothing. That it shows what it holds is only tested.
- Marking glass cut, singly or from the list, and cancelling a pane each need a confirmation. That turning a pane away needs one is only tested.
- The measuring form is complete only with all eight lengths, each under its own letter. Getting those lengths from what was typed is only tested.

**Privacy** (src/privacy.stet). A customer learns nothing of other people's panes, the glazier's notes, a clearance or a cutting size. The glass that she approves is no secret from its customer.
- When they list, open, send, measure, describe or cancel a pane, the reply or the refusal is the same whatever those secrets are.
- Nothing that they, another customer or the glazier does to a pane copies a secret to where they can see it. Nor does writing a note or setting the usual clearance.
- A letter doesn't depend on the size, and is addressed to the pane's sender. One is written for sending back, cutting and turning away, unless it's a sample, and none for any other step. **That it's then queued and delivered is only tested.**

That proof covers the calls that are listed in its file, and a new one has to be added. It leaves out the samples, signing in, People, and how long a reply takes. The compiler also checks that only src/access.stet and the rules can open a saved pane or note.

## What's only tested
- **Privacy across the whole server,** including any route that's added later, and that customers are refused the glazier's calls. Scenes are played with and without a secret, and what the customer is sent is compared. They cover panes that are waiting, approved, cut singly or from the list, given another glass, sent back, changed, cancelled, turned away, or whose approval was withdrawn.
- Which readings are pointed at, which is compared with a plain model.
- That an opening under 250 mm each way is queried, in case it was measured in centimetres. **A bigger opening in centimetres isn't caught,** so 120 by 250 cm passes as 120 by 250 mm.
- The lean and the clearance that it needs, which are compared with openings that are built from their corners, and that she's warned of any pane that may bind, even if a width or a height is in doubt for being too long. That warning is an estimate, and **nothing proves that a pane will fit** an opening that leans (see below).
- That her list gives no lean whenever the pane's screen says that it can't be trusted.
- Which glass her screen offers and starts on, and where it's said that a pane needs safety glass.
- That the cutting list has every approved pane, its order and its areas, and what the page for the table shows and prints.
- That each printed sheet names the glass of every pane on it, which test/printed_sheets.py reads back from A4, and that each size shows whole from 320 pixels wide. Both are tried in Chromium only.
- That each entry in the menu opens its own screen.
- Older panes, on a small store that the build before places wrote (src/scenes/older_panes.journal).
- That an unsent sheet is kept, even if it's changed while it's being sent.
- What happens in races, lost replies, crashes and restarts.
- What a letter says, and that a pane's history names the right step.
- Accounts and roles, the bench's trays, every screen and drawing, and that each button makes the right call.

The limits on a length, a clearance or a text are checked at run time, as each call is read. So is the rule that a real pane's id isn't a sample's.

## How short the advised clearance can be
It includes 1 mm for the rounding of the readings, and **can still be short.** These figures are for straight sides, with every reading right to the nearest millimetre.
- For sides of 300 to 2000 mm whose top corners are within 12 mm of true, the tests allow it to be 0.5 mm short. If such an opening only leans, they don't allow it to be short at all.
- It's worse for a great lean in a small opening. With no width or height in doubt, a one-off search found it 0.8 mm short where every side is at least 250 mm, and 3.4 mm short in an opening of about 100 by 100.
- If the widths or the heights really differ by enough to be in doubt, it can be shorter still, and no limit is known.
- **Sides that bow the same way aren't noticed.** Their readings are those of a square opening, so her list says "Agree".

The readings can't say whether one of them is a slip. So the clearance is also worked out with each width or height that's in doubt for being too long taken as the middle one of its three, and she's given the greater figure. That rule has limits:
- A slip of 5 mm or less isn't in doubt, so it still lowers the figure. In the sample "Cottage landing", an A of 515 for 510 gives 5 mm and not 6.
- A reading that's too short is taken as it is, and can hide the warning. It makes the glass smaller, and an A of 450 there gives a pane that's 59 mm too narrow.
- If two of the three are too long, the middle one is wrong too. The right one then looks too short, and the warning can be lost.
- The middle one needn't be what a slip should have been, so the figure can still be out. A slip in a diagonal is always taken as it is.
- An opening that really tapers can get a warning, or a call for a template, that it doesn't need. Sending the reading back doesn't clear that, if it comes back the same.

## Finding your way
- share/ has the sums that both sides use: readings, doubts, lean, cutting size and the stock of glass.
- src/ is the server. Start with pane.stet, state.stet and access.stet. panes.stet has the customer's calls, and bench.stet, cutting_list.stet and workshop.stet the glazier's. privacy.stet has only proofs. src/scenes/ tests the screens.
- site/ is the page, which starts in site/src/app.stet. Its buttons decide through decisions.stet, since Stet's `calls.deciding_on` misses a change that comes with the answer to any save.

The page uses Stet's look, data_table, dialog, tabs, toasts, relative_time and icons. It leaves these parts that might have fitted:
- `drafts`, since an unsent sheet has to pass from a visitor to the account that they sign in to. It's in a `storage.slot`.
- `zoomable`, since the whole drawing fits a phone, and faults are already enlarged.
- `data_table` for a customer's panes and for the eight readings, which are short lists with nothing to sort. The bench and the cutting list use it.
- `data_table`'s groups and selection, on the cutting list. Its groups fold and draw only the rows in view, and its selection belongs to one table and its present rows. A tick here has to outlast its pane's moving to another group or leaving the list, so that she's told.

## Putting it online
Stet's pages are experimental, and `stet doc KNOWN.pages` lists their known bugs.

For a hosting service, run `stet release --verify --target x86_64-linux-gnu` and then `stet deploy docker`, which adds a Dockerfile and out/backup. Ship everything in out/, and give it these settings. `stet doc DEPLOY BACKUPS` has the rest.
- HOST=0.0.0.0 serves other machines, and PORT is 8080 by default. HOSTS lists the names that people call it by, separated by commas, such as notes.example.com or a router's nas.lan or nas.fritz.box. The server refuses any other, apart from an address or a local name such as localhost.
- STET_BEHIND_PROXY=https says that a proxy in front of it handles TLS. With no proxy, as on a local network, set it to `none`. Passwords and cookies then travel unencrypted.
- DATA is the folder that it saves in, which has to be on a disk that lasts. After the first start, set DATA_THERE=1, so that it won't start empty if that disk is missing. Back it up with `out/backup --from FOLDER --to NEW_FOLDER`, and never with cp. Once a pane has been turned away, has a place or a glass, or has had its glass changed, a release from before those refuses to open the folder.
- ADMIN_EMAIL and ADMIN_PASSWORD add an admin. Use an address that's yours, since its mail can reset the password. If no admin can sign in, a new address adds another.
- SMTP is the mail relay's HOST:PORT, and SMTP_LOGIN is user:password@HOST if it needs a login. MAIL_FROM is the sender's address, and SITE_URL is where a mail's links lead.
