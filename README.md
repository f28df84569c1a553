# Measure for a New Pane

A householder measures a window opening through a form that's drawn like a workshop manual: three widths, three heights and both diagonals. A drawing follows their entries, and a hand points at any that disagrees. They sign in to send it. On her private bench the glazier sees each opening with its lean exaggerated, and a proposed cutting size. She approves it, or circles one reading and sends just that back. [NOTES.md](NOTES.md) has the rules and the open questions.

## Starting it
    ADMIN_EMAIL=you@example.com ADMIN_PASSWORD=… stet run --watch

Open http://127.0.0.1:8081, sign in as that admin, and press **Load sample jobs** on the bench. Anyone else who joins is a customer, and mail, such as their code to join, is printed in the terminal. An admin is a glazier who can also give out roles, under People. Admins can demote or disable each other. With no settings the server still starts, but has no glazier.

`stet prove` checks the proofs, and `stet test --scripts` runs the tests. The tests and `stet run --watch` need Node 22.15 or later.

## What's proved
These hold for every change that the server can save, and are also checked as it runs (src/state.stet):
- A pane is approved only when no remeasure is outstanding.
- Changing a pane's readings or details withdraws its approval.
- Sending a reading back changes no reading.
- The approved size is the tightest width and the tightest height, each less the clearance. So it's smaller than every width and height that was measured.
- Glass is marked cut only at the size that was approved, and the pane then never changes. Only a sample can be removed.
- A pane never changes hands, and only its customer can change its readings or details, or cancel it.
- Only a glazier can send a reading back, approve, cut, write notes or set the usual clearance.

It's also proved of the steps in src/pane.stet that measuring one reading again changes no other, that neither this nor sending one back disturbs another circle, and that approving and cutting succeed whenever they're due. That each button and call takes the right step, on the right reading, is only tested. The proofs take Stet's store and accounts on trust.

## What's only tested
- **Privacy.** The compiler checks that only src/access.stet and the rules can open a saved pane or note, and it's proved that a customer's way in opens only their own. That no reply gives away someone else's pane, a note, a clearance or a size is tested, by playing scenes with and without the secret and comparing what the customer is sent.
- Which readings are pointed at, the lean, and the warning that a pane may bind. That warning is an estimate, and **nothing proves that a pane will fit** an opening that leans.
- That a decision from an out-of-date screen is refused, and what happens in races, lost replies, crashes and restarts.
- The mail, and every screen and drawing.

## Finding your way
- share/ has the sums that both sides use: readings, doubts, lean and cutting size.
- src/ is the server. Start with pane.stet, state.stet and access.stet. panes.stet has the customer's calls, and bench.stet and workshop.stet the glazier's. src/scenes/ tests the screens.
- site/ is the page, which starts in site/src/app.stet.

The page uses Stet's look, data_table, dialog, tabs, toasts, relative_time and icons. It leaves three parts that might have fitted:
- `drafts`, since an unsent sheet has to pass from a visitor to the account that they sign in to. It's in a `storage.slot`.
- `zoomable`, since the whole drawing fits a phone, and faults are already enlarged.
- `data_table` for a customer's panes and for the eight readings, which are short lists with nothing to sort. The bench uses it.

## Putting it online
Stet's pages are experimental, and `stet doc KNOWN.pages` lists their known bugs.

For a hosting service, run `stet release --verify --target x86_64-linux-gnu` and then `stet deploy docker`, which adds a Dockerfile and out/backup. Ship everything in out/, and give it these settings. `stet doc DEPLOY BACKUPS` has the rest.
- HOST=0.0.0.0 serves other machines, and PORT is 8080 by default. HOSTS lists the names that people call it by, separated by commas, such as notes.example.com or a router's nas.lan or nas.fritz.box. The server refuses any other, apart from an address or a local name such as localhost.
- STET_BEHIND_PROXY=https says that a proxy in front of it handles TLS. With no proxy, as on a local network, set it to `none`. Passwords and cookies then travel unencrypted.
- DATA is the folder that it saves in, which has to be on a disk that lasts. After the first start, set DATA_THERE=1, so that it won't start empty if that disk is missing. Back it up with `out/backup --from FOLDER --to NEW_FOLDER`, and never with cp.
- ADMIN_EMAIL and ADMIN_PASSWORD add an admin. Use an address that's yours, since its mail can reset the password. If no admin can sign in, a new address adds another.
- SMTP is the mail relay's HOST:PORT, and SMTP_LOGIN is user:password@HOST if it needs a login. MAIL_FROM is the sender's address, and SITE_URL is where a mail's links lead.
