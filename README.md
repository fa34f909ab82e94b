# When the Rate Was Wrong

A register for a tax office's software team. Analysts enter official rates and limits, with the days that they took effect. Developers record the day that each calculator really began using a value. The app draws the two histories together, lists every stretch when a calculator was wrong, and keeps it open until an analyst has reviewed the work. A backdated correction reopens the reviewed days that it changes, and its form says how many before it's saved. Every change goes in a journal, and the stretches can be downloaded as a spreadsheet.

NOTES.md has who may do what, the rules, and the questions that the spec left open.

## Starting it
    ADMIN_EMAIL=you@example.com ADMIN_PASSWORD=a-long-password stet run --watch

Sign in at http://127.0.0.1:8081, and invite an analyst and a developer from People. `stet run` prints the mail that has their links. The admin only manages people, and can demote or disable any other admin. With no settings the server starts too, but nobody can sign in.

`stet prove` checks the claims, and `stet test --scripts` runs the tests. They need Node 22.15 or later, Chromium and Python 3.

## What's proved
Of the code that compares two histories (src/comparison.stet), for any histories and every day:
- Each day from 1970 to today on which the installed value differs from the official one is in exactly one stretch, which is marked wrong and has that day's values. No other day is marked wrong.
- A correction reopens a reviewed day if it changes that day's value, and leaves a day whose value it doesn't change as it was. No correction closes a reopened day. This takes it as given that each change has a higher number than those before it. The journal's rules see to that, but the two proofs aren't joined.

Of every mutation, including any that's added later (src/rules.stet):
- Only an analyst changes rates, official values or reviews, and only a developer changes calculators or installations.
- A change to a history is noted on exactly the days whose value it alters, which is what reopens them.
- Each change to the register adds a journal entry under its author's name, and no entry is ever edited or removed.

These are checked on every change, and aren't proved: a review covers only past days that needed one, an installation isn't dated in the future, and a rate that has values keeps its unit.

## What's only tested
- That what's typed is saved as that value from that day, and that the journal describes it correctly.
- That a stretch is as long as it can be, and that "today" is Mexico City's.
- That a screen which is out of date can't review, correct or withdraw, and what happens in a race, after a lost reply and after a restart.
- That visitors see nothing, and that only admins see email addresses. No table is private, since everyone who is invited may read the whole register.
- Everything on the screens: the figures, lists, drawings and previews, and the spreadsheet.
- Size. test/large_register.py gives the built server 120 uses of a rate, with 20 values each. The overview sends all of the histories to the page, so it would need paging at many times that.

## The code
Start with src/timeline.stet, history.stet and comparison.stet, which are plain functions. src/state.stet has what's saved, and access.stet who may do what. Most other files in src/ export what the screens in site/src/ call, and share/ has what both sides use. The .tests files are the tests, and src/sample.tests makes up an office for them.

The page uses Stet's look, data tables, dialogs, menus, toasts, tooltips and icons. Stet has no charts, so the drawings are its own. They leave out extra/zoomable, which would magnify the labels along with the days, and have buttons for the period instead. A review's days are two date fields and not a range slider, since they have to be exact. A rate is picked from a menu and not a combobox, since the list is short and the menu finds one by its first letters.

## Putting it online
Stet's pages are experimental, and `stet doc KNOWN.pages` lists their known bugs.

For a hosting service, run `stet release --verify --target x86_64-linux-gnu` and then `stet deploy docker`, which adds a Dockerfile and out/backup. Ship everything in out/, and give it these settings. `stet doc DEPLOY BACKUPS` has the rest.
- HOST=0.0.0.0 serves other machines, and PORT is 8080 by default. HOSTS lists the names that people call it by, separated by commas, such as notes.example.com or a router's nas.lan or nas.fritz.box. The server refuses any other, apart from an address or a local name such as localhost.
- STET_BEHIND_PROXY=https says that a proxy in front of it handles TLS. With no proxy, as on a local network, set it to `none`. Passwords and cookies then travel unencrypted.
- DATA is the folder that it saves in, which has to be on a disk that lasts. After the first start, set DATA_THERE=1, so that it won't start empty if that disk is missing. Back it up with `out/backup --from FOLDER --to NEW_FOLDER`, and never with cp.
- ADMIN_EMAIL and ADMIN_PASSWORD add an admin. Use an address that's yours, since its mail can reset the password. If no admin can sign in, a new address adds another.
- SMTP is the mail relay's HOST:PORT, and SMTP_LOGIN is user:password@HOST if it needs a login. MAIL_FROM is the sender's address, and SITE_URL is where a mail's links lead.
