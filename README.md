# When the Rate Was Wrong

A register for a tax office's software team. Analysts enter official rates and limits, with the days that they took effect. Developers record the day that each calculator really began using a value. The app draws the two histories together, lists every stretch when a calculator was wrong, and keeps it open until an analyst has reviewed the work. A backdated correction reopens the reviewed days that it changes, and its form says how many before it's saved. If a developer's edit changes wrong days that nobody has reviewed, they're held on the list until an analyst does. Every change goes in a journal, including who was given which role, and the stretches can be downloaded as a spreadsheet.

The affected work is in the register too. A developer loads the cases that a calculator handled from a CSV file, on that calculator's page. An analyst checks each affected case as No change, Refund or Charge, on its stretch's page, and its day can't be reviewed until then. Under Cases, anyone can look up a folio, or download the affected cases as a second spreadsheet. An analyst can correct a case's day there too.

NOTES.md has who may do what, and the rules.

A new name of a rate, a calculator or an invited person can't be one that's taken, whatever its case, its spacing or any invisible characters. But letters that only look alike aren't noticed, so “Ana” with a Cyrillic А passes for another name.

What people type is shown so that it can't turn the words around it, with one exception. If two people edit the same field at once, Stet's own message quotes the other's text as it was typed, so a U+202E in a description, a source or a release turns the rest of that message around.

A stretch's mark in a drawing is at least four pixels wide. On a phone, that's about five days under Year, and two weeks under 3 years. So stretches can be too close to tell apart at all. One that's waiting for review is drawn over any that's reviewed, but may itself be under another that's waiting. A shorter period spreads them out, and the table of stretches has every one.

## Starting it
    ADMIN_EMAIL=you@example.com ADMIN_PASSWORD=a-long-password stet run --watch

Sign in at http://127.0.0.1:8081, and invite an analyst and a developer from People. `stet run` prints the mail that has their links. The admin only manages people, and can demote or disable any other admin. With no settings the server starts too, but nobody can sign in.

`stet prove` checks the claims, and `stet test --scripts` runs the tests. They need Node 22.15 or later, Chromium and Python 3.

## What's proved
A day's *values* are its official and its installed one. Its *status* is unreviewed, held, reviewed or reopened. A *report* is the list of stretches for one rate in one calculator.

**Of every change,** including any kind that's added later, for every day of every rate in every calculator (src/rules.stet, holds.stet and soundness.stet).

Days:
- A reviewed day reopens when either of its values changes, when a load adds a case to it, or when a case is corrected to it and arrives unchecked. Nothing else reopens it, apart from taking its review back.
- Only an analyst's review closes a day, so putting an old value back doesn't. The day has to be over and waiting for review.
- Nobody but an analyst takes a past day that's waiting for review off the list. The one exception is a day that isn't held or reopened, and whose installed value was already set or changed earlier on the day of the edit.
- An edit of an official value or an installation holds just the days that NOTES.md says. Nothing else holds a day, apart from correcting a case to it. A day stays held until it's reviewed, and goes on naming what held it.

Cases:
- Every case on a reviewed day has a check for that rate, made since that day's values last changed.
- A check is only made on a day that's over and waiting for review.
- While a case stays on its day, its check lapses exactly when one of that day's values changes, and stays lapsed if that's put back. The day is then waiting for review.
- No check is put on a day that isn't listed, and a listed day stays listed for as long as it has a check, standing or lapsed. That its stretch's page, the search and the spreadsheet then show the check is only tested.
- A case is never dated in the future. Only its day can be changed, and it only goes when its load is withdrawn.
- A check can be replaced, but is only removed when its load is withdrawn or its case's day is corrected.
- While a case stays on its day, its refund or charge, standing or lapsed, is only replaced by a check of that one case.
- Adding, correcting or removing cases changes no day's values.

Who may do what:
- Only an analyst changes rates, official values, reviews or checks, or corrects or removes a case.
- Only a developer changes calculators or installations, or adds a case.
- Only an admin sets someone else's name, or adds a journal entry about an account.

The journal:
- Each change to the register adds one entry, with its author and time. No entry is ever edited or removed.
- An entry about a rate, a calculator, a value, a review or a single check says exactly what changed, apart from the days that it holds or reopens.
- A load's entry says how many cases it added. A corrected day's has the case and both its days. A one-step check saves only No change, and only on the days that its entry gives.
- A reviewed, reopened or held day always leads to the entry that made it so.

Values:
- No installation is dated in the future, and no official entry is saved without a value.
- A rate that has values keeps its unit, and no rate or calculator is removed.

Names:
- No new folio, and no new name of a rate, a calculator or a person, has a character that turns text around. That those are U+202A to U+202E and U+2066 to U+2069 is only tested.

**Of editing values and reviewing days** (src/official.stet, installed.stet, history.stet and reviews.stet):
- Each request is accepted exactly when NOTES.md allows it. It's refused if the entry, the stretch or the unit that it's about has changed since the screen showed it. An edit that holds days needs a reason.
- What's saved is the entry and the note that were sent. An entry's value holds from its day until the next entry, and a withdrawn one's days go back to the value before it.
- The days that an analyst marks are then reviewed, with the values that were on their screen.

**Of checking cases** (src/checks.stet):
- A check is saved with the outcome that was sent.
- A check, or a one-step check, is only accepted if its days have the values that were on the analyst's screen.
- A one-step check leaves alone every case that was loaded since the screen was drawn.

It's only tested that a fair check or load is accepted, that nobody replaces a check which they haven't seen, and that one step misses no case that it should cover.

**Of correcting a case's day** (src/corrections.stet):
- It's refused unless an analyst sends another day that has come, and the case is still on the day that their screen showed. The journal then has the folio, both days and the reason.
- The case keeps its folio and its load. In each rate it keeps its check if that hadn't lapsed and the new day is listed with the same values, and otherwise has none.
- An unreviewed new day is held in just the rates where the check arrives lapsed.
- Every other case keeps its day and its checks. No day's status changes, apart from the new day's being held or reopened.

These are only tested:
- That the case is found by its folio, and so that a fair correction is accepted.
- That an old screen is refused if the case has left its day and come back.
- That a one-step check leaves out a case that was corrected since its screen was drawn.
- That later files go by the new day, and that a check which has left a day no longer holds it.

**Of what people read about days** (src/reports.stet, reviews.stet and download.stet):
- Each day from 1970 to today that's wrong or held, or was ever reviewed, is in exactly one stretch of its report, and on exactly one line of the stretches' spreadsheet. No other day is listed.
- That stretch or line has the day's values and status, and says that it's wrong exactly when both values exist and differ. A report's stretch goes on until something changes.
- The list of reports leaves out no calculator that has such a day, unless a filter does.
- A report counts just the days, up to today, that have an installed value and no official one. That the overview lists each such report is only tested.
- A stretch's page and its line have the author and the note of the entry that gave it its status.

**Where the proofs stop.** They're about the server, from what a request says to what a query returns or a spreadsheet's cells hold. So “on the screen” means what the page says that it showed. They take Stet's store and its sign-in at their word, including the caller's role, and say nothing of a call that panics. Data that another release saved isn't covered, so a new release audits it. It doesn't start if the journal doesn't account for a day's status or a check, or if a case on a reviewed day is unchecked.

Two rules are checked on every change and aren't proved: every role that an admin gives is in the journal, and the name of an author in the journal is never changed or erased.

## What's only tested
- That "today" is Mexico City's, that a filter picks the right reports, and their order.
- Printing an amount, and putting the spreadsheet's cells in the file under the right headings.
- Reading a file of cases: which lines are refused or skipped, and that one bad line saves nothing. That the store saves a load whole or not at all is taken at its word.
- All that's shown of cases: a stretch's list, its counts and totals, the overview's count, the search and their spreadsheet.
- The counts in a preview, a question or a refusal. The journal's wording and its pages, the days in a load's entry, and the count in a one-step check's.
- That a rate's or a calculator's details are saved as they were typed, and that no two share a name.
- That an invitation is refused if its name is taken, and that withdrawing one, disabling and enabling are in the journal.
- What happens in a race, after a lost reply and after a restart.
- That visitors see nothing, and that only admins see email addresses. No table is private, since everyone who is invited may read the whole register.
- Everything on the screens: the forms, figures, lists and drawings, that long values fit, that a drawing's dates are whole and apart, that its numbers are whole and by their own lines, that a waiting mark is in front of a reviewed one, and that it frames the right stretch.
- That saved text doesn't turn the words around it. The test reads each screen's characters, and not where the browser puts them.
- Size. test/large_register.py gives the built server 120 uses of a rate, with 20 values each, and then reviews and corrects them. The overview sends all of the histories to the page, so it would need paging at many times that. test/many_cases.py loads 100,003 cases, reads them, checks them in one step before and after they lapse, and corrects some of their days. Cases are kept in memory, like the rest of the register.

src/agreement.tests sends the server random edits, reviews, take-backs, loads, checks, corrected days and withdrawals, from each of four people and across restarts and midnights. After each, the reports, the cases and both spreadsheets have to match src/model.tests, which keeps the register a day at a time and shares no logic with the server.

## The code
Start with src/timeline.stet, history.stet and comparison.stet, which are plain functions. src/state.stet and casework.stet have what's saved, rules.stet how it may change, and access.stet who may do what. Most other files in src/ export what the screens in site/src/ call, and share/ has what both sides use. The .tests files are the tests, and src/sample.tests makes up an office for them. src/earlier_register/ has the files of a small register that an earlier release saved.

The page uses Stet's look, data tables, dialogs, menus, toasts, tooltips, icons, and the drop zone and button of uploads. It leaves out their queue, since a file of cases is previewed before it's sent. A folio's results are a list and not a table, since each calculator has just a few rates. Stet has no charts, so the drawings are its own. They leave out extra/zoomable, which would magnify the labels along with the days, and have buttons for the period instead. A review's days are two date fields and not a range slider, since they have to be exact. A rate is picked from a menu and not a combobox, since the list is short and the menu finds one by its first letters.

## Putting it online
Stet's pages are experimental, and `stet doc KNOWN.pages` lists their known bugs.

For a hosting service, run `stet release --verify --target x86_64-linux-gnu` and then `stet deploy docker`, which adds a Dockerfile and out/backup. Ship everything in out/, and give it these settings. `stet doc DEPLOY BACKUPS` has the rest. Back up before you upgrade, since an earlier release won't start on data that has something which it doesn't know, such as a case, a correction of its day, a held day, a hold by such a correction or a journal entry about an account.
- HOST=0.0.0.0 serves other machines, and PORT is 8080 by default. HOSTS lists the names that people call it by, separated by commas, such as notes.example.com or a router's nas.lan or nas.fritz.box. The server refuses any other, apart from an address or a local name such as localhost.
- STET_BEHIND_PROXY=https says that a proxy in front of it handles TLS. With no proxy, as on a local network, set it to `none`. Passwords and cookies then travel unencrypted.
- DATA is the folder that it saves in, which has to be on a disk that lasts. After the first start, set DATA_THERE=1, so that it won't start empty if that disk is missing. Back it up with `out/backup --from FOLDER --to NEW_FOLDER`, and never with cp.
- ADMIN_EMAIL and ADMIN_PASSWORD add an admin. Use an address that's yours, since its mail can reset the password. If no admin can sign in, a new address adds another. Each is named “Admin”, and adding one isn't in the journal.
- SMTP is the mail relay's HOST:PORT, and SMTP_LOGIN is user:password@HOST if it needs a login. MAIL_FROM is the sender's address, and SITE_URL is where a mail's links lead.
