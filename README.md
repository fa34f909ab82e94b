# When the Rate Was Wrong

This is a register for a tax office's software team. Analysts enter the official rates and limits, with the days that they took effect. Developers record the day that each calculator really began using a value. A day is *wrong* when its installed value differs from its official one. The register draws both histories, lists the wrong days, and keeps them waiting until an analyst has reviewed the work that they affected. Every change goes in a journal, and the stretches and the cases can each be downloaded as a spreadsheet.

It uses four words of its own:
- A **stretch** is a run of listed days for one rate in one calculator. It ends where the official value, the installed value, the review or the hold changes. A reviewed stretch stays listed, and a day of it is *reopened* if its values change or it gains an unchecked case.
- A **hold** keeps a day waiting for review, even once it's no longer wrong. An unreviewed day is held when a developer's edit changes it while it's wrong, or when anyone's changes it while it has a check. That stops an edit from hiding work that was done with the wrong value. The *same-day exception* lets a developer mend what was only recorded today.
- A **case** is one piece of work that a calculator handled, with a folio and a day. A developer adds cases from a CSV file, which is a *load*.
- A **check** is an analyst's finding on one case for one rate: No change, Refund or Charge. It *lapses* if its day's values change, and the case is then *unchecked* again. A day can be reviewed once it's over and none of its cases is unchecked.

NOTES.md says who may do what, and has the exact rules.

## Trying it
Start the server:

    ADMIN_EMAIL=you@example.com ADMIN_PASSWORD=a-long-password stet run --watch

Sign in at http://127.0.0.1:8081 with that address and password. The admin only manages people, so go to People and invite an analyst and a developer. `stet run` prints the mail that has their links. Open each link in a browser profile of its own, and choose a password.

In this example, IVA rose to 16% on 1 February 2025, but that was announced late.

1. As the analyst, go to Rates and add a rate named IVA. Enter a value of 15 that takes effect on 1 January 2025.
2. As the developer, go to Calculators and add one named Counter. Record an installation of IVA at 15 from 1 January 2025, and another at 16 from 21 February 2025.
3. As the analyst, enter the late value: 16, which takes effect on 1 February 2025 and was announced on the 13th. The overview now has **20 days to review, in 1 stretch**.
4. As the developer, save the lines below as cases.csv, and choose “Load cases” on Counter's page. The form says that **4 cases are new**. Once they're loaded, the overview has **3 cases to check**, since A1's day was right.

       Folio,Day
       A1,2025-01-31
       A2,2025-02-01
       A3,2025-02-12
       A4,2025-02-20

5. As the analyst, open the stretch “1 – 20 Feb 2025” from the overview. Check A2 as a charge of 30 and A3 as a refund of 120.50, and then choose “Check the rest as No change”. The stretch has **3 of 3 checked, with $120.50 to refund and $30.00 to charge**.
6. Write what was checked, and choose “Mark as reviewed”. The overview has **0 days to review**.

src/readme.tests follows those six steps through the screens.

## What's proved and what's tested
`stet prove` takes three or four minutes on eight cores the first time, and seconds if little has changed. `stet test` takes two to five minutes. `stet test --thorough --scripts` searches much further and runs the built server too, which takes 15 to 25 minutes. They need Node 22.15 or later, Chromium and Python 3.

These are proved of every change, even a kind that's added later (src/promises.stet, soundness.stet and rules/):
- A reviewed day reopens when either of its values changes, when a load adds a case to it, or when a case is corrected to it and arrives unchecked. Nothing else reopens it, apart from taking its review back.
- Only an analyst's review closes a day, and that day has to be over and waiting. An edit holds just the days that NOTES.md says, and nothing else holds one, apart from correcting a case to it.
- Nobody but an analyst takes a past day that's waiting for review off the list, apart from the same-day exception.
- Every case on a reviewed day has a check for that rate, made since that day's values last changed.
- While a case stays on its day, its check lapses exactly when one of that day's values changes. The day is then waiting for review.
- A check is only made on a day that's over and waiting, and that day stays listed for as long as it has a check. A check is only removed when its load is withdrawn or its case's day is corrected. While a case stays on its day, its refund or charge is only replaced by a check of that one case.
- No case or installation is dated in the future, and adding, correcting or removing cases changes no day's values. A rate that has values keeps its unit.
- Only an analyst changes rates, official values, reviews or checks, or corrects or removes a case. Only a developer changes calculators or installations, or adds a case.
- Each change to the register adds one entry to the journal, with its author and time, and no entry is ever edited or removed. A reviewed, reopened or held day leads to the entry that made it so.

These are proved of particular requests:
- A review, a take-back or an edit of a value is accepted exactly when NOTES.md allows it, and what's saved is what was sent.
- A check is saved with the outcome that was sent, and only if its day has the values that were on the analyst's screen. “Check the rest” leaves alone every case that was loaded since that screen was drawn.
- A corrected case keeps its check in just the rates where that hadn't lapsed and the new day is listed with the same values. Every other case keeps its day and its checks.
- Each day up to today that's wrong or held, or was ever reviewed, is in exactly one stretch, and on exactly one line of the stretches' spreadsheet, with its values and its status. No other day is listed.

The proofs are about the server, so “on the screen” means what the page says that it showed. They take Stet's store and its sign-in at their word, and say nothing of a call that panics. They don't cover data that another release saved, so a new release audits that, and doesn't start if the journal doesn't account for it. Two rules are checked on every change and aren't proved: every role that an admin gives is in the journal, and an author's name never changes.

The rest is only tested:
- No proof covers the screens, the journal's wording, the counts in a form or a refusal, or how a spreadsheet is written out.
- None covers what's shown of cases: a stretch's list and totals, the overview's count, the search and their spreadsheet.
- None covers reading a file of cases, or finding a case by its folio. It's only tested that a fair load, check or correction is accepted, that nobody replaces a check which they haven't seen, and that “Check the rest” misses no case.
- It's only tested that “today” is Mexico City's, that no two names are the same, that visitors see nothing, and that only admins see email addresses.
- Races, lost replies and restarts are only tested too.

src/agreement.tests sends the server random requests from four people, across restarts and midnights. After each, the reports, the cases and both spreadsheets have to match src/model.tests, which keeps the register a day at a time and shares no logic with the server.

## Limits
- The register is in English, its amounts are in pesos, and its days are Mexico City's. A date runs from 1970 to 2099. A value is exact, from 0 to under a trillion, with six decimals at most.
- A file of cases is CSV in UTF-8, with the headings Folio and Day and up to 10,000 lines. A day is written as 2027-02-12, and a folio has 1 to 40 characters.
- Some harmless files are refused, such as one that has a line of just spaces or just a comma. One whose lines end in CR alone is told to “Look at its quotes”.
- Withdrawing a load removes its cases and their checks, even if a later file had them too. So withdraw a bad load before you load the mended file, or else load that file again.
- The cases' spreadsheet puts a `'` before a folio such as 00123 or 2026/0012, and a search doesn't find it with that. A spreadsheet program may read one such as MAR12 as a date.
- No form for a value says how many checks it would lapse. On days that are already reviewed, held or reopened, a developer can record a value that lapses a refund without giving a reason.
- The same-day exception also clears days whose cases are all unchecked, so those can leave the list with no analyst involved.
- A check that goes with a corrected case lapses if the new day's values were changed after it was made, even though they're the same values. Its amount is in no total until it's checked again.
- If someone checks a case while a correction of its day is on its way, the correction can remove that check, though its form didn't count it. Only the journal then has it.
- On a slow network, a quick save of a value can be turned away with “This form hasn't finished loading”. The form keeps what was typed, and a second try saves it.
- A stretch's mark in a drawing is at least four pixels wide, which on a phone is about five days under Year. So marks can hide each other. A rate that changes daily is drawn with blank lanes under Year or 3 years. A shorter period helps with both, and the tables have everything.
- Letters that only look alike aren't noticed in a name, so “Ana” with a Cyrillic А passes for another.
- A description, a source or a release may have a character such as U+202E, which turns text around. That only matters if two people edit the same field at once, when Stet's own message quotes the other's text as it was typed.
- What an earlier release saved stays as it was. Two names that are now taken for the same both stay, and days that were cleared before there were holds stay cleared. A check that it left on an unlisted day stays hidden until that day's values change or its case is corrected.
- The whole register is kept in memory, and the overview sends every history to the page. The scripts in test/ try 120 uses of a rate with 20 values each, and 100,003 cases. The overview would need paging at many times that.

## The code
Start with src/timeline.stet, history.stet and comparison.stet, which are plain functions. src/state.stet and casework.stet have what's saved, rules.stet lists how it may change, and access.stet says who may do what. Most other files in src/ export what the screens in site/src/ call, and share/ has what both sides use. The .tests files are the tests, and src/earlier_register/ has the files of a small register that an earlier release saved. AGENTS.md says what to keep in mind when you change any of it.

The page uses Stet's look, data tables, dialogs, menus, toasts, tooltips, icons, and the drop zone and button of uploads. It leaves out their queue, since a file of cases is previewed before it's sent. A folio's results are a list and not a table, since each calculator has just a few rates. Stet has no charts, so the drawings are its own. They leave out extra/zoomable, which would magnify the labels along with the days, and have buttons for the period instead. A review's days are two date fields and not a range slider, since they have to be exact. A rate is picked from a menu and not a combobox, since the list is short and the menu finds one by its first letters.

## Putting it online
For a hosting service, run `stet release --verify --target x86_64-linux-gnu` and then `stet deploy docker`, which adds a Dockerfile and out/backup. Ship everything in out/, and give it these settings. Back up before you upgrade, since an earlier release won't start on data that has something which it doesn't know, such as a case, a correction of its day, a held day, a hold by such a correction or a journal entry about an account.
- HOST=0.0.0.0 serves other machines, and PORT is 8080 by default. HOSTS lists the names that people call it by, separated by commas, such as notes.example.com or a router's nas.lan or nas.fritz.box. The server refuses any other, apart from an address or a local name such as localhost.
- STET_BEHIND_PROXY=https says that a proxy in front of it handles TLS. With no proxy, as on a local network, set it to `none`. Passwords and cookies then travel unencrypted.
- DATA is the folder that it saves in, which has to be on a disk that lasts. After the first start, set DATA_THERE=1, so that it won't start empty if that disk is missing. Back it up with `out/backup --from FOLDER --to NEW_FOLDER`, and never with cp.
- ADMIN_EMAIL and ADMIN_PASSWORD add an admin, and without one nobody can sign in. An admin can demote or disable any other. Use an address that's yours, since its mail can reset the password. If no admin can sign in, a new address adds another. Each is named “Admin”, and adding one isn't in the journal.
- SMTP is the mail relay's HOST:PORT, and SMTP_LOGIN is user:password@HOST if it needs a login. MAIL_FROM is the sender's address, and SITE_URL is where a mail's links lead.
