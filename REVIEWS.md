# Reviews

## 9 January 2027, at b680aca
I read the server and the page, and then tried:
- **On the built server:** 35 odd files of cases (quotes, line endings, invisible letters, formulas, bad dates), extreme pages and dates, a stranger, each role, a demoted and a disabled account, four corrections of one case at once, and a repeat on both sides of a kill.
- **Size:** 270,000 cases in 1,800 loads under 20 rates, and then 10,000 cases on as many reviewed days. No edit took a second, and the spreadsheet's 5.4 million lines took 7.
- **In scenes:** forms left open while someone else edits, a lost reply, a late request, partial reviews, amounts with commas, filters and paging. I looked at the drawings in Chromium, and measured their dates from 320 to 1,024 pixels wide.

I found two bugs. The steps below start from the setup in TICKET.md's cases, which is `add_cases()` in src/team.tests. Today is 1 March 2027.

### Bug 1: a refund that lapses in a day's correction can leave every list, with no review
1. The analyst checks A3 (12 February) for IVA, as a refund of $120.50.
2. The developer moves Counter's 16% from 21 to 25 February.
3. The analyst corrects A3 to 23 February. Its refund arrives lapsed, as the form says it will.
4. The developer moves the 16% back to 21 February.

**The right answer:** 23 February stays listed, with A3's lapsed refund, until an analyst has seen it. The taxpayer may already have been paid for a day that now turns out right. NOTES.md says that a lapsed check is “shown as lapsed until it's replaced”, and that an edit which lapses a check holds its day, “even under the exception”. The program does hold 23 February if steps 1 and 2 are swapped.

**What it did:** IVA's only stretch is 1–20 February. A search for A3 says “No rate affects it.”, and the cases' spreadsheet has no line for it. Only the journal has the refund.

It doesn't take a developer, or the same-day exception. After step 1, the analyst moves the official 16% to 25 January, corrects A3 to 27 January, and moves the 16% back to 1 February. A3 and its refund go in the same way.

### Bug 2: on a tablet, the drawing's dates are printed over each other
Move the official 16% to 18 January, and open IVA's stretch of 18 January – 20 February in a window 780 pixels wide.

**The right answer:** each date can be read, or is left out. NOTES.md says “A date on the time axis is shown whole or not at all.”

**What it did:** “11 Jan”, “18 Jan”, “25 Jan” and “1 Feb” run into each other and can't be read, and so do “15 Feb” and “22 Feb”. Dates overlap at 800 and 820 pixels too, but not at 768. With no edit at all, the Year drawing of IVA in Counter prints “Feb” over the 7 of “2027” at 820 pixels.

### For the owner to decide
Each of these follows NOTES.md or the ticket, and I saw each happen.
- **A refund can go to a day where nobody sees it.** Review IVA's stretch, move the official 16% to 5 February, check A2 as a refund of $30, and correct it to 30 January. Both days have 15% for 15%, so the form says “No check would be removed.” But 30 January isn't listed, so the refund is then in no total, search or spreadsheet. It comes back if the case does.
- **A correction can remove a check that its form never counted.** The form for moving A3 to 25 February says “No check would be removed.” If someone checks A3 as a refund while the save is on its way, the save is accepted and removes that refund. Neither analyst is told. A check that's made earlier does update the form.
- **Withdrawing a load removes cases that a later file had too.** Load a second file with A3 and B1, check A3 as a refund, and withdraw the first load. A3 and its refund go. The form warns of “any checks”, but not of the second file. So loading a mended file and then withdrawing the bad one loses every case that they share.
- **The same-day exception also clears days that have cases.** A developer records 15% from 1 January against an official 16%, loads a case, and corrects the 15% to 16% that day. All 60 wrong days and the unchecked case leave the list, with no analyst involved.
- **The open question in NOTES.md costs a refund its place in the totals.** After step 3 of bug 1, the $120.50 has lapsed, though the case is in the same stretch with the same values.
- **Some harmless files are refused.** A line of just spaces, or a spreadsheet's empty row (`,`), refuses the whole file. One whose lines end in CR alone is told to “Look at its quotes”, though it has none.

## 9 January 2027, at 46c2cd8
The code is as it was for the review above, so its findings stand. I looked where it didn't:
- **Chromium against the built server, by keys and mouse:** half-typed dates, amounts in Mexican, Spanish and German browsers, a slow network, double clicks, reloads and Back with a review half written, the largest and the wrong files, markup in names, the journal's later pages, and an account that's disabled under an open form.
- **Accounts:** repeated, expired and disabled invitations, a changed password, and restarts with a demoted or a taken ADMIN_EMAIL.
- **Saved data:** upgrades from three earlier releases and going back to them, each data file cut short, a second server on the same folder, eight kills among loads of 10,000 cases, and a withdrawal during a download.
- **Time and size:** forms left open over midnight or past a session's end, and five years of a daily rate in three calculators.

No saved data was lost, and no count or total was wrong. I found three bugs, all in what the page shows. In the steps below, today is 9 January 2027. IVA is officially 15% from 1 January 2026 and 16% from 1 February, and Counter has 15% from 1 January 2026 and 16% from 21 February.

### Bug 1: pointing at a reopened day in the drawing says “Reviewed”
1. The analyst reviews 1–20 February.
2. The developer loads B1 on 12 February, which reopens that day.
3. Open IVA in Counter, and point at the amber mark in the Installed lane. Then click it.

**The right answer:** “12 Feb 2026: used 15% instead of 16%. Reopened.”, and that stretch's page. NOTES.md says “pointing at any stretch gives its value”.

**What it did:** it said “13 – 20 Feb 2026: used 15% instead of 16%. Reviewed.”, and opened that page, which has nothing to do. The mark is 4 pixels wide. In a window of 1,280 pixels, that happened on three of them under Year, and on all four under 3 years. At 390 pixels it happened on all four under Year. The table below the drawing is right.

### Bug 2: a rate that changes daily is drawn as having no values
Add a rate in pesos, such as the dollar's. Enter a new official value for each of the last 400 days, and record the same ones in Counter. Open Counter's page, on Year, in a window of 1,280 or 390 pixels.

**The right answer:** both lanes are filled for the whole year, with or without numbers. SPEC.md has the app draw the two histories, and an empty lane is how it shows that there was no value.

**What it did:** both lanes are blank until today, apart from a few stray hairlines on the phone. So the rate seems to have had no official value, and Counter seems not to have used it. On a pair's page the plot is still drawn.

### Bug 3: an invisible character turns a journal entry backwards, and lets a name be used twice
This takes U+202E, the right-to-left override, so it's unlikely to happen by accident.
- The developer loads a folio on 12 February that's `A9` and then U+202E. The analyst finds it as A9, and checks it as a refund of $120.50.
- The analyst adds a rate whose name is U+202E, `AVI` and U+202C.

**The right answer:** the journal reads “analyst checked folio A9, of 12 Feb 2026, as a refund of $120.50.”, or else the file is refused. A developer shouldn't be able to change how an analyst's entry reads, least of all one that can never be edited. The rate is refused, since README.md says that a name can't be one that's taken, whatever its “invisible characters”.

**What it did:** on the screen, the entry reads “analyst checked folio A9.05.021$ fo dnufer a sa ,6202 beF 21 fo ,”. The rate was added, and is shown as a second “IVA”, in the very same letters.

### For the owner to decide
I saw each of these happen, and NOTES.md rules out none of them.
- **A developer can lapse a refund with no warning and no reason.** Check A3, of 12 February, as a refund of $120.50, and have 12–20 February reviewed and then reopened. The developer records 14% from 12 February. The form says “This makes no more days wrong, and reopens none. It holds no days.”, and is saved with no reason. Every check on those days lapses, and the $120.50 leaves the total. No form for a value says how many checks it would lapse.
- **“Check the rest as No change” writes over a lapsed refund without saying so.** After that edit, the question only speaks of “each unchecked case”, on every page. A3 then shows No change, and only the journal says that it was ever a refund. The form for a single check does say what it replaces.
- **The cases' spreadsheet doesn't keep every folio as it is.** 00123, 2026/0012 and 202602120000123 each get a `'` in front, and a search for `'00123` finds nothing. MAR12 gets none, and `stet doc csv.Writer.for_people` says that a spreadsheet reads it as a date. I had no spreadsheet program to try. Either could spoil a match against the office's own files.
- **A quick save of an official value is turned away once.** With 300 ms of delay on the network, type a value and its day, and press Enter. The form says “This form hasn't finished loading. Please try again.” It keeps what was typed, and a second press saves it.
