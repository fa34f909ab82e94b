# Reviews

## 9 January 2027, at b680aca
I read the server and the page, and then tried:
- **On the built server:** 35 odd files of cases (quotes, line endings, invisible letters, formulas, bad dates), extreme pages and dates, a stranger, each role, a demoted and a disabled account, four corrections of one case at once, and a repeat on both sides of a kill.
- **Size:** 270,000 cases in 1,800 loads under 20 rates, and then 10,000 cases on as many reviewed days. No edit took a second, and the spreadsheet's 5.4 million lines took 7.
- **In scenes:** forms left open while someone else edits, a lost reply, a late request, partial reviews, amounts with commas, filters and paging. I looked at the drawings in Chromium, and measured their dates from 320 to 1,024 pixels wide.

I found two bugs. The steps below start from the setup in TICKET.md's cases, which is `add_cases()` in src/team.tests. Today is 1 March 2027.

### Bug 1: a refund that lapses in a day's correction can leave every list, with no review
1. The analyst checks A3 (12 February) for IVA, as a refund of $120.50.
2. The developer moves Counter's 16% from 21 to 25 February.
3. The analyst corrects A3 to 23 February. Its refund arrives lapsed, as the form says it will.
4. The developer moves the 16% back to 21 February.

**The right answer:** 23 February stays listed, with A3's lapsed refund, until an analyst has seen it. The taxpayer may already have been paid for a day that now turns out right. NOTES.md says that a lapsed check is “shown as lapsed until it's replaced”, and that an edit which lapses a check holds its day, “even under the exception”. The program does hold 23 February if steps 1 and 2 are swapped.

**What it did:** IVA's only stretch is 1–20 February. A search for A3 says “No rate affects it.”, and the cases' spreadsheet has no line for it. Only the journal has the refund.

It doesn't take a developer, or the same-day exception. After step 1, the analyst moves the official 16% to 25 January, corrects A3 to 27 January, and moves the 16% back to 1 February. A3 and its refund go in the same way.

### Bug 2: on a tablet, the drawing's dates are printed over each other
Move the official 16% to 18 January, and open IVA's stretch of 18 January – 20 February in a window 780 pixels wide.

**The right answer:** each date can be read, or is left out. NOTES.md says “A date on the time axis is shown whole or not at all.”

**What it did:** “11 Jan”, “18 Jan”, “25 Jan” and “1 Feb” run into each other and can't be read, and so do “15 Feb” and “22 Feb”. Dates overlap at 800 and 820 pixels too, but not at 768. With no edit at all, the Year drawing of IVA in Counter prints “Feb” over the 7 of “2027” at 820 pixels.

### For the owner to decide
Each of these follows NOTES.md or the ticket, and I saw each happen.
- **A refund can go to a day where nobody sees it.** Review IVA's stretch, move the official 16% to 5 February, check A2 as a refund of $30, and correct it to 30 January. Both days have 15% for 15%, so the form says “No check would be removed.” But 30 January isn't listed, so the refund is then in no total, search or spreadsheet. It comes back if the case does.
- **A correction can remove a check that its form never counted.** The form for moving A3 to 25 February says “No check would be removed.” If someone checks A3 as a refund while the save is on its way, the save is accepted and removes that refund. Neither analyst is told. A check that's made earlier does update the form.
- **Withdrawing a load removes cases that a later file had too.** Load a second file with A3 and B1, check A3 as a refund, and withdraw the first load. A3 and its refund go. The form warns of “any checks”, but not of the second file. So loading a mended file and then withdrawing the bad one loses every case that they share.
- **The same-day exception also clears days that have cases.** A developer records 15% from 1 January against an official 16%, loads a case, and corrects the 15% to 16% that day. All 60 wrong days and the unchecked case leave the list, with no analyst involved.
- **The open question in NOTES.md costs a refund its place in the totals.** After step 3 of bug 1, the $120.50 has lapsed, though the case is in the same stretch with the same values.
- **Some harmless files are refused.** A line of just spaces, or a spreadsheet's empty row (`,`), refuses the whole file. One whose lines end in CR alone is told to “Look at its quotes”, though it has none.
