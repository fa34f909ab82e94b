# Notes
README.md says what the register's words mean, and lists its limits.

## Rules that must always hold
Who may do what:

| | Viewer | Developer | Analyst | Admin |
|-|-|-|-|-|
| Read the whole register, its cases and its journal | yes | yes | yes | yes |
| Add or edit rates, and enter, correct or withdraw official values | | | yes | |
| Mark days reviewed, or take a review back | | | yes | |
| Check cases, correct a case's day, or withdraw a load | | | yes | |
| Load a calculator's cases | | yes | | |
| Add or edit calculators, and record, correct or withdraw installations | | yes | | |
| Invite people, give roles, disable accounts and see email addresses | | | | yes |

- Nobody sees anything without an invitation, and a request to join is refused.
- A day is wrong exactly when its installed value differs from its official one. Loading, correcting or withdrawing cases never changes which days those are.
- Every wrong day up to today is in exactly one listed stretch.
- A backdated correction reopens every reviewed day whose value it changes, and no other day.
- Only an analyst's review closes a held or a reopened day, even if an old value is put back.
- No developer's edit takes a past day that's waiting for review off the list, apart from the same-day exception below.
- An analyst only signs for what they saw: days that are over, with the values that were on their screen.
- Every case on a reviewed day has an analyst's check for that rate, made since that day's values last changed.
- A check stays in sight, standing or lapsed, until an analyst replaces or removes it.
- A refund or a charge is only ever replaced by a check of that one case.
- A load is saved whole or not at all.
- Correcting a case's day changes no other case.
- Nobody records an installation for a day that hasn't come.
- A rate's unit can't change once a value has been recorded for it, and a value is only saved in the unit that was on its author's screen.
- Every change to a value, a review, a case or a check is in the journal, under the name of whoever made it, and so is every role that an admin gives. The journal is never edited, and nor is an author's name.

## Other rules that a user would notice
### Values and days
- A value holds from its first day until the day before the next one begins. A day has one value, so an installation counts for the whole of its day.
- 16 and 16.00 are the same value.
- An official value may take effect in the future. Its announcement date is optional, can't be in the future, and has no bearing on which days are wrong.
- A developer can record that a calculator stopped using a rate.
- A day isn't wrong if it lacks either value. The overview lists each rate and calculator that has days, up to today, with an installed value and no official one. It gives how many, and links to their comparison. They aren't days to review.
- Any installation fixes its rate's unit, even one that's withdrawn or says that the calculator stopped.
- Correcting or withdrawing anything needs a reason, and so does taking back a review. A new value only needs one if it holds days. A correction that changes nothing is refused.

### Reviews
- A review needs a note, and may cover just part of a stretch. It's refused while any of its days' cases is unchecked, and the refusal says how many.
- In every total, a day counts once for each rate in each calculator. Today counts as a day to review if it's wrong.

### What holds or reopens a day
Nothing else does, and each of these goes rate by rate.

| The change | An unreviewed day is held | A reviewed day reopens |
|-|-|-|
| Anyone's edit changes the day's official or installed value | if it has a check, standing or lapsed | always |
| A developer's edit changes its installed value | also if it's wrong and over, apart from the same-day exception | always |
| A load adds a case to it | never | always |
| A case is corrected to it | if the case's check arrives lapsed | if the case arrives unchecked |
| An analyst takes its review back, which keeps its checks | | always |

- *The same-day exception* is for a day whose installed value was already set or changed earlier on the day of the edit. An entry that repeats the value which a day already had doesn't count as setting it. The exception never releases a held day.
- An unreviewed day that an edit makes right leaves the list, unless it's held. A held or reopened one stays, as “No longer wrong”, and counts among the days to review but not as wrong. A held day's status reads “To review”, and once it's reviewed it's like any other.
- A held stretch, and its line in the spreadsheet, go on naming the change that first held it, with the author and the reason. A reopened one names the latest edit that changed its days, unless something other than an edit reopened it, which it then goes on naming.
- The form for an edit, a load or a case's correction says beforehand how many days it would hold or reopen. No form counts a held day among those that it clears.

### Loading cases
- A folio is trimmed, is compared as names are, and is unique within its calculator.
- A file's two headings may be in either order and any case. Repeats count toward its limit of lines, and empty lines don't.
- A repeat of a known folio and day is skipped. The form says beforehand how many cases are new, and a load with none adds no journal entry.
- A malformed line, a future day, one folio on two days, or a new folio with a character that a name can't have refuses the whole file, naming the first bad line.
- Withdrawing a load removes the cases that it added, with their checks. No day's status changes.

### Checking cases
- A refund or a charge needs an amount in pesos above zero, with two decimals at most.
- A check can be made or replaced only while its day is over and waiting for review, and only with the values and the earlier check that were on the analyst's screen.
- One step checks a stretch's remaining past cases as No change, including those whose No change has lapsed. It leaves out each whose lapsed check is a refund or a charge, and its question says how many of the past cases those are. It also leaves out any that was loaded or corrected, or whose day ended or changed its values, since the screen was drawn. It's refused if that leaves none.
- A check stays lapsed even if its day's old value is put back. It's shown as lapsed until it's replaced, and is in no total.

### Correcting a case's day
- An analyst corrects a case's day from a folio's search, to any other from 1970 to today. That's refused if the case has been corrected or withdrawn since the screen was drawn, even if it's back on the same day.
- The case keeps its folio, its calculator and its load, whose line goes on giving the days that its file had. Everything else goes by the new day, including later files.
- A check that hasn't lapsed goes with the case, with its author and time, if the new day is listed for that rate with the same two values. Any other check of the case is removed. It never gains one, even where the rest of its load was checked in one step.
- The form says beforehand how many checks would be removed, and how many would lapse.

### Reading cases
- A case is *affected*, once for each rate, when its day is in a listed stretch of that rate and calculator. The overview's “Cases to check” counts those that are unchecked, including today's.
- A stretch's page lists its cases above the review form, by day and then folio, a page at a time. Folios go in the order of their characters, so A10 comes before A2.
- A search is for a whole folio. It shows each calculator and day that has it, and each rate that affects it, with its check.
- The cases' spreadsheet has a line for each affected case and rate. A lapsed check's line says who made it and when, and has no amount, so that a sum leaves it out.

### Names and people
- Rates and calculators can be renamed but not deleted.
- A new name is refused if another of the same kind has it, whatever their case, their spacing or any invisible characters. A person's is taken even if they're disabled or have yet to accept.
- A new name is also refused if it has any of U+202A to U+202E or U+2066 to U+2069, which turn text around. A name or a folio that's already saved isn't new.
- Saved text is shown without those characters, and letters that run from right to left keep to their own text. A form's field and a spreadsheet's cell have it just as it was saved.
- The invitation form starts with no role, and needs one.

### The journal
- Each load, withdrawal of a load, check, one-step check or correction of a case's day is one entry. A correction's has the folio, both days and the reason. Only the checks are in a rate's journal as well as their calculator's.
- It records each invitation, withdrawn invitation, change of role, disabling and enabling, with the admin, the person's name and their role. It shows no email address, and leaves out a request that changes nothing.

### The drawing
- The plot always labels its highest and lowest values. It labels another only where that can't be taken for a different line's.
- A lane's value, or a date on the time axis, is shown whole and clear of the others or not at all, at any width. Pointing at any stretch gives its value.
- Where marks overlap, one that's waiting for review is seen, pointed at and opened ahead of a reviewed one.
- On a stretch's page, the drawing marks which stretch that is.
