# Notes

## Open questions about the spec
- Should a new description, source or release be refused too if it has a character that turns text around? For now it's accepted, since the ticket only names folios and names. It's harmless on the app's own screens, but Stet's message about two people's clashing edits quotes it as typed, and offers no way to change that.

## Rules that must always hold
Who may do what:

| | Viewer | Developer | Analyst | Admin |
|-|-|-|-|-|
| Read the whole register, its cases and its journal | yes | yes | yes | yes |
| Add or edit rates, and enter, correct or withdraw official values | | | yes | |
| Mark days reviewed, or take a review back | | | yes | |
| Check cases, correct a case's day, or withdraw a load | | | yes | |
| Load a calculator's cases | | yes | | |
| Add or edit calculators, and record, correct or withdraw installations | | yes | | |
| Invite people, give roles, disable accounts and see email addresses | | | | yes |

- Nobody sees anything without an invitation.
- Developers can't edit official values or mark days reviewed.
- A day is wrong exactly when the installed value differs from the official value for that day.
- Every wrong day up to today is in exactly one listed stretch.
- A backdated correction reopens every reviewed day whose official value it changes, and no other day.
- A reopened day stays open until an analyst reviews it again, even if the old value is put back.
- No developer's edit takes a past day that's waiting for review off the list, apart from the one exception under “Held days”.
- Only an analyst's review closes a held day.
- An analyst only signs for what they saw: days that are over, with the values that were on their screen.
- Every case on a reviewed day has an analyst's check for that rate, made since that day's values last changed.
- A check stays in sight, standing or lapsed, until an analyst replaces or removes it.
- A refund or a charge is only ever replaced by a check of that one case.
- Developers can't check a case or remove one.
- A load is saved whole or not at all, and never changes which days are wrong.
- Only an analyst corrects a case's day, and each correction is in the journal.
- Correcting a case's day changes no other case, and never changes which days are wrong.
- Nobody records an installation for a day that hasn't come.
- Every change to a value, a review, a case or a check is in the journal, under the name of whoever made it. The journal is never edited, and nor is an author's name.
- Every role that an admin gives is in the journal.
- A rate's unit can't change once a value has been recorded for it, and a value is only saved in the unit that was on its author's screen.

## Other rules that a user would notice
### Values and days
- A day isn't wrong if it has no official value, or no installed one.
- The overview lists each rate and calculator that has days, up to today, with an installed value and no official one. It gives how many, and links to their comparison. They aren't days to review.
- A value holds from its first day until the day before the next one begins. A day has one value, so an installation counts for the whole of its day.
- A stretch ends where the official value, the installed value, the review or the hold changes.
- An official value may take effect in the future. Its announcement date is optional, can't be in the future, and has no bearing on which days are wrong.
- Values are exact, from 0 to under a trillion, with up to six decimals. 16 and 16.00 are the same value.
- Dates run from 1970 to 2099, which catches a mistyped year.
- A developer can record that a calculator stopped using a rate. Its days aren't compared from then on.
- Any installation fixes its rate's unit, even one that's withdrawn or says that the calculator stopped.
- The app is in English. Amounts are in Mexican pesos, and days are Mexico City's.

### Reviews
- Today can't be reviewed until it's over.
- A review needs a note, and may cover just part of a stretch. Correcting or withdrawing an entry, or taking back a review, needs a reason. A correction that changes nothing is refused.
- A correction of what was installed reopens reviewed days too.
- A reviewed day that a correction makes right stays listed, as reopened and “No longer wrong”. It isn't counted as wrong.
- An analyst can take a review back, and its days then count as reopened.
- A reopened stretch names the latest edit that changed its days. If its review was taken back, or a load or a case's correction reopened it, it goes on naming that instead.
- In every total, a day counts once for each rate in each calculator. Today counts as a day to review if it's wrong.

### Held days
- When a developer's recording, correction or withdrawal changes the installed value of an unreviewed wrong day that's over, the day is *held*. It stays listed until an analyst reviews it, whatever anyone changes meanwhile. From then on it's like any reviewed day.
- The exception: an edit doesn't hold a day whose installed value was already set or changed earlier on the day of that edit. An entry that repeats the value which a day already had doesn't count as setting it. The exception never releases a held day.
- An edit that changes a value of an unreviewed day which has a check, standing or lapsed, holds that day too, even an analyst's edit, and even under the exception. A day that's already held or reopened stays so.
- A held day is “To review”, and counts among the days to review. Unless its values differ, it's also “No longer wrong”, and isn't counted as wrong.
- Its stretch and its line in the spreadsheet name the edit or the case's correction that held it, with the author and the reason. A later edit doesn't hold it again.
- Recording an installation or entering an official value needs a reason if it holds days. Each edit's form says beforehand how many it would hold, and no form counts a held day among those that it clears.
- An analyst's correction takes off the list the unreviewed days that it makes right, unless they're held. Days that were cleared before there were holds stay cleared.
- A check that an earlier release left on a day that isn't listed stays out of sight until that day's values change, which holds it, or its case is corrected.

### Loading cases
- A *case* is a folio and the day that a calculator handled it. A folio has 1 to 40 characters once it's trimmed, is compared as names are, and is unique within its calculator.
- A file is CSV in UTF-8, with just the headings Folio and Day, in either order and any case, and up to 10,000 lines under them. Repeats count toward that, and blank lines don't. Days are written 2027-02-12.
- A repeat of a known folio and day is skipped, and still belongs to the load that first added it. A load with nothing new adds no journal entry.
- A malformed line, a future day, one folio on two days, or a new folio with a character that a name can't have refuses the whole file, naming the first bad line.
- A new case reopens its day in every rate where that day is reviewed in that calculator, and those stretches name the load. The form says beforehand how many cases are new, and how many days would reopen.
- Withdrawing a load needs a reason. The cases that it added go, with their checks, and no day's status changes.

### Checking cases
- A case is *affected*, once for each rate, when its day is in a listed stretch of that rate and calculator.
- A check is for one rate, and is No change, Refund or Charge. The last two need an amount in pesos above zero, with two decimals at most.
- A check can be made or replaced only while its day is over and waiting for review, and only with the values and the earlier check that were on the analyst's screen.
- One step checks a stretch's remaining past cases as No change, including those whose No change has lapsed. It leaves out each whose lapsed check is a refund or a charge, and its question says how many of the past cases those are. It also leaves out any that was loaded or corrected, or whose day ended or changed its values, since the screen was drawn. It's refused if that leaves none.
- Days can't be reviewed while any of their cases is unchecked, and the refusal says how many. Taking a review back keeps its checks.
- A check *lapses* when its day's official or installed value changes, even if that's put back. It's shown as lapsed until it's replaced, but its case is unchecked, and it's in no total.
- Each load, withdrawal, check or one-step check is one journal entry. A load and its withdrawal are in their calculator's journal, and not in a rate's.

### Correcting a case's day
- An analyst corrects a case's day from a folio's search, with a reason. The new day can be any from 1970 to today, apart from the one that it has.
- A correction is refused if the case has been corrected or withdrawn since the screen was drawn, even if it's back on the same day.
- The case keeps its folio, its calculator and its load, whose line goes on giving the days that its file had. Everything else goes by the new day, including later files.
- A check that hasn't lapsed goes with the case, with its author and time, if that rate's official and installed values are the same on both days, and the new day is listed for that rate. Any other check of the case is removed. It never gains one, even where the rest of its load was checked in one step.
- A check that goes with the case lapses if the new day's values have changed since it was made. If that day is unreviewed, the correction holds it in that rate.
- The day that the case leaves keeps its status. The new day reopens in each rate where it's reviewed and the case arrives unchecked, and those stretches name the correction.
- The form says beforehand how many checks would be removed or lapse, and how many days would be held or reopen.
- A correction is one entry in its calculator's journal, with the folio, both days and the reason.

### Reading cases
- A stretch's page lists its cases above the review form, by day and then folio, a page at a time, with how many are checked and the totals to refund and to charge. Folios go in the order of their characters, so A10 comes before A2.
- The overview's “Cases to check” counts the affected cases that are unchecked, including today's.
- A search is for a whole folio. It shows each calculator and day that has it, and each rate that affects it, with its check.
- The cases' spreadsheet has a line for each affected case and rate. A lapsed check's line says who made it and when, and has no amount, so that a sum leaves it out.

### Names and people
- Rates and calculators can be renamed but not deleted. No two rates share a name, and no two calculators do, whatever their case, their spacing or any invisible characters.
- An invitation is refused if someone else has that name, compared in the same way, even if they're disabled or have yet to accept. Namesakes who are already saved stay.
- A new name of a rate, a calculator or a person is refused if it has any of U+202A to U+202E or U+2066 to U+2069, which turn text around. One that's already saved may stay.
- No name, folio, note or other saved text changes how the words around it read. It's shown without those characters, and letters that run from right to left keep to their own text. A form's field and a spreadsheet's cell have it just as it was saved, and so does the message in the open question.
- The invitation form starts with no role, and needs one.
- The journal records each invitation, withdrawn invitation, change of role, disabling and enabling, with the admin, the person's name and their role. It shows no email address, and leaves out a request that changes nothing.

### The drawing
- The plot always labels its highest and lowest values. It labels another only where that can't be taken for a different line's.
- A lane shows a value whole or not at all, and pointing at any stretch gives its value.
- Where marks overlap, one that's waiting for review is seen, pointed at and opened ahead of a reviewed one.
- At any width, a date on the time axis is shown whole and clear of the others, or not at all.
- On a stretch's page, the drawing marks which stretch that is.
