# Notes

## Open questions about the spec
There are none.

## Rules that must always hold
Who may do what:

| | Viewer | Developer | Analyst | Admin |
|-|-|-|-|-|
| Read the whole register and its journal | yes | yes | yes | yes |
| Add or edit rates, and enter, correct or withdraw official values | | | yes | |
| Mark days reviewed, or take a review back | | | yes | |
| Add or edit calculators, and record, correct or withdraw installations | | yes | | |
| Invite people, give roles, disable accounts and see email addresses | | | | yes |

- Nobody sees anything without an invitation.
- Developers can't edit official values or mark days reviewed.
- A day is wrong exactly when the installed value differs from the official value for that day.
- Every wrong day up to today is in exactly one listed stretch.
- A backdated correction reopens every reviewed day whose official value it changes, and no other day.
- A reopened day stays open until an analyst reviews it again, even if the old value is put back.
- No developer's edit takes a past day that's waiting for review off the list, apart from the one exception under “Held days”.
- Only an analyst's review closes a held day.
- An analyst only signs for what they saw: days that are over, with the values that were on their screen.
- Nobody records an installation for a day that hasn't come.
- Every change to a value or a review is in the journal, under the name of whoever made it. The journal is never edited, and nor is an author's name.
- Every role that an admin gives is in the journal.
- A rate's unit can't change once a value has been recorded for it, and a value is only saved in the unit that was on its author's screen.

## Other rules that a user would notice
### Values and days
- A day isn't wrong if it has no official value, or no installed one.
- The overview lists each rate and calculator that has days, up to today, with an installed value and no official one. It gives how many, and links to their comparison. They aren't days to review.
- A value holds from its first day until the day before the next one begins. A day has one value, so an installation counts for the whole of its day.
- A stretch ends where the official value, the installed value, the review or the hold changes.
- An official value may take effect in the future. Its announcement date is optional, can't be in the future, and has no bearing on which days are wrong.
- Values are exact, from 0 to under a trillion, with up to six decimals. 16 and 16.00 are the same value.
- Dates run from 1970 to 2099, which catches a mistyped year.
- A developer can record that a calculator stopped using a rate. Its days aren't compared from then on.
- Any installation fixes its rate's unit, even one that's withdrawn or says that the calculator stopped.
- The app is in English. Amounts are in Mexican pesos, and days are Mexico City's.

### Reviews
- Today can't be reviewed until it's over.
- A review needs a note, and may cover just part of a stretch. Correcting or withdrawing an entry, or taking back a review, needs a reason. A correction that changes nothing is refused.
- A correction of what was installed reopens reviewed days too.
- A reviewed day that a correction makes right stays listed, as reopened and “No longer wrong”. It isn't counted as wrong.
- An analyst can take a review back, and its days then count as reopened.
- A reopened stretch names the latest edit that changed its days. If its review was taken back, it goes on naming that instead.
- In every total, a day counts once for each rate in each calculator. Today counts as a day to review if it's wrong.

### Held days
- When a developer's recording, correction or withdrawal changes the installed value of an unreviewed wrong day that's over, the day is *held*. It stays listed until an analyst reviews it, whatever anyone changes meanwhile. From then on it's like any reviewed day.
- The exception: an edit doesn't hold a day whose installed value was already set or changed earlier on the day of that edit. An entry that repeats the value which a day already had doesn't count as setting it. The exception never releases a held day.
- A held day is “To review”, and counts among the days to review. Unless its values differ, it's also “No longer wrong”, and isn't counted as wrong.
- Its stretch and its line in the spreadsheet name the edit that held it, with the author and the reason. A later edit doesn't hold it again.
- Recording an installation needs a reason if it holds days. The developer's three forms say beforehand how many they'd hold, and no form counts a held day among those that it clears.
- An analyst's correction takes off the list the unreviewed days that it makes right, unless they're held. Days that were cleared before there were holds stay cleared.

### Names and people
- Rates and calculators can be renamed but not deleted. No two rates share a name, and no two calculators do, whatever their case, their spacing or any invisible characters.
- An invitation is refused if someone else has that name, compared in the same way, even if they're disabled or have yet to accept. Namesakes who are already saved stay.
- The invitation form starts with no role, and needs one.
- The journal records each invitation, withdrawn invitation, change of role, disabling and enabling, with the admin, the person's name and their role. It shows no email address, and leaves out a request that changes nothing.

### The drawing
- The plot always labels its highest and lowest values. It labels another only where that can't be taken for a different line's.
- A lane shows a value whole or not at all, and pointing at any stretch gives its value.
