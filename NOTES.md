# Notes

## Open questions about the spec
Each has been decided as below, and the owner may want otherwise.

1. **What if a correction makes a reviewed day right?** The spec reopens *any* reviewed day whose official value changes. So the day stays on the list, as reopened and "no longer wrong", until an analyst looks again: the work may have been redone with the value that was later corrected. It isn't counted as a wrong day.
2. **What if a developer corrects what was installed on a reviewed day?** The spec only speaks of official values. That day is reopened too, since its review was of a value that the calculator didn't use.
3. **Is a day wrong if it has no official value, or no installed one?** No, since there's nothing to compare. A calculator that used a rate before its first official value is pointed out instead, on the screen that compares the two. The overview only does that for today, so it can say that every wrong day has been reviewed while past days are unchecked.
4. **Can today be reviewed?** No. A calculator that's still wrong can do more wrong work before midnight.
5. **May an admin do an analyst's or a developer's work?** No. Otherwise a developer who runs the server could edit official values under their own name. An admin does choose who the analysts are, so has to be trusted.
6. **Which language?** The spec is in English, and so is the app. Amounts are in Mexican pesos, and days are Mexico City's.
7. **May a developer clear wrong days that no analyst has seen?** Yes. If they backdate, correct or withdraw an installation, unreviewed days that stop being wrong leave the list, and only the journal shows it. A new entry needs no reason, even if it's backdated. Such days could instead stay listed until an analyst agrees.
8. **May two people have the same name?** Yes, and the journal can't tell them apart. Nor does it record who was given which role. So an admin could invite themselves as a second “Ana”, and review days under that name. Names could instead be unique, with roles in the journal.
9. **May a developer's entry fix a rate's unit?** Yes. Any installation does, even one that's withdrawn or says that the calculator stopped. An analyst who chose the wrong unit then has to rename the rate and add another.

## Rules that must always hold
Who may do what:

| | Viewer | Developer | Analyst | Admin |
|-|-|-|-|-|
| Read the whole register and its journal | yes | yes | yes | yes |
| Add or edit rates, and enter, correct or withdraw official values | | | yes | |
| Mark days reviewed, or take a review back | | | yes | |
| Add or edit calculators, and record, correct or withdraw installations | | yes | | |
| Invite people, give roles, disable accounts and see email addresses | | | | yes |

- Nobody sees anything without an invitation.
- Developers can't edit official values or mark days reviewed.
- A day is wrong exactly when the installed value differs from the official value for that day.
- Every wrong day up to today is in exactly one listed stretch.
- A backdated correction reopens every reviewed day whose official value it changes, and no other day.
- A reopened day stays open until an analyst reviews it again, even if the old value is put back.
- An analyst only signs for what they saw: days that are over, with the values that were on their screen.
- Nobody records an installation for a day that hasn't come.
- Every change to a value or a review is in the journal, under the name of whoever made it. The journal is never edited, and nor is an author's name.
- A rate's unit can't change once a value has been recorded for it, and a value is only saved in the unit that was on its author's screen.

## Other rules that a user would notice
- A value holds from its first day until the day before the next one begins. A day has one value, so an installation counts for the whole of its day.
- A stretch ends where the official value, the installed value or the review changes.
- An official value may take effect in the future. Its announcement date is optional, can't be in the future, and has no bearing on which days are wrong.
- Values are exact, from 0 to under a trillion, with up to six decimals. 16 and 16.00 are the same value.
- Dates run from 1970 to 2099, which catches a mistyped year.
- A review needs a note, and may cover just part of a stretch. Correcting or withdrawing an entry, or taking back a review, needs a reason. A correction that changes nothing is refused.
- An analyst can take a review back, and its days then count as reopened.
- A reopened stretch names the latest edit that changed its days. If its review was taken back, it goes on naming that instead.
- In every total, a day counts once for each rate in each calculator. Today counts as a day to review if it's wrong.
- A developer can record that a calculator stopped using a rate. Its days aren't compared from then on.
- Rates and calculators can be renamed but not deleted. No two rates share a name, and no two calculators do, whatever their case, their spacing or any invisible characters.
