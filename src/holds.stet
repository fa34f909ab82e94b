// A developer who changes what was installed on a wrong day could otherwise take it off the list,
// which is as good as reviewing it. So their edit holds the day until an analyst has seen it.
// Anyone's edit does if the day has a check, even a lapsed one, since money may already have moved.
part of state

// The plain definition, for an edit that's made today and leaves these two histories.
pub spec fn State.would_hold(
  self,
  pair: Pair,
  official: History,
  installed: History,
  today: Date,
  day: Day,
) -> Bool {
  was = @comparison(pair)
  changes_installed = installed.value_on(day) != was.installed.value_on(day)
  changes_official = official.value_on(day) != was.official.value_on(day)
  rewrites_wrong_day = changes_installed
    and first_day <= day < today.day_number()
    and was.differs_on(day)
    and not @was_made_on(was.installed.last_changed.on(day), today)
  changes_checked_day = (changes_installed or changes_official) and @has_check(pair, day)
  was.on(day).standing is :unreviewed and (rewrites_wrong_day or changes_checked_day)
}

fn State.was_made_on(self, change: ChangeNumber, date: Date) -> Bool {
  @journal.get(change) is some(entry) and office.today(entry.at) == date
}

// The pair's marks as that edit leaves them.
pub fn State.marks_with_holds(
  self,
  pair: Pair,
  official: History,
  installed: History,
  today: Date,
) -> Timeline<Standing> {
  claim every day: Day {
    result.on(day)
      == if @would_hold(pair, official, installed, today, day) {
        :held(@next_change())
      } else {
        @comparison(pair).marks.on(day)
      }
  }

  (was, change) = (@comparison(pair), @next_change())
  is_checked = @days_with_checks(pair)

  // Most of an analyst's edits end here, which saves going through each calculator's histories.
  if installed == was.installed and is_checked.agrees_with(timeline.always(false)) {
    return was.marks
  }

  // Leaving out what was entered today lets a history be typed in, and a typo be put right.
  is_over = timeline.during(first_day, today.day_number() - 1)
  is_settled = timeline.combine(is_over, was.installed.last_changed, (over, last_change) => {
    over and not @was_made_on(last_change, today)
  })

  is_reinstalled = was.installed.differences(installed)
  is_rewritten = timeline.combine(is_settled, is_reinstalled, (a, b) => a and b)
  is_rewritten_wrong = timeline.combine(is_rewritten, was.wrong_days(), (a, b) => a and b)

  is_changed =
    timeline.combine(is_reinstalled, was.official.differences(official), (a, b) => a or b)
  is_lapsed = timeline.combine(is_changed, is_checked, (a, b) => a and b)

  is_held = timeline.combine(is_rewritten_wrong, is_lapsed, (a, b) => a or b)
  timeline.combine(was.marks, is_held, (mark, held) => {
    if held and mark is :unreviewed { :held(change) } else { mark }
  })
}
