// What's true of the saved register as a whole: each number that a day bears is that of an entry in
// the journal, which is about that very row. So the next change is newer than all of them.
part of state

// Each mutation is proved to keep this, and a release tests it on the rows that it starts with.
pub spec fn State.is_sound(self) -> Bool {
  @is_numbered()
    and @has_official_sources()
    and @has_installed_sources()
    and @has_mark_sources()
    and @has_no_stray_marks()
}

pub proof fn a_new_register_is_sound() { claim State {}.is_sound() and State {}.has_sound_checks() }

spec fn State.is_numbered(self) -> Bool {
  every number: ChangeNumber {
    if @journal.row(number) is not none { 1 <= number <= @journal.count_in(:all) }
  }
}

spec fn State.has_official_sources(self) -> Bool {
  every rate: RateId, day: DayNumber {
    if @official.row(rate) is some(saved) {
      @explains_stamp(:official(rate), saved.last_changed.on(day))
    }
  }
}

spec fn State.has_installed_sources(self) -> Bool {
  every ids: (RateId, CalculatorId), day: DayNumber {
    if @installed.row(ids) is some(saved) {
      @explains_stamp(:installed(Pair.of(ids)), saved.last_changed.on(day))
    }
  }
}

spec fn State.has_mark_sources(self) -> Bool {
  every ids: (RateId, CalculatorId), day: DayNumber {
    if @marks.row(ids) is some(saved) { @explains_mark(Pair.of(ids), saved.on(day), day) }
  }
}

// Reports are found by their installations, so marks that had none would never be shown.
spec fn State.has_no_stray_marks(self) -> Bool {
  every ids: (RateId, CalculatorId) {
    if @marks.row(ids) is not none { @installed.row(ids) is not none }
  }
}

// A day whose value has never changed bears 0.
fn State.explains_stamp(self, subject: Subject, stamp: ChangeNumber) -> Bool {
  stamp == 0 or @journal.get(stamp)?.subject() == subject
}

// A mark's entry is a review of this day in this pair, or the taking back of one. A hold's is an
// edit of one of this pair's histories. A load of the calculator's cases may reopen a day too, and
// correcting a case to it may reopen or hold it.
fn State.explains_mark(self, pair: Pair, mark: Standing, day: Day) -> Bool {
  (:reviewed(number) | :reopened(number) | :held(number)) = mark else return true
  entry = @journal.get(number) else return false
  if mark is :reopened(_) | :held(_) and entry.event is :day_corrected(_, _, now) {
    return entry.subject() == :cases(pair.calculator) and day == now.day_number()
  }

  if mark is :held(_) {
    return entry.subject() == :installed(pair) or entry.subject() == :official(pair.rate)
  }

  if mark is :reopened(_) and entry.event is :loaded(_) {
    return entry.subject() == :cases(pair.calculator)
  }

  entry.subject() == :marks(pair) and match (mark, entry.event) {
    (:reviewed(_), :reviewed(first, last)) | (:reopened(_), :taken_back(first, last)) =>
      first.day_number() <= day <= last.day_number()
    else => false
  }
}

// The number in a day's standing leads to the review of that day, or to what held or reopened it:
// taking a review back, a load, a case's correction, or an edit of one of its two histories.
pub spec fn State.accounts_for(self, pair: Pair, day: Day, standing: Standing) -> Bool {
  @explains_mark(pair, standing, day)
    or (standing is :reopened(number)
      and @journal.row(number)?.subject() is some(subject)
      and (subject == :official(pair.rate) or subject == :installed(pair)))
}

pub proof fn each_standing_is_accounted_for(db: State, pair: Pair, day: DayNumber) {
  require db.is_sound()
  claim db.accounts_for(pair, day, db.comparison(pair).on(day).standing)
}

// ## Cases

// Each mutation is proved to keep this too, and a release tests it.
pub spec fn State.has_sound_checks(self) -> Bool { @has_check_sources() and @backs_its_reviews() }

// A check's number is that of an entry about this pair's checks, and its pair has a report.
spec fn State.has_check_sources(self) -> Bool {
  every key: CheckKey {
    if @checks.row(key) is some(check) { @explains_check(key, check) }
  }
}

fn State.explains_check(self, key: CheckKey, check: Check) -> Bool {
  pair = pair_of(key)
  @installed.has(pair.ids()) and @journal.get(check.number)?.subject() == :checks(pair)
}

// Every case on a reviewed day has a check for that rate, made since the day's values last changed.
spec fn State.backs_its_reviews(self) -> Bool {
  every pair: Pair, day: DayNumber {
    if @comparison(pair).on(day).standing is :reviewed(_) { @is_all_checked(pair, day) }
  }
}

// A step toward that after an edit. A day that's still reviewed has kept its values, so its checks
// still stand.
pub spec fn spares_reviewed_days(before: State, after: State) -> Bool {
  every pair: Pair, day: DayNumber {
    (was, now) = (before.comparison(pair), after.comparison(pair))
    if before.is_sound() and now.on(day).standing is :reviewed(_) {
      was.on(day).standing is :reviewed(_) and now.last_change_on(day) == was.last_change_on(day)
    }
  }
}

// ## The same tests, as a start runs them

fn State.passes_audit(self) -> Bool {
  claim if result { @is_sound() }

  count = @journal.size()
  @journal.all().keys().all(number => 1 <= number <= count)
    and @official.all().to_list().all(((rate, saved)) => @explains_stamps(:official(rate), saved))
    and @installed.all()
      .to_list()
      .all(((ids, saved)) => @explains_stamps(:installed(Pair.of(ids)), saved))
    and @marks.all()
      .to_list()
      .all(((ids, saved)) => @installed.has(ids) and @explains_marks(Pair.of(ids), saved))
}

fn State.explains_stamps(self, subject: Subject, saved: History) -> Bool {
  claim result == every day: DayNumber { @explains_stamp(subject, saved.last_changed.on(day)) }

  saved.last_changed.all_runs().all(run => @explains_stamp(subject, run.value))
}

fn State.explains_marks(self, pair: Pair, marks: Timeline<Standing>) -> Bool {
  claim result == every day: DayNumber { @explains_mark(pair, marks.on(day), day) }

  marks.all_runs().all(
    run => @explains_mark(pair, run.value, run.first) and @explains_mark(pair, run.value, run.last)
  )
}

fn State.checks_pass_audit(self) -> Bool {
  claim if result { @has_sound_checks() }

  @checks.all().to_list().all(((key, check)) => @explains_check(key, check))
    and @marks.all().keys().all(ids => @backs_reviews_of(Pair.of(ids)))
}

fn State.backs_reviews_of(self, pair: Pair) -> Bool {
  claim if result {
    every day: DayNumber {
      if @comparison(pair).on(day).standing is :reviewed(_) { @is_all_checked(pair, day) }
    }
  }

  @comparison(pair).findings().all_runs().all(run => {
    run.value.standing is not :reviewed(_) or @count_unchecked_cases(pair, run.first, run.last) == 0
  })
}
