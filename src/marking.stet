// Saves the holds and reopenings of a change that bears on several pairs. An edit of an
// installation bears on just one, so it only needs `State.set_marks`.
part of state

// This is a case and not a closure, since a proof wouldn't know that a closure's calls had
// returned.
pub type Cause =
  | official_edit(rate: RateId, revised: History, today: Date)
  | load(calculator: CalculatorId, days: Timeline<Bool>)
  | arrival(key: CaseKey, case: Case, day: DayNumber)

// Returns whether any day's mark has changed.
pub fn State.mark_days(edit self, cause: Cause) -> Bool {
  claim @has_only_marks_of(cause, old self)
  claim every pair: Pair, day: Day {
    @mark_on(pair, day)
      == if @is_reached(pair, cause) {
        (old self).mark_after(cause, pair, day)
      } else {
        (old self).mark_on(pair, day)
      }
  }

  claim result == any pair: Pair {
    @is_reached(pair, cause) and (old self).gets_new_marks(pair, cause)
  }

  (before, pairs) = (copy self, @pairs_reached(cause))
  var has_changed = false
  for done, next in pairs {
    invariant @has_only_marks_of(cause, before)
    invariant every pair: Pair, day: Day {
      @mark_on(pair, day)
        == if pairs[..done].has(pair) {
          before.mark_after(cause, pair, day)
        } else {
          before.mark_on(pair, day)
        }
    }

    invariant has_changed == any i in 0..done { before.gets_new_marks(pairs[i], cause) }

    if @set_marks(next, before.marks_after(cause, next)) { has_changed = true }
  }

  has_changed
}

fn State.pairs_reached(self, cause: Cause) -> List<Pair> {
  claim every pair: Pair { result.has(pair) == @is_reached(pair, cause) }

  match cause {
    :official_edit(rate, _, _) => @uses_of(rate)
    :load(calculator, _) => @uses_in(calculator)
    :arrival(key, _, _) => @uses_in(key.0)
  }
}

fn State.marks_after(self, cause: Cause, pair: Pair) -> Timeline<Standing> {
  claim every day: Day { result.on(day) == @mark_after(cause, pair, day) }

  match cause {
    :official_edit(_, revised, today) =>
      @marks_with_holds(pair, revised, @comparison(pair).installed, today)
    :load(_, days) => @comparison(pair).reopened_on(days, @next_change())
    :arrival(key, case, day) => @marks_on_arrival(pair, key, case, day)
  }
}

// ## The same, a pair and a day at a time

spec fn State.is_reached(self, pair: Pair, cause: Cause) -> Bool {
  @installed.row(pair.ids()) is not none and match cause {
    :official_edit(rate, _, _) => pair.rate == rate
    :load(calculator, _) => pair.calculator == calculator
    :arrival(key, _, _) => pair.calculator == key.0
  }
}

spec fn State.mark_after(self, cause: Cause, pair: Pair, day: Day) -> Standing {
  was = @comparison(pair)
  match cause {
    :official_edit(_, revised, today) if @would_hold(pair, revised, was.installed, today, day) =>
      :held(@next_change())
    :load(_, days) if days.on(day) and was.on(day).standing is :reviewed(_) =>
      :reopened(@next_change())
    :arrival(key, case, new_day) if day == new_day => @mark_on_arrival(pair, key, case, day)
    else => @mark_on(pair, day)
  }
}

spec fn State.gets_new_marks(self, pair: Pair, cause: Cause) -> Bool {
  any day: Day { @mark_after(cause, pair, day) != @mark_on(pair, day) }
}

// It's the same as `before`, apart from the marks of the pairs that are reached.
spec fn State.has_only_marks_of(self, cause: Cause, before: State) -> Bool {
  identical(self, State { ..before, marks: @marks }) and every ids: (RateId, CalculatorId) {
    identical(@marks.row(ids), before.marks.row(ids)) or before.is_reached(Pair.of(ids), cause)
  }
}
