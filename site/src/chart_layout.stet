// Where things go in the drawings. Every position is a percentage of the width or the height.
import time { Date }
import ../../share/amounts { Amount }
import ../../share/days
import ../../src/official { OfficialValue }
import ../../src/reports { Report }
import ./facts

// The days that a drawing shows.
pub data DayWindow { first: Date, last: Date, today: Date }

pub table Period | label: Str | length: Int? {
  quarter        | "3 months" | 91
  year           | "Year"     | 365
  three_years    | "3 years"  | 1_096
  all_time       | "All"      | none
}

fn shifted(day: Date, count: Int) -> Date {
  day.plus_days(count) else panic("entries are from 1970 to 2099")
}

// It goes a little past today, so that a change which is about to take effect can be seen coming.
pub fn DayWindow.recent(period: Period, today: Date, entry_dates: [Date]) -> DayWindow {
  if period.length is some(length) {
    return DayWindow { first: shifted(today, -length), last: shifted(today, length / 10), today }
  }

  DayWindow.around(
    min(entry_dates.min() else today, today),
    max(entry_dates.max() else today, today),
    today,
    share: 20,
  )
}

// These days, with one `share` of their length to spare on each side, and at least a week.
pub fn DayWindow.around(first: Date, last: Date, today: Date, share: Int = 2) -> DayWindow {
  margin = max(7, days.count(first, last) / share)
  DayWindow { first: shifted(first, -margin), last: shifted(last, margin), today }
}

pub fn entry_dates(reports: [Report]) -> List<Date> {
  reports.flat_map(
    report => report.official.map(it => it.from) + report.installed.map(it => it.from)
  )
}

// Where a day begins.
pub fn DayWindow.start_of(self, day: Date) -> F64 {
  100.0 * F64(time.days_between(@first, day)) / F64(days.count(@first, @last))
}

pub fn DayWindow.end_of(self, day: Date) -> F64 { @start_of(shifted(day, 1)) }

pub data Place { left: F64, right: F64 }

// The part of these days that's in the window, if any is.
pub fn DayWindow.place(self, first: Date, last: Date) -> Place? {
  (from, through) = (max(first, @first), min(last, @last))
  if from > through { none } else { Place { left: @start_of(from), right: @end_of(through) } }
}

// ## Values

// A value, for as long as it held. `last` is none if it still does.
pub data Band { key first: Date, last: Date?, value: Amount, place: Place }

pub fn DayWindow.official_bands(self, values: [OfficialValue]) -> List<Band> {
  @bands(values.map(it => (it.from, some(it.value))), @last)
}

// These end today, since nobody knows what will be installed tomorrow.
pub fn DayWindow.installed_bands(self, report: Report) -> List<Band> {
  @bands(report.installed.map(it => (it.from, facts.amount(it))), @today)
}

fn DayWindow.bands(self, changes: [(Date, Amount?)], horizon: Date) -> List<Band> {
  var bands = List<Band>()
  for i, change in changes {
    (first, some(value)) = change else continue
    last = changes.get(i + 1).map(next => shifted(next.0, -1))
    place = @place(first, last else horizon) else continue
    bands.push(Band { first, last, value, place })
  }

  bands
}

// The days on which a value was already in effect, but hadn't been announced.
pub fn DayWindow.unannounced(self, values: [OfficialValue]) -> List<Place> {
  var places = List<Place>()
  for i, value in values {
    announced = value.announced else continue
    end = min(announced, values.get(i + 1)?.from else announced)
    if @place(value.from, shifted(end, -1)) is some(place) { places.push(place) }
  }

  places
}

// ## The time axis

// The label is only shown if the axis's longest would fit in `room`.
pub data Tick { key day: Date, label: Text, room: F64 }

// Every second tick has room for two, and every fourth for four. So as the drawing narrows, the
// labels in between go before those need their place. A year's label is among the last to go.
pub fn DayWindow.ticks(self) -> List<Tick> {
  dates = @round_dates()
  starts = dates.map(((day, _)) => @start_of(day))
  var spacing = 100.0
  for i in 1..starts.size { spacing = min(spacing, starts[i] - starts[i - 1]) }

  anchor = dates.find_where(((day, _)) => (day.month, day.day) == (1, 1)) else 0
  List.filled_by(dates.size, i => {
    (day, label) = dates[i]
    shares = [4, 2].first_where(n => (i - anchor) % n == 0) else 1
    Tick { day, label, room: min(F64(shares) * spacing, 100.0 - starts[i]) }
  })
}

// About six to twelve of them, with their labels.
fn DayWindow.round_dates(self) -> List<(Date, Text)> {
  length = days.count(@first, @last)
  if length <= 70 {
    mondays = @first.through(@last).filter(day => day.weekday() == 1)
    return mondays.map(day => (day, "{day.day} {days.month_name(day)}"))
  }

  step = [1, 3, 6, 12, 24, 60].first_where(months => length <= months * 420) else 240
  starts = @first.year_month().through(@last.year_month()).map(month => month.first_day())
  starts
    .filter(day => day >= @first and (day.year * 12 + day.month - 1) % step == 0)
    .map(day => (day, if day.month == 1 { "{day.year}" } else { days.month_name(day) }))
}
