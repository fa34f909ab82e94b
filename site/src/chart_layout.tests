fn date(text: Str) -> Date { Date.parse(text) else panic("that isn't a date") }

fn window(first: Str, last: Str) -> DayWindow {
  DayWindow { first: date(first), last: date(last), today: date(last) }
}

test "days are placed by their edges, and cut off at the window's" {
  ten_days = window("2027-01-01", "2027-01-10")
  expect ten_days.place(date("2027-01-03"), date("2027-01-03")) == Place { left: 20.0, right: 30.0 }
  expect ten_days.place(date("2026-01-01"), date("2028-01-01")) == Place { left: 0.0, right: 100.0 }
  expect ten_days.place(date("2027-01-11"), date("2027-01-12")) is none
}

test "the axis counts in weeks, months or years" {
  expect window("2027-01-01", "2027-01-20").ticks().map(it => it.label)
    == ["4 Jan", "11 Jan", "18 Jan"]
  expect window("2026-11-02", "2027-02-15").ticks().map(it => it.label) == ["Dec", "2027", "Feb"]
  expect window("2025-12-01", "2027-05-01").ticks().map(it => it.label)
    == ["2026", "Apr", "Jul", "Oct", "2027", "Apr"]
  expect window("1970-01-01", "2099-12-31").ticks().size == 6
}

test "the whole history includes today, and a value that's far in the future" {
  (today, far) = (date("2027-03-01"), date("2099-12-31"))
  whole = DayWindow.recent(:all_time, today, [far])
  expect whole.first < today and far < whole.last
  expect DayWindow.recent(:all_time, today, []).place(today, today) is not none
}

// These go a little past each end of the window that's tried.
type Offset = Int where -3 <= it <= 12

test "each day is drawn with the official value that held on it, and hatched if that was unannounced" (
  entries: List<(Offset, Offset?)>,
) {
  ten_days = window("2027-01-01", "2027-01-10")
  var values = List<OfficialValue>()
  for offset in -3..=12 {
    (_, announced) = entries.first_where(entry => entry.0 == offset) else continue
    values.push(OfficialValue {
      from: shifted(ten_days.first, offset),
      value: Amount.units(values.size),
      announced: announced.map(it => shifted(ten_days.first, it)),
    })
  }

  for offset in 0..10 {
    (day, middle) = (shifted(ten_days.first, offset), F64(offset) * 10.0 + 5.0)
    in_force = values.last_where(value => value.from <= day)
    bands = ten_days.official_bands(values).filter(it => it.place.left < middle < it.place.right)
    expect bands.size <= 1 and bands.first()?.value == in_force?.value

    is_hatched = ten_days.unannounced(values).any(place => place.left < middle < place.right)
    expect is_hatched == (in_force?.announced is some(announced) and day < announced)
  }
}
