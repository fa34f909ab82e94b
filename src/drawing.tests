// A number in the drawing mustn't be taken for another, on a desktop or on a phone.
import random
import test_tabs { BoundingBox, BrowserTab, css, role }
import server/scenarios
import server/scenarios { becomes_true }
import ../share/amounts { Amount, Unit }
import ./main { play }
import ./reading { pair_address, stretch_address }
import ./state { Pair }
import ./team { Team, date }
import ./reports
import ./reports { Stretch }

with scenarios, test_tabs

fn add_close_values(team: Team) -> Pair {
  pair = Pair { rate: team.add_rate("ISR"), calculator: team.add_calculator("Counter") }
  team.enter_official(pair.rate, "2026-01-01", 13.8)
  team.enter_official(pair.rate, "2027-01-01", 15.2)
  team.install(pair, "2026-01-01", 13.8)
  team.install(pair, "2027-01-25", 15.2)
  team.install(pair, "2027-02-03", 15.02)
  pair
}

fn open_drawing(team: Team, pair: Pair, width: Int) -> BrowserTab {
  tab = team.ana.open_tab(pair_address(pair))
  tab.resize(width, 800)
  tab
}

test "the plot labels 13.8% and 15.2%, and not the 15.02% that's just under that" {
  play(() => {
    team = Team()
    tab = open_drawing(team, add_close_values(team), each(390, 1_280))
    expect tab.texts(css(".scale span")) == ["13.8%", "15.2%"]
  })
}

test "a lane doesn't cut 15.02% short" {
  play(() => {
    team = Team()
    tab = open_drawing(team, add_close_values(team), each(390, 1_280))
    expect not tab.overflows_horizontally(css(".band span"))
  })
}

test "pointing at a reopened stretch gives its value, though it's no longer wrong" {
  play(() => {
    team = Team()
    pair = add_close_values(team)
    team.review(pair, "2027-01-01", "2027-01-24")
    team.move_installation(pair, "2027-01-25", "2027-01-20")
    tab = open_drawing(team, pair, 1_280)
    tab.hover(css("a.stretch.warning"))
    expect becomes_true(2s, () => tab.count(role(:tooltip)) == 1)
    expect tab.texts(role(:tooltip))
      == ["20 – 24 Jan 2027: used 15.2%, and no longer wrong. Reopened."]
  })
}

test "pointing anywhere on a reopened day says so, and a click opens it" {
  set_time_limit(2m)
  play(() => {
    team = Team()
    iva = team.add_reviewed_cases().iva
    _ = team.load(iva.calculator, ["B1,2027-02-12"])
    tab = team.ana.open_tab(pair_address(iva))
    tab.resize(each(390, 1_280), 1_200)  // Scrolling to the mark would dismiss its tooltip.
    tab.click(each("Year", "3 years"))
    mark = css("a.stretch.warning")
    point_all_over(tab, mark)
    expect becomes_true(2s, () => tab.count(role(:tooltip)) == 1)
    expect tab.texts(role(:tooltip)) == ["12 Feb 2027: used 15% instead of 16%. Reopened."]
    tab.click(mark)
    expect tab.texts(css("h1")) == ["12 Feb 2027"]
  })
}

// Tries the mark's corners and its middle. It fails if something else is at one of them.
fn point_all_over(tab: BrowserTab, mark: Str) {
  box = tab.bounding_box(mark)
  for x in [box.width - 1.0, box.width / 2.0, 0.5] {
    for y in [0.5, box.height / 2.0, box.height - 1.0] { tab.point_at(mark, x, y) }
  }
}

test "a stretch's drawing frames just that stretch, though the one beside it looks the same" {
  play(() => {
    team = Team()
    pair = team.add_counter()
    team.enter_official(pair.rate, "2027-02-11", 17)
    (day, span) = each(("2027-02-03", "1 – 10 Feb"), ("2027-02-11", "11 – 20 Feb"))
    tab = team.ana.open_tab(stretch_address(pair, day))
    tab.resize(each(390, 1_280), 800)
    expect (tab.attribute(css("a.stretch[aria-current]"), "aria-label") else "").starts_with(span)

    (frame, lane) =
      (tab.bounding_box(css(".rows .current")), tab.bounding_box(css("a.stretch[aria-current]")))
    expect (frame.x - lane.x).abs() < 1.0 and (frame.width - lane.width).abs() < 1.0
    expect tab.is_visible("This stretch")
    tab.click("IVA in Counter")
    expect tab.count(css(".current")) == 0
  })
}

test "on a phone, a stretch's cases come before its review form, and no date is cut short" {
  play(() => {
    team = Team()
    iva = team.add_cases().iva
    team.check(iva, "A2", :no_change)
    team.move_official(iva.rate, "2027-02-01", "2027-02-05")
    tab = team.ana.open_tab(stretch_address(iva, "2027-02-01"))
    tab.resize(390, 800)
    cases = tab.bounding_box(css(".cases"))
    expect cases.y + cases.height <= tab.bounding_box(css("main form")).y
    expect whole_dates(tab) == ["25 Jan", "1 Feb"]

    tab.resize(1_280, 800)
    expect whole_dates(tab) == ["25 Jan", "1 Feb", "8 Feb"]
  })
}

test "wherever a stretch ends, each date is whole or out of sight" {
  set_time_limit(2m)
  play(() => {
    team = Team()
    iva = team.add_counter()
    team.move_installation(iva, "2027-02-21", "2027-02-{each(2..9).zero_pad(2)}")
    tab = team.ana.open_tab(stretch_address(iva, "2027-02-01"))
    for width in [320, 390, 760, 1_280] {
      tab.resize(width, 800)
      expect whole_dates(tab)[..2] == ["25 Jan", "1 Feb"]
    }
  })
}

test "on a tablet too, no date touches another, and at least two are shown" {
  set_time_limit(2m)
  play(() => {
    team = Team()
    iva = team.add_counter()
    team.move_official(iva.rate, "2027-02-01", "2027-01-18")
    tab = team.ana.open_tab(each(stretch_address(iva, "2027-01-18"), pair_address(iva)))
    for width in [780, 820, 900, 1_280, 768, 390, 320] {
      tab.resize(width, 800)
      expect whole_dates(tab).size >= 2
      expect_dates_apart(tab)
    }
  })
}

fn expect_dates_apart(tab: BrowserTab) {
  frame = tab.bounding_box(css(".grid-lines"))
  shown = tab.bounding_boxes(css(".tick span")).filter(box => box.overlaps(frame))
  for i in 1..shown.size {
    expect shown[i - 1].x + shown[i - 1].width + 2.0 <= shown[i].x
  }
}

// The dates that are inside the drawing, which shows nothing else. It fails if one is partly so.
fn whole_dates(tab: BrowserTab) -> List<Text> {
  (frame, dates) = (tab.bounding_box(css(".grid-lines")), tab.texts(css(".tick span")))
  var whole = List<Text>()
  for i, box in tab.bounding_boxes(css(".tick span")) {
    if not box.overlaps(frame) { continue }
    expect box.x + box.width <= frame.x + frame.width and box.height < 25.0  // That's one line.
    whole.push(dates[i])
  }

  whole
}

// ## Any history, as the browser lays it out

test "whatever the values are, each number is whole and by its own line" {
  set_time_limit(2m)
  play(() => {
    team = Team()
    pair = Pair { rate: team.add_rate("ISR"), calculator: team.add_calculator("Counter") }
    var rng = random.new(u64(each(0..16))), values = List<Amount>(), day = date("2026-03-01")
    for _ in 0..rng.between(2, 7) {
      value = Amount.units(rng.between(100, 140) * 100_000 + rng.below(2) * rng.below(100_000))
      if values.is_empty() or rng.chance(0.3) {
        team.enter_official(pair.rate, "{day}", value)
      } else {
        team.install(pair, "{day}", value)
      }

      values.push(value)
      day = day.plus_days(rng.between(5, 55)) else panic("that's a date")
    }

    // This usually reopens the first wrong stretch, which may be right afterwards.
    if team.ana.send(Server.reports.one(pair)).stretches.first() is some(stretch) {
      team.review(pair, "{stretch.first}", "{min(stretch.last, date("2027-02-28"))}")
      first_use = team.ana.send(Server.reports.one(pair)).installed[0]
      if first_use.in_use != :using(values[0]) {
        team.correct_installation(pair, "{first_use.from}", values[0])
      }
    }

    report = team.ana.send(Server.reports.one(pair))
    drawn = report.official.map(it => it.value) + report.installed.filter_map(it => {
      if it.in_use is :using(value) { some(value) } else { none }
    })

    for width in [390, 1_280] {
      tab = open_drawing(team, pair, width)
      expect_true_labels(tab, drawn)
      expect_whole_values(tab)
      for stretch in report.stretches {
        link = css("a.stretch[href$='{stretch.first}']")
        used = Unit.percent.show(stretch.installed else panic("it never stopped"))
        expect (tab.attribute(link, "data-tip") else "").contains("used {used}")
      }
    }
  })
}

// These lengths give each kind of axis, from weeks to decades, nearly as many dates as it can have.
test "however long a stretch is, and at any width, its dates are whole and apart" {
  set_time_limit(3m)
  play(() => {
    team = Team()
    pair = Pair { rate: team.add_rate("ISR"), calculator: team.add_calculator("Counter") }
    length = each(10, 35, 205, 620, 1_250, 2_500, 5_000, 12_000, 20_000)
    first = date("2027-03-02").plus_days(-length) else panic("that's a date")
    team.enter_official(pair.rate, "{first}", 16)
    team.install(pair, "{first}", 15)
    tab = team.ana.open_tab(stretch_address(pair, "{first}"))
    for step in 0..=16 {
      tab.resize(1_360 - 65 * step, 800)
      expect whole_dates(tab).size >= 2
      expect_dates_apart(tab)
    }
  })
}

test "however days are reviewed, no reviewed mark is in the way of one that's waiting" {
  set_time_limit(3m)
  play(() => {
    team = Team()
    iva = team.add_counter()
    var rng = random.new(u64(each(0..6)))

    // This leaves a few days unreviewed or reopened, among long and short reviews.
    var first = 1
    while first <= 20 {
      last = min(first + rng.below(8), 20)
      team.review(iva, february(first), february(last))
      if last < 19 and rng.chance(0.5) {
        _ = team.load(iva.calculator, ["B{last},{february(last)}"])
      }

      first = last + rng.between(1, 2)
    }

    tab = team.ana.open_tab(
      ["/", "/rates/{iva.rate}", "/calculators/{iva.calculator}"][rng.below(3)]
    )
    for width in [390, 1_280] {
      tab.resize(width, 2_000)
      for period in ["3 months", "Year", "3 years"] {
        tab.click(period)
        expect_waiting_marks_in_front(tab, team.ana.send(Server.reports.one(iva)).stretches)
      }
    }
  })
}

fn february(day: Int) -> Text { "2027-02-{day.zero_pad(2)}" }

// A mark may be raised while it's pointed at, so the pointer comes from each reviewed one in turn.
fn expect_waiting_marks_in_front(tab: BrowserTab, stretches: [Stretch]) {
  boxes = tab.bounding_boxes(css("a.stretch"))
  marks = stretches.map(stretch => css("a.stretch[href$='{stretch.first}']"))
  for i, stretch in stretches {
    if stretch.standing is :reviewed(_) { continue }

    // Two that are both waiting may be too close to tell apart.
    neighbors =
      List.filled_by(boxes.size, j => j).filter(j => j != i and are_close(boxes[i], boxes[j]))
    if neighbors.any(j => stretches[j].standing is not :reviewed(_)) { continue }

    point_all_over(tab, marks[i])
    for j in neighbors.filter(it => boxes[it].width > 10.0) {
      tab.point_at(marks[j], boxes[j].width / 2.0, 16.0)
      point_all_over(tab, marks[i])
    }
  }
}

fn are_close(a: BoundingBox, b: BoundingBox) -> Bool {
  a.x < b.x + b.width + 1.0 and b.x < a.x + a.width + 1.0
}

fn expect_true_labels(tab: BrowserTab, values: [Amount]) {
  (low, high) = (values.min() else return, values.max() else return)
  labels = tab.texts(css(".scale span"))
  expect labels.has(Unit.percent.show(low)) and labels.has(Unit.percent.show(high))
  if low == high { return }

  plot = tab.bounding_box(css(".plot svg"))
  for i, box in tab.bounding_boxes(css(".scale span")) {
    own = values.first_where(it => Unit.percent.show(it) == labels[i]) else panic("it's a value")
    own_gap = gap(box, plot, F64(own - low) / F64(high - low))
    expect own_gap <= box.height
    for other in values.filter(it => it != own) {
      // Another line may run as close as it likes to the highest or the lowest.
      spare = if own == low or own == high { -0.5 } else { box.height / 2.0 }
      expect gap(box, plot, F64(other - low) / F64(high - low)) > own_gap + spare
    }
  }
}

// From a label's middle to the line that's this far from the lowest to the highest.
fn gap(label: BoundingBox, plot: BoundingBox, share: F64) -> F64 {
  (label.y + label.height / 2.0 - (plot.y + plot.height * (0.88 - 0.76 * share))).abs()
}

// A band shows only what's inside it.
fn expect_whole_values(tab: BrowserTab) {
  expect not tab.overflows_horizontally(css(".band span"))
  bands = tab.bounding_boxes(css(".band:has(span)"))
  for i, value in tab.bounding_boxes(css(".band span")) {
    band = bands[i]
    is_inside = value.x + value.width <= band.x + band.width + 0.5
      and value.y + value.height <= band.y + band.height
    expect is_inside or not value.overlaps(band)
  }
}
