// The two histories as lines on one scale, which shows how far apart they were, and in which
// direction.
import ../../share/amounts { Amount }
import ../../src/reports { Report, Stretch }
import ./chart { Chart, InstalledLane, OfficialLane }
import ./chart_layout { Band, DayWindow }
import ./facts

pub view PairChart(window: DayWindow, report: Report, current: Stretch? = none) {
  <Chart window={window} current={current}>
    <StepPlot window={window} report={report}/>
    <OfficialLane window={window} unit={report.rate.unit} values={report.official}>
      <i class="line-key official"></i>
      "Official"
    </OfficialLane>
    <InstalledLane window={window} report={report} current={current}>
      <i class="line-key installed"></i>"Installed"
    </InstalledLane>
  </Chart>
}

// It runs from the least value in view to the greatest, since a small gap is what matters here.
data Scale { low: Amount, high: Amount }

// How far down a value is drawn.
fn Scale.y(self, value: Amount) -> F64 {
  if @low == @high { return 50.0 }
  88.0 - 76.0 * F64(value - @low) / F64(@high - @low)
}

// How far a label's line has to be from any other, for it not to be taken for that one's.
const label_room = 18.0

// The values that get a label: the lowest, the highest, and any between them that has room.
fn Scale.labels(self, values: [Amount]) -> List<Amount> {
  var lines = List<Amount>(), labels = List<Amount>()
  for value in values.sorted() {
    if lines.last() != value { lines.push(value) }
  }

  for i, value in lines {
    is_labelled = value == @low
      or value == @high
      or min(@y(lines[i - 1]) - @y(value), @y(value) - @y(lines[i + 1])) >= label_room
    if is_labelled { labels.push(value) }
  }

  labels
}

// The line breaks wherever there are days with no value.
fn Scale.line(self, bands: [Band]) -> Text {
  var path = ""
  for i, band in bands {
    is_joined = i > 0 and bands[i - 1].place.right == band.place.left
    y = @y(band.value).to_fixed(2)
    path.add(if is_joined { "V{y}" } else { "M{band.place.left.to_fixed(2)} {y}" })
    path.add("H{band.place.right.to_fixed(2)}")
  }

  path
}

view StepPlot(window: DayWindow, report: Report) {
  (official, installed) = (window.official_bands(report.official), window.installed_bands(report))
  values = (official + installed).map(band => band.value)
  scale = Scale { low: values.min() else return, high: values.max() else return }
  labels = scale.labels(values)

  <div class="plot">
    <div class="scale" aria-hidden="true">
      for value in labels {
        <span class.lowest={value == scale.low} style.top="{scale.y(value)}%">
          {report.rate.unit.show(value)}
        </span>
      }
    </div>
    <svg
      viewBox="0 0 100 100"
      preserveAspectRatio="none"
      role="img"
      aria-label="The official and installed values over time"
    >
      // A value's line may begin far from its label, so these lead the eye to it.
      for value in labels {
        <path class="guide" d="M0 {scale.y(value).to_fixed(2)}H100"/>
      }
      for stretch in report.stretches if stretch.is_wrong key stretch.first {
        place = window.place(stretch.first, stretch.last) else continue
        (a, b) = (scale.y(stretch.official else continue), scale.y(stretch.installed else continue))
        <rect
          class={facts.status(stretch).tone}
          x={place.left.to_fixed(2)}
          width={(place.right - place.left).to_fixed(2)}
          y={min(a, b).to_fixed(2)}
          height={(a - b).abs().to_fixed(2)}
        />
      }
      <path class="official" d={scale.line(official)}/>
      <path class="installed" d={scale.line(installed)}/>
    </svg>
  </div>
}
