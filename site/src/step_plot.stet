// The two histories as lines on one scale, which shows how far apart they were, and in which
// direction.
import ../../share/amounts { Amount }
import ../../src/reports { Report }
import ./chart { Chart, InstalledLane, OfficialLane }
import ./chart_layout { Band, DayWindow }
import ./facts

pub view PairChart(window: DayWindow, report: Report) {
  <Chart window={window}>
    <StepPlot window={window} report={report}/>
    <OfficialLane window={window} unit={report.rate.unit} values={report.official}>
      <i class="line-key official"></i>
      "Official"
    </OfficialLane>
    <InstalledLane window={window} report={report}>
      <i class="line-key installed"></i>"Installed"
    </InstalledLane>
  </Chart>
}

// It runs from the least value in view to the greatest, since a small gap is what matters here.
data Scale { low: Amount, high: Amount }

// How far down a value is drawn.
fn Scale.y(self, value: Amount) -> F64 {
  if @low == @high { return 50.0 }
  88.0 - 76.0 * F64(value - @low) / F64(@high - @low)
}

// The values that get a label, leaving out any that would overlap the one below.
fn Scale.labels(self, values: [Amount]) -> List<Amount> {
  var labels = List<Amount>()
  for value in values.sorted() {
    if labels.last() is some(below) and @y(below) - @y(value) < 11.0 { continue }
    labels.push(value)
  }

  labels
}

// The line breaks wherever there are days with no value.
fn Scale.line(self, bands: [Band]) -> Text {
  var path = ""
  for i, band in bands {
    is_joined = i > 0 and bands[i - 1].place.right == band.place.left
    y = @y(band.value).to_fixed(2)
    path.add(if is_joined { "V{y}" } else { "M{band.place.left.to_fixed(2)} {y}" })
    path.add("H{band.place.right.to_fixed(2)}")
  }

  path
}

view StepPlot(window: DayWindow, report: Report) {
  (official, installed) = (window.official_bands(report.official), window.installed_bands(report))
  values = (official + installed).map(band => band.value)
  scale = Scale { low: values.min() else return, high: values.max() else return }

  <div class="plot">
    <div class="scale" aria-hidden="true">
      for value in scale.labels(values) {
        <span style.top="{scale.y(value)}%">{report.rate.unit.show(value)}</span>
      }
    </div>
    <svg
      viewBox="0 0 100 100"
      preserveAspectRatio="none"
      role="img"
      aria-label="The official and installed values over time"
    >
      for stretch in report.stretches if stretch.is_wrong key stretch.first {
        place = window.place(stretch.first, stretch.last) else continue
        (a, b) = (scale.y(stretch.official else continue), scale.y(stretch.installed else continue))
        <rect
          class={facts.status(stretch).tone}
          x={place.left.to_fixed(2)}
          width={(place.right - place.left).to_fixed(2)}
          y={min(a, b).to_fixed(2)}
          height={(a - b).abs().to_fixed(2)}
        />
      }
      <path class="official" d={scale.line(official)}/>
      <path class="installed" d={scale.line(installed)}/>
    </svg>
  </div>
}
