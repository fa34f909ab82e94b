// The histories as lanes along one time axis, with the wrong stretches marked on them.
import ../../share/amounts { Unit }
import ../../share/days
import ../../src/official { OfficialValue }
import ../../src/reports { Report, Stretch }
import ./chart_layout { Band, Period, Place, DayWindow }
import ./facts
import ./facts { Status }

pub view PeriodPicker(edit period: Period) {
  <div class="segmented" role="group" aria-label="Period">
    for choice in Period.all {
      <button class="small" aria-pressed={choice == @period} on.click={@period = choice}>
        {choice.label}
      </button>
    }
  </div>
}

// `current` is the stretch that the screen is about, which gets a frame.
pub view Chart(window: DayWindow, children: view(), current: Stretch? = none) {
  ticks = window.ticks()
  longest_label = ticks.map(tick => tick.label.size).max() else 0

  <figure class="chart">
    <div class="rows">
      <div class="grid-lines" aria-hidden="true">
        for tick in ticks {
          <span class="tick" style.left="{window.start_of(tick.day)}%" style.width="{tick.room}%">
            <span style.min-width="{longest_label}ch">{tick.label}</span>
          </span>
        }
        if window.today < window.last {
          <span class="future" style.left="{window.end_of(window.today)}%"><b>"Today"</b></span>
        }
        if current is some(stretch) and window.place(stretch.first, stretch.last) is some(place) {
          <Placed class="current" place={place}/>
        }
      </div>
      children()
    </div>
    <figcaption>
      if current is not none { <span><i class="current"></i>"This stretch"</span> }
      for status in Status.all {
        <span><i class="stretch {status.tone}"></i>{status.label}</span>
      }
      <span class="late-key"><i class="unannounced"></i>"In effect, but not yet announced"</span>
    </figcaption>
  </figure>
}

pub view OfficialLane(
  window: DayWindow,
  unit: Unit,
  values: List<OfficialValue>,
  children: view(),
) {
  <div class="lane official">
    <div class="name">children()</div>
    <div class="track">
      for band in window.official_bands(values) { <ValueBand band={band} unit={unit}/> }
      for i, place in window.unannounced(values) key i {
        <Placed class="unannounced" place={place}/>
      }
    </div>
  </div>
}

pub view InstalledLane(
  window: DayWindow,
  report: Report,
  children: view(),
  current: Stretch? = none,
) {
  <div class="lane installed">
    <div class="name">children()</div>
    <div class="track">
      for band in window.installed_bands(report) {
        <ValueBand band={band} unit={report.rate.unit}/>
      }
      for stretch in report.stretches key stretch.first {
        place = window.place(stretch.first, stretch.last) else continue
        <a
          class="stretch {facts.status(stretch).tone}"
          href={facts.stretch_link(report.pair, stretch.first)}
          aria-label={summary(report, stretch)}
          aria-current={if stretch == current { "page" }}
          data-tip={summary(report, stretch)}
          style.left="{place.left}%"
          style.width="{place.right - place.left}%"
        ></a>
      }
    </div>
  </div>
}

fn summary(report: Report, stretch: Stretch) -> Text {
  used = stretch.installed.map(it => report.rate.unit.show(it)) else "no value"
  official = facts.show(report.rate.unit, stretch.official)
  values = if stretch.is_wrong {
    "{used} instead of {official}"
  } else {
    "{used}, and no longer wrong"
  }

  "{days.show_span(stretch.first, stretch.last)}: used {values}. {facts.status(stretch).label}."
}

view ValueBand(band: Band, unit: Unit) {
  value = unit.show(band.value)
  span = band.last.map(last => days.show_span(band.first, last)) else "from {days.show(band.first)}"

  <Placed class="band" place={band.place} data-tip="{value}, {span}">
    if band.place.right - band.place.left >= 4.0 { <span>{value}</span> }
  </Placed>
}

view Placed(place: Place, children: view(), ...span) {
  <span style.left="{place.left}%" style.width="{place.right - place.left}%" ...>children()</span>
}
