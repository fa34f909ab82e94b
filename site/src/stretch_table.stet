// The list of stretches, as several screens show it.
import fields
import extra/data_table
import extra/data_table { Column, FilterOption }
import ../../share/days
import ../../share/direction { isolated }
import ../../src/reports { Report, Stretch }
import ../../src/state { Pair }
import ./badges { StatusBadge }
import ./facts
import ./facts { Status }

pub data Row {
  pair: Pair,
  stretch: Stretch,
  rate: Text,
  calculator: Text,
  length: Int,
  used: Text,
  official: Text,
  status: Status,
}

pub Row is fields.Fields

pub fn rows(reports: [Report]) -> List<Row> {
  reports.flat_map(report => report.stretches.map(stretch => Row {
    pair: report.pair,
    stretch,
    rate: isolated(report.rate.name),
    calculator: isolated(report.calculator.name),
    length: facts.length(stretch),
    used: facts.show(report.rate.unit, stretch.installed),
    official: facts.show(report.rate.unit, stretch.official),
    status: facts.status(stretch),
  }))
}

pub fn row_id(row: Row) -> Text { "{row.pair.rate} {row.pair.calculator} {row.stretch.first}" }

pub const newest_first = "-stretch.first"

// A screen that's about one rate or one calculator leaves out its column.
pub fn columns(without: [Text]) -> List<Column> {
  statuses = Status.all.map(status => FilterOption { value: status.name, label: status.label })
  every_column = [
    data_table.column("stretch.first", "When"),
    data_table.column("length", "Days"),
    data_table.column("rate", "Rate", filter: true, cell_class: "wrap"),
    data_table.column("calculator", "Calculator", filter: true, cell_class: "wrap"),
    data_table.column("used", "Used", sortable: false, numeric: true),
    data_table.column("official", "Official", sortable: false, numeric: true),
    data_table.column("status", "Status", options: statuses, cell_class: "wrap"),
  ]

  every_column.filter(column => not without.has(column.field))
}

pub view StretchCell(row: Row, field: Text) {
  match field {
    "stretch.first" => <a class="row-link" href={facts.stretch_link(row.pair, row.stretch.first)}>
      {days.show_span(row.stretch.first, row.stretch.last)}
    </a>
    "length" => "{row.length.with_commas()}"
    "rate" => "{row.rate}"
    "calculator" => "{row.calculator}"
    "used" => "{row.used}"
    "official" => "{row.official}"
    else => <StatusBadge stretch={row.stretch}/>
  }
}

pub view StretchSection(reports: List<Report>, without: List<Text>) {
  live table = data_table.table(rows(reports), row_id, columns(without), default_sort: newest_first)

  <section class="stretches">
    <h2>"Wrong stretches"</h2>
    <data_table.Table
      table={@table}
      label="Wrong stretches"
      empty="No day has been wrong."
      cell={StretchCell}
    />
    if @table.page_count > 1 {
      <data_table.Footer table={@table} label="Pages of stretches"/>
    }
  </section>
}
