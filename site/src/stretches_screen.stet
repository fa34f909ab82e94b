// Every stretch, to search, filter and download.
import icons { Icon }
import extra/data_table
import extra/data_table { DataTable, Query }
import ../../src/reports
import ./layout { Shell }
import ./stretch_table
import ./stretch_table { StretchCell }

view StretchesScreen(
  edit search: Text = "",
  edit filter: Text = "",
  edit sort: Text = "",
  edit page: Int = 1,
  edit page_size: Int = 25,
) at "/stretches" in Shell {
  live uses = await Server.reports.list(none, none)
  live query = Query {
    search: @search,
    filter: @filter,
    sort: @sort,
    page: @page,
    page_size: @page_size,
  }

  live table = data_table.table(
    stretch_table.rows(@uses),
    stretch_table.row_id,
    stretch_table.columns([]),
    @query,
    default_sort: stretch_table.newest_first,
    on.query: (@search, @filter, @sort, @page, @page_size) = value.parts(),
  )
  live matching = @table.matching_rows()
  live wrong_days = @matching.filter(row => row.stretch.is_wrong).sum(row => row.length)

  <title>"Wrong stretches"</title>
  <header>
    <hgroup>
      <h1>"Wrong stretches"</h1>
      <p>
        "{@matching.size.with_noun("stretch", "stretches")}, with {@wrong_days.with_noun("wrong day", "wrong days")}"
      </p>
    </hgroup>
    <a class="button" href="/stretches.csv" rel="external">
      <Icon name={icons.download}/>"Download all"
    </a>
  </header>
  <DataTable
    table={@table}
    label="Wrong stretches"
    empty="No day has been wrong."
    cell={StretchCell}
  />
}
