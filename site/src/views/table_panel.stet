// A panel with a heading and a table, which can be sorted and is read ten rows at a time.
import fields
import extra/data_table { Column, Query }

// `label` names the table for a screen reader, and `cell` draws one field of one row.
pub view TablePanel<Row: fields.Fields + Owned + Copy + Equal>(
  heading: Str,
  note: Str,
  label: Str,
  rows: List<Row>,
  id_of: fn(Row) -> Text,
  columns: [Column],
  default_sort: Str,
  cell: view(Row, Text),
  ...section,
) {
  var query = Query { page_size: 10 }

  live table = data_table.table(
    rows,
    id_of,
    columns,
    @query,
    default_sort: default_sort,
    on.query: @query = value,
  )

  // New rows are read from their top, in the order that was chosen.
  task turn_to_first_page {
    restart on rows

    @query.page = 1
  }

  <section ... class="panel" tabindex="-1">
    <header>
      <h2>{heading}</h2>
      <p class="note">{note}</p>
    </header>
    <data_table.Table table={@table} label={label} class="in-pane" cell={cell}/>
    <data_table.Footer table={@table}/>
  </section>
}
