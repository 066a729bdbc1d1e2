// A table with a row for each builder, in order of name until a heading is pressed.
import fields { Fields }
import extra/data_table { Column }
import ../../share/overview { Overview }
import ./parts { BuilderName }

// A row has the builder's `name`, which is the first column. `figure` draws the other `columns`.
pub view SharesTable<Row: Fields + Owned + Copy>(
  hire: Overview,
  rows: List<Row>,
  builder_id: fn(Row) -> Text,
  columns: List<Column>,
  label: Str,
  empty: Str = "",
  figure: view(Row, Text),
) {
  var query = data_table.Query { page_size: 50 }  // That's room for every builder.
  live all_columns = [data_table.column("name", "Builder", cell_class: "wrap")] + columns
  live table = data_table.table(
    rows,
    builder_id,
    @all_columns,
    @query,
    default_sort: "name",
    on.query: @query = value,
  )

  <data_table.Table table={@table} label={label} cards={false} empty={empty}>
    view cell(row, field) {
      if field != "name" {
        figure(row, field)
      } else if hire.builder(builder_id(row)) is some(builder) {
        <BuilderName builder={builder}/>
      }
    }
  </data_table.Table>
}
