// Lists the map's answers or its echoes, newest first, where they can be sorted, and played from
// the keyboard.
import fields
import icons { Icon }
import extra/data_table { Column }

data Entry<Cells> { number: Int, cells: Cells }
Entry<Cells: fields.Fields> is fields.Fields

// `rows` has the oldest first, and `on.pick` is given a position in it. Each column names a field
// of a row. They follow one that has the rows' numbers, under `heading`, as buttons that play them.
pub view NumberedTable<Cells: fields.Fields + Owned + Copy>(
  rows: List<Cells>,
  columns: List<Column>,
  heading: Str,
  label: Str,
  pages_label: Str = "",
  on.pick: Int,
) {
  var query = data_table.Query { page_size: 10 }
  live entries = List.filled_by(rows.size, i => Entry { number: i + 1, cells: rows[i] })
  live all_columns = [data_table.column("number", heading)][..]
    + columns.map(column => Column { ..column, field: "cells.{column.field}" })
  live table = data_table.table(
    @entries,
    entry => "{entry.number}",
    @all_columns,
    query: @query,
    default_sort: "-number",
    on.query: @query = value,
  )

  <data_table.Table table={@table} label={label} cards={false}>
    view cell(entry, field) {
      if field == "number" {
        <button
          class="small"
          aria-label="Hear {heading.lower_ascii()} {entry.number}"
          on.click={on.pick(entry.number - 1)}
        >
          <Icon name={icons.play}/>"{entry.number}"
        </button>
      } else {
        "{@table.cell_text(entry, field)}"
      }
    }
  </data_table.Table>
  <data_table.Footer table={@table} label={pages_label}/>
}
