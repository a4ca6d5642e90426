// Lists the map's arrows as a table, where they can be sorted, and played from the keyboard.
import fields
import icons { Icon }
import extra/data_table
import ../rules/chart { Arrow }
import ./words { in_percent }

data Entry { number: Int, heard: Text, tapped: Text, pattern: Text, score: Int }
Entry is fields.Fields

fn entry_for(index: Int, arrow: Arrow) -> Entry {
  Entry {
    number: index + 1,
    heard: in_percent(arrow.heard),
    tapped: in_percent(arrow.tapped),
    pattern: arrow.pull().map(pattern => "The {pattern.family.title}, {pattern.label}") else "None",
    score: arrow.score,
  }
}

pub view Logbook(arrows: List<Arrow>, on.pick: Arrow) {
  var query = data_table.Query { page_size: 10 }
  live columns = [
    data_table.column("number", "Answer"),
    data_table.column("heard", "Heard (%)", sortable: false),
    data_table.column("tapped", "Tapped (%)", sortable: false),
    data_table.column("pattern", "Tidied toward", cell_class: "wrap"),
    data_table.column("score", "Score", numeric: true),
  ]
  live entries = List.filled_by(arrows.size, i => entry_for(i, arrows[i]))
  live table = data_table.table(
    @entries,
    entry => "{entry.number}",
    @columns,
    query: @query,
    default_sort: "-number",
    on.query: @query = value,
  )

  <data_table.Table table={@table} label="Your answers" cards={false}>
    view cell(entry, field) {
      if field == "number" {
        <button
          class="small"
          aria-label="Hear answer {entry.number}"
          on.click={on.pick(arrows[entry.number - 1])}
        >
          <Icon name={icons.play}/>"{entry.number}"
        </button>
      } else {
        "{@table.cell_text(entry, field)}"
      }
    }
  </data_table.Table>
  <data_table.Footer table={@table}/>
}
