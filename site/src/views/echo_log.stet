// Lists the finished echoes, and says how many settled on each family.
import fields
import icons { Icon }
import extra/data_table
import ../rules/chart { Chart }
import ../rules/echo { Finished }
import ./words { in_percent }

data Entry { number: Int, start: Text, answers: Int, outcome: Text }
Entry is fields.Fields

fn entry_for(index: Int, echo: Finished) -> Entry {
  Entry {
    number: index + 1,
    start: in_percent(echo.arrow.tapped),
    answers: echo.answers.size,
    outcome: "It {words.outcome(echo.ending() else panic("the echo is unfinished"))}",
  }
}

pub view EchoLog(chart: Chart, on.pick: Finished) {
  var query = data_table.Query { page_size: 10 }
  live echoes = chart.echoes
  live columns = [
    data_table.column("number", "Echo"),
    data_table.column("start", "Began at (%)", sortable: false),
    data_table.column("outcome", "How it ended", cell_class: "wrap"),
    data_table.column("answers", "Answers", numeric: true),
  ]
  live entries = List.filled_by(@echoes.size, i => entry_for(i, @echoes[i]))
  live table = data_table.table(
    @entries,
    entry => "{entry.number}",
    @columns,
    query: @query,
    default_sort: "-number",
    on.query: @query = value,
  )

  <p id="settlings">
    "Of {@echoes.size.with_noun("finished echo", "finished echoes")}, this many settled on each pattern:"
  </p>
  <ol class="settlings" aria-labelledby="settlings">
    for settling in chart.settlings() {
      <li class.unused={settling.count == 0}>
        "{settling.family.title}: "<strong>{settling.count}</strong>
      </li>
    }
  </ol>
  <p class="hint">"Even with no pull at all, up to a quarter of echoes settle by chance."</p>
  <data_table.Table table={@table} label="Your echoes" cards={false}>
    view cell(entry, field) {
      if field == "number" {
        <button
          class="small"
          aria-label="Hear echo {entry.number}"
          on.click={on.pick(@echoes[entry.number - 1])}
        >
          <Icon name={icons.play}/>"{entry.number}"
        </button>
      } else {
        "{@table.cell_text(entry, field)}"
      }
    }
  </data_table.Table>
  <data_table.Footer table={@table} label="Pages of echoes"/>
}
