// Lists the finished echoes, and says how many settled on each family.
import fields
import extra/data_table { column }
import ../rules/chart { Chart }
import ../rules/echo { Finished }
import ./numbered_table { NumberedTable }
import ./words { in_percent }

data Row { start: Text, outcome: Text, answers: Int }
Row is fields.Fields

fn row_for(echo: Finished) -> Row {
  Row {
    start: in_percent(echo.arrow.tapped),
    outcome: "It {words.outcome(echo.ending() else panic("the echo is unfinished"))}",
    answers: echo.answers.size,
  }
}

pub view EchoTable(echoes: List<Finished>, on.pick: Finished) {
  <NumberedTable
    label="Your echoes"
    pages_label="Pages of echoes"
    heading="Echo"
    columns={[
      column("start", "Began at (%)", sortable: false),
      column("outcome", "How it ended", cell_class: "wrap"),
      column("answers", "Answers", numeric: true),
    ]}
    rows={echoes.map(echo => row_for(echo))}
    on.pick={on.pick(echoes[value])}
  />
}

pub view Settlings(chart: Chart) {
  <p id="settlings">
    "Of {chart.echoes.size.with_noun("finished echo", "finished echoes")}, this many settled on each pattern:"
  </p>
  <ol class="settlings" aria-labelledby="settlings">
    for settling in chart.settlings() {
      <li class.unused={settling.count == 0}>
        "{settling.family.title}: "<strong>{settling.count}</strong>
      </li>
    }
  </ol>
  <p class="hint">"Even with no pull at all, up to a quarter of echoes settle by chance."</p>
}
