// Lists the answers that are on the map.
import fields
import extra/data_table { column }
import ../rules/chart { Arrow }
import ./numbered_table { NumberedTable }
import ./words { in_percent }

data Row { heard: Text, tapped: Text, pattern: Text, score: Int }
Row is fields.Fields

fn row_for(arrow: Arrow) -> Row {
  Row {
    heard: in_percent(arrow.heard),
    tapped: in_percent(arrow.tapped),
    pattern: arrow.pull().map(pattern => "The {pattern.family.title}, {pattern.label}") else "None",
    score: arrow.score,
  }
}

pub view AnswerTable(arrows: List<Arrow>, on.pick: Arrow) {
  <NumberedTable
    label="Your answers"
    heading="Answer"
    columns={[
      column("heard", "Heard (%)", sortable: false),
      column("tapped", "Tapped (%)", sortable: false),
      column("pattern", "Tidied toward", cell_class: "wrap"),
      column("score", "Score", numeric: true),
    ]}
    rows={arrows.map(arrow => row_for(arrow))}
    on.pick={on.pick(arrows[value])}
  />
}
