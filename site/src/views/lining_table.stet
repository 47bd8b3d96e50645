// All twenty linings, side by side.
import fields
import extra/data_table { column }
import ../rules/comparison { Verdict }
import ../rules/lining { Misfit }
import ../rules/survey { Lined }
import ../state/finder
import ../state/versions
import ./figure_columns { Figures }
import ./lining_parts { BarrierWarning, TryButton, name_of }
import ./units { degrees }
import ./verdicts

// `position` is in lining.all. Only a lining that fits and settles has any of the figures.
data Row { position: Size, figures: Figures = Figures {} }

pub Row is fields.Fields

// The rows stay while their figures are worked out, so that the page keeps its height.
live rows = List.filled_by(lining.all.size, position => row_at(position))

live columns = [column("name", "Lining", has_data: false)] + figure_columns.all + [
  column("verdict", "Verdict", cell_class: "wrap", has_data: false),
  column("behind", "Behind the lining", cell_class: "wrap", has_data: false),
  data_table.actions_column("Actions", width: 70),
]

fn row_at(position: Size) -> Row {
  some(:lined(lined)) = finder.current?.candidates[position] else return Row { position }
  Row { position, figures: Figures.of(lined.report) }
}

pub view LiningTable() {
  live table = data_table.table(@rows, row => "{row.position}", @columns)

  <p class="muted">
    "Each is tried alone on the drawing."
    if versions.baseline is some(baseline) {
      if versions.baseline_report is some(report) and report.flaw() is none {
        " Its verdict is against “{baseline.name}”."
      } else {
        " There are no verdicts, since “{baseline.name}” isn't a whole wall or isn't settled."
      }
    }
  </p>
  <div class="candidates">
    <data_table.Table table={@table} label="Linings" class="in-pane">
      view cell(row, field) { <Entry row={row} field={field}/> }
    </data_table.Table>
  </div>
}

view Entry(row: Row, field: Str) {
  if field == "name" {
    <strong>{name_of(lining.all[row.position])}</strong>
  } else if finder.current is some(made) {
    match made.candidates[row.position] {
      :lined(lined) => <LinedEntry row={row} field={field} lined={lined}/>
      :misfit(_, why) => if field == "verdict" { "Doesn't fit. {explain(why)}" }
      :unsettled(_) => if field == "verdict" { "Not settled. Its heat doesn't balance." }
    }
  }
}

view LinedEntry(row: Row, field: Str, lined: Lined) {
  match field {
    // The page gives no verdict on the very drawing that it's compared with.
    "verdict" => if versions.baseline?.sheet == lined.sheet {
      <span class="muted">"Same as the compared version"</span>
    } else if versions.against_baseline(lined.report) is some(found) {
      <verdicts.Badge verdict={found.verdict}/>
    }
    "behind" => if lined.behind is some(behind) {
      <span class="behind">{degrees(behind)}</span>
      if lined.needs_vapor_barrier() { " " <BarrierWarning/> }
    }
    "actions" => <TryButton lined={lined}/>
    else => <figure_columns.Cell figures={row.figures} field={field}/>
  }
}

table explain(why: Misfit) -> Str {
  :takes_no_cell        => "There's no air that it could take."
  :reaches_the_edge     => "It reaches the picture's edge."
  :seals_air            => "It seals some room air."
  :leaves_no_whole_wall => "It leaves no whole wall."
}
