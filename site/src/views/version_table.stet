// All the saved versions of a junction, side by side.
import fields
import icons { Icon }
import extra/data_table { column }
import widgets/dialog
import widgets/toasts
import ../rules/cautions { can_get_cautions }
import ../rules/comparison { Verdict }
import ../rules/grid { side }
import ../rules/report { Flaw, Report }
import ../rules/shelf { Version }
import ../state/versions
import ../state/wall
import ./caution_notes { CautionBadges }
import ./figure_columns { Figures }
import ./margin_note { MarginNote }
import ./marks
import ./stray_presses
import ./textures
import ./verdicts

// A version that isn't settled has no figures and no verdict.
data Row { position: Size, name: Text, figures: Figures = Figures {}, verdict: Verdict? = none }

pub Row is fields.Fields

live rows = List.filled_by(versions.all.size, position => row_at(position))

live columns = [column("name", "Version", cell_class: "wrap")]
  + figure_columns.all
  + [column("verdict", "Verdict"), data_table.actions_column("Actions", width: 130)]

fn row_at(position: Size) -> Row {
  name = versions.all[position].name
  report = versions.reports[position] else return Row { position, name }
  verdict = versions.against_baseline(report)?.verdict
  Row { position, name, figures: Figures.of(report), verdict }
}

pub view VersionTable() {
  live table = data_table.table(@rows, row => row.name, @columns)

  <section class="versions" aria-labelledby="versions-title">
    <hgroup>
      <h2 id="versions-title">"Saved versions"</h2>
      <p>
        "They're kept in this browser, and all are worked out for the weather that's set above."
      </p>
      <MarginNote subject="Their results"/>
    </hgroup>
    <data_table.Table table={@table} label="Versions" empty="You haven't saved any yet.">
      view cell(row, field) { <Entry row={row} field={field}/> }
    </data_table.Table>
    if @table.page_count > 1 { <data_table.Footer table={@table}/> }
  </section>
}

view Entry(row: Row, field: Str) {
  version = versions.all.get(row.position) else return

  match field {
    "name" => <span class="name">
      <Thumbnail version={version} report={versions.reports[row.position]}/>
      <span class="words">
        <strong>{row.name}</strong>
        if version.sheet == wall.sheet { <span class="badge">"Showing"</span> }
        if can_get_cautions(versions.reports[row.position]) {
          <CautionBadges drawing={version.sheet}/>
        }
      </span>
    </span>
    "verdict" => {
      if versions.reports[row.position]?.flaw() is some(flaw) {
        <span class="badge warning">{title(flaw)}</span>
      } else if row.name == versions.baseline?.name {
        <span class="muted">"The one to beat"</span>
      } else if row.verdict is some(verdict) {
        <verdicts.Badge verdict={verdict}/>
      }
    }
    "actions" => <Buttons version={version}/>
    else => <figure_columns.Cell figures={row.figures} field={field}/>
  }
}

table title(flaw: Flaw) -> Str {
  :no_surface  => "No indoor surface"
  :no_outdoors => "No outdoor air"
  :hole        => "Open to the outdoors"
}

view Thumbnail(version: Version, report: Report?) {
  <svg class="thumbnail" viewBox="0 0 {side} {side}" aria-hidden="true">
    <textures.Materials sheet={version.sheet}/>
    if report is some(settled) { <marks.Moisture report={settled}/> }
  </svg>
}

view Buttons(version: Version) {
  <span class="buttons">
    <button class="small" aria-label="Open {version.name}" on.click={open(version)}>"Open"</button>
    <button class="small ghost icon" aria-label="Delete {version.name}" on.click={delete(version)}>
      <Icon name={icons.trash}/>
    </button>
  </span>
}

fn open(version: Version) {
  if not versions.has_drawing {
    toasts.show("Your drawing wasn't saved as a version. Undo brings it back.")
  }

  wall.redraw(version.sheet)
  stray_presses.show_drawing()
}

action delete(version: Version) {
  skip if running

  if await dialog.confirm("Delete “{version.name}”?", accept: "Delete", is_destructive: true) {
    versions.remove(version)
  }
}
