// How the drawing does against a saved version, and the form that saves it as another.
import widgets/toasts
import ../state/versions
import ../state/wall
import ./verdicts

const most_suggestions = 3

pub view Trial() {
  <section class="trial" aria-label="Comparison">
    if versions.baseline is some(baseline) {
      <div class="against">
        <h2>"Compared with"</h2>
        <select
          aria-label="Version to compare with"
          value={baseline.name}
          on.change={versions.choose_baseline(value)}
        >
          for version in versions.all { <option value={version.name}>{version.name}</option> }
        </select>
      </div>
      if baseline.sheet == wall.sheet {
        <Suggestions/>
      } else if versions.comparison is some(found) {
        <div class="verdict">
          <verdicts.Badge verdict={found.verdict}/>
          <p>{verdicts.explain(found)}</p>
        </div>
      } else {
        <p>
          "To be compared, both need a whole wall between the two airs, and have to be settled."
        </p>
      }
    } else {
      <p>"Save the wall as it's built. Then change it, and you'll see here whether that helps."</p>
    }
    <SaveForm key={wall.junction.name}/>
  </section>
}

view Suggestions() {
  live others = versions.all.filter(version => version.sheet != wall.sheet)

  <div class="verdict">
    <p>
      "Nothing has changed yet. Paint some insulation"
      if @others.is_empty() { "." } else { ", or try:" }
    </p>
    for version in @others[max(@others.size - most_suggestions, 0)..] {
      <button class="small" on.click={wall.redraw(version.sheet)}>{version.name}</button>
    }
  </div>
}

view SaveForm() {
  var name = ""

  fn save() {
    saved_as = versions.save(copy @name)
    @name = ""
    if not versions.keeper.status.has_failed {
      toasts.show("Saved as “{saved_as}”.", kind: :success)
    }
  }

  <form class="save" on.submit={save()}>
    <input
      aria-label="Name for this version"
      maxlength="40"
      placeholder="Name this version"
      value={edit @name}
    />
    // A second press would only make a nameless copy.
    <button class="primary" disabled={versions.has_drawing and @name.is_blank()}>
      "Save version"
    </button>
  </form>
}
