// The results, in words and figures.
import icons { Icon }
import ../rules/balance { Balance, tolerance }
import ../rules/cautions { Caution }
import ../rules/report { Flaw, Outcome, Report, Surface }
import ../state/results
import ./caution_notes { Cautions }
import ./margin_note { MarginNote }
import ./units { degrees, watts }

pub view Findings(outcome: Outcome) {
  <section class="findings" aria-label="Results">
    match outcome {
      :settled(report) => {
        <Summary report={report} cautions={results.cautions}/>
        if report.coldest() is some(coldest) {
          <Figures report={report} coldest={coldest}/>
        }
        <Books balance={report.balance}/>
      }
      :unsettled(balance) => {
        <p class="alert danger">"The heat doesn't balance, so there are no results to show."</p>
        <Books balance={balance}/>
      }
    }
  </section>
}

// The headline and what qualifies it. A drawing that isn't a whole wall gets advice in its place.
pub view Summary(report: Report, cautions: [Caution]) {
  if report.flaw() is some(flaw) {
    <p class="alert warning">{advice(flaw)}</p>
  } else if report.coldest() is some(coldest) {
    <Headline report={report} coldest={coldest}/>
  }
  <Cautions cautions={cautions}/>
  <MarginNote subject="These results" coldest={report.coldest()?.temperature}/>
}

pub table advice(flaw: Flaw) -> Str {
  :no_surface  => "There's no indoor surface to check. Paint a wall with room air against it."
  :no_outdoors => "There's no outdoor air, so the heat has nowhere to go. Paint some."
  :hole        => "The room is open to the outdoors. Drafts aren't counted, so close the hole."
}

view Headline(report: Report, coldest: Surface) {
  live is_damp = not report.damp.is_empty()
  live is_moldy = not @is_damp and not report.moldy().is_empty()

  <div class="headline" class.is-damp={@is_damp} class.is-moldy={@is_moldy} role="status">
    <h2>
      if @is_damp {
        <Icon name={icons.droplets}/>
        "Damp on {report.damp.size.with_noun("cell", "cells")}"
      } else if @is_moldy {
        <Icon name={icons.triangle_alert}/>
        "No dew, but mold may grow"
      } else {
        <Icon name={icons.sun}/>
        "The wall stays dry"
      }
    </h2>
    <p>
      match report.field.weather.highest_dry_humidity(coldest.temperature) {
        none => "Dew forms however dry the room is."
        some(100) => "No dew forms however humid the room is."
        some(humidity) => "No dew forms if the room's humidity is {humidity}% or less."
      }
    </p>
  </div>
}

view Figures(report: Report, coldest: Surface) {
  <dl class="figures">
    <div><dt>"Coldest surface"</dt><dd>{degrees(coldest.temperature)}</dd></div>
    <div><dt>"Dew point"</dt><dd>{degrees(report.field.weather.dew_point())}</dd></div>
  </dl>
  <dl class="counts">
    <div>
      <dt><i class="key damp"></i>"Cells at or below the dew point"</dt>
      <dd>"{report.damp.size} of {report.surfaces.size}"</dd>
    </div>
    <div>
      <dt>
        <i class="key mold"></i>
        "Others that risk mold (≤ {degrees(report.field.weather.mold_point())})"
      </dt>
      <dd>"{report.moldy().size}"</dd>
    </div>
    <div>
      <dt><i class="key heat"></i>"Heat through the slice"</dt>
      <dd>{watts(report.balance.entering)}</dd>
    </div>
  </dl>
}

view Books(balance: Balance) {
  <p class="books">
    if balance.is_settled() {
      <span class="status success">"Settled"</span>
    } else {
      <span class="status danger">"Not settled"</span>
    }
    <span>
      "Heat enters at {balance.entering.to_fixed(3)} W/m and leaves at {balance.leaving.to_fixed(3)} W/m. "
      "They have to agree within {tolerance} W/m."
    </span>
  </p>
}
