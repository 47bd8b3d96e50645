// Find a lining, and its four answers.
import icons { Icon }
import ../rules/lining { Side }
import ../rules/survey { Answer, Goal, answer }
import ../state/finder { Obstacle }
import ../state/results
import ../state/wall
import ./caution_notes { Cautions }
import ./findings { advice }
import ./lining_parts { BarrierWarning, TryButton }
import ./lining_table { LiningTable }
import ./margin_note { MarginNote }
import ./units { centimeters, degrees }

pub view Linings() {
  <section id="linings" class="linings" aria-labelledby="linings-title" tabindex="-1">
    <header>
      <hgroup>
        <h2 id="linings-title">"How much insulation?"</h2>
        <p>
          "Find the thinnest lining that works on this drawing, inside or outside, in the weather that's set above."
        </p>
        <MarginNote subject="The linings"/>
      </hgroup>
      <button aria-expanded={finder.is_open} on.click={finder.toggle()}>
        "Find a lining"
        if finder.is_open {
          <Icon name={icons.chevron_up}/>
        } else {
          <Icon name={icons.chevron_down}/>
        }
      </button>
    </header>
    <div role="status">
      if finder.is_open {
        if finder.obstacle is some(obstacle) {
          <p class="alert warning">"No lining can be tried. {explain(obstacle)}"</p>
        } else {
          <Cautions cautions={results.cautions}/>
          <Answers/>
        }
      }
    </div>
    if finder.is_open and finder.obstacle is none { <LiningTable/> }
  </section>
}

fn explain(obstacle: Obstacle) -> Text {
  match obstacle {
    :unsettled => "This drawing isn't settled, since its heat doesn't balance."
    :flawed(flaw) => advice(flaw)
  }
}

table title(goal: Goal) -> Str {
  :no_dew         => "Against dew"
  :no_dew_or_mold => "Against dew and mold"
}

view Answers() {
  <div class="answers" aria-busy={finder.current is none}>
    for side in Side.all {
      <div>
        <h3>{side.label}</h3>
        <dl>
          for goal in Goal.all {
            <div>
              <dt>{title(goal)}</dt>
              <dd>
                if finder.current is some(made) {
                  <Wording found={answer(made.bare, made.candidates, side, goal)} goal={goal}/>
                } else if wall.stroke is none {
                  <span class="muted">"Working it out…"</span>
                } else {
                  <span class="muted">"Waiting for your stroke to end…"</span>
                }
              </dd>
            </div>
          }
        </dl>
      </div>
    }
  </div>
}

view Wording(found: Answer, goal: Goal) {
  match found {
    :needs_none => <strong>"It needs no lining."</strong>
    :out_of_reach => <strong>"No lining was found that works."</strong>
    :thinnest(lined) => {
      <strong>"{centimeters(lined.lining.thickness)} is the thinnest that works."</strong>
      <TryButton lined={lined} purpose=", {title(goal).lower_ascii()}"/>
      if lined.needs_vapor_barrier() and lined.behind is some(behind) {
        <p><BarrierWarning/>" It's {degrees(behind)} behind the lining."</p>
      }
    }
  }
}
