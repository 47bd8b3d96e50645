// What the page assumes, and how to work it by the keys.
import icons { Icon }
import widgets/dialog
import widgets/shortcuts
import ../rules/balance { tolerance }
import ../rules/cautions { longest_step, slant_turns, thickest_wall }
import ../rules/grid
import ../rules/lining { thickest }
import ../rules/weather { mold_humidity }
import ./commands
import ./units { centimeters }

pub view Help() {
  var is_open = false

  <button class="ghost shrinks" on.click={@is_open = true}>
    <Icon name={icons.info}/>"How it works"
  </button>
  if @is_open {
    <dialog.Dialog class="help" aria-label="How it works" on.close={@is_open = false}>
      <div class="stack">
        <header class="row">
          <h2>"How it works"</h2>
          <button class="end" on.click={@is_open = false}>"Close"</button>
        </header>
        <Method/>
        <h3>"When it can read too warm"</h3>
        <CautionRules/>
        <h3>"Find a lining"</h3>
        <LiningRules/>
        <h3>"Keys"</h3>
        <p>
          "In a picture, the arrows move by a cell, or by five with Shift. Space starts a stroke, and Space again ends it."
        </p>
        <shortcuts.Sheet commands={commands.all}/>
      </div>
    </dialog.Dialog>
  }
}

view Method() {
  <p>
    "The picture is a slice {centimeters(grid.side)} square, in cells of {centimeters(1)}. "
    "The page finds the temperatures that the wall would reach if this weather held for days. "
    "No heat crosses the picture's edge, so run each wall's ends right up to it, and leave air along its faces. "
    "W/m means watts for each meter that the junction runs, at right angles to the slice."
  </p>
  <p>
    <strong>"Damp and mold. "</strong>
    "Water condenses on a surface that's at or below the dew point. "
    "Mold needs less: air at {mold_humidity}% humidity against the wall will do. "
    "The room's air is taken to be still, as it is in a corner or behind a curtain. "
    "Against glass it's taken to move freely, so a pane behind a curtain is colder than it reads."
  </p>
  <p>
    <strong>"Air in the wall. "</strong>
    "A room has to reach the picture's edge, and room air that does is always heated. "
    "Room air that's shut in on all sides is sealed, even if it meets other air at a corner. "
    "It's outlined in turquoise, and counts as Air gap until you open it up. "
    "A cavity that's wider than {centimeters(2)} insulates no better for it."
  </p>
  <p>
    <strong>"Settled. "</strong>
    "Results are shown only if the heat entering and leaving the wall agree within {tolerance} W/m, "
    "and the errors of all the cells add up to no more than that."
  </p>
  <p>
    <strong>"Leave a margin. "</strong>
    "Each cell is judged by the coldest point on its surface, which in a corner is the very tip. "
    "When it's 25 °C colder outdoors, a tip reads about 0.3 °C too cold in brick, and up to 3 °C in thin glass. "
    "Around steel it can read a degree too warm, or more if steel meets steel only at a corner, so don't rely on a close result."
  </p>
  <p>
    <strong>"Safety margin. "</strong>
    "A real wall is often colder than its drawing, because the brick is wet or a wardrobe stands against it. "
    "Set a margin of up to 5 °C, and it's taken off every indoor surface, though never to below the coldest air. "
    "The marks, the graph, the humidity limit, the verdicts, the saved versions and the linings all go by what's left. "
    "The dew and mold points, the heat, the colors and the temperatures within the wall or behind a lining stay as they are."
  </p>
  <p>
    <strong>"What's left out. "</strong>
    "Leaks, rising damp, drafts, sunshine, and the extra chill where a corner meets a ceiling. "
    "Moisture inside the wall is left out too, and indoor insulation can make that worse, "
    "so ask a builder before you line a wall."
  </p>
}

view CautionRules() {
  <p>
    <strong>"A slanting wall. "</strong>
    "Cells turn a slant into steps, and brick at 45° reads over 1 °C too warm. Draw it upright, or set a safety margin. "
    "You're warned if the indoor surface makes {slant_turns} or more turns in a row, left and right alternately, "
    "with at most {centimeters(longest_step)} between each and the next. Real steps get that warning too. "
    "It misses a slant that's shorter, gentler than 1 in {longest_step}, drawn in larger steps, or only outdoors or within the wall."
  </p>
  <p>
    <strong>"Wall along the edge. "</strong>
    "No heat gets out at the picture's edge, so a wall that lies along it can read too warm. Leave air along it. "
    "You're warned if one side of the picture has more than {centimeters(thickest_wall)} in a row that's neither Room air nor Outdoor air. "
    "It misses a shorter piece, even one that goes on round the picture's corner or after a speck of air."
  </p>
}

view LiningRules() {
  <p>
    "It tries Insulation from {centimeters(1)} to {centimeters(thickest)} thick, inside and outside, each alone on the present drawing. "
    "A lining takes the air on its side that's within that many rows and columns of a wall, so its corners are square. "
    "Sealed room air is wall, and Glazing isn't. Air that sees Glazing along its row or column is left alone. "
    "Thicker isn't always better, so it names the thinnest that leaves no damp, and the thinnest that leaves no mold either."
  </p>
  <p>
    <strong>"Doesn't fit. "</strong>
    "A lining doesn't fit if it takes no cell, seals any room air, or leaves no whole wall. "
    "Nor does it if it runs along the picture's edge, farther from a wall on that edge than it's thick, "
    "since no heat would get out there. It may still fit your real wall, so draw that with more air around it. "
    "One that doesn't fit or doesn't settle is never named."
  </p>
  <p>
    <strong>"Behind the lining. "</strong>
    "An inside lining chills the old surface, where moisture can collect unseen. "
    "If the middle of a cell that it covers is at or below the dew point, it needs a vapor barrier. "
    "That changes no count, verdict or answer, and having no warning doesn't show that the wall is dry deeper in."
  </p>
  <p>
    <strong>"Before you buy. "</strong>
    "An answer holds only for the weather and the safety margin that are set, so try your coldest night and dampest room. "
    "It takes the lining to have no gaps, and to cover every wall in the picture, even a floor or a window's frame."
  </p>
}
