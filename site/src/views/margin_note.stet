// Says that some figures include the safety margin, and how much it is.
import ../state/climate
import ./units { degrees }

// If the `coldest` surface has stopped at the coldest air, that's said too.
pub view MarginNote(subject: Str, coldest: F64? = none) {
  live weather = climate.current

  <div class="note-line">
    if @weather.margin > 0.0 {
      // It's given in full, since tenths would show a small margin as none.
      <p class="margin-note">
        "{subject} include a "
        <strong>"safety margin of {@weather.margin.without_exponent()} °C"</strong>
        "."
        if coldest == @weather.coldest() {
          " It takes no surface below the coldest air's {degrees(@weather.coldest())}."
        }
      </p>
    }
  </div>
}
