// Says that some figures include the safety margin, and how much it is.
import ../rules/report { Report }
import ../state/climate
import ./units { degrees }

// If `report` has surfaces that didn't get all of the margin, that's said too.
pub view MarginNote(subject: Str, report: Report? = none) {
  live weather = climate.current

  if @weather.margin == 0.0 { return }

  // It's given in full, since tenths would show a small margin as none.
  <p class="margin-note">
    "{subject} include a "
    <strong>"safety margin of {@weather.margin.without_exponent()} °C"</strong> "."
    if report?.coldest()?.temperature == @weather.coldest() {
      " It takes no surface below the coldest air, which is {degrees(@weather.coldest())}."
    }
  </p>
}
