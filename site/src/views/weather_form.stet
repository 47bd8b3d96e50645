// The two temperatures, the humidity and the safety margin. Each has a slider for the usual range,
// and a field for more.
import ../rules/weather { Celsius, Margin, read_margin }
import ../state/climate

pub view WeatherForm() {
  live humidity = climate.current.humidity

  <section class="weather" aria-label="Weather">
    <Temperature
      label="Indoors"
      degrees={climate.current.indoor}
      lowest={10}
      highest={30}
      on.change={climate.set_indoor(value)}
    />
    <Temperature
      label="Outdoors"
      degrees={climate.current.outdoor}
      lowest={-30}
      highest={20}
      on.change={climate.set_outdoor(value)}
    />
    <span>"Humidity"</span>
    <input
      type="range"
      aria-label="Humidity slider"
      min="1"
      max="100"
      value={@humidity}
      on.input={climate.set_humidity(value)}
    />
    <div class="input">
      <input
        type="number"
        min="1"
        max="100"
        aria-label="Humidity in the room, %"
        value={@humidity}
        on.change={climate.set_humidity(value)}
      />
      <span>"%"</span>
    </div>
    <SafetyMargin/>
  </section>
}

view SafetyMargin() {
  // Each refusal in a row draws the sentence anew, so that a screen reader says it again.
  var refusals = 0

  fn offer(margin: Margin?) {
    @refusals = if margin is none { @refusals + 1 } else { 0 }
    if margin is some(degrees) { climate.set_margin(degrees) }
  }

  <span>"Safety margin"</span>
  <input
    type="range"
    aria-label="Safety margin slider"
    min="0"
    max="5"
    step="0.1"
    value={climate.current.margin}
    on.input={offer(value)}
  />

  // This takes text, since a field for numbers drops what it can't read without giving the range.
  <div class="input">
    <input
      inputmode="decimal"
      autocomplete="off"
      aria-label="Safety margin, °C"
      value={climate.current.margin.without_exponent()}
      on.change={offer(read_margin(value))}
    />
    <span>"°C"</span>
  </div>
  <div class="refusal">
    if @refusals > 0 {
      <p class="danger" role="alert" key={@refusals}>
        "The safety margin has to be a number from 0 to 5 °C."
      </p>
    }
  </div>
}

view Temperature(label: Str, degrees: Celsius, lowest: Int, highest: Int, on.change: Celsius) {
  <span>{label}</span>
  <input
    type="range"
    aria-label="{label} slider"
    min={lowest}
    max={highest}
    step="0.5"
    value={degrees}
    on.input={on.change(value)}
  />
  <div class="input">
    <input
      type="number"
      step="any"
      min="-50"
      max="50"
      aria-label="{label}, °C"
      value={degrees}
      on.change={on.change(value)}
    />
    <span>"°C"</span>
  </div>
}
