// The two temperatures and the humidity. Each has a slider for the usual range, and a field for
// more.
import ../rules/weather { Celsius }
import ../state/climate

pub view WeatherForm() {
  live humidity = climate.current.humidity

  <section class="weather" aria-label="Weather">
    <Temperature
      label="Indoors"
      degrees={climate.current.indoor}
      lowest={10}
      highest={30}
      on.change={climate.set_indoor(value)}
    />
    <Temperature
      label="Outdoors"
      degrees={climate.current.outdoor}
      lowest={-30}
      highest={20}
      on.change={climate.set_outdoor(value)}
    />
    <span>"Humidity"</span>
    <input
      type="range"
      aria-label="Humidity slider"
      min="1"
      max="100"
      value={@humidity}
      on.input={climate.set_humidity(value)}
    />
    <div class="input">
      <input
        type="number"
        min="1"
        max="100"
        aria-label="Humidity in the room, %"
        value={@humidity}
        on.change={climate.set_humidity(value)}
      />
      <span>"%"</span>
    </div>
  </section>
}

view Temperature(label: Str, degrees: Celsius, lowest: Int, highest: Int, on.change: Celsius) {
  <span>{label}</span>
  <input
    type="range"
    aria-label="{label} slider"
    min={lowest}
    max={highest}
    step="0.5"
    value={degrees}
    on.input={on.change(value)}
  />
  <div class="input">
    <input
      type="number"
      step="any"
      min="-50"
      max="50"
      aria-label="{label}, °C"
      value={degrees}
      on.change={on.change(value)}
    />
    <span>"°C"</span>
  </div>
}
