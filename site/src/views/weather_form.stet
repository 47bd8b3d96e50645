// The two temperatures, the humidity and the safety margin. Each has a slider for the usual range,
// and a field for more.
import ../rules/weather { Celsius, Humidity, Margin, read_number }
import ../state/climate

// A phone's keypads for numbers may have no minus, so the temperatures ask for its whole keyboard.
table Setting | label: Str | field: Str | unit: Str | keyboard: Literal | slider: (Int, Int)
    | notch: F64 {
  indoor   | "Indoors"       | "Indoors, °C"             | "°C" | "text"    | (10, 30)  | 0.5
  outdoor  | "Outdoors"      | "Outdoors, °C"            | "°C" | "text"    | (-30, 20) | 0.5
  humidity | "Humidity"      | "Humidity in the room, %" | "%"  | "numeric" | (1, 100)  | 1.0
  margin   | "Safety margin" | "Safety margin, °C"       | "°C" | "decimal" | (0, 5)    | 0.1
}

table explain(setting: Setting) -> Str {
  :indoor   => "Indoors has to be a number from −50 to 50 °C."
  :outdoor  => "Outdoors has to be a number from −50 to 50 °C."
  :humidity => "Humidity has to be a whole number from 1 to 100."
  :margin   => "The safety margin has to be a number from 0 to 5 °C."
}

fn current(setting: Setting) -> F64 {
  match setting {
    :indoor => climate.current.indoor
    :outdoor => climate.current.outdoor
    :humidity => F64(climate.current.humidity)
    :margin => climate.current.margin
  }
}

// Returns false if the number is out of the setting's range.
fn set(setting: Setting, number: F64) -> Bool {
  match setting {
    :indoor => climate.set_indoor(Celsius.of(number) else return false)
    :outdoor => climate.set_outdoor(Celsius.of(number) else return false)
    :humidity if number != number.round() => return false
    :humidity => climate.set_humidity(Humidity.of(number.to_int_clamped()) else return false)
    :margin => climate.set_margin(Margin.of(number) else return false)
  }

  true
}

pub view WeatherForm() {
  var refused: Setting? = none

  // Each refusal in a row draws the sentence anew, so that a screen reader says it again.
  var refusals = 0

  fn offer(setting: Setting, number: F64?) {
    if not (number is some(read) and set(setting, read)) {
      (@refused, @refusals) = (setting, @refusals + 1)
    } else if @refused == setting {
      @refused = none
    }
  }

  <section class="weather" aria-label="Weather">
    for setting in Setting.all {
      <Row setting={setting} on.offer={offer(setting, value)}/>
    }
    <div class="refusal">
      if @refused is some(setting) {
        <p class="danger" role="alert" key={@refusals}>{explain(setting)}</p>
      }
    </div>
  </section>
}

view Row(setting: Setting, on.offer: F64?) {
  // The arrows step by one, as they would in a field for numbers. The margin is left out, since
  // it's set in tenths, and a whole degree is a fifth of its range. Its slider takes the arrows.
  fn step(event: KeyEvent, typed: Str, by: F64) {
    if setting == :margin { return }
    event.prevent_default()

    // The rounding keeps −0.9 + 1 from showing as 0.09999999999999998.
    on.offer(read_number(typed).map(number => ((number + by) * 1e9).round() / 1e9))
  }

  <span>{setting.label}</span>
  <input
    type="range"
    aria-label="{setting.label} slider"
    min={setting.slider.0}
    max={setting.slider.1}
    step={setting.notch}
    value={current(setting)}
    on.input={on.offer(value)}
  />

  // This takes text, since a field for numbers drops the characters that it doesn't know, and so
  // reads "−5" as 5 and "2,5" as 25.
  <div class="input">
    <input
      inputmode={setting.keyboard}
      autocomplete="off"
      spellcheck="false"
      aria-label={setting.field}
      value={current(setting).without_exponent()}
      on.change={on.offer(read_number(value))}
      on.keydown.up={step(event, value, 1.0)}
      on.keydown.down={step(event, value, -1.0)}
    />
    <span>{setting.unit}</span>
  </div>
}
