// The air on each side of the wall, the moisture that the room's air holds, and the safety margin.
import json { Json }
import ./merging { first_kept }

pub type Celsius = F64 where -50.0 <= it <= 50.0
pub type Humidity = Int where 1 <= it <= 100
pub type Margin = F64 where 0.0 <= it <= 5.0

// `margin` is how much colder than its drawing the real wall's indoor surface is taken to be.
pub data Weather { indoor: Celsius, outdoor: Celsius, humidity: Humidity, margin: Margin = 0.0 }
pub Weather is Json

pub const cold_night = Weather { indoor: 20.0, outdoor: -5.0, humidity: 55 }

// Mold can grow without any dew, once the air against a surface is this humid (ISO 13788).
pub const mold_humidity = 80

// These are the constants of the Magnus formula, for vapor over liquid water.
const magnus_b = 17.62
const magnus_c = 243.12

// The page writes a true minus sign. In many countries, a phone's keypad has a comma and no point.
pub fn read_number(typed: Str) -> F64? {
  typed.trim().replace("−", "-").replace(",", ".").to_float()
}

pub fn merge(before: Weather, mine: Weather, kept: Weather) -> Weather {
  Weather {
    indoor: first_kept(before.indoor, mine.indoor, kept.indoor),
    outdoor: first_kept(before.outdoor, mine.outdoor, kept.outdoor),
    humidity: first_kept(before.humidity, mine.humidity, kept.humidity),
    margin: first_kept(before.margin, mine.margin, kept.margin),
  }
}

pub fn Weather.coldest(self) -> F64 { min(@indoor, @outdoor) }

pub fn Weather.warmest(self) -> F64 { max(@indoor, @outdoor) }

pub fn Weather.is_warmer_outdoors(self) -> Bool { @outdoor > @indoor }

// Takes the margin off an indoor surface's temperature. No cell is ever colder than the coldest
// air, so it stops there.
pub fn Weather.lowered(self, surface: F64) -> F64 {
  claim identical(result, max(surface - @margin, min(@indoor, @outdoor)))

  // A margin never warms a surface, and one of 0 changes nothing.
  claim if @coldest() <= surface <= @warmest() { @coldest() <= result <= surface }
  claim if @coldest() <= surface <= @warmest() and @margin == 0.0 { result == surface }

  max(surface - @margin, @coldest())
}

pub fn Weather.dew_point(self) -> F64 {
  claim if @humidity == 100 { result == @indoor }
  tested claim result <= @indoor

  @temperature_for(100)
}

// A surface is at risk of mold at this temperature or below.
pub fn Weather.mold_point(self) -> F64 {
  tested claim result > @dew_point()

  @temperature_for(mold_humidity)
}

// Returns the temperature at which the room's air would have another relative humidity.
fn Weather.temperature_for(self, humidity: Humidity) -> F64 {
  // The formula would round, and a surface that's exactly at the dew point has to count as damp.
  if humidity == @humidity { return @indoor }
  exponent = (F64(@humidity) / F64(humidity)).ln() + magnus_b * @indoor / (magnus_c + @indoor)
  magnus_c * exponent / (magnus_b - exponent)
}

// Returns the highest humidity of the room at which a surface stays above the dew point.
pub fn Weather.highest_dry_humidity(self, surface: F64) -> Humidity? {
  claim if result is some(humidity) { surface > Weather { ..self, humidity }.dew_point() }
  claim every humidity in 1..=100 {
    if humidity > (result else 0) { not (surface > Weather { ..self, humidity }.dew_point()) }
  }

  for humidity in reverse 1..=100 {
    if surface > Weather { ..self, humidity }.dew_point() { return humidity }
  }

  none
}

pub proof fn more_margin_is_never_warmer(weather: Weather, margin: Margin, surface: F64) {
  require weather.margin <= margin, -50.0 <= surface <= 50.0
  claim Weather { ..weather, margin }.lowered(surface) <= weather.lowered(surface)
  claim identical(Weather { ..weather, margin }.dew_point(), weather.dew_point())
  claim identical(Weather { ..weather, margin }.mold_point(), weather.mold_point())
}
