// The weather, with its safety margin, that every wall and version is tried in.
import storage
import ../rules/weather { Celsius, Humidity, Margin, cold_night }

live saved = storage.slot("weather", cold_night)

pub live current = @saved.value
pub live has_save_failed = @saved.has_failed
pub live is_unreadable = @saved.is_unreadable

pub fn set_indoor(degrees: Celsius) { @saved.change(it => it.indoor = degrees) }

pub fn set_outdoor(degrees: Celsius) { @saved.change(it => it.outdoor = degrees) }

pub fn set_humidity(percent: Humidity) { @saved.change(it => it.humidity = percent) }

pub fn set_margin(degrees: Margin) { @saved.change(it => it.margin = degrees) }

pub fn save_again() {
  @saved.change(_ => {})
}
