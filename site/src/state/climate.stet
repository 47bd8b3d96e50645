// The weather, with its safety margin, that every wall and version is tried in.
import storage
import ../rules/weather { Celsius, Humidity, Margin, cold_night }
import ./sharing

live saved = storage.slot("weather", cold_night)
live writer = sharing.writer(@saved, "weather", weather.merge)

pub live current = @saved.value
pub live has_save_failed = @saved.has_failed
pub live is_unreadable = @saved.is_unreadable

pub fn set_indoor(degrees: Celsius) { @writer.change(it => it.indoor = degrees) }

pub fn set_outdoor(degrees: Celsius) { @writer.change(it => it.outdoor = degrees) }

pub fn set_humidity(percent: Humidity) { @writer.change(it => it.humidity = percent) }

pub fn set_margin(degrees: Margin) { @writer.change(it => it.margin = degrees) }

pub fn save_again() {
  @writer.change(_ => {})
}
