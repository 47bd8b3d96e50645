// The weather, with its safety margin, that every wall and version is tried in.
import storage
import ../rules/weather { Celsius, Humidity, Margin, cold_night }
import ./keeping

const storage_key = "weather"

live slot = storage.slot(storage_key, cold_night)
pub live keeper = keeping.keeper(@slot, storage_key, weather.merge)
pub live current = @keeper.value

pub fn set_indoor(degrees: Celsius) { @keeper.change(it => it.indoor = degrees) }

pub fn set_outdoor(degrees: Celsius) { @keeper.change(it => it.outdoor = degrees) }

pub fn set_humidity(percent: Humidity) { @keeper.change(it => it.humidity = percent) }

pub fn set_margin(degrees: Margin) { @keeper.change(it => it.margin = degrees) }
