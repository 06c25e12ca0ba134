# A drifting buoy, with an optional wind sensor and a chain of thermistors.
station:  unsigned 12
latitude: signed 15 scale 0.01 unit "deg"
pressure: unsigned 11 scale 0.1 offset 850 unit "hPa"
has_wind: unsigned 1
spare 2

if has_wind {
  wind_speed: unsigned 8 scale 0.25 unit "m/s"
}

levels: unsigned 3
repeat profile[levels] {
  depth:       unsigned 9 scale 0.5 unit "m"
  temperature: signed 13 scale 0.01 unit "°C"
}
