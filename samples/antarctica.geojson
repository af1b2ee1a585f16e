{
  "type": "Feature",
  "properties": { "name": "Antarctica, roughly" },
  "geometry": {
    "type": "Polygon",
    "coordinates": [[
      [0, -70], [35, -69], [54, -66], [72, -69], [100, -66], [135, -66], [170, -71], [165, -78],
      [-160, -78], [-135, -74], [-100, -73], [-75, -72], [-57, -63], [-61, -75], [-40, -78],
      [-15, -72], [0, -70]
    ]]
  }
}
