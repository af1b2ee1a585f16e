{
  "type": "Feature",
  "properties": { "name": "Indonesia, roughly" },
  "geometry": {
    "type": "MultiPolygon",
    "coordinates": [
      [[[95, 6], [101, -3], [106, -6], [106, -3], [98, 5], [95, 6]]],
      [[[105, -7], [114, -9], [114, -7], [106, -6], [105, -7]]],
      [[[109, 2], [110, -3], [116, -4], [119, 1], [117, 4], [109, 2]]],
      [[[119, -6], [123, -5], [125, 2], [120, 1], [119, -6]]],
      [[[131, -1], [138, -8], [141, -9], [141, -3], [131, -1]]]
    ]
  }
}
