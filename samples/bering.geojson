{
  "type": "Feature",
  "properties": { "name": "Bering Strait" },
  "geometry": {
    "type": "Polygon",
    "coordinates": [[[165, 60], [-150, 60], [-150, 72], [165, 72], [165, 60]]]
  }
}
