{
  "type": "Feature",
  "properties": {"name": "Russia"},
  "geometry": {"type": "MultiPolygon", "coordinates": [
    [[[28,56], [32,52], [40,49.5], [37,45], [47.7,41.2], [47,49], [61,51], [70,55.3], [87,49],
      [98,50], [116,50], [124,53.5], [135,48.4], [131,42.5], [141,52], [136,54.6], [143,59.3],
      [160,61.5], [156.7,51], [164,59.8], [179,62.5], [-173,64.3], [-169.7,66], [178,69.5],
      [140,72.7], [113,73.7], [104,77.7], [69,73], [44,68.5], [31,69.7], [31.5,62.9], [28,60],
      [28,56]]],
    [[[45,80], [62,80], [62,81.8], [45,81.8], [45,80]]],
    [[[19.7,54.3], [22.8,54.3], [22.8,55.2], [19.7,55.2], [19.7,54.3]]]
  ]}
}
