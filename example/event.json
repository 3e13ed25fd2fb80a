{
  "velocity_km_s": { "east": 12, "north": 5 },
  "prediction": { "time": "03:14:20", "uncertainty_s": 1.5, "duration_s": 4, "magnitude_drop": 2.5 },
  "observers": [
    { "name": "Alder", "east_km": -20, "north_km": 14, "record": "alder.csv" },
    { "name": "Birch", "east_km": 10, "north_km": 14, "record": "birch.csv" },
    { "name": "Cedar", "east_km": 31, "north_km": 14, "record": "cedar.csv" },
    { "name": "Dogwood", "east_km": -14, "north_km": -12, "record": "dogwood.csv" },
    { "name": "Elm", "east_km": 5, "north_km": -14, "record": "elm.csv" },
    { "name": "Fir", "east_km": -2, "north_km": -24, "record": "fir.csv" },
    { "name": "Gum", "east_km": 22, "north_km": -21, "record": "gum.csv" },
    { "name": "Hazel", "east_km": -5, "north_km": -36, "record": "hazel.csv" }
  ]
}
