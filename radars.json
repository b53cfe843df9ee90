{
  "radars": [
    {"name": "hill", "east": 0, "north": 0, "period": 4},
    {"name": "coast", "east": 60000, "north": -15000, "period": 6, "bearing_error": 0.2}
  ]
}
