{
  "time_zone": "Australia/Sydney",
  "weekend": ["saturday", "sunday"],
  "holidays": ["2027-01-26", "2027-03-26", "2027-03-29"],
  "agencies": {
    "fire": {"days": 10, "parts": ["exits", "access"], "chase": {"before": [3, 1], "every": 5}},
    "roads": {"days": 15, "parts": ["access"]},
    "water": {"days": 20, "parts": ["drains"], "chase": {"before": [5]}}
  }
}
