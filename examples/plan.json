{
  "lanes": [2, 2],
  "recirculation": {"capacity": 3, "travel_ms": 500},
  "pallets": {
    "a": [["water", "water"], ["chips"]],
    "b": [["cola"], ["tea", "eggs"]]
  }
}
