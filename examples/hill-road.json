{
  "name": "Hill Road",
  "profile": [[0, 100], [4100, 100], [4400, 112], [4700, 100], [8000, 100]],
  "zone_mph": 25,
  "up": {
    "name": "Eastbound", "mph": 45, "vph": 300, "flagger": 3000,
    "signs": [
      { "at": 1500, "sign": "ROAD WORK AHEAD" },
      { "at": 2100, "sign": "ONE LANE ROAD AHEAD" },
      { "at": 2600, "sign": "FLAGGER AHEAD" }
    ]
  },
  "down": {
    "name": "Westbound", "mph": 45, "vph": 300, "flagger": 4100,
    "signs": [
      { "at": 5600, "sign": "ROAD WORK AHEAD" },
      { "at": 5000, "sign": "ONE LANE ROAD AHEAD" },
      { "at": 4500, "sign": "FLAGGER AHEAD" }
    ]
  }
}
