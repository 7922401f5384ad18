{
  "name": "Ridge Road culvert, mended",
  "profile": [
    [0, 480.0], [1500, 486.0], [2200, 514.0], [2300, 517.0], [2400, 518.0], [2500, 517.0],
    [2600, 514.0], [3000, 498.0], [3400, 494.0], [4000, 496.0], [7000, 520.0]
  ],
  "zone_mph": 25,
  "up": {
    "name": "Eastbound", "mph": 45, "vph": 420, "flagger": 2150,
    "signs": [
      { "at": 400, "sign": "ROAD WORK AHEAD" },
      { "at": 1100, "sign": "ONE LANE ROAD AHEAD" },
      { "at": 1650, "sign": "FLAGGER AHEAD" }
    ]
  },
  "down": {
    "name": "Westbound", "mph": 45, "vph": 260, "flagger": 3800,
    "signs": [
      { "at": 5400, "sign": "ROAD WORK AHEAD" },
      { "at": 4650, "sign": "ONE LANE ROAD AHEAD" },
      { "at": 4200, "sign": "FLAGGER AHEAD" }
    ]
  },
  "side_roads": [
    {
      "name": "Mill Lane", "junction": 3500, "mph": 25, "vph": 20, "flagger": 20,
      "profile": [[0, 494.3], [800, 502.0]],
      "signs": [
        { "at": 300, "sign": "ROAD WORK AHEAD" },
        { "at": 150, "sign": "FLAGGER AHEAD" }
      ]
    },
    {
      "name": "Quarry Road", "junction": 4300, "mph": 25, "vph": 30,
      "profile": [[0, 498.4], [800, 490.0]],
      "signs": [{ "at": 300, "sign": "ROAD WORK AHEAD" }]
    }
  ]
}
