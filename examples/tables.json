{
  "heights": { "eye_ft": 3.5, "vehicle_ft": 2.0, "flagger_ft": 3.5 },
  "queues": {
    "lane_vph": 1500,
    "changeover_seconds": 8,
    "longest_cycle_seconds": 600,
    "feet_per_vehicle": 25,
    "surge_percent": 150
  },
  "main_road": [
    {
      "mph": 45, "sight_ft": 360, "warning_ft": 360,
      "signs": [
        { "sign": "ROAD WORK AHEAD", "min_ft": 350, "max_ft": 1000 },
        { "sign": "ONE LANE ROAD AHEAD", "min_ft": 350, "max_ft": 1000 },
        { "sign": "FLAGGER AHEAD", "min_ft": 350, "max_ft": 700 }
      ]
    },
    {
      "mph": 55, "sight_ft": 495, "warning_ft": 500,
      "signs": [
        { "sign": "ROAD WORK AHEAD", "min_ft": 500, "max_ft": 1500 },
        { "sign": "ONE LANE ROAD AHEAD", "min_ft": 500, "max_ft": 1500 },
        { "sign": "FLAGGER AHEAD", "min_ft": 500, "max_ft": 1000 }
      ]
    }
  ],
  "side_road_inside": [
    {
      "mph": 25, "sight_ft": 155, "warning_ft": 155,
      "signs": [
        { "sign": "ROAD WORK AHEAD", "min_ft": 100, "max_ft": 500 },
        { "sign": "FLAGGER AHEAD", "min_ft": 100, "max_ft": 500 }
      ]
    }
  ],
  "side_road_outside": [
    {
      "mph": 25, "sight_ft": 155, "warning_ft": 155,
      "signs": [{ "sign": "ROAD WORK AHEAD", "min_ft": 100, "max_ft": 500 }]
    }
  ]
}
