Ridge Road culvert
730 vehicles an hour arrive, and taking turns can clear 1275. A cycle takes 176 s.

Eastbound (main road, 45 mph): 2 problems
  The queue reaches back 775 ft, to station 2225.
  - Queue too near the signs: it ends 275 ft after the first sign, at station 1950. Drivers need 360 ft of warning.
  - Queue hidden at station 2433 to 2704: the crest at station 2400 leaves 314 ft of clear view to a vehicle at station 2550. Drivers need 360 ft.

Westbound (main road, 45 mph): 1 problem
  The queue reaches back 550 ft, to station 4350.
  - Signs out of order: ROAD WORK AHEAD at station 4650 belongs before ONE LANE ROAD AHEAD at station 5100.

Mill Lane (side road inside the zone, 25 mph): 2 problems
  The queue reaches back 50 ft, to side station 50.
  - No warning: this approach needs ROAD WORK AHEAD, then FLAGGER AHEAD.
  - No flagger: nobody stops these drivers from entering the open lane.

Quarry Road (side road outside the zone, 25 mph): ok
  The queue reaches back 575 ft, to side station 75.

FAIL: problems on 3 of 4 approaches.
