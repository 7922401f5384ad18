Ridge Road culvert, mended
730 vehicles an hour arrive, and taking turns can clear 1100. A cycle takes 312 s.

Eastbound (main road, 45 mph): ok
  The queue reaches back 1375 ft, to station 775.

Westbound (main road, 45 mph): ok
  The queue reaches back 950 ft, to station 4750.

Mill Lane (side road inside the zone, 25 mph): ok
  The queue reaches back 75 ft, to side station 95.

Quarry Road (side road outside the zone, 25 mph): ok
  The queue reaches back 600 ft, to side station 100.

PASS: no problems on any of 4 approaches.
