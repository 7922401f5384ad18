# Can Drivers See the Flagger

`flagger` checks a one-lane closure against hills, side roads and expected queues. For each approach it reports signs that are missing, out of order or badly spaced, entrances with no warning, and queues that would end beyond the signs or behind a crest.

    stet build -o tmp/flagger
    tmp/flagger examples/ridge-road.json --tables examples/tables.json

That layout fails, and its report begins:

    Ridge Road culvert
    730 vehicles an hour arrive, and taking turns can clear 1275. A cycle takes 176 s.

    Eastbound (main road, 45 mph): 2 problems
      The queue reaches back 775 ft, to station 2225.
      - Queue too near the signs: it ends 275 ft after the first sign, at station 1950. Drivers need 360 ft of warning.
      - Queue hidden at station 2433 to 2704: the crest at station 2400 leaves 314 ft of clear view to a vehicle at station 2550. Drivers need 360 ft.

examples/ridge-road-mended.json moves the flagger in front of the hill, mends the rest, and passes.

The exit code is 0 for a pass, 1 for a fail, 2 if the input couldn't be checked, and 3 if the report or a saved layout couldn't be written.

Only the road's height is traced. Bends, trees, fog and darkness aren't, so a pass doesn't replace a look at the site.

## Suggestions
    tmp/flagger examples/ridge-road.json --tables examples/tables.json --suggest 50 --save new.json

`--suggest STEP` follows the report with the changes that make the layout pass, or says why there are none. STEP is whole feet, from 10 to 1000. The exit code is still the given layout's.

    Suggestion: a zone from station 2400 to 3800, with a cycle of 275 s.
    Eastbound: move the flagger back 600 ft, to station 2400.
    Eastbound: take down ROAD WORK AHEAD at station 1950.
    ...
    Eastbound: set ROAD WORK AHEAD at station 815.
    ...
    Mill Lane: add a flagger at side station 0.

Each approach has its flagger's line, then the old signs to take down, then the new ones to set. An old sign that's replaced is listed in your layout's order and spelling, even if a new one goes at the same station.

`--save FILE` writes the layout that those lines give, for you to edit and check. It refuses a FILE that exists, and writes nothing if there's no suggestion.

**Nobody has checked for room to stand at the suggested stations,** or for room to set a sign. One may be on a bridge, in a junction or where there's no shoulder.

Each main flagger stays, or moves away from the zone by a multiple of STEP to a station on the profile. The passing pair with the least total move wins, and on a tie the one that moves `up` less. For each pair:
- Queues come from the layout's `cycle_seconds`, if it has one, and the saved layout keeps it. The pair is skipped if its zone is too long for that cycle to clear the traffic.
- A junction that the zone now covers is inside it, and takes a turn. The pair is skipped if `side_road_inside` has no row for that road.
- A side road inside the zone with no flagger gets one at side station 0.
- The main road's signs are settled, and then the side roads'. An approach keeps its signs if there's no fault with them or with its queue's warning. Otherwise one of each sign in its own road's row replaces the old signs that the row names.
- Each new gap starts at `min_ft`. If the queue needs more warning, the gap after the warning sign widens by just enough, up to its `max_ft`, then the next toward the stop, and so on.

When no pair passes, it names each approach that fails at every pair. It then points out what in your own input may be the obstacle:

    Quarry Road: pairs that cover its junction were skipped, since side_road_inside has no row for 30 mph.
    Without the planned cycle, a pair passes at a cycle of 275 s.

The first is given for each such road whose junction any allowed pair covers, whatever else is wrong with that pair. The second gives the cycle of the suggestion that you'd get with no `cycle_seconds`, if there is one. That layout isn't saved. A lane that's overloaded as it stands gets neither line.

These are **never tried,** so a layout may exist that passes when there's no suggestion, or with less change:
- moving a main flagger toward the work, between steps, or off the profile
- moving a side road's flagger, or adding one anywhere but side station 0
- any other spacing, a repeated sign, or moving signs that have no fault, even so that they'd serve a side road
- taking down a side road's signs so that the main road's serve it
- changing a speed, a count, a profile or the tables, planning another cycle, or closing a side road.

Three miles of survey with ten side roads take about a second at a step of 50, even when nothing passes. Halving the step can take four times as long. If nothing passes at a planned cycle, the search runs again without it.

## The layout
Both files are JSON, so start from a copy of the examples. A *station* is a position along the road in whole feet: 24+50 is `2450`. Fields marked ? may be left out.

| Field | Holds |
|-|-|
| `name` | The report's title. |
| `profile` | `[station, elevation]` points, by rising station, with up to three decimals of a foot. Straight grades join them, so survey crests closely. It has to reach a sight distance past the longest queue. |
| `zone_mph` | The speed of traffic in the open lane. |
| `cycle_seconds`? | The cycle that the flaggers will run, in whole seconds, from 1 to the tables' `longest_cycle_seconds`. Any other number is refused. **Without it, the shortest cycle is assumed,** which gives the shortest queues. See Queues. |
| `up`, `down` | Traffic toward higher stations, and toward lower ones. Each has a `name`, an approach speed `mph`, a peak count `vph` (vehicles an hour, without the side roads' traffic), its `flagger`'s station, and `signs`?, as in `{"at": 1950, "sign": "ROAD WORK AHEAD"}`. The work zone lies between the two flaggers. |
| `side_roads`? | Each has a `name`, the main road's station at its `junction`, `mph`, the `vph` that come out of it, and its own `profile`, `signs`? and `flagger`?. Those three use *side stations*, which are feet from the junction. Outside the zone, every side road's profile has to show a clear view of a vehicle waiting at the junction, for that road's own `sight_ft`, whichever signs serve it. Inside the zone, the view is traced only as far as the road's flagger. |

Each direction and side road needs a name of its own, so call the legs of a crossroads something like "Mill Lane north" and "Mill Lane south". Names are matched as signs are, ignoring case and spaces at the ends. A layout that repeats one is refused, even if it was saved by an earlier version.

## The agency's tables
The program has no distances of its own. **The numbers in examples/tables.json are only an illustration,** so replace them with your agency's.

| Field | Holds |
|-|-|
| `heights` | The driver's `eye_ft`, and the points that have to be seen on a stopped vehicle (`vehicle_ft`) and a flagger (`flagger_ft`). |
| `queues` | What the lane carries while it flows (`lane_vph`), the `changeover_seconds` lost at each turn, the `longest_cycle_seconds` allowed, `feet_per_vehicle`, and `surge_percent`, where 150 plans for one and a half times the average queue. |
| `main_road`, `side_road_inside`?, `side_road_outside`? | A row for each `mph` in use, on the main road and on side roads that join inside or outside the zone. |
| a row's `sight_ft` | How far ahead a driver has to see the flagger or a stopped vehicle. |
| a row's `warning_ft` | The least distance from the sign that warns of the queue to the back of it. |
| a row's `warning_sign`? | Which of the row's signs that is. Without it the first sign counts, so a queue may cover all the others. |
| a row's `signs` | Each `sign` in driving order, with the `min_ft` and `max_ft`? from it to the next, or from the last to the flagger or junction. **Only `max_ft` limits how far back a sign may stand.** Without it, a sign ten miles back counts. |

## Queues
In a cycle, each direction and each side road inside the zone gets one turn. Each turn loses the time to drive the whole zone at `zone_mph`, plus the changeover. A side road's drive starts at its flagger, so that distance from the junction is added, or 0 if it has none. Each drive is rounded up once, to whole seconds. Unless the layout plans one, the cycle is the shortest that clears all arrivals:

    cycle = lost seconds × lane_vph / (lane_vph − all arriving vph)

If there's none within `longest_cycle_seconds`, every approach fails. Otherwise a queue holds one cycle's arrivals times the surge, rounded up to whole vehicles.

With `cycle_seconds`, every queue holds that cycle's arrivals instead, and the signs, sight lines and survey have to cover it. The capacity in the report is still what the agency's longest cycle can clear:

    700 vehicles an hour arrive, and taking turns can clear 1310. The planned cycle takes 240 s.

**A planned cycle that's less than the shortest fails every approach,** since it leaves vehicles over at each turn. The report then adds:

    OVER CAPACITY at that cycle: clearing the traffic takes at least 143 s.

## Settled limits
- A planned cycle that's too short fails with exit code 1. It isn't refused as input.
- The surge lengthens queues and isn't counted against capacity, so one that lasts several cycles isn't covered.
- A side road with counted signs of its own is held to its own row, even where the main road's would serve it.
- A suggestion leaves alone any sign that its row doesn't name, even one that the flagger has moved past.
- Queues come from the planned cycle, or else the shortest that clears the traffic, times the agency's surge. Flaggers who take longer turns get longer queues than the ones that were checked.
- Every listed side road inside the zone, even a driveway with a count of zero, needs a flagger and takes a turn. So many driveways can leave no capacity.
- Nothing is traced around a corner, so a queue may end just short of a junction and pass.

## What's proved, and what's only tested
src/safety.stet says what a safe layout is, in terms of the two input files and without calling the program's code. For every layout and set of tables, once they've been read, these are proved:
- **The verdicts.** Each direction and each side road gets its own, under its own name, and the layout passes exactly when all of them do. An approach passes exactly when:
  - the cycle clears the traffic
  - it has all its signs, in order and spaced as the row for its kind of road and its own speed says
  - a copy of the row's `warning_sign`, or of any of them if it names none, is far enough before its queue
  - its profile is long enough, and hides neither the flagger nor any foot of the queue, at the tables' heights and sight distance
  - it has a flagger, if it's a side road inside the zone.

  NOTES.md says which signs, queue and ground apply to a side road outside the zone. That choice is proved too.
- **The signs that are asked for.** Any sign that a side road lacks is one of its own row's. Putting that into the report's lines is only tested.
- **The traffic.** A layout never passes unless its cycle is one that the agency allows, and clears all the counted traffic, side roads included. That's the planned cycle, or else the shortest that will do. It has time for every changeover, and every drive from a flagger through the zone. On every road, the queues that are checked are that cycle's, with exactly the length given under Queues. The surge lengthens those queues, but isn't part of the traffic that the cycle has to clear.
- **The refusals.** The check refuses a layout exactly when two of its approaches have one name, one of its approach speeds has no row in the right table, a side road outside the zone has a flagger, its `cycle_seconds` isn't from 1 to the tables' longest, or any row's `warning_sign` isn't one of its signs.
- **The ground.** Each height is on the straight grade between two surveyed points, rounded down to 0.001 ft.
- **The harms,** in src/harms.stet. In a layout that passes:
  - Neither the warning signs nor the survey run out before the back of a main road's queue. If the row names a `warning_sign`, that's the one that counts.
  - Nobody gets from a side road to the work without passing a sign that the tables name.
  - No hill as high as both ends of the sight line stands between a driver who needs to stop and the flagger, or any part of the queue, on the same road.
  - No such hill hides a vehicle waiting at a junction outside the zone from that side road's drivers.
  - On a side road, all the ground under those sight lines was surveyed.
- **Changing the input.** Adding a `warning_sign` or a `cycle_seconds` where there was none never turns a fail into a pass. Moving a side road's flagger back never shortens the cycle or raises the capacity.
- **Suggestions,** in the terms of src/promises.stet.
  - A suggested layout passes against the same tables, and keeps the whole zone. It differs only in its main flaggers, its signs and any side flaggers added at side station 0.
  - The program arranges one layout for each allowed pair of stations. None of those with a smaller move passes, and "No suggestion" means that none of those passes. That it arranges them as described under Suggestions is only tested.
  - When no pair passes, a side road is named for a missing row exactly when `side_road_inside` lacks its speed and an allowed pair covers its junction. The planned cycle is blamed if any pair passes without it, and the cycle that's given is that of a layout that passes. That it's the nearest such layout's is only tested.
  - For a given queue, the gaps worked out for new signs keep to their limits, and widen in turn by just enough. They're only given up on if the widest are too short. Setting the signs at those gaps, for the right queue, is only tested.
- **Saving.** The only file that's written is the suggested layout, by a call that never replaces one. If the program accepts that file as input, it reads the very same layout. That the file does get written, and is accepted, is only tested.
- **The exit code.** A check only exits with 0 if the layout that was read passes against the tables that were read. The report that's printed comes from that same check, and any suggestion from a search on those same files.

The proofs cover the calls that return, and take the `unicode` library's word for whether two names match. They show that the program follows the method described here, and not that the method suits a real road (see Settled limits).

Only tested:
- Which problems a failing approach lists. A separate, slow model checks them on random layouts, speeds and tables: each fault of the signs, each hidden station of a queue, each unsurveyed station, the queue's length and the signs that aren't counted. The crest that's blamed is tested on examples.
- How a pair is arranged: which roads get a flagger, which approaches get new signs, and the stations and names of those signs. Also which approaches fail at every pair, and the cycle that's given in place of a planned one. A second slow model, which tries every pair, checks these on random layouts.
- That doing just what a suggestion prints gives the layout that's saved. The printed lines are read back and followed, on random layouts.
- A crest's sight distance, against the textbook formula.
- Reading the files, including that no number has a default, on examples and damaged input. The line that's given for a slip in a survey, or a repeat in the tables, is tested on random lists.
- The words and numbers that are printed, including the PASS or FAIL line, and the approach or sign that a refusal names. Also which exit code a pass, a fail or an error gets.

Checked at run time: numbers against the ranges in src/units.stet and src/tables.stet as they're read, and overflow.
