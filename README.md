# Can Drivers See the Flagger

When roadwork closes one lane, flaggers stop traffic and let each direction through in turn. `flagger` checks a plan for such a closure against hills, side roads and expected queues. It finds the places where drivers would meet stopped traffic before they had enough warning, and it can suggest a plan that passes.

**Only the road's height is traced.** Bends, trees, fog and darkness aren't, so a pass doesn't replace a look at the site.

## Checking a layout
You give it two JSON files: your *layout* of the site, and the agency's *tables* of distances. This layout is examples/hill-road.json. It closes a lane from station 3000 to 4100, just west of a 12 ft hill. A *station* is a position along the road in whole feet, so 24+50 is `2450`.

```json
{
  "name": "Hill Road",
  "profile": [[0, 100], [4100, 100], [4400, 112], [4700, 100], [8000, 100]],
  "zone_mph": 25,
  "up": {
    "name": "Eastbound", "mph": 45, "vph": 300, "flagger": 3000,
    "signs": [
      { "at": 1500, "sign": "ROAD WORK AHEAD" },
      { "at": 2100, "sign": "ONE LANE ROAD AHEAD" },
      { "at": 2600, "sign": "FLAGGER AHEAD" }
    ]
  },
  "down": {
    "name": "Westbound", "mph": 45, "vph": 300, "flagger": 4100,
    "signs": [
      { "at": 5600, "sign": "ROAD WORK AHEAD" },
      { "at": 5000, "sign": "ONE LANE ROAD AHEAD" },
      { "at": 4500, "sign": "FLAGGER AHEAD" }
    ]
  }
}
```

Build the program and check that layout, from the top of this project:

```sh
stet build -o tmp/flagger
tmp/flagger examples/hill-road.json --tables examples/tables.json
```

Each direction and each side road is an *approach*, and gets its own verdict. Here the hill hides the flagger from westbound drivers:

```
Hill Road
600 vehicles an hour arrive, and taking turns can clear 1310. A cycle takes 127 s.

Eastbound (main road, 45 mph): ok
  The queue reaches back 400 ft, to station 2600.

Westbound (main road, 45 mph): 2 problems
  The queue reaches back 400 ft, to station 4500.
  - Flagger hidden: the crest at station 4400 leaves 351 ft of clear view to the flagger at station 4100. Drivers need 360 ft.
  - Queue hidden at station 4100 to 4370: the crest at station 4400 leaves 134 ft of clear view to a vehicle at station 4340. Drivers need 360 ft.

FAIL: problems on 1 of 2 approaches.
```

The exit code is 0 for a pass, 1 for a fail, 2 if the input was refused, and 3 if the report or a saved layout couldn't be written. For a layout with side roads, see examples/ridge-road.json, which fails, and examples/ridge-road-mended.json, which passes.

## Getting a suggestion
```sh
tmp/flagger examples/hill-road.json --tables examples/tables.json --suggest 50 --save tmp/new.json
```

`--suggest STEP` tries moving the flaggers back STEP feet at a time, where STEP is a whole number from 10 to 1000. After the report, it prints the changes that make the layout pass, or says why there are none. The exit code is still the given layout's.

```
Suggestion: a zone from station 3000 to 4400, with a cycle of 157 s.
Westbound: move the flagger back 300 ft, to station 4400.
Westbound: take down ROAD WORK AHEAD at station 5600.
Westbound: take down ONE LANE ROAD AHEAD at station 5000.
Westbound: take down FLAGGER AHEAD at station 4500.
Westbound: set ROAD WORK AHEAD at station 5450.
Westbound: set ONE LANE ROAD AHEAD at station 5100.
Westbound: set FLAGGER AHEAD at station 4750.
```

`--save FILE` writes the layout that those lines give, for you to edit and check. It refuses a FILE that exists, and writes nothing if there's no suggestion.

**Nobody has checked for room to stand at the suggested stations,** or for room to set a sign. One may be on a bridge, in a junction or where there's no shoulder.

## The layout
Start from a copy of an example. In both files, the fields marked ? may be left out.

| Field | Holds |
|-|-|
| `name` | The report's title. |
| `profile` | `[station, elevation]` points, by rising station, with up to three decimals of a foot. Straight grades join them, so survey crests closely. An approach fails unless it reaches a sight distance past the longest queue. |
| `zone_mph` | The speed of traffic in the open lane. |
| `cycle_seconds`? | The cycle that the flaggers will run, in whole seconds, from 1 to the tables' `longest_cycle_seconds`. Any other number is refused. **Without it, the shortest cycle is assumed,** which gives the shortest queues. See Queues. |
| `up`, `down` | Traffic toward higher stations, and toward lower ones. Each has a `name`, an approach speed `mph`, a peak count `vph` (vehicles an hour, without the side roads' traffic), its `flagger`'s station, and `signs`?, as in `{"at": 1950, "sign": "ROAD WORK AHEAD"}`. The work zone lies between the two flaggers. |
| `side_roads`? | Each has a `name`, the main road's station at its `junction`, `mph`, the `vph` that come out of it, and its own `profile`, `signs`? and `flagger`?. Those three use *side stations*, which are feet from the junction. |

Each direction and side road needs a name of its own, so call the legs of a crossroads something like "Mill Lane north" and "Mill Lane south". A layout that repeats a name is refused. The names of approaches and of signs are matched ignoring case and spaces at the ends.

## The agency's tables
The program has no distances of its own. **The numbers in examples/tables.json are only an illustration,** so replace them with your agency's.

| Field | Holds |
|-|-|
| `heights` | The driver's `eye_ft`, and the points that have to be seen on a stopped vehicle (`vehicle_ft`) and a flagger (`flagger_ft`). |
| `queues` | What the lane carries while it flows (`lane_vph`), the `changeover_seconds` lost at each turn, the `longest_cycle_seconds` allowed, `feet_per_vehicle`, and `surge_percent`, where 150 plans for one and a half times the average queue. |
| `main_road`, `side_road_inside`?, `side_road_outside`? | A row for each `mph` in use, on the main road and on side roads that join inside or outside the zone. A speed with no row in the right table is refused. |
| a row's `sight_ft` | How far ahead a driver has to see the flagger or a stopped vehicle. |
| a row's `warning_ft` | The least distance from the sign that warns of the queue to the back of it. |
| a row's `warning_sign`? | Which of the row's signs that is. Without it the first sign counts, so a queue may cover all the others. A name that the row doesn't list is refused. |
| a row's `signs` | Each `sign` in driving order, with the `min_ft` and `max_ft`? from it to the next, or from the last to the flagger or junction. **Only `max_ft` limits how far back a sign may stand.** Without it, a sign ten miles back counts. |

## Side roads
A side road that joins inside the zone needs a flagger and the signs of its `side_road_inside` row. Its view is traced only as far as that flagger.

A side road that joins outside the zone is refused if it has a flagger. All its traffic is taken to turn toward the work, and lengthens that side's queue. The first of these cases that applies says which signs have to warn its drivers:

1. If the main road's queue reaches the junction, the side road gets a queue of its own, which its `side_road_outside` signs and its sight lines have to cover.
2. The main road's signs serve it if its drivers pass a copy of every sign in the main road's row, and it has no counted signs of its own. A sign right at the junction isn't passed. It then follows the main road's `warning_ft` and `warning_sign`.
3. Otherwise it needs its own `side_road_outside` signs, far enough before the main road's queue.

In all three cases, its profile has to show a clear view of a vehicle waiting at the junction, for its own `sight_ft`. From the junction on, its drivers' view is traced along the main road, at the main road's `sight_ft`.

## Queues
In a cycle, each direction and each side road inside the zone gets one turn. Each turn loses the time to drive the whole zone at `zone_mph`, plus the changeover. A side road's drive starts at its flagger. Unless the layout plans one, the cycle is the shortest that clears all arrivals:

    cycle = lost seconds × lane_vph / (lane_vph − all arriving vph)

If there's none within `longest_cycle_seconds`, the lane is overloaded, and every approach fails. Otherwise a queue holds one cycle's arrivals times the surge, rounded up to whole vehicles.

With `cycle_seconds`, every queue holds that cycle's arrivals instead, and the signs, sight lines and survey have to cover it. **A planned cycle that's less than the shortest overloads the lane,** since it leaves vehicles over at each turn.

## How a suggestion is found
Each main flagger stays, or moves away from the zone by a multiple of STEP to a station on the profile. The passing pair with the least total move wins, and on a tie the one that moves `up` less. Each pair is arranged like this:
- Queues come from the layout's `cycle_seconds`, if it has one, and the saved layout keeps it. The pair is skipped if its zone is too long for that cycle to clear the traffic.
- A junction that the zone now covers is inside it. The pair is skipped if `side_road_inside` has no row for that road.
- A side road inside the zone with no flagger gets one at side station 0.
- The main road's signs are settled, and then the side roads'. An approach keeps its signs if there's no fault with them or with its queue's warning. Otherwise one of each sign in its own road's row replaces the old signs that the row names.
- Each new gap starts at `min_ft`, and gaps widen by just enough to warn of the queue.

An overloaded lane gets no suggestion. Otherwise, when no pair passes, the answer names each approach that fails at every pair, and says if a missing row or the planned cycle may be the obstacle.

These changes are **never tried,** so a layout may exist that passes when there's no suggestion, or with less change:
- A main flagger never moves toward the work, between steps, or off the profile.
- A side road's flagger never moves, and none is added anywhere but side station 0.
- No other spacing is tried, and no sign is repeated. Signs that have no fault aren't moved, even so that they'd serve a side road.
- A side road's signs are never taken down so that the main road's serve it.
- No speed, count, profile, table or planned cycle is changed, and no side road is closed.

Three miles of survey with ten side roads take about a second at a step of 50, even when nothing passes. Halving the step can take four times as long. If nothing passes at a planned cycle, the search runs again without it.

## Settled limits
- A planned cycle that's too short fails with exit code 1. It isn't refused as input.
- The surge lengthens queues and isn't counted against capacity, so one that lasts several cycles isn't covered.
- A side road with counted signs of its own is held to its own row, even where the main road's would serve it.
- A suggestion leaves alone any sign that its row doesn't name, even one that the flagger has moved past.
- Queues come from the planned cycle, or else the shortest that clears the traffic, times the agency's surge. Flaggers who take longer turns get longer queues than the ones that were checked.
- Every listed side road inside the zone, even a driveway with a count of zero, needs a flagger and takes a turn. So many driveways can leave no capacity.
- Nothing is traced around a corner, so a queue may end just short of a junction and pass.

## What's proved
The proofs hold for every layout and set of tables, once the files have been read. src/safety.stet defines a safe layout, and src/promises.stet a proper suggestion, apart from the code that they judge.

- **A layout passes exactly when it's safe.** Its cycle has to clear the traffic, and each approach needs its signs in order and properly spaced, enough warning of its queue, and a surveyed, clear view. A side road inside the zone needs a flagger too. The cycle, the queues and the choice of a side road's signs are as described above. Each height is on the surveyed grade, rounded down to 0.001 ft.
- **Each verdict goes under its own approach's name,** and a side road only ever lacks signs of its own row.
- **The worst harms never pass** (src/harms.stet). No main road's queue outruns its warning sign or the survey, and nobody gets from a side road to the work without passing a sign. No hill as high as both ends of a sight line hides a flagger, a queue or a junction from drivers on the same road.
- **Stricter input never helps.** Adding a `warning_sign` or a `cycle_seconds` never turns a fail into a pass. Moving a side road's flagger back never shortens the cycle or raises the capacity.
- **The check refuses exactly five things.** They are a repeated name, a speed with no row, a side road's flagger outside the zone, a disallowed `cycle_seconds` and an unknown `warning_sign`.
- **A suggestion passes, keeps the whole zone, and changes only flaggers and signs.** Of the layouts that the program arranges for the allowed pairs, none with a smaller move passes, and "No suggestion" means that none does.
- **A missing row or a planned cycle is blamed fairly.** A side road is named exactly when it has no row for inside the zone and an allowed pair covers its junction. The planned cycle is blamed if any pair passes without it, and the cycle given is that of a layout that passes.
- **For a given queue, new gaps keep to their limits** and widen by just enough. They're only given up on if the widest are too short.
- **Only the suggested layout is ever written,** and never over another file. If that file is accepted as input, it reads as the very same layout.
- **A check only exits with 0 if the layout passes.** The printed report comes from that same check, and any suggestion from the same files.

The proofs cover the calls that return, and take the `unicode` library's word for whether two names match. They show that the program follows the method described here, and not that the method suits a real road. Overflow, and the ranges of the numbers that are read, are checked as the program runs.

## What's only tested
- The problems that a failing approach lists are compared with a slow model's, on random layouts. The crest that's blamed is tested on examples, and a crest's sight distance against the textbook formula.
- A second slow model checks how each pair is arranged, including where new signs go and which queue they're set for. It also checks which approaches fail at every pair, and that the cycle given in place of a planned one is the nearest passing pair's.
- Random suggestions are followed line by line, to test that they give the saved layout. That the file gets written, and is accepted, is tested too.
- Reading the files is tested on examples and damaged input, including that no number has a default and that a refusal gives the right line.
- The printed words and numbers, including the PASS or FAIL line and whatever a refusal names, are tested on examples. So is the exit code that each ending gets.

To check all of this, run `stet prove --thorough` and then `stet test --thorough --scripts`.
