// Layouts and tables for other modules' tests to start from.
import json { Json }
import ./layout { Direction, Layout, Setback, SideRoad, Sign }
import ./tables { Tables }
import ./units { Station }

pub const tables_json: Str = embed "../examples/tables.json"
pub const ridge_road_json: Str = embed "../examples/ridge-road.json"
pub const mended_json: Str = embed "../examples/ridge-road-mended.json"

// What the program prints for those examples.
pub const ridge_road_report: Str = embed "../test/golden/ridge-road.txt"
pub const ridge_road_suggestion: Str = embed "../test/golden/ridge-road-suggestion.txt"
pub const mended_report: Str = embed "../test/golden/ridge-road-mended.txt"

pub fn sample_tables() -> Tables { json.decode_strict<Tables>(tables_json) }
pub fn ridge_road() -> Layout { json.decode_strict<Layout>(ridge_road_json) }

fn refusal<T: Json + Owned>(file: Str) -> Text {
  _ = json.decode_strict<T>(file) catch e { return "{e}" }
  "accepted"
}

// What the reader says of an example once `from` is changed to `to`.
pub fn layout_refusal(from: Str, to: Str) -> Text {
  refusal<Layout>(ridge_road_json.replace(from, to))
}

pub fn tables_refusal(from: Str, to: Str) -> Text { refusal<Tables>(tables_json.replace(from, to)) }

pub fn posted(signs: [(Station, Str)]) -> List<Sign> {
  signs.map(((at, sign)) => Sign { at, sign })
}

// The main road's three signs, at these stations.
pub fn series_at(work: Station, one_lane: Station, flagger: Station) -> List<Sign> {
  posted([(work, "ROAD WORK AHEAD"), (one_lane, "ONE LANE ROAD AHEAD"), (flagger, "FLAGGER AHEAD")])
}

// A layout that passes. Its cycle is 100 s, and each of its queues is 13 vehicles, or 325 ft.
pub fn flat_road() -> Layout {
  Layout {
    name: "Flat Road",
    profile: [(0, 100.0), (7000, 100.0)],
    zone_mph: 25,
    up: Direction {
      name: "East",
      mph: 45,
      vph: 300,
      flagger: 3000,
      signs: series_at(1950, 2300, 2650),
    },
    down: Direction {
      name: "West",
      mph: 45,
      vph: 300,
      flagger: 3800,
      signs: series_at(4850, 4500, 4150),
    },
  }
}

// A zone of 1,100 ft, which takes exactly 30 s to cross. It passes with no side roads.
pub fn busy_road(take side_roads: List<SideRoad>) -> Layout {
  Layout {
    ..flat_road(),
    name: "Busy Road",
    up: Direction {
      name: "Eastbound",
      mph: 45,
      vph: 400,
      flagger: 3000,
      signs: series_at(1500, 2100, 2600),
    },
    down: Direction {
      name: "Westbound",
      mph: 45,
      vph: 300,
      flagger: 4100,
      signs: series_at(5600, 5000, 4500),
    },
    side_roads,
  }
}

// The westbound flagger is just behind a knoll, and Pit Lane joins between them.
pub fn knoll_road() -> Layout {
  pit_lane = SideRoad {
    ..side_road(4200),
    name: "Pit Lane",
    profile: [(0, 104.0), (800, 104.0)],
    signs: posted([(300, "ROAD WORK AHEAD")]),
  }

  Layout {
    ..busy_road([pit_lane]),
    name: "Knoll Road",
    profile: [(0, 100.0), (4100, 100.0), (4400, 112.0), (4700, 100.0), (8000, 100.0)],
  }
}

pub const knoll_road_report: Str = """
  Knoll Road
  740 vehicles an hour arrive, and taking turns can clear 1310. A cycle takes 150 s.

  Eastbound (main road, 45 mph): ok
    The queue reaches back 625 ft, to station 2375.

  Westbound (main road, 45 mph): 2 problems
    The queue reaches back 550 ft, to station 4650.
    - Flagger hidden: the crest at station 4400 leaves 351 ft of clear view to the flagger at station 4100. Drivers need 360 ft.
    - Queue hidden at station 4100 to 4370: the crest at station 4400 leaves 134 ft of clear view to a vehicle at station 4340. Drivers need 360 ft.

  Pit Lane (side road outside the zone, 25 mph): ok
    The queue reaches back 175 ft, to side station 75.

  FAIL: problems on 1 of 3 approaches.
  """

// Each flagger is just behind a knoll. The survey runs from station `from` to `to`.
pub fn two_knolls(from: Station, to: Station) -> Layout {
  Layout {
    ..busy_road([]),
    name: "Two Knolls",
    profile: [
      (from, 100.0),
      (2400, 100.0),
      (2700, 112.0),
      (3000, 100.0),
      (4100, 100.0),
      (4400, 112.0),
      (4700, 100.0),
      (to, 100.0),
    ],
  }
}

pub fn planned(site: Layout, seconds: Int) -> Layout { Layout { ..site, cycle_seconds: seconds } }

// A flat side road with no signs and no flagger.
pub fn side_road(junction: Station) -> SideRoad {
  SideRoad {
    name: "Lane",
    junction,
    mph: 25,
    vph: 40,
    profile: [(0, 100.0), (2000, 100.0)],
    flagger: none,
  }
}

pub fn quiet_road(name: Str, junction: Station) -> SideRoad {
  SideRoad { ..side_road(junction), name, vph: 10 }
}

// A side road inside the zone, with its flagger and its signs this far back.
pub fn mill_lane(flagger: Setback) -> SideRoad {
  signs = posted([(flagger + 300, "ROAD WORK AHEAD"), (flagger + 150, "FLAGGER AHEAD")])
  SideRoad { ..side_road(3500), name: "Mill Lane", vph: 20, flagger, signs }
}
