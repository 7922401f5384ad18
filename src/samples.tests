// Layouts and tables for other modules' tests to start from.
import json
import ./layout { Direction, Layout, SideRoad, Sign }
import ./tables { Tables }
import ./units { Station }

pub const tables_json: Str = embed "../examples/tables.json"
pub const ridge_road_json: Str = embed "../examples/ridge-road.json"

pub fn sample_tables() -> Tables { json.decode_strict<Tables>(tables_json) }
pub fn ridge_road() -> Layout { json.decode_strict<Layout>(ridge_road_json) }

pub fn posted(signs: [(Station, Str)]) -> List<Sign> {
  signs.map(((at, sign)) => Sign { at, sign })
}

// The main road's three signs, at these stations.
pub fn series_at(work: Station, one_lane: Station, flagger: Station) -> List<Sign> {
  posted([(work, "ROAD WORK AHEAD"), (one_lane, "ONE LANE ROAD AHEAD"), (flagger, "FLAGGER AHEAD")])
}

// A layout that passes. Its cycle is 100 s, and each of its queues is 13 vehicles, or 325 ft.
pub fn flat_road() -> Layout {
  Layout {
    name: "Flat Road",
    profile: [(0, 100.0), (7000, 100.0)],
    zone_mph: 25,
    up: Direction {
      name: "East",
      mph: 45,
      vph: 300,
      flagger: 3000,
      signs: series_at(1950, 2300, 2650),
    },
    down: Direction {
      name: "West",
      mph: 45,
      vph: 300,
      flagger: 3800,
      signs: series_at(4850, 4500, 4150),
    },
  }
}

// A flat side road with no signs and no flagger.
pub fn side_road(junction: Station) -> SideRoad {
  SideRoad {
    name: "Lane",
    junction,
    mph: 25,
    vph: 40,
    profile: [(0, 100.0), (2000, 100.0)],
    flagger: none,
  }
}
