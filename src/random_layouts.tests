// Random layouts for other modules' tests. Every number in the tables is drawn at random, as the
// layout is. The roads are tiny, so that the slow models run quickly and so that ties are common.
import random { Rng }
import ./layout { Direction, Layout, SideRoad, Sign }
import ./profile { Point, Profile }
import ./search { Step }
import ./tables { Heights, QueueRules, Row, Spacing, Tables }
import ./units { DecimalFeet, Mph }

// Every table has a row for each of these, so a row from the wrong table or speed goes unrefused.
const speeds: List<Mph> = [15, 25, 45]

fn random_speed(edit rng: Rng) -> Mph { speeds[rng.below(speeds.size)] }

fn random_row(edit rng: Rng, mph: Mph) -> Row {
  var names: List<Text> = ["A", "B", "C", "D"]
  rng.shuffle(edit names)
  signs = names.first_items(1 + rng.below(4)).map(sign => {
    min_ft = 1 + rng.below(9)
    Spacing { sign, min_ft, max_ft: if rng.below(3) > 0 { min_ft + rng.below(10) } else { none } }
  })

  named = " {signs[rng.below(signs.size)].sign.lower_ascii()}"
  Row {
    mph,
    sight_ft: 1 + rng.below(12),
    warning_ft: 1 + rng.below(12),
    signs,
    warning_sign: if rng.below(2) == 0 { named } else { none },
  }
}

fn random_rows(edit rng: Rng) -> List<Row> {
  var rows = speeds.map(mph => random_row(edit rng, mph))
  rng.shuffle(edit rows)
  rows
}

fn random_height(edit rng: Rng) -> DecimalFeet { DecimalFeet.units(1 + rng.below(6000)) }

fn random_tables(edit rng: Rng) -> Tables {
  Tables {
    heights: Heights {
      eye_ft: random_height(edit rng),
      vehicle_ft: random_height(edit rng),
      flagger_ft: random_height(edit rng),
    },
    queues: QueueRules {
      lane_vph: 1000 + rng.below(1500),
      changeover_seconds: rng.below(6),
      longest_cycle_seconds: 20 + rng.below(70),
      feet_per_vehicle: 1 + rng.below(4),
      surge_percent: 100 + rng.below(150),
    },
    main_road: random_rows(edit rng),
    side_road_inside: random_rows(edit rng),
    side_road_outside: random_rows(edit rng),
  }
}

// Mostly it runs from about `from` to `to`, but it may be any part of that.
fn random_profile(edit rng: Rng, from: Int, to: Int) -> Profile {
  roughness = 1 + rng.below(3) * 5000
  start = if rng.below(8) == 0 { from + rng.below(to - from) } else { from }
  end = if rng.below(8) == 0 { start + rng.below(to - start) } else { to }
  var points = List<Point>(), station = start
  while points.size < 2 or station < end {
    points.push((station, DecimalFeet.units(rng.below(roughness))))
    station += 1 + rng.below(12)
  }

  points
}

// Mostly a good series, but a sign may be left out, misplaced or added.
fn random_signs(edit rng: Rng, row: Row, stop: Int, back: Int) -> List<Sign> {
  var signs = List<Sign>(), at = stop
  for spacing in reverse row.signs {
    slack_ft = (spacing.max_ft else spacing.min_ft + 10) - spacing.min_ft
    slip_ft = if rng.below(5) == 0 { rng.below(5) - 2 } else { 0 }
    at += back * (spacing.min_ft + rng.below(slack_ft + 1) + slip_ft)
    if rng.below(12) > 0 { signs.push(Sign { at, sign: spacing.sign }) }
  }

  if rng.below(4) == 0 {
    signs.push(Sign {
      at: stop + back * (rng.below(45) - 3),
      sign: ["A", "B", "C", "D", "X"][rng.below(5)],
    })
  }

  rng.shuffle(edit signs)
  signs
}

fn random_direction(edit rng: Rng, agency: Tables, flagger: Int, back: Int) -> Direction {
  mph = random_speed(edit rng)
  signs = random_signs(edit rng, agency.row(:main_road, mph), flagger, back)
  Direction { name: if back < 0 { "Up" } else { "Down" }, mph, vph: rng.below(700), flagger, signs }
}

fn random_side_road(edit rng: Rng, agency: Tables, zone_ft: Int, index: Int) -> SideRoad {
  junction = rng.below(zone_ft + 100) - 50
  points = random_profile(edit rng, 0, 10 + rng.below(60))
  var road = SideRoad {
    name: "Side {index}",
    junction,
    mph: random_speed(edit rng),
    vph: rng.below(150),
    profile: points,
    flagger: none,
  }

  if 0 <= junction <= zone_ft {
    if rng.below(6) > 0 { road.flagger = rng.below([4, 25][rng.below(2)]) }
    row = agency.row(:side_road_inside, road.mph)
    road.signs = random_signs(edit rng, row, road.flagger else 0, 1)
  } else if rng.below(3) > 0 {
    road.signs = random_signs(edit rng, agency.row(:side_road_outside, road.mph), 0, 1)
  }

  road
}

fn random_layout(edit rng: Rng, agency: Tables) -> Layout {
  zone_ft = 1 + rng.below(60)
  (from, to) = (-15 - rng.below(80), zone_ft + 15 + rng.below(80))
  side_road_count = rng.below(4)
  Layout {
    name: "Random",
    profile: random_profile(edit rng, from, to),
    zone_mph: 5 + rng.below(20),
    up: random_direction(edit rng, agency, 0, -1),
    down: random_direction(edit rng, agency, zone_ft, 1),
    side_roads: List.filled_by(
      side_road_count,
      index => random_side_road(edit rng, agency, zone_ft, index),
    ),
  }
}

pub fn random_case(edit rng: Rng) -> (Layout, Tables) {
  agency = random_tables(edit rng)
  (random_layout(edit rng, agency), agency)
}

// The same layout, with any planned cycle that the tables allow.
pub fn with_random_cycle(edit rng: Rng, site: Layout, agency: Tables) -> Layout {
  Layout { ..site, cycle_seconds: 1 + rng.below(agency.queues.longest_cycle_seconds) }
}

// A layout, its tables and a step to search by. Some speeds lose their row for inside the zone.
pub fn random_search(edit rng: Rng) -> (Layout, Tables, Step) {
  var (site, agency) = random_case(edit rng)

  // With a quicker zone and a longer cycle, fewer pairs are overloaded.
  if rng.below(3) > 0 {
    site.zone_mph += 30
    agency.queues.longest_cycle_seconds += 60
  }

  if rng.below(4) == 0 {
    inside = site.side_roads.filter(road => site.heading_from(road) is none)
    agency.side_road_inside =
      agency.side_road_inside.filter(row => inside.any(road => road.mph == row.mph))
  }

  (site, agency, 10 + rng.below(15))
}
