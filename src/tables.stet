// The agency's tables. Every distance that a layout is held to comes from here, with no defaults.
import json { Json }
import unicode
import ./repeats
import ./safety
import ./units { Feet, Height, Mph, Name, Vph }

pub data Tables {
  heights: Heights,
  queues: QueueRules,
  main_road: Rows,
  side_road_inside: Rows = [],
  side_road_outside: Rows = [],
}

pub Tables is Json

// The ends of a sight line. `vehicle_ft` is the part of a stopped vehicle that has to be seen.
pub data Heights { eye_ft: Height, vehicle_ft: Height, flagger_ft: Height }

pub data QueueRules {
  lane_vph: LaneVph,            // what the open lane carries while it's flowing
  changeover_seconds: Seconds,  // lost at each turn, on top of the time to cross the zone
  longest_cycle_seconds: CycleSeconds,
  feet_per_vehicle: Feet,
  surge_percent: SurgePercent,  // the queue to plan for, as a share of the average one
}

pub type LaneVph = Vph where it >= 1
pub type SurgePercent = Int where 100 <= it <= 1000

// Counts are hourly, so they say nothing about a cycle that's longer than an hour.
pub type Seconds = Int where 0 <= it <= 3600
pub type CycleSeconds = Seconds where it >= 1

pub type Rows = List<Row> where has_distinct_speeds(it), "has two rows for one speed"

// What drivers at one speed need.
pub data Row {
  mph: Mph,
  sight_ft: Feet,    // how far ahead they have to see the flagger or a stopped vehicle
  warning_ft: Feet,  // from the sign that warns of the queue to the back of it
  signs: Series,
  warning_sign: Name? = none,  // which of them that is, if not just the first that's passed
}

// Whether this is one of the row's signs.
pub fn Row.names(self, sign: Name) -> Bool {
  key = unicode.name_key(sign)
  @signs.any(spacing => unicode.name_key(spacing.sign) == key)
}

// Whether `warning_ft` may be measured from the sign at this index of the series.
pub fn Row.warns_of_queue(self, rank: Size) -> Bool {
  require rank < @signs.size

  claim result == safety.warns_of_queue(self, rank)

  name = @warning_sign else return true
  unicode.name_key(@signs[rank].sign) == unicode.name_key(name)
}

// The signs that an approach needs, in the order that drivers should meet them.
pub type Series = List<Spacing>
  where it.size > 0 and has_distinct_signs(it), "needs at least one sign, and none twice"

// A sign, and how far it stands before the next one, or for the last, the flagger or junction.
pub data Spacing { sign: Name, min_ft: Feet, max_ft: Feet? }
  where min_ft <= (max_ft else min_ft), "max_ft is less than min_ft"

// Which table applies to a road. A side road joins either inside the work zone or outside it.
pub type RoadKind = main_road | side_road_inside | side_road_outside

pub data NoRow { kind: RoadKind, mph: Mph }

fn has_distinct_speeds(rows: [Row]) -> Bool { repeats.first(rows.map(row => row.mph)) is none }

fn has_distinct_signs(series: [Spacing]) -> Bool {
  repeats.first_name(series.map(spacing => spacing.sign)) is none
}

pub fn Tables.rows(self, kind: RoadKind) -> [Row] {
  match kind {
    :main_road => @main_road
    :side_road_inside => @side_road_inside
    :side_road_outside => @side_road_outside
  }
}

pub fn Tables.row(self, kind: RoadKind, mph: Mph) -> read Row {
  // Only a supplied row for exactly this speed will do.
  claim succeeds == @rows(kind).any(row => row.mph == mph)
  claim if succeeds { result.mph == mph and @rows(kind).has(result) }

  @rows(kind).first_where(row => row.mph == mph) else fail NoRow { kind, mph }
}
