// The contractor's layout: the road, its side roads, the signs and the traffic counts.
import json { Json }
import ./profile { Heading, Profile, Ruler }
import ./safety
import ./units { Mph, Name, Station, Vph }

// The work zone runs from one of the main road's flaggers to the other.
pub data Layout {
  name: Name,
  profile: Profile,
  zone_mph: Mph,               // the speed of traffic in the open lane
  cycle_seconds: Int? = none,  // the cycle that the flaggers will run, if not just the shortest
  up: Direction,
  down: Direction,
  side_roads: List<SideRoad> = [],
} where up.flagger < down.flagger, "up.flagger has to be at a lower station than down.flagger"

pub Layout is Json { is_saved = true }

// The layout as a file that people can edit.
pub fn Layout.file_text(self) -> Text {
  claim json.value_of(result) == json.value_of(json.encode(self))

  json.pretty(json.encode(self)) + "\n"
}

// Nothing is lost or changed in the file. That the strict reader accepts it is only tested.
pub proof fn a_file_reads_back(site: Layout) {
  claim if site.file_text() returns text and json.decode_strict<Layout>(text) returns loaded {
    identical(loaded, site)
  }
}

// One direction of the main road. Its count leaves out what the side roads add.
pub data Direction { name: Name, mph: Mph, vph: Vph, flagger: Station, signs: List<Sign> = [] }

// `junction` is a station of the main road. The side road's own stations are feet from there.
pub data SideRoad {
  name: Name,
  junction: Station,
  mph: Mph,
  vph: Vph,  // the vehicles that come out onto the main road
  profile: Profile,
  flagger: Setback?,
  signs: List<Sign> = [],
}

pub type Setback = Station where it >= 0

pub data Sign { at: Station, sign: Name }

pub fn Layout.direction(self, heading: Heading) -> read Direction {
  match heading {
    :up => @up
    :down => @down
  }
}

// Measures the main road back from the flagger who stops this heading.
pub fn Layout.ruler(self, heading: Heading) -> Ruler {
  Ruler { end: @direction(heading).flagger, heading }
}

// Measures a side road back from its flagger, or from its junction if it has none.
pub fn SideRoad.ruler(self) -> Ruler { Ruler { end: @flagger else 0, heading: :down } }

pub fn Layout.zone_ft(self) -> Int { @down.flagger - @up.flagger }

// Returns the way that a side road's drivers turn to reach the work zone, or none if they come out
// inside it. A junction right at a flagger is inside, since it bypasses that flagger's queue.
pub fn Layout.heading_from(self, road: SideRoad) -> Heading? {
  if road.junction < @up.flagger { return :up }
  if road.junction > @down.flagger { return :down }
  none
}

// The names of the approaches, in the report's order.
pub fn Layout.approach_names(self) -> List<Name> {
  [@up.name, @down.name] + @side_roads.map(road => road.name)
}

// The traffic that one of the main road's flaggers stops. The counts don't say which way side
// traffic turns, so all of it is taken to head for the work zone.
pub fn Layout.vph_at_flagger(self, heading: Heading) -> Int {
  claim result == safety.stopped_vph(self, heading)

  @direction(heading).vph
    + @side_roads.sum(road => if @heading_from(road) == heading { road.vph } else { 0 })
}

// All the traffic that has to share the open lane.
pub fn Layout.total_vph(self) -> Int {
  claim result == safety.arriving_vph(self)

  @up.vph + @down.vph + @side_roads.sum(road => road.vph)
}
