// Describes the drive toward the work zone from each way in: its signs, its ground and its queue.
part proofs/legs

import ./layout { Layout, SideRoad, Sign }
import ./profile { Heading, Level, Profile, Ruler }
import ./queues
import ./safety { Drive }
import ./sight { View }
import ./signs { Placed }
import ./tables { CycleSeconds, Heights, RoadKind, Row, Tables }
import ./units { Height, Mph, Name }

pub data Approach {
  name: Name,
  kind: RoadKind,
  mph: Mph,
  signing: Signing,
  uncounted: List<Sign>,  // its own road's signs that are no warning
  legs: List<Leg>,        // in the order that they're driven
  queue_end: Spot?,       // at its longest, or none if it grows without end
}

pub type Road = main | side

// The road that these drivers start on.
pub fn Approach.own_road(self) -> Road {
  if @kind == :main_road { :main } else { :side }
}

// A station of one of the roads, and the distance to drive from there to the head of the queue.
pub data Spot { road: Road, station: Int, to_go_ft: Int }

// One road of an approach. Drivers still have `onward_ft` to go at the end of its ruler.
pub data Track { road: Road, ruler: Ruler, onward_ft: Int = 0 }

pub fn Track.spot(self, feet_before: Int) -> Spot {
  Spot { road: @road, station: @ruler.station(feet_before), to_go_ft: @onward_ft + feet_before }
}

// The same road, measured from `feet` farther back.
pub fn Track.moved_back(self, feet: Size) -> Track {
  ruler = Ruler { ..@ruler, end: @ruler.station(feet) }
  Track { road: @road, ruler, onward_ft: @onward_ft + feet }
}

// The signs that an approach relies on, and the row of the tables that they're held to.
pub data Signing { track: Track, row: Row, placed: List<Placed> }

// The part of an approach that's on one road, in feet back from its end.
pub data Leg {
  track: Track,
  end: End,
  view: View,
  shortfall_ft: Size,  // the survey stops this far short of the end, and the view starts there
  stopped_ft: Int,     // a vehicle may be stopped anywhere up to here
  length_ft: Int,      // the profile has to reach this far
} where 0 <= stopped_ft <= length_ft

// What drivers come to at the end of a leg. `open_lane` is the work zone, with nobody to stop them.
pub type End = flagger | junction | open_lane

pub spec fn is_safe(approach: Approach, heights: Heights) -> Bool {
  signs.follow_series(approach.signing.placed, approach.signing.row.signs)
    and is_warned_in_time(approach)
    and every leg in approach.legs { is_clear(leg, heights) }
}

spec fn is_warned_in_time(approach: Approach) -> Bool {
  signing = approach.signing
  queue_end = approach.queue_end else return false
  any sign in signing.placed {
    safety.warns_of_queue(signing.row, sign.rank)
      and signing.track.onward_ft + sign.feet >= queue_end.to_go_ft + signing.row.warning_ft
  }
}

pub spec fn is_clear(leg: Leg, heights: Heights) -> Bool {
  opaque

  leg.end != :open_lane
    and leg.shortfall_ft == 0
    and leg.view.ground.size > leg.length_ft
    and (if leg.end == :flagger { sight.is_visible(leg.view, heights.flagger_ft, 0) })
    and every target in 0..=leg.stopped_ft {
      sight.is_visible(leg.view, heights.vehicle_ft, target)
    }
}

// What all the approaches of one layout are built from.
data Scene { site: read Layout, agency: read Tables, cycle: CycleSeconds? }

// The approach is this side road's. Inside the zone, it has no flagger or sign that the road lacks.
spec fn stands_for(approach: Approach, road: SideRoad, site: Layout) -> Bool {
  approach.name == road.name
    and if site.heading_from(road) is none {
      approach.legs.size == 1
        and (approach.legs[0].end == :open_lane) == (road.flagger is none)
        and approach.signing.placed.size <= road.signs.size
    }
}

// Any sign that the approach lacks is one of this side road's own row, and so counts if it's set
// there.
spec fn lacks_only_own_signs(
  approach: Approach,
  road: SideRoad,
  site: Layout,
  agency: Tables,
) -> Bool {
  opaque

  signing = approach.signing
  safety.has_every_sign(signing.placed, signing.row)
    or (safety.side_drive(site, agency, road) is some(own) and signing.row == own.row)
}

pub fn list(site: Layout, agency: Tables, cycle: CycleSeconds?) -> List<Approach> {
  proved require safety.has_no_stray_flagger(site)

  claim succeeds == safety.has_every_row(site, agency)
  claim if succeeds {
    result.size == 2 + site.side_roads.size
      and result[0].name == site.up.name
      and result[1].name == site.down.name
      and every index, road in site.side_roads { stands_for(result[2 + index], road, site) }
  }

  // No side road is asked for a sign that can't help it.
  claim if succeeds {
    every index, road in site.side_roads {
      lacks_only_own_signs(result[2 + index], road, site, agency)
    }
  }

  claim if succeeds { (result[0].queue_end is none) == (cycle is none) }
  claim if succeeds and safety.lists_every_warning_sign(agency) {
    every approach in result { safety.lists_its_warning_sign(approach.signing.row) }
  }

  claim if succeeds {
    is_safe(result[0], agency.heights) == safety.main_road_is_safe(site, agency, :up, cycle)
      and is_safe(result[1], agency.heights) == safety.main_road_is_safe(site, agency, :down, cycle)
      and every index, road in site.side_roads {
        is_safe(result[2 + index], agency.heights)
          == safety.side_road_is_safe(site, agency, road, cycle)
      }
  }

  scene = Scene { site, agency, cycle }
  var all: List<Approach> = [scene.main_road(:up), scene.main_road(:down)]
  for done, road in site.side_roads {
    invariant all.size == 2 + done
    invariant every index in 0..done { stands_for(all[2 + index], site.side_roads[index], site) }

    // The prover can find this by itself, but only with its longer search.
    invariant if safety.lists_every_warning_sign(agency) {
      every approach in all { safety.lists_its_warning_sign(approach.signing.row) }
    }

    all.push(match site.heading_from(road) {
      some(heading) => scene.side_road_outside(road, heading)
      none => scene.side_road_inside(road)
    })
  }

  all
}

fn Scene.main_road(self, heading: Heading) -> Approach {
  claim succeeds == (safety.main_drive(@site, @agency, heading) is not none)
  claim if succeeds {
    is_safe(result, @agency.heights) == safety.main_road_is_safe(@site, @agency, heading, @cycle)
  }

  claim if succeeds {
    safety.main_drive(@site, @agency, heading) is some(drive)
      and result.signing.row == drive.row
      and result.signing.track.onward_ft == 0
      and result.signing.placed == drive.counted(safety.direction(@site, heading).signs)
      and result.legs.size == 1
      and traces(result.legs[0], drive)
      and result.legs[0].end == :flagger
      and result.legs[0].length_ft == result.legs[0].stopped_ft + drive.row.sight_ft
      and (result.queue_end is none) == (@cycle is none)
      and if @cycle is some(seconds) and result.queue_end is some(end) {
        end.to_go_ft == safety.queue_ft(safety.stopped_vph(@site, heading), seconds, @agency.queues)
          and result.legs[0].stopped_ft == end.to_go_ft
      }
  }

  claim if succeeds and safety.lists_every_warning_sign(@agency) {
    safety.lists_its_warning_sign(result.signing.row)
  }

  direction = @site.direction(heading)
  row = @agency.row(:main_road, direction.mph)
  track = Track { road: :main, ruler: @site.ruler(heading) }
  queue_ft = @queue_ft(@site.vph_at_flagger(heading))
  Approach {
    name: direction.name,
    kind: :main_road,
    mph: direction.mph,
    signing: signing_on(track, direction.signs, row),
    uncounted: uncounted_on(track, direction.signs, row),
    legs: [@leg(track, :flagger, @site.profile, row, queue_ft)],
    queue_end: queue_ft.map(feet => track.spot(feet)),
  }
}

fn Scene.side_road_inside(self, road: SideRoad) -> Approach {
  proved require safety.is_inside(@site, road)

  claim succeeds == (safety.side_drive(@site, @agency, road) is not none)
  claim if succeeds {
    is_safe(result, @agency.heights) == safety.side_road_is_safe(@site, @agency, road, @cycle)
  }

  claim if succeeds and safety.lists_every_warning_sign(@agency) {
    safety.lists_its_warning_sign(result.signing.row)
  }

  claim if succeeds { lacks_only_own_signs(result, road, @site, @agency) }

  row = @agency.row(:side_road_inside, road.mph)
  track = Track { road: :side, ruler: road.ruler() }
  end: End = if road.flagger is none { :open_lane } else { :flagger }
  queue_ft = @queue_ft(road.vph)
  Approach {
    name: road.name,
    kind: :side_road_inside,
    mph: road.mph,
    signing: signing_on(track, road.signs, row),
    uncounted: uncounted_on(track, road.signs, row),
    legs: [@leg(track, end, road.profile, row, queue_ft)],
    queue_end: queue_ft.map(feet => track.spot(feet)),
  }
}

// Which signs have to warn the drivers of a side road outside the zone, and of which queue.
type Warning =
  | own_queue        // its own signs, of a queue that forms on it while its junction is blocked
  | main_road_signs  // the main road's signs, of the main road's queue
  | own_signs        // its own signs, of the main road's queue

// `passed` is the main road's signs from the junction on. Its queue has no end if it's endless.
fn warning_for(own: Signing, passed: Signing, main_queue_end: Spot?, junction_ft: Int) -> Warning {
  stops_short = main_queue_end is some(end) and end.to_go_ft < junction_ft
  if not stops_short { return :own_queue }
  if own.placed.is_empty() and has_every_sign(passed.placed, passed.row) { return :main_road_signs }
  :own_signs
}

// These drivers turn onto the main road, and then drive what's left of its approach.
fn Scene.side_road_outside(self, road: SideRoad, heading: Heading) -> Approach {
  proved require safety.feeds(@site, road, heading), road.flagger is none

  claim succeeds
    == (safety.side_drive(@site, @agency, road) is not none
      and safety.main_drive(@site, @agency, heading) is not none)
  claim if succeeds {
    is_safe(result, @agency.heights) == safety.side_road_is_safe(@site, @agency, road, @cycle)
  }

  claim if succeeds and safety.lists_every_warning_sign(@agency) {
    safety.lists_its_warning_sign(result.signing.row)
  }

  claim if succeeds { lacks_only_own_signs(result, road, @site, @agency) }

  row = @agency.row(:side_road_outside, road.mph)
  through = @main_road(heading)
  junction_ft = @site.ruler(heading).feet_before(road.junction)
  track = Track { road: :side, ruler: road.ruler(), onward_ft: junction_ft }
  own = signing_on(track, road.signs, row)
  passed = through.signing.joined_at(junction_ft)
  warning = warning_for(own, passed, through.queue_end, junction_ft)
  (signing, queue_end, own_queue_ft): (Signing, Spot?, Int?) = match warning {
    :own_queue => {
      queue_ft = @queue_ft(road.vph)
      (own, queue_ft.map(feet => track.spot(feet)), queue_ft)
    }
    :main_road_signs => (passed, through.queue_end, none)
    :own_signs => (own, through.queue_end, none)
  }

  approach = Approach {
    name: road.name,
    kind: :side_road_outside,
    mph: road.mph,
    signing,
    uncounted: uncounted_on(track, road.signs, row),
    legs: [
      @leg(track, :junction, road.profile, row, own_queue_ft),
      through.legs[0].joined_at(junction_ft),
    ],
    queue_end,
  }

  // For the proof: the second leg is the main road's, cut short, and the two are all there is.
  spec whole = through.legs[0]
  proof joining_keeps_the_view(@site, @agency, heading, whole, junction_ft)
  prove safety.main_drive(@site, @agency, heading) is some(main)
    and junction_ft == (road.junction - main.ruler.end).abs()
    and is_clear(approach.legs[1], @agency.heights)
      == main.is_clear(min(whole.length_ft, junction_ft), whole.stopped_ft, true)
  prove is_safe(approach, @agency.heights)
    == (signs.follow_series(approach.signing.placed, approach.signing.row.signs)
      and is_warned_in_time(approach)
      and is_clear(approach.legs[0], @agency.heights)
      and is_clear(approach.legs[1], @agency.heights))
  approach
}

fn Scene.queue_ft(self, vph: Int) -> Int? { queues.length_ft(vph, try @cycle, @agency.queues) }

// With no length for the queue, only the end of the leg has to be seen.
fn Scene.leg(self, track: Track, end: End, points: Profile, row: Row, queue_ft: Int?) -> Leg {
  spec drive = Drive { profile: points, ruler: track.ruler, row, heights: @agency.heights }
  claim traces(result, drive)
  claim is_clear(result, @agency.heights)
      == (end != :open_lane
        and drive.is_clear((queue_ft else 0) + row.sight_ft, queue_ft else 0, end == :flagger)) by {
    same_sight_lines(result, drive)
  }

  stopped_ft = queue_ft else 0
  length_ft = stopped_ft + row.sight_ft
  shortfall_ft = profile.shortfall_ft(points, track.ruler)
  ground: List<Level> = if shortfall_ft <= length_ft {
    profile.ground(points, track.moved_back(shortfall_ft).ruler, length_ft - shortfall_ft)
  } else {
    []
  }

  view = View { ground, eye_height: @agency.heights.eye_ft, sight_ft: row.sight_ft }
  Leg { track, end, view, shortfall_ft, stopped_ft, length_ft }
}

// The part of this leg that's driven by someone who joins it `feet` before its end.
fn Leg.joined_at(self, feet: Size) -> Leg {
  Leg {
    track: @track,
    end: @end,
    view: View { ..@view, ground: @view.ground.first_items(max(feet + 1 - @shortfall_ft, 0)) },
    shortfall_ft: @shortfall_ft,
    stopped_ft: min(@stopped_ft, feet),
    length_ft: min(@length_ft, feet),
  }
}

// The signs that such a driver passes. One that's right at the junction isn't among them.
fn Signing.joined_at(self, feet: Size) -> Signing {
  Signing { track: @track, row: @row, placed: @placed.filter(sign => sign.feet < feet) }
}

fn signing_on(track: Track, posted: [Sign], row: Row) -> Signing {
  claim result.placed == posted.filter_map(sign => signs.counts_as(sign, track.ruler, row.signs))

  Signing {
    track,
    row,
    placed: posted.filter_map(sign => signs.place(sign, track.ruler, row.signs)),
  }
}

fn has_every_sign(met: [Placed], row: Row) -> Bool {
  claim result == safety.has_every_sign(met, row)

  every rank in 0..row.signs.size { met.any(sign => sign.rank == rank) }
}

fn uncounted_on(track: Track, posted: [Sign], row: Row) -> List<Sign> {
  posted.filter(sign => signs.place(sign, track.ruler, row.signs) is none)
}
