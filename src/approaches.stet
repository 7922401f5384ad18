// Describes the drive toward the work zone from each way in: its signs, its ground and its queue.
import ./layout { Layout, Sign }
import ./profile { Heading, Profile, Ruler }
import ./queues
import ./sight { View }
import ./signs { Placed }
import ./tables { CycleSeconds, RoadKind, Row, Tables }
import ./units { Mph, Name }

pub data Approach {
  name: Name,
  kind: RoadKind,
  mph: Mph,
  signing: Signing,
  legs: List<Leg>,   // in the order that they're driven
  queue_end: Spot?,  // at its longest, or none if it grows without end
}

pub type Road = main | side

// A station of one of the roads, and the distance to drive from there to the head of the queue.
pub data Spot { road: Road, station: Int, to_go_ft: Int }

// One road of an approach. Drivers still have `onward_ft` to go at the end of its ruler.
pub data Track { road: Road, ruler: Ruler, onward_ft: Int = 0 }

pub fn Track.spot(self, feet_before: Int) -> Spot {
  Spot { road: @road, station: @ruler.station(feet_before), to_go_ft: @onward_ft + feet_before }
}

// The signs that an approach relies on, and the row of the tables that they're held to.
pub data Signing { track: Track, row: Row, placed: List<Placed>, uncounted: List<Sign> }

// The part of an approach that's on one road, in feet back from its end.
pub data Leg {
  track: Track,
  view: View,
  stopped_ft: Int,  // a vehicle may be stopped anywhere up to here
  length_ft: Int,   // the profile has to reach this far
}

// What all the approaches of one layout are built from.
data Scene { site: read Layout, agency: read Tables, cycle: CycleSeconds? }

pub fn list(site: Layout, agency: Tables, cycle: CycleSeconds?) -> List<Approach> {
  scene = Scene { site, agency, cycle }
  [scene.main_road(:up), scene.main_road(:down)]
}

fn Scene.main_road(self, heading: Heading) -> Approach {
  direction = @site.direction(heading)
  row = @agency.row(:main_road, direction.mph)
  track = Track { road: :main, ruler: @site.ruler(heading) }
  queue_ft = @queue_ft(@site.vph_at_flagger(heading))
  Approach {
    name: direction.name,
    kind: :main_road,
    mph: direction.mph,
    signing: signing_on(track, direction.signs, row),
    legs: [@leg(track, @site.profile, row, queue_ft)],
    queue_end: queue_ft.map(feet => track.spot(feet)),
  }
}

fn Scene.queue_ft(self, vph: Int) -> Int? { queues.length_ft(vph, try @cycle, @agency.queues) }

// With no length for the queue, only the end of the leg has to be seen.
fn Scene.leg(self, track: Track, points: Profile, row: Row, queue_ft: Int?) -> Leg {
  stopped_ft = queue_ft else 0
  length_ft = stopped_ft + row.sight_ft
  ground = profile.ground(points, track.ruler, length_ft)
  view = View { ground, eye_height: @agency.heights.eye_ft, sight_ft: row.sight_ft }
  Leg { track, view, stopped_ft, length_ft }
}

fn signing_on(track: Track, posted: [Sign], row: Row) -> Signing {
  var placed = List<Placed>(), uncounted = List<Sign>()
  for sign in posted {
    match signs.place(sign, track.ruler, row.signs) {
      some(warning) => placed.push(warning)
      none => uncounted.push(sign)
    }
  }

  Signing { track, row, placed, uncounted }
}
