// Remembers one road's sight lines. What hides a vehicle at a station doesn't depend on where the
// flagger stands, so a search traces each station once, however many queues cover it.
part proofs/shifts

import ./profile { Heading, Profile, Ruler }
import ./safety { Drive }
import ./sight { View }
import ./stops { Stop }
import ./tables { Heights }
import ./units { Feet, Height, Station }

// How far back from one station the nearest driver is who can't see a vehicle or a flagger there,
// or who is off the survey. It's one more than the distance that was traced if there's none.
data Blind { vehicle_ft: Int, flagger_ft: Int }

pub type Sightlines {
  pub readonly points: Profile,
  pub readonly ruler: Ruler,  // ends at the nearest stop that will be asked about
  pub readonly heights: Heights,
  sight_ft: Feet = 1,
  traced: List<Blind> = [],  // for each foot before the ruler's end, as far as has been needed
}
  // What's remembered is what the survey shows.
  claim every feet, blind in @traced {
    is_traced(blind, @points, @ruler, @heights, @sight_ft, feet)
  }

// These are the sight lines of this ground, and reach a stop at the end of this ruler.
pub spec fn Sightlines.is_for(self, points: Profile, ruler: Ruler, heights: Heights) -> Bool {
  identical(@points, points)
    and @heights == heights
    and @ruler.heading == ruler.heading
    and if ruler.heading == :up { ruler.end <= @ruler.end } else { ruler.end >= @ruler.end }
}

// They differ only in how much has been traced.
pub spec fn Sightlines.is_like(self, other: Sightlines) -> Bool {
  identical(@points, other.points) and @ruler == other.ruler and @heights == other.heights
}

pub fn Sightlines.new(points: Profile, ruler: Ruler, heights: Heights) -> Sightlines {
  claim result.is_for(points, ruler, heights)

  Sightlines { points, ruler, heights }
}

// Finds how far before the stop the nearest driver is who can't see its flagger or some part of its
// queue, or who is off the survey. Drivers who join the road nearer than that have a clear view.
pub fn Sightlines.nearest_blind_ft(edit self, stop: Stop, has_flagger: Bool) -> Int? {
  require stop.ruler.heading == @ruler.heading, @ruler.feet_before(stop.ruler.end) >= 0

  claim @is_like(old self)
  claim is_nearest_blind(
    result,
    Drive { profile: @points, ruler: stop.ruler, row: stop.row, heights: @heights },
    max(stop.queue_ft, 0),
    has_flagger,
  )

  spec drive = Drive { profile: @points, ruler: stop.ruler, row: stop.row, heights: @heights }

  // A side road's row changes when the zone reaches it. The longer view does for both.
  sight_ft = stop.row.sight_ft
  if sight_ft > @sight_ft {
    @traced.clear()
    @sight_ft = sight_ft
  }

  moved_ft = @ruler.feet_before(stop.ruler.end)
  var nearest: Int? = none
  for target in 0..max(stop.queue_ft, 0) + 1 {
    // Nobody is blind to a target from nearer than the target is, so the loop can stop early.
    invariant is_nearest_so_far(nearest, drive, target, has_flagger)

    if nearest is some(feet) and feet <= target { break }
    blind = @blind_at(moved_ft + target)
    proof holds_from_any_stop(blind, @ruler, @sight_ft, moved_ft, drive, target)
    blind_ft = if has_flagger and target == 0 {
      min(blind.vehicle_ft, blind.flagger_ft)
    } else {
      blind.vehicle_ft
    }

    if blind_ft <= sight_ft {
      nearest = min(target + blind_ft, nearest else target + blind_ft)
    }
  }

  nearest
}

fn Sightlines.blind_at(edit self, feet: Size) -> Blind {
  claim @is_like(old self)
  claim @sight_ft == old @sight_ft
  claim is_traced(result, @points, @ruler, @heights, @sight_ft, feet)

  while @traced.size <= feet {
    @traced.push(trace_from(@points, @ruler, @heights, @sight_ft, @traced.size))
  }

  @traced[feet]
}

fn trace_from(
  points: Profile,
  ruler: Ruler,
  heights: Heights,
  sight_ft: Feet,
  feet: Size,
) -> Blind {
  claim is_traced(result, points, ruler, heights, sight_ft, feet)

  end = Station.of(ruler.station(feet)) else return Blind { vehicle_ft: 0, flagger_ft: 0 }
  ground = profile.ground(points, Ruler { ..ruler, end }, sight_ft)
  view = View { ground, eye_height: heights.eye_ft, sight_ft }
  Blind {
    vehicle_ft: blind_ft(view, heights.vehicle_ft),
    flagger_ft: blind_ft(view, heights.flagger_ft),
  }
}

fn blind_ft(view: View, height: Height) -> Int {
  claim 0 <= result <= view.ground.size
  claim if view.ground.size <= view.sight_ft + 1 {
    every driver in 1..result { sight.sees(view, height, 0, driver) }
  }

  claim if result < view.ground.size <= view.sight_ft + 1 {
    result > 0 and not sight.sees(view, height, 0, result)
  }

  if view.ground.is_empty() { return 0 }
  view.block(height, 0)?.driver else view.ground.size
}
