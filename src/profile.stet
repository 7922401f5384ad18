// A road's height profile: surveyed points, with a straight grade from each to the next.
import ./units { Elevation, Station }

pub type Point = (Station, Elevation)

pub type Profile = List<Point>
  where it.size >= 2 and stations_rise(it), "needs at least two points, with rising stations"

// An elevation in thousandths of a foot, so that sight lines can be compared exactly.
pub type Level = Int where -100_000_000 <= it <= 100_000_000

// The way that a driver is traveling: toward higher stations, or toward lower ones.
pub type Heading = up | down

// Measures a road as an approaching driver would, in feet before the station `end`.
pub data Ruler { end: Station, heading: Heading }

// Traffic that's heading up comes from the lower stations.
pub spec fn station_before(ruler: Ruler, feet: Int) -> Int {
  ruler.end + if ruler.heading == :up { -feet } else { feet }
}

pub fn Ruler.station(self, feet_before: Int) -> Int {
  claim result == station_before(self, feet_before)

  match @heading {
    :up => @end - feet_before
    :down => @end + feet_before
  }
}

// This is negative for a station that's past the end.
pub fn Ruler.feet_before(self, station: Station) -> Int {
  claim station_before(self, result) == station

  match @heading {
    :up => @end - station
    :down => station - @end
  }
}

fn stations_rise(points: [Point]) -> Bool {
  every index in 1..points.size { points[index - 1].0 < points[index].0 }
}

pub spec fn is_surveyed(profile: Profile, station: Int) -> Bool {
  profile[0].0 <= station <= profile[profile.size - 1].0
}

// The average of the surveyed heights on either side, weighted by nearness and rounded down.
pub spec fn surveyed_level(profile: Profile, station: Int) -> Int {
  opaque

  index = profile[1..].find_where(point => station <= point.0) else return 0
  ((from, near), (to, far)) = (profile[index], profile[index + 1])
  (near.units * (to - station) + far.units * (station - from)).floor_div(to - from)
}

// No surveyed crest is shaved off, and no dip is filled in.
pub proof fn survey_points_are_kept(profile: Profile, index: Size) {
  require index < profile.size

  claim surveyed_level(profile, profile[index].0) == profile[index].1.units
}

// Rounds down to a whole Level. Returns none where the road wasn't surveyed.
fn level_at(profile: Profile, station: Int) -> Level? {
  claim (result is not none) == is_surveyed(profile, station)
  claim if result is some(level) { level == surveyed_level(profile, station) }

  if station < profile[0].0 or station > profile[profile.size - 1].0 { return none }
  index = 1 + profile[1..].partition_point(point => point.0 < station)
  (from, from_elevation) = profile[index - 1]
  (to, to_elevation) = profile[index]
  rise = to_elevation.units - from_elevation.units
  from_elevation.units + (rise * (station - from)).floor_div(to - from)
}

// How many feet before the ruler's end the survey stops, or 0 if it reaches that far.
pub fn shortfall_ft(profile: Profile, ruler: Ruler) -> Size {
  claim every foot in 0..result { not is_surveyed(profile, station_before(ruler, foot)) }
  claim if result > 0 { is_surveyed(profile, station_before(ruler, result)) }

  (first, last) = (profile[0].0, profile[profile.size - 1].0)
  max(min(ruler.feet_before(first), ruler.feet_before(last)), 0)
}

// Returns the pavement's level at each whole foot, from the ruler's end back to `feet` before it.
// The list stops short where the survey does.
pub fn ground(profile: Profile, ruler: Ruler, feet: Size) -> List<Level> {
  // Each level is the survey's, and none is made up for road that wasn't surveyed.
  claim every foot in 0..result.size {
    is_surveyed(profile, station_before(ruler, foot))
      and result[foot] == surveyed_level(profile, station_before(ruler, foot))
  }

  claim result.size <= feet + 1
  claim result.size == feet + 1 or not is_surveyed(profile, station_before(ruler, result.size))

  var levels = List<Level>()
  for foot in 0..feet + 1 {
    level = level_at(profile, ruler.station(foot)) else break
    levels.push(level)
  }

  levels
}
