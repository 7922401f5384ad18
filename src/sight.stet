// Traces sight lines over the ground. A position is an index into the ground, so it counts feet
// back toward the oncoming driver.
import ./profile { Level }
import ./units { Feet, Height }

// A stretch of road, as seen by a driver who needs a clear view for `sight_ft` ahead.
pub data View { ground: List<Level>, eye_height: Height, sight_ft: Feet }

// The ground at `crest` hides what's at `target` from a driver at `driver`.
pub data Block { target: Size, crest: Size, driver: Size, needed_ft: Feet }

// Drivers only have an unbroken view of the target for this many feet.
pub fn Block.clear_ft(self) -> Int { @driver - @target - 1 }

// A run of positions that are all hidden, and the one among them that's seen latest.
pub data BlindSpot { first: Size, last: Size, worst: Block }

// The straight line from the driver's eye to the top of the target passes above `point`. A line
// that grazes the pavement doesn't.
spec fn passes_above(view: View, height: Height, target: Int, point: Int, driver: Int) -> Bool {
  top = view.ground[target] + height.units
  eye = view.ground[driver] + view.eye_height.units
  (view.ground[point] - top) * (driver - target) < (eye - top) * (point - target)
}

pub spec fn sees(view: View, height: Height, target: Int, driver: Int) -> Bool {
  every point in target + 1..driver { passes_above(view, height, target, point, driver) }
}

// The target can be seen from every foot of the stretch that's within the sight distance.
pub spec fn is_visible(view: View, height: Height, target: Int) -> Bool {
  every driver in target + 1..min(target + view.sight_ft + 1, view.ground.size) {
    sees(view, height, target, driver)
  }
}

// Finds the nearest driver who can't see something of this height.
pub fn View.block(self, height: Height, target: Size) -> Block? {
  require target < @ground.size

  claim (result is none) == is_visible(self, height, target)
  claim if result is some(block) {
    target < block.driver < @ground.size
      and not sees(self, height, target, block.driver)
      and every driver in target + 1..block.driver { sees(self, height, target, driver) }
  }

  if target == @ground.size - 1 { return none }  // There's no road left for a driver to be on.

  // Seen from the target, only the ground that rises most steeply so far can hide the driver.
  top = @ground[target] + height.units
  var crest = target + 1
  for driver in target + 2..min(target + @sight_ft + 1, @ground.size) {
    invariant target < crest < driver
    invariant every point in target + 1..driver {
      (@ground[point] - top) * (crest - target) <= (@ground[crest] - top) * (point - target)
    }

    horizon = (@ground[crest] - top) * (driver - target)
    rise = @ground[driver] - top
    if (rise + @eye_height.units) * (crest - target) <= horizon {
      return Block { target, crest, driver, needed_ft: @sight_ft }
    }

    if rise * (crest - target) > horizon { crest = driver }
  }

  none
}

// Finds where something of this height would be hidden, at any position up to `farthest`.
pub fn View.blind_spots(self, height: Height, farthest: Int) -> List<BlindSpot> {
  claim result.is_empty()
    == every target in 0..min(farthest + 1, @ground.size) { is_visible(self, height, target) }

  var spots = List<BlindSpot>()
  for target in 0..min(farthest + 1, @ground.size) {
    block = @block(height, target) else continue
    if edit spots.last() is some(spot) and spot.last == target - 1 {
      spot.last = target
      if block.clear_ft() < spot.worst.clear_ft() { spot.worst = block }
    } else {
      spots.push(BlindSpot { first: target, last: target, worst: block })
    }
  }

  spots
}
