// Shows that sight lines traced from one station hold for any stop that they're measured from.
part of sightlines

// A driver who is `feet` before the target's station is on the survey, and sees it.
spec fn is_seen(
  points: Profile,
  heading: Heading,
  eye: Height,
  height: Height,
  target: Int,
  feet: Int,
) -> Bool {
  opaque

  top = profile.surveyed_level(points, target) + height.units
  from = profile.surveyed_level(points, along(target, heading, feet)) + eye.units
  profile.is_surveyed(points, along(target, heading, feet)) and every point in 1..feet {
    (profile.surveyed_level(points, along(target, heading, point)) - top) * feet
      < (from - top) * point
  }
}

spec fn along(station: Int, heading: Heading, feet: Int) -> Int {
  if heading == :up { station - feet } else { station + feet }
}

spec fn is_first_blind(
  blind_ft: Int,
  points: Profile,
  heading: Heading,
  eye: Height,
  height: Height,
  target: Int,
  sight_ft: Int,
) -> Bool {
  0 <= blind_ft
    and (every feet in 0..blind_ft { is_seen(points, heading, eye, height, target, feet) })
    and (blind_ft > sight_ft or not is_seen(points, heading, eye, height, target, blind_ft))
}

spec fn is_traced(
  blind: Blind,
  points: Profile,
  ruler: Ruler,
  heights: Heights,
  sight_ft: Int,
  feet: Int,
) -> Bool {
  opaque

  target = profile.station_before(ruler, feet)
  is_first_blind(
    blind.vehicle_ft, points, ruler.heading, heights.eye_ft, heights.vehicle_ft, target, sight_ft,
  )
    and is_first_blind(
      blind.flagger_ft, points, ruler.heading, heights.eye_ft, heights.flagger_ft, target, sight_ft,
    )
}

// The same, with both measured from the end of a drive.
spec fn is_seen_on(drive: Drive, height: Height, target: Int, driver: Int) -> Bool {
  opaque

  drive.is_surveyed(driver) and drive.sees(height, target, driver)
}

proof fn is_seen_alike(drive: Drive, height: Height, target: Int, driver: Int) {
  spec station = profile.station_before(drive.ruler, target)
  claim is_seen_on(drive, height, target, driver) == is_seen(
    drive.profile,
    drive.ruler.heading,
    drive.heights.eye_ft,
    height,
    station,
    driver - target,
  )

  prove every point in 1..driver - target {
    profile.surveyed_level(drive.profile, along(station, drive.ruler.heading, point))
      == drive.level(target + point)
  }
}

spec fn is_first_blind_on(drive: Drive, height: Height, target: Int, blind_ft: Int) -> Bool {
  0 <= blind_ft
    and (every driver in target..target + blind_ft { is_seen_on(drive, height, target, driver) })
    and (blind_ft > drive.row.sight_ft or not is_seen_on(drive, height, target, target + blind_ft))
}

proof fn holds_from_any_stop(
  blind: Blind,
  ruler: Ruler,
  sight_ft: Int,
  moved_ft: Int,
  drive: Drive,
  target: Int,
) {
  require is_traced(blind, drive.profile, ruler, drive.heights, sight_ft, moved_ft + target)
  require drive.ruler.heading == ruler.heading, drive.row.sight_ft <= sight_ft
  require drive.ruler.end == profile.station_before(ruler, moved_ft)

  claim is_first_blind_on(drive, drive.heights.vehicle_ft, target, blind.vehicle_ft)
  claim is_first_blind_on(drive, drive.heights.flagger_ft, target, blind.flagger_ft)

  // The argument is the same for both heights.
  first_blind_alike(drive, drive.heights.vehicle_ft, target, blind.vehicle_ft, sight_ft)
  first_blind_alike(drive, drive.heights.flagger_ft, target, blind.flagger_ft, sight_ft)
}

proof fn first_blind_alike(
  drive: Drive,
  height: Height,
  target: Int,
  blind_ft: Int,
  sight_ft: Int,
) {
  spec station = profile.station_before(drive.ruler, target)

  require drive.row.sight_ft <= sight_ft
  require is_first_blind(
    blind_ft, drive.profile, drive.ruler.heading, drive.heights.eye_ft, height, station, sight_ft,
  )

  claim is_first_blind_on(drive, height, target, blind_ft)

  is_seen_alike(drive, height, target, target + blind_ft)
}

// This driver needs to see what's stopped at the target, and can't.
spec fn is_blind(drive: Drive, target: Int, driver: Int, has_flagger: Bool) -> Bool {
  target <= driver <= target + drive.row.sight_ft
    and (not is_seen_on(drive, drive.heights.vehicle_ft, target, driver)
      or (has_flagger
        and target == 0
        and not is_seen_on(drive, drive.heights.flagger_ft, 0, driver)))
}

// `nearest` is the nearest driver who is blind to one of the first `targets` feet.
spec fn is_nearest_so_far(nearest: Int?, drive: Drive, targets: Int, has_flagger: Bool) -> Bool {
  (if nearest is some(driver) {
    any target in 0..targets { is_blind(drive, target, driver, has_flagger) }
  })
    and every target in 0..targets {
      every driver in target..=target + drive.row.sight_ft {
        if is_blind(drive, target, driver, has_flagger) { nearest is some(feet) and feet <= driver }
      }
    }
}

pub spec fn is_nearest_blind(nearest: Int?, drive: Drive, queue: Int, has_flagger: Bool) -> Bool {
  is_nearest_so_far(nearest, drive, queue + 1, has_flagger)
}

// The drive is clear for just those who start nearer than the nearest blind driver.
pub proof fn is_clear_from(
  nearest: Int?,
  drive: Drive,
  queue: Int,
  has_flagger: Bool,
  start_ft: Int,
) {
  require is_nearest_blind(nearest, drive, queue, has_flagger), queue >= 0
  require 0 <= start_ft <= queue + drive.row.sight_ft

  claim drive.is_clear(start_ft, queue, has_flagger)
    == (nearest is none or (nearest is some(feet) and start_ft < feet))
  claim if nearest is some(feet) { feet <= queue + drive.row.sight_ft }

  if start_ft < (nearest else start_ft + 1) {
    prove every feet in 0..=start_ft { drive.is_surveyed(feet) }

    prove every target in 0..=min(queue, start_ft) {
      every driver in target + 1..=min(target + drive.row.sight_ft, start_ft) {
        not is_blind(drive, target, driver, has_flagger)
      }
    }
  }
}
