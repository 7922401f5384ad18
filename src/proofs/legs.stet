// Shows that the sight lines over a leg's list of levels are those over the supplied profile.
part of approaches

// The leg has this drive's eye height, sight distance and ground, as far as the survey goes. If
// that misses the end of the leg, the leg isn't clear whatever its ground is.
spec fn traces(leg: Leg, drive: Drive) -> Bool {
  opaque

  if leg.shortfall_ft > 0 { return not drive.is_surveyed(0) }
  ground = leg.view.ground
  leg.view.eye_height == drive.heights.eye_ft
    and leg.view.sight_ft == drive.row.sight_ft
    and ground.size <= leg.length_ft + 1
    and (ground.size == leg.length_ft + 1 or not drive.is_surveyed(ground.size))
    and every feet in 0..ground.size {
      drive.is_surveyed(feet) and ground[feet] == drive.level(feet)
    }
}

proof fn same_view(leg: Leg, drive: Drive, height: Height, target: Int) {
  require traces(leg, drive), leg.shortfall_ft == 0, leg.view.ground.size > leg.length_ft
  require 0 <= target <= leg.length_ft

  claim sight.is_visible(leg.view, height, target)
    == drive.keeps_in_view(height, target, leg.length_ft)
}

proof fn same_sight_lines(leg: Leg, drive: Drive) {
  require traces(leg, drive)

  claim is_clear(leg, drive.heights)
    == (leg.end != :open_lane
      and drive.is_clear(leg.length_ft, leg.stopped_ft, leg.end == :flagger))

  // With too short a survey, neither is clear. Otherwise they agree on each target.
  if leg.shortfall_ft == 0 and leg.view.ground.size > leg.length_ft {
    same_view(leg, drive, drive.heights.flagger_ft, 0)

    // The flagger is one target, and each foot of the queue is another.
    prove every target in 0..=leg.stopped_ft {
      sight.is_visible(leg.view, drive.heights.vehicle_ft, target)
        == drive.keeps_in_view(drive.heights.vehicle_ft, target, leg.length_ft)
    } by {
      same_view(leg, drive, drive.heights.vehicle_ft, target)
    }
  }
}

// Cutting a main road's leg at a junction leaves the view of a driver who starts there.
proof fn joining_keeps_the_view(
  site: Layout,
  agency: Tables,
  heading: Heading,
  leg: Leg,
  feet: Size,
) {
  require safety.main_drive(site, agency, heading) is some(main) and traces(leg, main)
  require leg.end == :flagger

  claim if safety.main_drive(site, agency, heading) is some(main) {
    is_clear(leg.joined_at(feet), agency.heights)
      == main.is_clear(min(leg.length_ft, feet), leg.stopped_ft, true)
  }

  if safety.main_drive(site, agency, heading) is some(main) {
    same_sight_lines(leg.joined_at(feet), main)
  }
}
