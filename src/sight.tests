import ./profile { Profile, Ruler }

fn view_of(points: Profile, sight_ft: Feet) -> View {
  ground = profile.ground(points, Ruler { end: 0, heading: :down }, 5000)
  View { ground, eye_height: 3.5, sight_ft }
}

test "a straight grade or a sag hides nothing" {
  view = view_of([(0, 50.0), (400, 10.0), (800, each(-30.0, 10.0, 90.0))], 360)
  expect view.blind_spots(2.0, 800).is_empty()
}

test "a line that grazes the crest is blocked" {
  grazed = View { ground: [0, 2750, 0], eye_height: 3.5, sight_ft: 2 }
  expect grazed.block(2.0, 0) == Block { target: 0, crest: 1, driver: 2, needed_ft: 2 }
  expect grazed.block(2.001, 0) is none
  expect View { ..grazed, sight_ft: 1 }.block(2.0, 0) is none
}

test "a driver in a dip loses sight of what could be seen from farther back" {
  view = view_of([(0, 10.0), (100, 10.0), (200, 0.0), (300, 10.0), (400, 20.0)], 400)
  expect view.block(2.0, 0) == Block { target: 0, crest: 100, driver: 144, needed_ft: 400 }
}

test "each crest has its own blind spot, though the longest queue is in plain view" {
  view = view_of([(0, 0.0), (400, 20.0), (800, 0.0), (1200, 20.0), (2000, -20.0)], 200)
  spots = view.blind_spots(2.0, 1500)
  expect spots.map(spot => spot.worst.crest) == [400, 1200]
  expect view.block(2.0, 1500) is none
}

// Road design manuals give a parabolic crest's sight distance as sqrt(2158 * L / A), for these
// heights. That's 402.3 ft for a curve of 600 ft between grades of +4% and -4%.
test "a crest curve has the sight distance that the textbook formula gives" {
  ground = List.filled_by(601, foot => Level(foot * (600 - foot) / 15))
  view = View { ground, eye_height: 3.5, sight_ft: 402 }
  expect view.blind_spots(2.0, 600).is_empty()
  expect View { ..view, sight_ft: 403 }.blind_spots(2.0, 600)[0].worst.clear_ft() == 402
}

type Bump = Int where 0 <= it <= 8

test "blind spots cover just the hidden positions" (bumps: List<Bump>, reach: Bump) {
  view = View {
    ground: bumps.map(bump => Level(bump * 1000)),
    eye_height: 3.0,
    sight_ft: reach + 1,
  }

  spots = view.blind_spots(2.0, bumps.size)
  for target in 0..bumps.size {
    covering = spots.filter(spot => spot.first <= target <= spot.last)
    if view.block(2.0, target) is some(block) {
      expect covering.size == 1 and covering[0].worst.clear_ft() <= block.clear_ft()
    } else {
      expect covering.is_empty()
    }
  }
}
