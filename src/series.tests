import ./samples { posted, sample_tables, series_at }

// Each gap is at least 350 ft, and at most 1,000, 1,000 and 700. Drivers need 360 ft of warning.
fn main_row() -> Row { sample_tables().main_road[0] }

const eastbound = Ruler { end: 3000, heading: :up }

test "gaps widen by just enough, from the first sign toward the stop" {
  expect gaps(main_row(), each(-5000, 25, 690)) == [350, 350, 350]
  expect gaps(main_row(), 691) == [351, 350, 350]
  expect gaps(main_row(), 1341) == [1000, 351, 350]
  expect gaps(main_row(), 2340) == [1000, 1000, 700]
  expect gaps(main_row(), 2341) is none
}

test "the gaps before a named warning sign are no help" {
  row = Row { ..main_row(), warning_sign: " one lane road ahead" }
  expect gaps(row, 341) == [350, 351, 350]
  expect gaps(row, 1340) == [350, 1000, 700]
  expect gaps(row, 1341) is none
}

test "a gap with no max_ft takes all that's left" {
  var row = main_row()
  row.signs[1].max_ft = none
  expect gaps(row, 50_000) == [1000, 49_010, 350]
}

test "a fresh series replaces every sign that the row names, wherever it stood" {
  var signs = posted([(2900, "LOOSE GRAVEL"), (3100, "flagger ahead "), (10, "FLAGGER AHEAD")])
  expect renew(edit signs, main_row(), eastbound, 700) == Renewal {
    taken_down: posted([(3100, "flagger ahead "), (10, "FLAGGER AHEAD")]),
    set: series_at(1940, 2300, 2650),
  }

  expect signs == posted([(2900, "LOOSE GRAVEL")]) + series_at(1940, 2300, 2650)
}

test "no sign is taken down if no series will do" {
  var signs = series_at(1950, 2300, 2650)
  expect renew(edit signs, main_row(), eastbound, 2341) == Renewal {}
  expect signs == series_at(1950, 2300, 2650)
}

test "no sign is set at a station that a layout can't hold" {
  expect fresh(main_row(), Ruler { end: 9_998_950, heading: :down }, 25)
    == series_at(10_000_000, 9_999_650, 9_999_300)
  expect fresh(main_row(), Ruler { end: 9_998_951, heading: :down }, 25) is none
}
