const ridge: Profile = [(-2, 10.0), (0, 11.0), (3, 10.0)]

test "the ground is read backward from where the driver is headed" {
  expect ground(ridge, Ruler { end: 1, heading: :up }, 2) == [10_666, 11_000, 10_500]
  expect ground(ridge, Ruler { end: 1, heading: :down }, 2) == [10_666, 10_333, 10_000]
}

test "the ground stops where the survey does" {
  expect ground(ridge, Ruler { end: 0, heading: :up }, 50) == [11_000, 10_500, 10_000]
  expect ground(ridge, Ruler { end: 3, heading: :down }, 50) == [10_000]
  expect ground(ridge, Ruler { end: 4, heading: each(Heading.all) }, 50).is_empty()
}

test "the steepest and the longest grades don't overflow" {
  profile: Profile = [(-10_000_000, -100_000.0), (9_999_999, 100_000.0), (10_000_000, -100_000.0)]
  expect ground(profile, Ruler { end: 10_000_000, heading: :up }, 2)
    == [-100_000_000, 100_000_000, 99_999_989]
}
