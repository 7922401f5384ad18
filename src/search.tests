import ./samples { flat_road }

test "a flagger stays, or moves away from the zone by whole steps to a station on the profile" {
  var site = flat_road()
  expect stations(site, :up, 1000) == [3000, 2000, 1000, 0]
  expect stations(site, :down, 1000) == [3800, 4800, 5800, 6800]

  site.profile = [(1, 100.0), (1999, 100.0)]
  expect stations(site, :up, 1000) == [3000, 1000]
  expect stations(site, :down, 1000) == [3800]
}
