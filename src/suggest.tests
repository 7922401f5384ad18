import ./layout { SideRoad }
import ./samples { flat_road, ridge_road, sample_tables, series_at, side_road }

fn zone(site: Layout, step: Step) -> (Station, Station)? {
  :found(found) = find(site, sample_tables(), step) else return none
  expect check.run(found.layout, sample_tables()).passes()
  (found.layout.up.flagger, found.layout.down.flagger)
}

test "a layout that passes is suggested as it is" {
  expect find(flat_road(), sample_tables(), 10) is :found(found) and found.layout == flat_road()
}

test "the flagger moves just far enough to be seen" {
  expect zone(ridge_road(), 100) == (2400, 3800)
  expect zone(ridge_road(), 250) == (2250, 3800)
}

test "an overloaded lane gets no suggestion" {
  var site = flat_road()
  site.up.vph = 1051
  expect find(site, sample_tables(), 100) is :overloaded
}

// The flagger has to move to station 2400, and that zone's shortest cycle is 275 s.
test "no zone is suggested that's too long for the planned cycle to clear" {
  var site = ridge_road()
  site.cycle_seconds = 275
  expect zone(site, 50) == (2400, 3800)
  site.cycle_seconds = each(274, 176)
  expect find(site, sample_tables(), 50) is :no_pair(obstacles)
    and obstacles == Obstacles { never_passed: ["Eastbound"], rowless: [], unplanned_seconds: 275 }
  site.cycle_seconds = 175
  expect find(site, sample_tables(), 50) is :overloaded
}

test "only the approaches that passed at no pair are named" {
  var site = ridge_road()
  short = SideRoad { ..side_road(6000), name: "Short Lane", profile: [(0, 100.0), (154, 100.0)] }
  site.side_roads.push(short)
  expect find(site, sample_tables(), 200) is :no_pair(obstacles)
    and obstacles.never_passed == ["Short Lane"]
}

// No sign of the lane's own is enough, and the first westbound one is beyond its junction. Moving
// either flagger lengthens the queue, and so brings a new westbound series that serves it.
test "on a tie, up moves less" {
  var site = flat_road(), agency = sample_tables()
  site.down.signs = series_at(5500, 4500, 4150)
  site.side_roads.push(SideRoad { ..side_road(5400), vph: 0 })
  agency.main_road[0].warning_sign = "ONE LANE ROAD AHEAD"
  agency.side_road_outside[0].warning_ft = 5000
  expect pairs.arrange(site, agency, 2900, 3800) is some(other)
    and check.run(other.layout, agency).passes()
  expect find(site, agency, 100) is :found(found)
    and (found.layout.up.flagger, found.layout.down.flagger) == (3000, 3900)
}
