import ./check
import ./layout { SideRoad }
import ./samples { flat_road, posted, sample_tables, series_at, side_road }

fn arranged(site: Layout, up: Station, down: Station, agency: Tables = sample_tables()) -> Layout {
  arrange(site, agency, up, down)?.layout else panic("it has a cycle and every row")
}

fn with_road(road: SideRoad) -> Layout { Layout { ..flat_road(), side_roads: [road] } }

test "signs with no fault are kept, and the others are set afresh" {
  var site = flat_road()
  expect arranged(site, 3000, 3800) == site

  // The westbound signs are now 1 ft too near their flagger.
  site.down.flagger = 3801
  site.down.signs = series_at(4851, 4501, 4151)
  expect arranged(flat_road(), 3000, 3801) == site
}

test "a junction that the zone reaches gets a flagger, a turn and the inside row's signs" {
  site = with_road(SideRoad { ..side_road(3900), signs: posted([(300, "ROAD WORK AHEAD")]) })
  expect arranged(site, 3000, 3899).side_roads == site.side_roads

  trial = arranged(site, 3000, 3900)
  expect trial.side_roads[0].flagger == 0
  expect trial.side_roads[0].signs == posted([(230, "ROAD WORK AHEAD"), (100, "FLAGGER AHEAD")])
  expect check.run(trial, sample_tables()).flow.cycle_seconds == 173
  expect check.run(trial, sample_tables()).passes()
}

test "a side road's flagger stays, and its signs are measured from there" {
  road = arranged(with_road(SideRoad { ..side_road(3500), flagger: 40 }), 3000, 3800).side_roads[0]
  expect road.flagger == 40
  expect road.signs == posted([(270, "ROAD WORK AHEAD"), (140, "FLAGGER AHEAD")])
}

test "a side road gets signs only if the main road's new ones don't serve it" {
  // The first eastbound sign moves from station 1950 to 1850.
  expect arranged(with_road(side_road(1849)), 2900, 3800).side_roads[0].signs == []
  expect arranged(with_road(side_road(1850)), 2900, 3800).side_roads[0].signs
    == posted([(100, "ROAD WORK AHEAD")])
}

test "a side road's sign warns of the main road's queue, or of its own once that reaches it" {
  // The westbound queue ends at station 4175, and the side road's own is 50 ft long.
  expect arranged(with_road(side_road(4176)), 3000, 3800).side_roads[0].signs[0].at == 154
  expect arranged(with_road(side_road(4175)), 3000, 3800).side_roads[0].signs[0].at == 205
}

test "an approach that no series can warn fails" {
  var agency = sample_tables()
  agency.main_road[0].warning_ft = 2700 - 325
  expect check.run(arranged(flat_road(), 3000, 3800, agency), agency).passes()
  agency.main_road[0].warning_ft += 1
  expect not check.run(arranged(flat_road(), 3000, 3800, agency), agency).passes()
}

test "there's no layout for a pair that overloads the lane, or covers a road with no row" {
  expect arrange(flat_road(), sample_tables(), 0, 7000) is none

  agency = Tables { ..sample_tables(), side_road_inside: [] }
  expect arrange(with_road(side_road(3900)), agency, 3000, 3899) is not none
  expect arrange(with_road(side_road(3900)), agency, 3000, 3900) is none
}
