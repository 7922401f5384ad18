import ./layout { SideRoad }
import ./samples { flat_road, posted, sample_tables, series_at, side_road }

const east = 0
const west = 1

fn problems_of(site: Layout, index: Size) -> List<Problem> {
  run(site, sample_tables()).checked[index].problems
}

fn passes(site: Layout) -> Bool { run(site, sample_tables()).passes() }

test "one bad direction fails the layout, and leaves the other alone" {
  var site = flat_road()
  expect passes(site)
  site.down.signs = site.up.signs  // These are all past the westbound flagger.
  expect problems_of(site, east).is_empty()
  expect problems_of(site, west) == [:no_warning]
  expect not passes(site)
}

test "each direction is held to the row for its own speed" {
  var site = flat_road()
  site.down.mph = 55
  expect problems_of(site, west).count(problem => problem is :sign(:too_close(_, 350, 500))) == 3
  site.down.signs = series_at(5300, 4800, 4300)
  expect passes(site)
  site.down.mph = 50
  expect passes(site) fails :no_row(tables.NoRow { kind: :main_road, mph: 50 })
}

test "the first sign has to lead the queue by the warning distance, to the foot" {
  var agency = sample_tables()
  agency.main_road[0].warning_ft = 1050 - 325
  expect run(flat_road(), agency).passes()
  agency.main_road[0].warning_ft += 1
  expect run(flat_road(), agency).checked[west].problems
    is [:late_warning(Placed { rank: 0, feet: 1050 }, Spot { station: 4125, .. })]
}

test "no approach passes when the lane is overloaded" {
  var site = flat_road()
  site.up.vph = 1051
  expect problems_of(site, each(east, west)) == [:endless_queue]
}

test "a crest can hide the flagger" {
  var site = flat_road()
  site.profile = [(0, 110.0), (2850, 110.0), (3000, 100.0), (7000, 100.0)]
  expect problems_of(site, east)
    is [:hidden_flagger(_, Block { crest: 150, .. }), :hidden_queue(_, _)]
  expect problems_of(site, west).is_empty()
}

test "a crest can hide the back of the queue while the flagger is in plain view" {
  var site = flat_road()
  site.profile = [(0, 100.0), (3800, 100.0), (4300, 125.0), (7000, 125.0)]
  expect problems_of(site, west) is [:hidden_queue(_, BlindSpot { last: 325, .. })]
}

test "the profile has to reach a sight distance past the queue" {
  var site = flat_road()
  site.profile = [(3000 - 325 - 360, 100.0), (3800 + 325 + 359, 100.0)]
  expect problems_of(site, east).is_empty()
  expect problems_of(site, west)
    is [:unsurveyed(Spot { station: 4485, .. }, Spot { station: 4485, .. })]
}

test "the profile has to reach the flagger, and only what it lacks is asked for" {
  var site = flat_road()
  site.profile = [(0, 100.0), (2999, 100.0)]
  expect problems_of(site, east)
    is [:unsurveyed(Spot { station: 3000, .. }, Spot { station: 3000, .. })]
  expect problems_of(site, west)
    is [:unsurveyed(Spot { station: 3800, .. }, Spot { station: 4485, .. })]
  site.profile = [(0, 100.0), (each(2000, 2314), 100.0)]
  expect problems_of(site, east)
    is [:unsurveyed(Spot { station: 3000, .. }, Spot { station: 2315, .. })]
}

fn side_problems(road: SideRoad, site: Layout = flat_road()) -> List<Problem> {
  problems_of(Layout { ..site, side_roads: [road] }, 2)
}

test "a side road inside the zone needs its own flagger, signs and sight lines" {
  var road = side_road(each(3000, 3400, 3800))
  expect side_problems(road) == [:no_warning, :no_flagger]
  expect not passes(Layout { ..flat_road(), side_roads: [road] })

  road.flagger = 20
  road.signs = posted([(300, "ROAD WORK AHEAD"), (120, "FLAGGER AHEAD")])
  expect passes(Layout { ..flat_road(), side_roads: [road] })
  expect side_problems(SideRoad { ..road, flagger: 21 }) is [:sign(:too_close(_, 99, 100))]
  expect side_problems(SideRoad { ..road, vph: 100 }) is [:late_warning(_, _)]
  road.profile = [(0, 100.0), (150, 115.0), (2000, 115.0)]
  expect side_problems(road) is [:hidden_queue(Track { road: :side, .. }, _)]
}

test "a side road that joins before all the signs needs none of its own" {
  expect side_problems(side_road(each(100, 1949, 4851))).is_empty()
}

test "a side road that joins before all the signs shares their faults" {
  var site = flat_road()
  site.up.signs = series_at(1951, 2300, 2650)
  expect side_problems(side_road(100), site) is [:sign(:too_close(_, 349, 350))]
}

test "a side road that joins at or after the first sign needs a warning" {
  var road = side_road(each(1950, 2500, 2999, 3801, 4850))
  expect side_problems(road) == [:no_warning]
  road.signs = posted([(300, "ROAD WORK AHEAD")])
  expect side_problems(road).is_empty()
}

// The side road lengthens the cycle to 105 s, and the eastbound queue to 375 ft.
test "a queue that reaches a junction backs up the side road" {
  var road = side_road(3000 - 376)
  road.signs = posted([(154, "ROAD WORK AHEAD")])  // Just 155 ft from that queue.
  expect side_problems(road).is_empty()
  road.junction = 3000 - 375
  expect side_problems(road) is [:late_warning(_, Spot { road: :side, station: 50, .. })]
}

test "side traffic only meets the crests that come after its junction" {
  var site = flat_road()
  site.profile = [(0, 110.0), (2850, 110.0), (3000, 100.0), (7000, 100.0)]
  var road = side_road(2850)
  road.signs = posted([(300, "ROAD WORK AHEAD")])
  expect side_problems(road, site).is_empty()
  road.junction = 2500
  expect side_problems(road, site) is [:hidden_flagger(_, _), :hidden_queue(_, _)]
}

test "a crest on a side road can hide its junction" {
  var road = side_road(2500)
  road.signs = posted([(300, "ROAD WORK AHEAD")])
  road.profile = [(0, 100.0), (60, 108.0), (2000, 108.0)]
  expect side_problems(road)
    is [:hidden_queue(Track { road: :side, .. }, BlindSpot { last: 0, .. })]
}

test "a junction is traced first, whether the side road's signs or the main road's serve it" {
  var site = flat_road(), road = side_road(100)
  site.profile = [(0, 110.0), (2850, 110.0), (3000, 100.0), (7000, 100.0)]
  road.profile = [(0, 100.0), (60, 108.0), (154, 108.0)]
  if each(true, false) { road.signs = posted([(300, "ROAD WORK AHEAD")]) }
  expect side_problems(road, site) is [
    :hidden_queue(Track { road: :side, .. }, BlindSpot { last: 0, .. }),
    :unsurveyed(Spot { road: :side, station: 155, .. }, Spot { station: 155, .. }),
    :hidden_flagger(Track { road: :main, .. }, _),
    :hidden_queue(Track { road: :main, .. }, _),
  ]
}

test "each direction is held to its own row when the other one is faster" {
  var site = flat_road()
  site.up.mph = 55
  site.up.signs = series_at(1500, 2000, 2500)
  expect passes(site)
}

test "a side road is held to the row for its own speed" {
  var agency = sample_tables()
  sign = tables.Spacing { sign: "ROAD WORK AHEAD", min_ft: 301, max_ft: none }
  agency.side_road_outside.push(tables.Row {
    mph: 35,
    sight_ft: 250,
    warning_ft: 250,
    signs: [sign],
  })

  road = SideRoad { ..side_road(2500), mph: 35, signs: posted([(300, "ROAD WORK AHEAD")]) }
  site = Layout { ..flat_road(), side_roads: [road] }
  expect run(site, agency).checked[2].problems is [:sign(:too_close(_, 300, 301))]
  expect passes(site) fails :no_row(tables.NoRow { kind: :side_road_outside, mph: 35 })
}

test "a rise that hides the queue from the tables' driver hides nothing from a taller one" {
  var site = flat_road(), agency = sample_tables()
  site.profile = [(0, 100.0), (2400, 100.0), (2500, 103.0), (2600, 100.0), (7000, 100.0)]
  expect run(site, agency).checked[east].problems is [:hidden_queue(_, _)]
  agency.heights.eye_ft = 7.6
  expect run(site, agency).passes()
}

test "only max_ft keeps a sign from standing ten miles back" {
  var site = flat_road(), agency = sample_tables()
  site.up.signs[0].at = 2300 - 52_800
  expect problems_of(site, east) is [:sign(:too_far(_, 52_800, 1000))]
  agency.main_road[0].signs[0].max_ft = none
  expect run(site, agency).passes()
}

test "a named sign has to lead the queue by the warning distance, to the foot" {
  var agency = sample_tables()
  agency.main_road[0].warning_sign = "ONE LANE ROAD AHEAD"
  agency.main_road[0].warning_ft = 700 - 325
  expect run(flat_road(), agency).passes()
  agency.main_road[0].warning_ft += 1
  expect run(flat_road(), agency).checked[west].problems
    is [:late_warning(Placed { rank: 1, feet: 700 }, Spot { station: 4125, .. })]
}

test "with no copy of the named sign, only an endless queue is reported" {
  var site = flat_road(), agency = sample_tables()
  agency.main_road[0].warning_sign = "FLAGGER AHEAD"
  site.up.signs.truncate(2)
  site.up.vph = 600  // The queue reaches back 950 ft, past all but the first sign.
  expect run(site, agency).checked[east].problems == [:sign(:missing(2))]
  site.up.vph = 1051
  expect run(site, agency).checked[east].problems == [:sign(:missing(2)), :endless_queue]
}

test "a warning sign has to be in its own row, even one that no approach uses" {
  var agency = sample_tables()
  kind = each(tables.RoadKind.all)
  edit row = match kind {
    :main_road => agency.main_road[1]
    :side_road_inside => agency.side_road_inside[0]
    :side_road_outside => agency.side_road_outside[0]
  }

  row.warning_sign = if kind == :main_road { "ONE LANE" } else { "ONE LANE ROAD AHEAD" }
  expect run(flat_road(), agency) fails :unknown_warning_sign(_, _, _)
}
