import ./samples { flat_road, sample_tables, series_at }

const east = 0
const west = 1

fn problems_of(site: Layout, index: Size) -> List<Problem> {
  run(site, sample_tables()).checked[index].problems
}

fn passes(site: Layout) -> Bool { run(site, sample_tables()).passes() }

test "one bad direction fails the layout, and leaves the other alone" {
  var site = flat_road()
  expect passes(site)
  site.down.signs = site.up.signs  // These are all past the westbound flagger.
  expect problems_of(site, east).is_empty()
  expect problems_of(site, west) == [:no_warning]
  expect not passes(site)
}

test "each direction is held to the row for its own speed" {
  var site = flat_road()
  site.down.mph = 55
  expect problems_of(site, west).count(problem => problem is :sign(:too_close(_, 350, 500))) == 3
  site.down.signs = series_at(5300, 4800, 4300)
  expect passes(site)
  site.down.mph = 50
  expect passes(site) fails tables.NoRow { kind: :main_road, mph: 50 }
}

test "the first sign has to lead the queue by the warning distance, to the foot" {
  var agency = sample_tables()
  agency.main_road[0].warning_ft = 1050 - 325
  expect run(flat_road(), agency).passes()
  agency.main_road[0].warning_ft += 1
  expect run(flat_road(), agency).checked[west].problems
    is [:late_warning(Spot { station: 4850, .. }, Spot { station: 4125, .. })]
}

test "no approach passes when the lane is overloaded" {
  var site = flat_road()
  site.up.vph = 1051
  expect problems_of(site, each(east, west)) == [:endless_queue]
}

test "a crest can hide the flagger" {
  var site = flat_road()
  site.profile = [(0, 110.0), (2850, 110.0), (3000, 100.0), (7000, 100.0)]
  expect problems_of(site, east)
    is [:hidden_flagger(_, Block { crest: 150, .. }), :hidden_queue(_, _)]
  expect problems_of(site, west).is_empty()
}

test "a crest can hide the back of the queue while the flagger is in plain view" {
  var site = flat_road()
  site.profile = [(0, 100.0), (3800, 100.0), (4300, 125.0), (7000, 125.0)]
  expect problems_of(site, west) is [:hidden_queue(_, BlindSpot { last: 325, .. })]
}

test "the profile has to reach a sight distance past the queue" {
  var site = flat_road()
  site.profile = [(3000 - 325 - 360, 100.0), (3800 + 325 + 359, 100.0)]
  expect problems_of(site, east).is_empty()
  expect problems_of(site, west)
    is [:unsurveyed(Spot { station: 4485, .. }, Spot { station: 4485, .. })]
  site.profile = [(0, 100.0), (2999, 100.0)]
  expect problems_of(site, east)
    is [:unsurveyed(Spot { station: 3000, .. }, Spot { station: 2315, .. })]
}
