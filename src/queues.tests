import ./samples { ridge_road, sample_tables }

// Three turns each lose 22 s to cross 800 ft, and 8 s to change over. 90 * 1500 / 770 is 175.3.
test "a cycle and its queues, worked by hand" {
  rules = sample_tables().queues
  expect flow(ridge_road(), rules) == Flow {
    arriving_vph: 730,
    capacity_vph: 1275,
    shortest_seconds: 176,
    planned_seconds: none,
    cycle_seconds: 176,
  }

  expect length_ft(420, 176, rules) == 31 * 25
  expect length_ft(400, 180, rules) == 30 * 25
  expect length_ft(0, 176, rules) == 25
}

test "a planned cycle has to clear the traffic, to the second, and leaves the capacity alone" {
  (planned, checked): (Int, CycleSeconds?) = each((1, none), (175, none), (176, 176), (600, 600))
  expect flow(Layout { ..ridge_road(), cycle_seconds: planned }, sample_tables().queues) == Flow {
    arriving_vph: 730,
    capacity_vph: 1275,
    shortest_seconds: 176,
    planned_seconds: planned,
    cycle_seconds: checked,
  }
}

test "one vehicle an hour over capacity is too many, even from a side road" {
  var site = ridge_road()
  site.up.vph += 1275 - 730
  expect flow(site, sample_tables().queues).cycle_seconds == 600
  site.side_roads[each(0, 1)].vph += 1
  expect flow(site, sample_tables().queues).cycle_seconds is none
}

// 806 ft take 22 s, as the zone's 800 ft do. One foot more takes 23.
test "a side road's turn loses the drive from its flagger, to the foot" {
  var site = ridge_road()
  site.side_roads[0].flagger = each(none, 0, 6)
  expect idle_seconds(site, sample_tables().queues) == 90
  site.side_roads[0].flagger = 7
  expect idle_seconds(site, sample_tables().queues) == 91
}

test "a full lane leaves no time to change direction" {
  expect shortest_cycle(each(1500, 1501), 2, sample_tables().queues) is none
}

test "a zone that takes more than the longest cycle to cross clears nothing" {
  site = ridge_road()
  long = Layout { ..site, down: layout.Direction { ..site.down, flagger: 30_000 } }
  expect flow(long, sample_tables().queues) == Flow {
    arriving_vph: 730,
    capacity_vph: 0,
    shortest_seconds: none,
    planned_seconds: none,
    cycle_seconds: none,
  }
}

test "the surge is the tables', however small or large" {
  rules = sample_tables().queues
  expect length_ft(400, 180, QueueRules { ..rules, surge_percent: 100 }) == 20 * 25
  expect length_ft(400, 180, QueueRules { ..rules, surge_percent: 1000 }) == 200 * 25
}
