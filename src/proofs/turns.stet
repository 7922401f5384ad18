// Shows that moving any flaggers back adds lost time and no traffic.
part of queues

pub proof fn turns_only_lengthen(near: Layout, far: Layout, rules: QueueRules) {
  require far.up.flagger <= near.up.flagger, near.down.flagger <= far.down.flagger
  require far.up.vph == near.up.vph, far.down.vph == near.down.vph, far.zone_mph == near.zone_mph
  require are_moved_back(near.side_roads, far.side_roads)

  claim safety.arriving_vph(near) == safety.arriving_vph(far)
  claim safety.lost_seconds(near, rules) <= safety.lost_seconds(far, rules)

  road_by_road(near, far, rules, near.side_roads, far.side_roads)
}

proof fn road_by_road(
  near: Layout,
  far: Layout,
  rules: QueueRules,
  before: [SideRoad],
  after: [SideRoad],
) {
  require far.up.flagger <= near.up.flagger, near.down.flagger <= far.down.flagger
  require far.zone_mph == near.zone_mph, are_moved_back(before, after)

  claim before.sum(road => road.vph) == after.sum(road => road.vph)
  claim before.sum(road => safety.side_turn_seconds(near, rules, road))
    <= after.sum(road => safety.side_turn_seconds(far, rules, road))

  if before.size > 0 {
    last = before.size - 1
    road_by_road(near, far, rules, before[..last], after[..last])

    // The prover can find this by itself, but only with its longer search.
    prove safety.side_turn_seconds(near, rules, before[last])
      <= safety.side_turn_seconds(far, rules, after[last])
  }
}
