// Shows, a side road at a time, that moving flaggers back adds lost time and no traffic.
part of queues

proof fn turns_only_lengthen(
  near: Layout,
  far: Layout,
  rules: QueueRules,
  before: [SideRoad],
  after: [SideRoad],
) {
  require far.up == near.up, far.down == near.down, far.zone_mph == near.zone_mph
  require are_moved_back(before, after)

  claim before.sum(road => road.vph) == after.sum(road => road.vph)
  claim before.sum(road => safety.side_turn_seconds(near, rules, road))
    <= after.sum(road => safety.side_turn_seconds(far, rules, road))

  if before.size > 0 {
    last = before.size - 1
    turns_only_lengthen(near, far, rules, before[..last], after[..last])
  }
}
