// Sets out a fresh series of signs, as close together as the row and the queue allow.
import ./layout { Sign }
import ./profile { Ruler }
import ./safety
import ./tables { Row, Spacing }
import ./units { Station }

spec fn is_warning_rank(row: Row, rank: Int) -> Bool {
  0 <= rank < row.signs.size
    and safety.warns_of_queue(row, rank)
    and every earlier in 0..rank { not safety.warns_of_queue(row, earlier) }
}

// The index of the sign that warns of the queue.
fn warning_rank(row: Row) -> Size {
  claim is_warning_rank(row, result)

  for rank in 0..row.signs.size {
    if row.warns_of_queue(rank) { return rank }
  }

  panic("tables with an unknown warning sign are refused")
}

// Each gap is within its limits. One is only widened if it comes after the warning sign, and those
// between are at their widest.
spec fn are_widened_in_turn(gaps_ft: [Int], series: [Spacing], warning: Int) -> Bool {
  gaps_ft.size <= series.size and every rank, gap_ft in gaps_ft {
    series[rank].min_ft <= gap_ft <= (series[rank].max_ft else gap_ft)
      and if gap_ft > series[rank].min_ft {
        rank >= warning and are_widest(gaps_ft[..rank], series, warning)
      }
  }
}

spec fn are_widest(gaps_ft: [Int], series: [Spacing], warning: Int) -> Bool {
  every rank, gap_ft in gaps_ft {
    if rank >= warning { series.get(rank)?.max_ft == gap_ft }
  }
}

// The gap after each of the row's signs, for a queue that ends `queue_ft` before the stop. Returns
// none if even the widest gaps leave too little warning.
fn gaps(row: Row, queue_ft: Int) -> List<Int>? {
  spec first = warning_rank(row)
  spec needed_ft = queue_ft + row.warning_ft

  // The gaps widen by just enough, and it only gives up if the widest are too short.
  claim match result {
    some(gaps_ft) => gaps_ft.size == row.signs.size
      and are_widened_in_turn(gaps_ft, row.signs, first)
      and gaps_ft[first..].sum()
        == max(needed_ft, row.signs[first..].sum(spacing => spacing.min_ft))
    none => row.signs[first..].all(spacing => spacing.max_ft is not none)
      and row.signs[first..].sum(spacing => spacing.max_ft else 0) < needed_ft
  }

  warning = warning_rank(row)
  closest_ft = row.signs[warning..].sum(spacing => spacing.min_ft)
  var lacking_ft = max(queue_ft + row.warning_ft - closest_ft, 0), widened = List<Int>()
  for rank, spacing in row.signs {
    invariant widened.size == rank and lacking_ft >= 0
    invariant if lacking_ft > 0 { are_widest(widened, row.signs, warning) }
    invariant widened[min(warning, rank)..].sum()
        + row.signs[max(warning, rank)..].sum(rest => rest.min_ft)
        + lacking_ft
      == max(needed_ft, closest_ft)

    wanted_ft = spacing.min_ft + if rank < warning { 0 } else { lacking_ft }
    gap_ft = min(wanted_ft, spacing.max_ft else wanted_ft)
    lacking_ft -= gap_ft - spacing.min_ft
    widened.push(gap_ft)
  }

  if lacking_ft == 0 { widened } else { none }
}

// One of each of the row's signs, in driving order. Returns none if they can't warn of this queue,
// or if one's station is more than a layout can hold.
fn fresh(row: Row, ruler: Ruler, queue_ft: Int) -> List<Sign>? {
  gaps_ft = try gaps(row, queue_ft)
  var signs = List<Sign>()
  for rank, spacing in row.signs {
    at = try Station.of(ruler.station(gaps_ft[rank..].sum()))
    signs.push(Sign { at, sign: spacing.sign })
  }

  signs
}

// The old signs that come down, in the layout's order, and the new ones, in driving order. Both are
// empty if nothing changes.
pub data Renewal { taken_down: List<Sign> = [], set: List<Sign> = [] }

// Puts a fresh series in place of the posted signs that the row names, and keeps the others. Where
// no series will do, they all stay.
pub fn renew(edit posted: List<Sign>, row: Row, ruler: Ruler, queue_ft: Int) -> Renewal {
  set = fresh(row, ruler, queue_ft) else return Renewal {}
  var taken_down = List<Sign>()
  for sign in take replace(edit posted, []) {
    if row.names(sign.sign) { taken_down.push(sign) } else { posted.push(sign) }
  }

  posted.extend(set)
  Renewal { taken_down, set }
}
