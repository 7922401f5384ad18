// Sets out a fresh series of signs, as close together as the row and the queue allow.
import unicode
import ./layout { Sign }
import ./profile { Ruler }
import ./tables { Row }
import ./units { Station }

// The index of the sign that warns of the queue.
fn warning_rank(row: Row) -> Size {
  for rank in 0..row.signs.size {
    if row.warns_of_queue(rank) { return rank }
  }

  panic("tables with an unknown warning sign are refused")
}

// The gap after each of the row's signs, for a queue that ends `queue_ft` before the stop. Returns
// none if even the widest gaps leave too little warning.
fn gaps(row: Row, queue_ft: Int) -> List<Int>? {
  warning = warning_rank(row)
  closest_ft = row.signs[warning..].sum(spacing => spacing.min_ft)
  var lacking_ft = max(queue_ft + row.warning_ft - closest_ft, 0), widened = List<Int>()
  for rank, spacing in row.signs {
    wanted_ft = spacing.min_ft + if rank < warning { 0 } else { lacking_ft }
    gap_ft = min(wanted_ft, spacing.max_ft else wanted_ft)
    lacking_ft -= gap_ft - spacing.min_ft
    widened.push(gap_ft)
  }

  if lacking_ft == 0 { widened } else { none }
}

// One of each of the row's signs, in driving order. Returns none if they can't warn of this queue,
// or if one's station is more than a layout can hold.
fn fresh(row: Row, ruler: Ruler, queue_ft: Int) -> List<Sign>? {
  gaps_ft = try gaps(row, queue_ft)
  var signs = List<Sign>()
  for rank, spacing in row.signs {
    at = try Station.of(ruler.station(gaps_ft[rank..].sum()))
    signs.push(Sign { at, sign: spacing.sign })
  }

  signs
}

// Puts a fresh series in place of the posted signs that the row names, and keeps the others.
pub fn replace(posted: [Sign], row: Row, ruler: Ruler, queue_ft: Int) -> List<Sign>? {
  signs = try fresh(row, ruler, queue_ft)
  names = row.signs.map(spacing => unicode.name_key(spacing.sign))
  posted.filter(sign => not names.has(unicode.name_key(sign.sign))) + signs
}
