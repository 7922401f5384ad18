// Compares the signs on one road with the series that the tables ask for.
import unicode
import ./layout { Sign }
import ./profile { Ruler }
import ./tables { Spacing }

// A sign that drivers pass: its index in the series, and its feet before the flagger or junction.
pub data Placed { rank: Size, feet: Int }

pub type Fault =
  | missing(rank: Size)
  | out_of_order(sign: Placed, belongs_before: Placed)
  | too_close(sign: Placed, gap_ft: Int, min_ft: Int)
  | too_far(sign: Placed, gap_ft: Int, max_ft: Int)

// A sign counts if it has a name from the series, and drivers pass it before the ruler's end.
pub spec fn counts_as(sign: Sign, ruler: Ruler, series: [Spacing]) -> Placed? {
  opaque

  feet = if ruler.heading == :up { ruler.end - sign.at } else { sign.at - ruler.end }
  if feet <= 0 { return none }
  rank =
    try series.find_where(spacing => unicode.name_key(spacing.sign) == unicode.name_key(sign.sign))
  Placed { rank, feet }
}

// Returns none for a sign that's no warning: one that isn't in the series, or that comes too late.
pub fn place(sign: Sign, ruler: Ruler, series: [Spacing]) -> Placed? {
  claim result == counts_as(sign, ruler, series)

  // A sign that counts is the one that the tables name, and is where the layout put it.
  claim if result is some(placed) {
    placed.rank < series.size
      and unicode.name_key(series[placed.rank].sign) == unicode.name_key(sign.sign)
      and placed.feet > 0
      and profile.station_before(ruler, placed.feet) == sign.at
  }

  key = unicode.name_key(sign.sign)
  rank = try series.find_where(spacing => unicode.name_key(spacing.sign) == key)
  feet = ruler.feet_before(sign.at)
  if feet > 0 { Placed { rank, feet } } else { none }
}

spec fn is_far_enough(sign: Placed, signs: [Placed], series: [Spacing]) -> Bool {
  if sign.rank == series.size - 1 { return sign.feet >= series[sign.rank].min_ft }
  every next in signs {
    if next.rank == sign.rank + 1 { sign.feet - next.feet >= series[sign.rank].min_ft }
  }
}

spec fn is_near_enough(sign: Placed, signs: [Placed], series: [Spacing]) -> Bool {
  max_ft = series[sign.rank].max_ft else return true
  if sign.rank == series.size - 1 { return sign.feet <= max_ft }
  any next in signs {
    next.rank == sign.rank + 1 and sign.feet - next.feet <= max_ft
  }
}

// Drivers meet every sign of the series, in order, and spaced as the tables say.
pub spec fn follow_series(signs: [Placed], series: [Spacing]) -> Bool {
  opaque

  (every rank in 0..series.size {
    any sign in signs { sign.rank == rank }
  })
    and every sign in signs {
      sign.rank < series.size
        and (every other in signs {
          if sign.rank < other.rank { sign.feet > other.feet }
        })
        and is_far_enough(sign, signs, series)
        and is_near_enough(sign, signs, series)
    }
}

// The distance to the first copy of the next sign, or from the last sign to the end. Returns none
// if the next sign is missing.
fn gap_after(sign: Placed, signs: [Placed], series: [Spacing]) -> Int? {
  if sign.rank == series.size - 1 { return sign.feet }
  copies = signs.filter(other => other.rank == sign.rank + 1)
  next = try copies.max_by(other => other.feet)
  sign.feet - next.feet
}

fn fault_of(sign: Placed, signs: [Placed], series: [Spacing]) -> Fault? {
  if signs.first_where(other => other.rank > sign.rank and other.feet >= sign.feet) is some(early) {
    return :out_of_order(sign, early)
  }

  spacing = series[sign.rank]
  gap_ft = try gap_after(sign, signs, series)
  if gap_ft < spacing.min_ft { return :too_close(sign, gap_ft, spacing.min_ft) }
  if spacing.max_ft is some(max_ft) and gap_ft > max_ft { return :too_far(sign, gap_ft, max_ft) }
  none
}

pub fn faults(signs: [Placed], series: [Spacing]) -> List<Fault> {
  require every sign in signs { sign.rank < series.size }

  claim result.is_empty() == follow_series(signs, series)

  var found = List<Fault>()
  for rank in 0..series.size {
    if not signs.any(sign => sign.rank == rank) { found.push(:missing(rank)) }
  }

  found + signs.filter_map(sign => fault_of(sign, signs, series))
}
