// Compares each approach's verdict with a slow model that drives it a foot at a time. The model
// shares only the input types with the program.
import random
import ./approaches { Spot }
import ./check { Checked }
import ./layout { Layout, SideRoad, Sign }
import ./profile { Profile }
import ./random_layouts { random_case, with_random_cycle }
import ./signs
import ./tables { Heights, QueueRules, Row, Tables }
import ./units { Mph }

const no_limit_ft = Int.max_value()

// Every sign in a random layout is nearer its stop than this.
const beyond_signs_ft = 100

fn row_for(rows: [Row], mph: Mph) -> Row { rows.filter(row => row.mph == mph)[0] }

// A sign is given by its rank in the series and its feet before the stop.
type SignFault =
  | no_warning
  | missing(rank: Int)
  | out_of_order(rank: Int, feet: Int)
  | too_close(rank: Int, feet: Int, gap_ft: Int, min_ft: Int)
  | too_far(rank: Int, feet: Int, gap_ft: Int, max_ft: Int)

// Whether a station is on the side road, and its number.
type Place = (Bool, Int)

data Verdict {
  queue_ft: Int?,
  has_bad_signs: Bool = false,
  sign_faults: Set<SignFault> = Set(),
  uncounted: List<Sign> = [],
  late_sign: Place? = none,
  lacks_flagger: Bool = false,
  hides_flagger: Bool = false,
  hidden: Set<Place> = Set(),
  unsurveyed: Set<Place> = Set(),
}

fn fault_of(fault: signs.Fault) -> SignFault {
  match fault {
    :missing(rank) => :missing(rank)
    :out_of_order(sign, other) => {
      expect other.rank > sign.rank and other.feet >= sign.feet
      :out_of_order(sign.rank, sign.feet)
    }
    :too_close(sign, gap_ft, min_ft) => :too_close(sign.rank, sign.feet, gap_ft, min_ft)
    :too_far(sign, gap_ft, max_ft) => :too_far(sign.rank, sign.feet, gap_ft, max_ft)
  }
}

fn place_of(spot: Spot) -> Place { (spot.road == :side, spot.station) }

fn verdict_of(checked: Checked) -> Verdict {
  var verdict = Verdict { queue_ft: checked.approach.queue_end?.to_go_ft else -1 }
  verdict.uncounted = checked.approach.uncounted
  for problem in checked.problems {
    match problem {
      :no_warning => verdict.sign_faults.add(:no_warning)
      :sign(fault) => verdict.sign_faults.add(fault_of(fault))
      :endless_queue => verdict.queue_ft = none
      :late_warning(sign, _) =>
        verdict.late_sign = place_of(checked.approach.signing.track.spot(sign.feet))
      :no_flagger => verdict.lacks_flagger = true
      :hidden_flagger(_, _) => verdict.hides_flagger = true
      :hidden_queue(track, spot) => for feet in spot.first..=spot.last {
        verdict.hidden.add(place_of(track.spot(feet)))
      }
      :unsurveyed(from, to) => {
        expect from.road == to.road and from.to_go_ft <= to.to_go_ft
        for station in min(from.station, to.station)..=max(from.station, to.station) {
          verdict.unsurveyed.add((from.road == :side, station))
        }
      }
    }
  }

  verdict.has_bad_signs = not verdict.sign_faults.is_empty()
  verdict
}

// A drive toward the station `stop`. Going back a foot adds `back` to the station.
data Drive {
  points: Profile,
  signs: List<Sign>,
  row: Row,
  heights: Heights,
  stop: Int,
  back: Int,
  joined_ft: Int = no_limit_ft,
  is_side_road: Bool = false,
}

fn Drive.place(self, feet: Int) -> Place { (@is_side_road, @stop + feet * @back) }

fn Drive.level(self, feet: Int) -> Int? {
  station = @stop + feet * @back
  for index in 1..@points.size {
    ((a, low), (b, high)) = (@points[index - 1], @points[index])
    if a <= station <= b {
      return (low.units * (b - station) + high.units * (station - a)).floor_div(b - a)
    }
  }

  none
}

// The signs that are passed, in order, as their rank and the feet left to go.
fn Drive.signs_met(self) -> List<(Int, Int)> {
  var met = List<(Int, Int)>()
  for feet in reverse 1..min(@joined_ft, beyond_signs_ft) {
    for rank, spacing in @row.signs {
      if @signs.has(Sign { at: @stop + feet * @back, sign: spacing.sign }) {
        met.push((rank, feet))
      }
    }
  }

  met
}

fn Drive.uncounted(self) -> List<Sign> {
  @signs.filter(sign => {
    (sign.at - @stop) * @back <= 0 or not @row.signs.any(spacing => spacing.sign == sign.sign)
  })
}

// Names what's wrong with the signs. `read_signs` works out separately whether anything is.
fn Drive.sign_faults(self) -> Set<SignFault> {
  met = @signs_met()
  if met.is_empty() { return Set.of([SignFault.no_warning]) }

  var faults = Set<SignFault>()
  for rank, spacing in @row.signs {
    if not met.any(sign => sign.0 == rank) { faults.add(:missing(rank)) }
    later = met.first_where(sign => sign.0 > rank)
    next_ft = if rank == @row.signs.size - 1 {
      0
    } else {
      met.first_where(sign => sign.0 == rank + 1)?.1
    }

    for (_, feet) in met.filter(sign => sign.0 == rank) {
      if later is some((_, later_ft)) and later_ft >= feet {
        faults.add(:out_of_order(rank, feet))
        continue
      }

      gap_ft = feet - (next_ft else continue)
      if gap_ft < spacing.min_ft { faults.add(:too_close(rank, feet, gap_ft, spacing.min_ft)) }
      if spacing.max_ft is some(max_ft) and gap_ft > max_ft {
        faults.add(:too_far(rank, feet, gap_ft, max_ft))
      }
    }
  }

  faults
}

fn Drive.read_signs(self, edit verdict: Verdict, onward_ft: Int) {
  met = @signs_met()
  warning = match @row.warning_sign {
    some(name) => met.first_where(sign => @row.signs[sign.0].sign == name.trim().upper_ascii())
    none => met.first()
  }

  if warning is some((_, feet)) and verdict.queue_ft is some(queue_ft) {
    if onward_ft + feet < queue_ft + @row.warning_ft { verdict.late_sign = @place(feet) }
  }

  verdict.sign_faults = @sign_faults()
  verdict.has_bad_signs = met.first() is not some((0, _))
  for index, (rank, feet) in met {
    (next_rank, next_feet) =
      met[index..].first_where(next => next.0 != rank) else (@row.signs.size, 0)
    spacing = @row.signs[rank]
    is_spaced = spacing.min_ft <= feet - next_feet <= (spacing.max_ft else no_limit_ft)
    if next_rank != rank + 1 or not is_spaced { verdict.has_bad_signs = true }
  }
}

fn Drive.hides(self, target: Int, height: Int) -> Bool {
  top = (@level(target) else return false) + height
  for driver in target + 1..=min(target + @row.sight_ft, @joined_ft) {
    eye = (@level(driver) else break) + @heights.eye_ft.units
    for point in target + 1..driver {
      ground = @level(point) else panic("it's between two surveyed points")
      if ground * (driver - target) >= top * (driver - point) + eye * (point - target) {
        return true
      }
    }
  }

  false
}

fn Drive.look(self, edit verdict: Verdict, queue_ft: Int?, has_flagger: Bool) {
  if has_flagger and @hides(0, @heights.flagger_ft.units) { verdict.hides_flagger = true }
  for target in 0..=min(queue_ft else 0, @joined_ft) {
    if @hides(target, @heights.vehicle_ft.units) { verdict.hidden.add(@place(target)) }
  }

  for feet in 0..=min((queue_ft else 0) + @row.sight_ft, @joined_ft) {
    if @level(feet) is none { verdict.unsurveyed.add(@place(feet)) }
  }
}

fn Drive.verdict(self, queue_ft: Int?, has_flagger: Bool = true) -> Verdict {
  var verdict = Verdict { queue_ft, uncounted: @uncounted(), lacks_flagger: not has_flagger }
  @read_signs(edit verdict, 0)
  @look(edit verdict, queue_ft, has_flagger)
  verdict
}

// Counts up until each turn's drive is over, the arrivals are cleared and the queue holds them all.
// A planned cycle is the only one that's tried.
fn model_queue(site: Layout, rules: QueueRules, vph: Int) -> Int? {
  var lost = 0, cycle = site.cycle_seconds else 1, vehicles = 1
  inside = site.side_roads.filter(road => site.up.flagger <= road.junction <= site.down.flagger)
  for setback in inside.map(road => Int(road.flagger else 0)) + [0, 0] {
    var drive = 0
    while drive * site.zone_mph * 22 < (setback + site.down.flagger - site.up.flagger) * 15 {
      drive += 1
    }

    lost += drive + rules.changeover_seconds
  }

  total = site.up.vph + site.down.vph + site.side_roads.sum(road => road.vph)
  while total * cycle > rules.lane_vph * (cycle - lost) {
    cycle += 1
    if site.cycle_seconds is not none or cycle > rules.longest_cycle_seconds { return none }
  }

  while vehicles * 3600 * 100 < vph * cycle * rules.surge_percent { vehicles += 1 }
  vehicles * rules.feet_per_vehicle
}

fn main_drive(site: Layout, agency: Tables, back: Int) -> (Drive, Int?) {
  way = if back < 0 { site.up } else { site.down }
  feeders = site.side_roads.filter(road => (road.junction - way.flagger) * back > 0)
  drive = Drive {
    points: site.profile,
    signs: way.signs,
    row: row_for(agency.main_road, way.mph),
    heights: agency.heights,
    stop: way.flagger,
    back,
  }

  (drive, model_queue(site, agency.queues, way.vph + feeders.sum(road => road.vph)))
}

fn side_verdict(site: Layout, agency: Tables, road: SideRoad) -> Verdict {
  own_queue = model_queue(site, agency.queues, road.vph)
  side = Drive {
    points: road.profile,
    signs: road.signs,
    row: row_for(agency.side_road_outside, road.mph),
    heights: agency.heights,
    stop: 0,
    back: 1,
    is_side_road: true,
  }

  if site.up.flagger <= road.junction <= site.down.flagger {
    row = row_for(agency.side_road_inside, road.mph)
    inside = Drive { ..side, row, stop: road.flagger else 0 }
    return inside.verdict(own_queue, road.flagger is not none)
  }

  (whole, queue_ft) = main_drive(site, agency, (road.junction - site.up.flagger).sign())
  rest = Drive { ..whole, joined_ft: (road.junction - whole.stop).abs() }
  is_blocked = (queue_ft else no_limit_ft) >= rest.joined_ft
  meets_all = Set.of(rest.signs_met().map(met => met.0)).size == whole.row.signs.size
  if meets_all and not is_blocked and side.signs_met().is_empty() {
    var served = Verdict { ..rest.verdict(queue_ft), uncounted: side.uncounted() }
    side.look(edit served, 0, false)
    return served
  }

  var verdict = Verdict { queue_ft, uncounted: side.uncounted() }
  if is_blocked {
    verdict.queue_ft = own_queue.map(feet => feet + rest.joined_ft)
  }

  side.read_signs(edit verdict, rest.joined_ft)
  side.look(edit verdict, if is_blocked { own_queue } else { 0 }, false)
  rest.look(edit verdict, queue_ft, true)
  verdict
}

fn model(site: Layout, agency: Tables) -> List<Verdict> {
  mains = [-1, 1].map(back => main_drive(site, agency, back))
  mains.map(((drive, queue_ft)) => drive.verdict(queue_ft))
    + site.side_roads.map(road => side_verdict(site, agency, road))
}

test "every approach gets the model's verdict" (seed: u64) {
  var rng = random.new(seed)
  for _ in 0..20 {
    (site, agency) = random_case(edit rng)
    expect check.run(site, agency).checked.map(verdict_of) == model(site, agency)

    planned = with_random_cycle(edit rng, site, agency)
    expect check.run(planned, agency).checked.map(verdict_of) == model(planned, agency)
  }
}

test "the random layouts include ones that pass, and every kind of problem" {
  var rng = random.new(1)
  cases = List.filled_by(200, _ => random_case(edit rng))
  expect cases.any(
    ((site, agency)) => site.side_roads.size > 0 and check.run(site, agency).passes()
  )

  verdicts = cases.flat_map(((site, agency)) => model(site, agency))
  expect verdicts.any(verdict => verdict.queue_ft is none)
  expect verdicts.any(verdict => verdict.has_bad_signs)
  expect verdicts.any(verdict => verdict.late_sign is not none)
  expect verdicts.any(verdict => verdict.lacks_flagger)
  expect verdicts.any(verdict => verdict.hides_flagger)
  expect verdicts.any(verdict => verdict.hidden.any(place => place.0))
  expect verdicts.any(verdict => verdict.hidden.any(place => not place.0))
  expect verdicts.any(verdict => not verdict.unsurveyed.is_empty())
  expect verdicts.any(
    verdict => verdict.unsurveyed.has((true, 0)) and not verdict.hidden.is_empty()
  )

  faults = verdicts.flat_map(verdict => verdict.sign_faults.keys())
  expect faults.has(:no_warning)
  expect faults.any(fault => fault is :missing(_))
  expect faults.any(fault => fault is :out_of_order(_, _))
  expect faults.any(fault => fault is :too_close(_, _, _, _))
  expect faults.any(fault => fault is :too_far(_, _, _, _))
}
