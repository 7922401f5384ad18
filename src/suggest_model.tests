// Compares suggestions with a slow model, which arranges every pair and only then picks one. It
// asks the full check about each foot that it widens a gap by, and shares no other code with the
// search.
import json
import random
import ./advice
import ./check { Problem }
import ./layout { Layout, Sign }
import ./random_layouts { random_search, with_random_cycle }
import ./search { Step }
import ./suggest
import ./tables { Row, Tables }

// `no_pair` holds the lines that say why.
type Answer = found(Layout) | overloaded | no_pair(List<Text>)

fn answer(site: Layout, agency: Tables, step: Step) -> Answer {
  suggestion = suggest.find(site, agency, step)
  match suggestion {
    :found(found) => :found(found.layout)
    :overloaded => :overloaded
    :no_pair(_) => :no_pair(advice.text(site, suggestion).trim().lines()[1..].map(line => "{line}"))
  }
}

// An approach is given by its place in the report.
fn problems(site: Layout, agency: Tables, approach: Size) -> List<Problem> {
  check.run(site, agency).checked[approach].problems
}

fn is_about_signs(problem: Problem) -> Bool {
  problem is :no_warning | :sign(_) | :late_warning(_, _)
}

// The approach's own row, the station of its stop, and what going back a foot adds to a station.
fn own_road(site: Layout, agency: Tables, approach: Size) -> (Row, Int, Int) {
  if approach == 0 {
    return (agency.row(:main_road, site.up.mph), site.up.flagger, -1)
  }

  if approach == 1 {
    return (agency.row(:main_road, site.down.mph), site.down.flagger, 1)
  }

  road = site.side_roads[approach - 2]
  match road.flagger {
    some(flagger) => (agency.row(:side_road_inside, road.mph), flagger, 1)
    none => (agency.row(:side_road_outside, road.mph), 0, 1)
  }
}

fn set_series(edit site: Layout, agency: Tables, approach: Size, gaps: [Int]) {
  (row, stop, back) = own_road(site, agency, approach)
  edit signs = match approach {
    0 => site.up.signs
    1 => site.down.signs
    else => site.side_roads[approach - 2].signs
  }

  signs.retain(sign => not row.signs.any(spacing => spacing.sign == sign.sign))
  var feet = gaps.sum()
  for rank, spacing in row.signs {
    signs.push(Sign { at: stop + back * feet, sign: spacing.sign })
    feet -= gaps[rank]
  }
}

fn settle(edit site: Layout, agency: Tables, approach: Size) {
  if not problems(site, agency, approach).any(is_about_signs) { return }

  (row, _, _) = own_road(site, agency, approach)
  warning = (row.warning_sign else row.signs[0].sign).trim().upper_ascii()
  var gaps = row.signs.map(spacing => Int(spacing.min_ft))
  var rank = row.signs.find_where(spacing => spacing.sign == warning) else panic("it's listed")
  set_series(edit site, agency, approach, gaps)
  while rank < gaps.size and problems(site, agency, approach).any(is_about_signs) {
    if row.signs[rank].max_ft == gaps[rank] { rank += 1 } else { gaps[rank] += 1 }
    set_series(edit site, agency, approach, gaps)
  }
}

// Returns none for a pair that's skipped.
fn arranged(take site: Layout, agency: Tables, up_ft: Int, down_ft: Int) -> Layout? {
  site.up.flagger -= up_ft
  site.down.flagger += down_ft
  for edit road in site.side_roads {
    if not (site.up.flagger <= road.junction <= site.down.flagger) { continue }
    if not agency.side_road_inside.any(row => row.mph == road.mph) { return none }
    road.flagger = road.flagger else 0
  }

  for approach in 0..2 + site.side_roads.size { settle(edit site, agency, approach) }
  site
}

fn moves(site: Layout, flagger: Int, back: Int, step: Step) -> List<Int> {
  var found: List<Int> = [0]
  for feet in 1..300 {
    station = flagger + back * feet
    is_on_profile = site.profile.any(point => point.0 <= station)
      and site.profile.any(point => point.0 >= station)
    if feet % step == 0 and is_on_profile { found.push(feet) }
  }

  found
}

fn model_answer(site: Layout, agency: Tables, step: Step) -> Answer {
  given = check.run(site, agency)
  if given.passes() { return :found(site) }
  if given.flow.cycle_seconds is none { return :overloaded }

  var passing = List<(Int, Int, Layout)>()
  var never_passed = given.checked.map(one => "{one.approach.name}"), covered = Set<Int>()
  for up_ft in moves(site, site.up.flagger, -1, step) {
    for down_ft in moves(site, site.down.flagger, 1, step) {
      for at in site.up.flagger - up_ft..=site.down.flagger + down_ft { covered.add(at) }
      trial = arranged(site, agency, up_ft, down_ft) else continue
      outcome = check.run(trial, agency)
      if outcome.passes() { passing.push((up_ft + down_ft, up_ft, trial)) }
      for one in outcome.checked {
        if one.problems.is_empty() { never_passed.retain(name => name != one.approach.name) }
      }
    }
  }

  if passing.min_by(pair => (pair.0, pair.1)) is some(best) { return :found(best.2) }

  var lines = never_passed.map(name => "{name}: fails at every pair.")
  for road in site.side_roads {
    if covered.has(road.junction) and agency.side_road_inside.all(row => row.mph != road.mph) {
      lines.push(
        "{road.name}: pairs that cover its junction were skipped, since side_road_inside has no "
          + "row for {road.mph} mph."
      )
    }
  }

  if site.cycle_seconds is not none
      and model_answer(Layout { ..site, cycle_seconds: none }, agency, step) is :found(other) {
    seconds = check.run(other, agency).flow.cycle_seconds else panic("it passes")
    lines.push("Without the planned cycle, a pair passes at a cycle of {seconds} s.")
  }

  :no_pair(lines)
}

fn expect_the_models_answer(site: Layout, agency: Tables, step: Step) {
  expected = model_answer(site, agency, step)
  expect answer(site, agency, step) == expected
  if expected is :found(found) {
    expect check.run(json.decode_strict<Layout>(found.file_text()), agency).passes()
  }
}

test "the suggestion is the model's, and passes once it's written and read back" (seed: u64) {
  set_time_limit(120s)
  var rng = random.new(seed)
  for _ in 0..10 {
    (site, agency, step) = random_search(edit rng)
    expect_the_models_answer(site, agency, step)
  }
}

test "the same goes for a planned cycle" (seed: u64) {
  set_time_limit(120s)
  var rng = random.new(seed)
  for _ in 0..10 {
    (site, agency, step) = random_search(edit rng)
    expect_the_models_answer(with_random_cycle(edit rng, site, agency), agency, step)
  }
}

test "the random searches end in every way" {
  var rng = random.new(1), ends = Set<Text>()
  for _ in 0..600 {
    (site, agency, step) = random_search(edit rng)
    ends.add(match answer(site, agency, step) {
      :found(found) =>
        "{found.up.flagger < site.up.flagger} {found.down.flagger > site.down.flagger}"
      :overloaded => "overloaded"
      :no_pair(lines) => if lines.any(line => line.ends_with("fails at every pair.")) {
        "some named"
      } else {
        "nobody named"
      }
    })
  }

  moved: List<Text> = ["false false", "true false", "false true", "true true"]
  expect ends == Set.of(moved + ["overloaded", "nobody named", "some named"])
}

test "some of them are held back by a missing row, and some by their planned cycle" {
  var rng = random.new(1), said = ""
  for _ in 0..300 {
    (site, agency, step) = random_search(edit rng)
    planned = with_random_cycle(edit rng, site, agency)
    if answer(planned, agency, step) is :no_pair(lines) { said.add(lines.join("\n")) }
  }

  expect said.contains("has no row") and said.contains("Without the planned cycle")
}
