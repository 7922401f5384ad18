// Follows a suggestion as a contractor would, knowing only the layout and the printed lines.
import json
import random { Rng }
import ./check
import ./layout { Sign }
import ./random_layouts { random_search, with_random_cycle }

fn number(digits: Str) -> Int { digits.to_int() else panic("it's a whole number") }

// `stations` is what this road's are called.
fn follow_on_signs(edit signs: List<Sign>, step: Str, stations: Str) {
  (action, some(at)) = step.cut_text(" at {stations} ") else panic("it's on this road")
  if action.strip_prefix("take down ") is some(sign) {
    index = signs.find(Sign { at: number(at), sign }) else panic("that sign is standing")
    _ = signs.remove(index)
  } else {
    sign = action.strip_prefix("set ") else panic("it's a known step")
    signs.push(Sign { at: number(at), sign })
  }
}

fn follow(edit site: Layout, line: Str) {
  (name, some(step)) = line.trim_suffix(".").cut_text(": ") else panic("it names an approach")
  if edit site.side_roads.first_where(road => road.name == name) is some(road) {
    match step.strip_prefix("add a flagger at side station ") {
      some(at) => road.flagger = number(at)
      none => follow_on_signs(edit road.signs, step, "side station")
    }

    return
  }

  expect name == site.up.name or name == site.down.name
  is_up = name == site.up.name
  if step.strip_prefix("move the flagger back ") is some(move) {
    (feet, some(to)) = move.cut_text(" ft, to station ") else panic("it says how far")
    if is_up { site.up.flagger -= number(feet) } else { site.down.flagger += number(feet) }
    expect number(to) == if is_up { site.up.flagger } else { site.down.flagger }
  } else {
    edit signs = if is_up { site.up.signs } else { site.down.signs }
    follow_on_signs(edit signs, step, "station")
  }
}

// Some signs get another spelling, and some a twin at the same station.
fn roughen(edit rng: Rng, edit signs: List<Sign>) {
  for edit sign in signs {
    if rng.below(3) == 0 { sign.sign = "{sign.sign.lower_ascii()} " }
  }

  if rng.below(5) == 0 and signs.first() is some(first) { signs.push(first) }
}

test "doing just what's printed gives the layout that's saved, and it passes" (seed: u64) {
  var rng = random.new(seed)
  for _ in 0..20 {
    var (site, agency, step) = random_search(edit rng)
    if rng.below(3) == 0 { site = with_random_cycle(edit rng, site, agency) }
    roughen(edit rng, edit site.up.signs)
    roughen(edit rng, edit site.down.signs)
    for edit road in site.side_roads { roughen(edit rng, edit road.signs) }

    suggestion = suggest.find(site, agency, step)
    :found(found) = suggestion else continue
    printed = text(site, suggestion)
    for line in printed.trim().lines()[1..] { follow(edit site, line) }
    expect site == json.decode_strict<Layout>(found.layout.file_text())
    expect check.run(site, agency).passes()
  }
}
