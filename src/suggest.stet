// Searches for the passing layout whose main flaggers have moved least.
import ./check { Outcome }
import ./layout { Layout }
import ./pairs
import ./profile { Heading }
import ./promises
import ./queues
import ./recheck { Checker }
import ./tables { Tables }
import ./units { Name, Station }

// A flagger moves by a multiple of this many feet.
pub type Step = Int where 10 <= it <= 1000

pub type Suggestion = found(Layout, Outcome) | overloaded | no_pair(never_passed: List<Name>)

// Where this flagger may stand, nearest first.
fn stations(site: Layout, heading: Heading, step: Step) -> List<Station> {
  claim every station in result { promises.may_stand(site, heading, step, station) }

  ruler = site.ruler(heading)
  (first, last) = (site.profile[0].0, site.profile[site.profile.size - 1].0)
  farthest_ft = max(ruler.feet_before(first), ruler.feet_before(last))
  var found: List<Station> = [ruler.end]
  for steps in 1..farthest_ft / step + 1 {
    station = ruler.station(steps * step)
    if first <= station <= last { found.push(station) }
  }

  found
}

fn never_refused() -> never { panic("an arrangement of a checked layout is never refused") }

spec fn is_suggestible(site: Layout, agency: Tables, step: Int, found: Layout) -> Bool {
  promises.passes(found, agency)
    and promises.is_rearranged(site, found)
    and promises.may_stand(site, :up, step, found.up.flagger)
    and promises.may_stand(site, :down, step, found.down.flagger)
}

// The layout has to be one that check.run gives a verdict on.
pub fn find(site: Layout, agency: Tables, step: Step) -> Suggestion {
  // A suggestion passes, keeps the whole zone, and changes nothing but flaggers and signs.
  claim if result is :found(found, outcome) {
    is_suggestible(site, agency, step, found) and outcome.passes()
  }

  if queues.flow(site, agency.queues).cycle_seconds is none { return :overloaded }

  names = [site.up.name, site.down.name] + site.side_roads.map(road => road.name)
  var best: Layout? = none, has_passed = List.filled(names.size, false)
  var checker = Checker(site, agency)
  downs = stations(site, :down, step)
  for up in stations(site, :up, step) {
    invariant checker.is_for(site, agency)
    invariant if best is some(found) { is_suggestible(site, agency, step, found) }

    // Once the lane is overloaded or a row is missing, it stays so for every longer zone.
    if pairs.arrange(site, agency, up, site.down.flagger) is none { break }

    for down in downs {
      invariant checker.is_for(site, agency)
      invariant if best is some(found) { is_suggestible(site, agency, step, found) }

      // The least total move makes the shortest zone. On a tie, the earlier `up` has moved less.
      if best is some(shortest) and down - up >= shortest.zone_ft() { break }

      trial = pairs.arrange(site, agency, up, down) else break
      verdicts = checker.verdicts(trial, agency) catch _ { never_refused() }
      for index, passes in verdicts {
        if passes { has_passed[index] = true }
      }

      if verdicts.all(passes => passes) { best = trial }
    }
  }

  if best is some(found) {
    return :found(found, check.run(found, agency) catch _ { never_refused() })
  }

  var never_passed = List<Name>()
  for index, name in names {
    if not has_passed[index] { never_passed.push(name) }
  }

  :no_pair(never_passed)
}
