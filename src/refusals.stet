// Why a layout and tables that could be read still can't be checked. None of these rules is in a
// type's `where`, since each needs both files, or has to name what's at fault.
import ./layout { Layout }
import ./repeats
import ./safety
import ./tables { NoRow, QueueRules, RoadKind, Row, Tables }
import ./units { Mph, Name }

pub type Refusal =
  | repeated_name(name: Name)
  | stray_flagger(road: Name)
  | disallowed_cycle(longest_seconds: Int)
  | unknown_warning_sign(kind: RoadKind, mph: Mph, name: Name)
  | no_row(NoRow)

// Begins with the name of the file that has to be mended.
pub fn Refusal.message(self, layout_file: Str, tables_file: Str) -> Text {
  match self {
    :repeated_name(name) =>
      "{layout_file}: each approach needs a name of its own, and {name} repeats an earlier one"
    :stray_flagger(road) => "{layout_file}: only a side road inside the work zone can have a "
      + "flagger, and {road} is outside"
    :disallowed_cycle(longest_seconds) => "{layout_file}: cycle_seconds must be 1 to "
      + "{longest_seconds}, which is the tables' longest_cycle_seconds"
    :unknown_warning_sign(kind, mph, name) => "{tables_file}: the {kind.name} row for {mph} mph "
      + "has the warning_sign {name}, which isn't one of its signs"
    :no_row(row) => "{tables_file}: {row.kind.name} has no row for {row.mph} mph"
  }
}

// Fails with the first refusal that applies. A missing row is only found when it's looked up.
pub fn screen(site: Layout, agency: Tables) {
  refuse_repeated_name(site)
  refuse_stray_flagger(site)
  refuse_disallowed_cycle(site, agency.queues)
  refuse_unknown_warning_sign(agency)
}

fn refuse_repeated_name(site: Layout) {
  claim succeeds == safety.has_no_repeated_name(site)

  names = site.approach_names()
  if repeats.first_name(names) is some(index) { fail Refusal.repeated_name(names[index]) }
}

fn refuse_stray_flagger(site: Layout) {
  claim succeeds == safety.has_no_stray_flagger(site)

  for road in site.side_roads {
    if road.flagger is not none and site.heading_from(road) is not none {
      fail Refusal.stray_flagger(road.name)
    }
  }
}

fn refuse_disallowed_cycle(site: Layout, rules: QueueRules) {
  claim succeeds == safety.has_no_disallowed_cycle(site, rules)

  if site.cycle_seconds is some(planned) and not (1 <= planned <= rules.longest_cycle_seconds) {
    fail Refusal.disallowed_cycle(rules.longest_cycle_seconds)
  }
}

fn refuse_unknown_warning_sign(agency: Tables) {
  claim succeeds == safety.lists_every_warning_sign(agency)

  refuse_unknown_in_table(agency.main_road, :main_road)
  refuse_unknown_in_table(agency.side_road_inside, :side_road_inside)
  refuse_unknown_in_table(agency.side_road_outside, :side_road_outside)
}

fn refuse_unknown_in_table(rows: [Row], kind: RoadKind) {
  claim succeeds == every row in rows { safety.lists_its_warning_sign(row) }

  for row in rows {
    name = row.warning_sign else continue
    if not row.names(name) { fail Refusal.unknown_warning_sign(kind, row.mph, name) }
  }
}
