// The example files, for other modules' tests to start from.
import json
import ./layout { Layout }
import ./tables { Tables }

pub const tables_json: Str = embed "../examples/tables.json"
pub const ridge_road_json: Str = embed "../examples/ridge-road.json"

pub fn sample_tables() -> Tables { json.decode_strict<Tables>(tables_json) }
pub fn ridge_road() -> Layout { json.decode_strict<Layout>(ridge_road_json) }
