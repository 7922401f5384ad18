// The quantities that the input files hold. Their ranges are far wider than any real road needs,
// and are there to keep the arithmetic exact.

// A position along a road, in whole feet.
pub type Station = Int where -10_000_000 <= it <= 10_000_000

// A distance that the tables ask for, in whole feet.
pub type Feet = Int where 1 <= it <= 100_000

pub type Mph = Int where 1 <= it <= 200

// Vehicles per hour.
pub type Vph = Int where 0 <= it <= 100_000

pub type DecimalFeet = Decimal(3)
pub type Elevation = DecimalFeet where -100_000 <= it <= 100_000

// A height above the pavement.
pub type Height = DecimalFeet where 0 < it <= 100

// Names are printed in the report, where a line break could forge a verdict.
pub type Name = Text where is_name(it), "can't be blank or hold control characters"

fn is_name(text: Str) -> Bool {
  not text.is_blank() and not text.chars.any(char => char.is_unsafe_to_print())
}
