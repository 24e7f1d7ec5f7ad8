// Points on the cloth. Every length is a whole number of hundredths of a millimetre, so that two
// points are either the same or not, with no tolerance.

pub const millimetre = 100
pub const roll_length = 100_000_000  // a kilometre
pub const max_width = 1_000_000      // ten metres

pub type X = Int where 0 <= it <= roll_length  // along the roll, from its start
pub type Y = Int where 0 <= it <= max_width    // across the roll

pub data Point { x: X, y: Y }

pub type Millimetres = Decimal(2)

// Writes a length in millimetres, as callers do.
pub fn in_mm(length: Int) -> Text { Millimetres.units(length).text().without_trailing_zeros() }

pub fn Point.in_mm(self) -> Text { "{in_mm(@x)},{in_mm(@y)}" }

expect Point { x: 120_050, y: 1_000 }.in_mm() == "1200.5,10"
