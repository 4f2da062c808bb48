// The ranges in which a constructor gives limits, such as 3..7. Both ends are included.

pub data Bounds { least: Size = 0, most: Size? = none } where least <= (most else least)

pub fn Bounds.exactly(number: Size) -> Bounds { Bounds { least: number, most: number } }

pub spec fn Bounds.includes(self, number: Int) -> Bool { @least <= number <= (@most else number) }

pub fn Bounds.allows(self, number: Int) -> Bool { @least <= number and not @is_exceeded_by(number) }

pub fn Bounds.is_exceeded_by(self, number: Int) -> Bool { @most is some(most) and number > most }

pub fn parse_count(text: Str) -> Size? { Size.of(try text.to_u64()) }

// Reads "3..7", "3..", "..7" or "5".
pub fn Bounds.parse(text: Str) -> Bounds? {
  (low, some(high)) = text.cut_text("..") else return Bounds.exactly(try parse_count(text))
  least = if low.is_empty() { 0 } else { try parse_count(low) }
  if high.is_empty() { return Bounds { least } }
  most = try parse_count(high)
  if least <= most { Bounds { least, most } } else { none }
}
