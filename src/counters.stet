// A long list of exact counts of any size. A big.Nat for each would allocate on every addition.
import big { Nat }

// `planes[k]` has digit k of every count, in base 2^64. One is added when a count first needs it.
pub type Counters { size: Size, planes: List<List<u64>> }

pub fn Counters.filled(size: Size, value: u64) -> Counters {
  Counters { size, planes: [List.filled(size, value)] }
}

pub fn Counters.get(self, at: Int) -> Nat { Nat.from_limbs(@planes.map(plane => plane[at])) }

// Adds the count that `source` has at `from` to the one that this has at `to`.
pub fn Counters.add(edit self, to: Int, source: Counters, from: Int) {
  for place, plane in source.planes { @add_digit(to, place, plane[from]) }
}

fn Counters.add_digit(edit self, to: Int, first_place: Int, digit: u64) {
  var place = first_place, carry = digit
  while carry > 0 {
    while place >= @planes.size { @planes.push(List.filled(@size, u64(0))) }
    sum = @planes[place][to] +% carry
    @planes[place][to] = sum
    carry = u64(sum < carry)
    place += 1
  }
}
