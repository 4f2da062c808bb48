// A long list of exact counts of any size. A big.Nat for each would allocate on every addition.
import big { Nat }

// `planes[k]` has digit k of every count, in base 2^64. One is added when a count first needs it.
pub type Counters { size: Size, planes: List<List<u64>> }
  claim every plane in @planes { plane.size == @size }

pub spec fn Counters.value(self, at: Int) -> Int { big.limbs_value(digits(@planes, at)) }

spec fn digits(planes: [List<u64>], at: Int) -> [u64] { planes.map(plane => plane.get(at) else 0) }

pub fn Counters.filled(size: Size, value: u64) -> Counters {
  claim every at: Int {
    result.value(at) == if 0 <= at < size { value } else { 0 }
  }

  Counters { size, planes: [List.filled(size, value)] }
}

pub fn Counters.get(self, at: Int) -> Nat {
  claim result.value() == @value(at)

  Nat.from_limbs(@planes.map(plane => plane[at]))
}

// Adds the count that `source` has at `from` to the one that this has at `to`.
pub fn Counters.add(edit self, to: Int, source: Counters, from: Int) {
  claim @value(to) == (old self).value(to) + source.value(from)
  claim every at: Int { at == to or @value(at) == (old self).value(at) }

  spec added = digits(source.planes, from)
  for place, plane in source.planes {
    // The source's lower digits have been added.
    invariant @value(to) == (old self).value(to) + big.limbs_value(added[..place])

    proof big.prefix_value_step(added, place)
    @add_digit(to, place, plane[from])
  }
}

fn Counters.add_digit(edit self, to: Int, first_place: Int, digit: u64) {
  claim @value(to) == (old self).value(to) + big.place_value(2 * first_place) * digit
  claim every at: Int { at == to or @value(at) == (old self).value(at) }

  var place = first_place, carry = digit
  while carry > 0 {
    invariant @value(to) + big.place_value(2 * place) * carry
      == (old self).value(to) + big.place_value(2 * first_place) * digit
    invariant every at: Int { at == to or @value(at) == (old self).value(at) }

    while place >= @planes.size { @add_plane() }
    sum = @planes[place][to] +% carry
    proof big.limb_and_carry_value(place, sum, Int(sum < carry), @planes[place][to] + carry)
    @set_digit(to, place, sum)
    carry = u64(sum < carry)
    place += 1
  }
}

fn Counters.add_plane(edit self) {
  claim every at: Int { @value(at) == (old self).value(at) }

  @planes.push(List.filled(@size, u64(0)))
}

fn Counters.set_digit(edit self, to: Int, place: Int, digit: u64) {
  claim @value(to)
      == (old self).value(to) + big.place_value(2 * place) * (digit - (old @planes)[place][to]) by {
    big.value_after_store(digits(old @planes, to), place, digit)
  }

  claim every at: Int { at == to or digits(@planes, at) == digits(old @planes, at) }

  @planes[place][to] = digit
}
