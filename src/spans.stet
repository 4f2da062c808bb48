// Ranges of small numbers, and a compact index for tables that have one such range for each item.
// The sweep has millions of items, which is too many to give each a list of its own.

// The numbers in start..end, which doesn't include `end`. It's empty by default.
pub data Span { start: u32 = 0, end: u32 = 0 } where start <= end

pub fn Span.of(start: Int, end: Int) -> Span {
  if start < end { Span { start: u32(start), end: u32(end) } } else { Span {} }
}

pub fn Span.size(self) -> Size { @end - @start }

pub fn Span.has(self, number: Int) -> Bool { @start <= number < @end }

// Adds `amount` to each number, and leaves out any that fall below 0.
pub fn Span.shifted(self, amount: Int) -> Span { Span.of(max(@start + amount, 0), @end + amount) }

pub fn Span.overlap(self, other: Span) -> Span {
  claim every number: Int { result.has(number) == (@has(number) and other.has(number)) }

  Span.of(max(@start, other.start), min(@end, other.end))
}

// Returns the smallest span that covers both.
pub fn Span.joined(self, other: Span) -> Span {
  claim every number: Int {
    if @has(number) or other.has(number) { result.has(number) }
  }

  if @size() == 0 { return other }
  if other.size() == 0 { return self }
  Span { start: min(@start, other.start), end: max(@end, other.end) }
}

// Gives each number in each item's span its own slot in a flat list. An item's slots are adjacent.
pub type SpanIndex { starts: List<u32> = [], first_slots: List<Int> = [0] }
  claim @first_slots.size == @starts.size + 1 and @first_slots[0] == 0
  claim every later, slot in @first_slots {
    every earlier in 0..later { @first_slots[earlier] <= slot }
  }
  claim every item, start in @starts {
    start + @first_slots[item + 1] - @first_slots[item] <= u32.max_value()
  }

pub spec fn SpanIndex.has(self, item: Int, number: Int) -> Bool {
  @slot_of(item, number) is not none
}

pub spec fn SpanIndex.slot_of(self, item: Int, number: Int) -> Int? {
  claim if result is some(slot) {
    0 <= item < @item_count() and 0 <= number < u32.max_value() and 0 <= slot < @slots()
  }

  start = try @starts.get(item)
  slot = @first_slots[item] + (number - start)
  if start <= number and slot < @first_slots[item + 1] { slot } else { none }
}

pub spec fn SpanIndex.slots(self) -> Int { @first_slots[@starts.size] }

pub proof fn SpanIndex.never_shares_a_slot(
  self,
  item: Int,
  number: Int,
  other_item: Int,
  other_number: Int,
) {
  claim if @has(item, number) and @slot_of(item, number) == @slot_of(other_item, other_number) {
    item == other_item and number == other_number
  }
}

pub fn SpanIndex.new() -> SpanIndex { SpanIndex {} }

pub fn SpanIndex.of(take spans: List<Span>) -> SpanIndex {
  claim result.item_count() == (old spans).size
  claim every item, span in old spans {
    every number: Int { result.has(item, number) == span.has(number) }
  }

  var index = SpanIndex()
  for span in spans { index.push(span) }
  index
}

pub fn SpanIndex.item_count(self) -> Size { @starts.size }

pub fn SpanIndex.slot_count(self) -> Size { @first_slots[@starts.size] }

pub fn SpanIndex.push(edit self, span: Span) {
  spec added = (old self).item_count()
  claim @item_count() == added + 1 and @slots() == (old self).slots() + span.size()
  claim every item: Int {
    every number: Int {
      @slot_of(item, number)
        == if item == added and span.has(number) {
          some((old self).slots() + (number - span.start))
        } else {
          (old self).slot_of(item, number)
        }
    }
  }

  @first_slots.push(@slot_count() + span.size())
  @starts.push(span.start)
}

pub fn SpanIndex.span(self, item: Int) -> Span {
  claim every number: Int { result.has(number) == @has(item, number) }

  Span.of(@starts[item], @starts[item] + (@first_slots[item + 1] - @first_slots[item]))
}

pub fn SpanIndex.slot(self, item: Int, number: Int) -> Int {
  require @span(item).has(number)
  claim result == @slot_of(item, number)

  @first_slots[item] + (number - @starts[item])
}
