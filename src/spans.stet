// Ranges of small numbers, and a compact index for tables that have one such range for each item.
// The sweep has millions of items, which is too many to give each a list of its own.

// The numbers in start..end, which doesn't include `end`. It's empty by default.
pub data Span { start: u32 = 0, end: u32 = 0 } where start <= end

pub fn Span.of(start: Int, end: Int) -> Span {
  if start < end { Span { start: u32(start), end: u32(end) } } else { Span {} }
}

pub fn Span.size(self) -> Size { @end - @start }

pub fn Span.has(self, number: Int) -> Bool { @start <= number < @end }

// Adds `amount` to each number, and leaves out any that fall below 0.
pub fn Span.shifted(self, amount: Int) -> Span { Span.of(max(@start + amount, 0), @end + amount) }

pub fn Span.overlap(self, other: Span) -> Span {
  claim every number: Int { result.has(number) == (@has(number) and other.has(number)) }

  Span.of(max(@start, other.start), min(@end, other.end))
}

// Returns the smallest span that covers both.
pub fn Span.joined(self, other: Span) -> Span {
  claim every number: Int {
    if @has(number) or other.has(number) { result.has(number) }
  }

  if @size() == 0 { return other }
  if other.size() == 0 { return self }
  Span { start: min(@start, other.start), end: max(@end, other.end) }
}

// Gives each number in each item's span its own slot in a flat list. An item's slots are adjacent.
pub type SpanIndex { starts: List<u32> = [], first_slots: List<Int> = [0] }

pub fn SpanIndex.new() -> SpanIndex { SpanIndex {} }

pub fn SpanIndex.item_count(self) -> Size { @starts.size }

pub fn SpanIndex.slot_count(self) -> Size { @first_slots[@starts.size] }

pub fn SpanIndex.push(edit self, span: Span) {
  @first_slots.push(@slot_count() + span.size())
  @starts.push(span.start)
}

pub fn SpanIndex.span(self, item: Int) -> Span {
  Span.of(@starts[item], @starts[item] + (@first_slots[item + 1] - @first_slots[item]))
}

pub fn SpanIndex.slot(self, item: Int, number: Int) -> Int {
  require @span(item).has(number)

  @first_slots[item] + (number - @starts[item])
}
