// The periods in which one section meets.

// A position in the school day, counted from 0.
pub type Period = Size

// The number of periods in a row that a section takes.
pub type Length = Int where 1 <= it <= 2, "must be 1, or 2 for a double period"

// One period, or two in a row. A double is one value, so its halves can't be moved apart.
pub data Span { first: Period, length: Length }

pub fn Span.last(self) -> Int { @first + @length - 1 }

pub fn Span.covers(self, period: Int) -> Bool {
  claim result == (period == @first or (@length == 2 and period == @first + 1))

  @first <= period <= @last()
}

pub fn Span.overlaps(self, other: Span) -> Bool {
  claim result == any period: Int { @covers(period) and other.covers(period) }

  later_start = max(@first, other.first)
  @covers(later_start) and other.covers(later_start)
}

test "a double overlaps a single in either of its periods" {
  double = Span { first: 2, length: 2 }
  period = each(0..6)
  expect double.overlaps(Span { first: period, length: 1 }) == (period is 2 | 3)
}
