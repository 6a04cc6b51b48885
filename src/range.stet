// The bytes of the input from offset `from` up to, but not including, offset `to`.
pub data Range { from: Size, to: Size } where from <= to

pub fn Range.size(self) -> Size { @to - @from }

pub fn Range.has(self, offset: Int) -> Bool { @from <= offset < @to }

pub fn Range.overlaps(self, other: Range) -> Bool { max(@from, other.from) < min(@to, other.to) }

// How many bytes the watched program may have read but not yet handled.
pub type BufferSize = Size where it >= 1

pub fn Range.widened_back(self, buffer: BufferSize) -> Range {
  claim result.to == @to
  claim if @from >= buffer { result.from == @from - buffer } else { result.from == 0 }

  Range { from: max(@from - buffer, 0), to: @to }
}

expect Range { from: 10, to: 20 }.widened_back(4) == Range { from: 6, to: 20 }
expect Range { from: 3, to: 20 }.widened_back(4) == Range { from: 0, to: 20 }
