// A queue of a fixed length, which gives back each item after that many more have gone in.

pub type DelayLine<T: Plain> { ring: List<T>, oldest: Size } where oldest < ring.size

pub fn DelayLine.new(length: Size, initial: T) -> DelayLine<T> {
  require length > 0

  claim result.items().size == length
  claim every item in result.items() { identical(item, initial) }

  DelayLine { ring: List.filled(length, initial), oldest: 0 }
}

// What's in the line, oldest first.
pub spec fn DelayLine.items(self) -> [T] { @ring[@oldest..] + @ring[..@oldest] }

pub fn DelayLine.length(self) -> Size {
  claim result == @items().size and result > 0

  @ring.size
}

// Puts an item in, and returns the oldest.
pub fn DelayLine.shift(edit self, item: T) -> T {
  claim identical(result, (old self).items()[0])
  claim identical(@items(), (old self).items()[1..] + [item])

  leaving = replace(edit @ring[@oldest], item)
  @oldest = if @oldest + 1 < @ring.size { @oldest + 1 } else { 0 }
  leaving
}
