// Growing a table copies all of it, while the whole feed waits. Stalled readers hold the same
// updates, so left to themselves their tables would all double on the same tick. Instead, each
// reader's tables double a little early, at sizes of its own.

// The size at which a reader's tables first double early.
pub type Doubling { first_size: Int } where 64 <= first_size < 128

pub fn Doubling.new(reader_id: Int) -> Doubling {
  Doubling { first_size: 64 + reader_id.floor_mod(64) }
}

// Whether a table of this size should make room for as many items again, before it takes one more.
pub fn Doubling.is_due(self, size: Size) -> Bool {
  size >= @first_size and size % @first_size == 0 and (size / @first_size).is_power_of_two()
}

// How many more slots a table of this size takes for one more item, if it's left to double itself.
pub fn slots_to_grow(size: Size) -> Int {
  if size.is_power_of_two() { 2 * size } else { 0 }
}

// Says when a table should shrink, so that it takes about what it would if it had never been
// larger.
pub type Halving { removals_to_wait: Size = 0 }

pub fn Halving.new() -> Halving { Halving {} }

// Call this after each removal. A table that goes back and forth over one size would be copied
// every time, so after it has shrunk, it stays as it is for a while.
pub fn Halving.is_due(edit self, size: Size) -> Bool {
  if @removals_to_wait > 0 {
    @removals_to_wait -= 1
    return false
  }

  if size.is_power_of_two() { @removals_to_wait = size / 8 }
  size.is_power_of_two()
}
