// The memory that revocations haven't given back. Room was kept for it, so counting it as stored
// data too would let a revocation make the server full. room.stet has the whole picture.
must not panic

// main provides it, and it's only used between large changes.
pub locked port Leftovers = Ledger { still_held, record }

// `floor` is the memory that was in use for everything else at the latest revocation.
pub type Ledger { floor: Size = 0, held: Size = 0 }

pub fn Ledger.new() -> Ledger { Ledger {} }

// Any fall in the memory that's in use is taken to be leftovers that were freed after all.
pub fn Ledger.still_held(edit self, in_use: Size) -> Size {
  claim result <= old @held and result <= in_use

  @held = min(@held, max(in_use - @floor, 0))
  @held
}

// Takes the memory that was in use before a revocation, and after it.
pub fn Ledger.record(edit self, before: Size, after: Size) {
  @floor = before - @still_held(before)
  @held = max(after - @floor, 0)
}
