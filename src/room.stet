// How the server keeps room for a revocation. Whatever it has accepted, an operator has to be able
// to revoke, and a revocation is one change that needs much memory while it runs. So:
//
// 1. No revocation can be very large. quotas.stet limits what depends on one grant or permit.
// 2. Stored data leaves enough memory free. The server is *full* once it couldn't store more and
//    still revoke everything. routes/writes.stet then refuses the writes that add to it, and lets
//    through those that end something.
// 3. Only one *large change*, a revocation or a new max_length, uses that memory at a time. A write
//    that finds no room waits for it to end, and looks again.
// 4. A revocation doesn't give all of its memory back. Room was kept for those *leftovers*, so they
//    don't count as stored data too. leftovers.stet keeps track of them.
// 5. Callers can't hold the rest. crowding.stet limits their connections and what they send, and
//    routes/sending.stet has large replies wait in the queues of queues.stet.
//
// A token that's replaced under an idempotency key can still take some of it, as NOTES.md says.
import error
import runtime
import server/config
import server/http { Response }
import ./crowding { memory_for_connections }
import ./leftovers { Leftovers }
import ./queues { Queue }
import ./state { RowCounts, database }

// ## How much to keep free
// These are measured. test/full.stet and the scripts in slow/ check that they're enough.

// A revocation takes 3,000 to 4,400 bytes for each of its rows, while it runs.
const bytes_to_revoke_row = 5_000

// It also rewrites the rows that are stored next to those, and the old copies' memory isn't all
// given back. So there has to be room for a second copy of every row, with its index entries.
const bytes_to_copy_row = 650

// Each permit is revoked by a call of its own, whose reply may be kept for repeats.
const bytes_to_revoke_permit = 1_200

// Enough for operators to revoke everything, a grant or a permit at a time, amid any crowd.
fn memory_to_keep(counts: RowCounts) -> Int {
  counts.in_largest_revocation * bytes_to_revoke_row
    + memory_for_leftovers(counts)
    + memory_for_connections()
}

fn memory_for_leftovers(counts: RowCounts) -> Int {
  (counts.delegations + counts.requests) * bytes_to_copy_row
    + counts.permits * bytes_to_revoke_permit
}

// ## Whether the server is full

// If there's room at first sight, that settles it. Otherwise a large change may be using some.
pub fn is_full() -> Bool {
  if config.has_memory_for_growth(memory_to_keep(database.state().row_counts())) { return false }
  Queue.large_changes.take_turn(is_full_between_changes)
}

// Leftovers are only estimated, so they may stand in for no more than half of the room for them.
fn is_full_between_changes() -> Bool {
  counts = database.state().row_counts()
  leftovers = min(Leftovers.still_held(memory_in_use()), memory_for_leftovers(counts) / 2)
  not config.has_memory_for_growth(memory_to_keep(counts) - leftovers)
}

fn memory_in_use() -> Size { runtime.read(:memory_long_lived) else 0 }

// ## Large changes

// Runs a revocation in its turn, and records what it leaves behind.
pub fn run_revocation(revoke: fn() -> Response fails error.Error) -> Response {
  Queue.large_changes.take_turn(() => {
    before = memory_in_use()
    response = revoke()
    Leftovers.record(before, after: memory_in_use())
    response
  })
}

// Runs a change to a max_length in its turn, and tells it whether the server is full. Only one at a
// time joins the large changes, or a revocation could run out of time behind a burst of them.
pub fn run_amendment(amend: fn(Bool) -> Response fails error.Error) -> Response {
  Queue.amendments.take_turn(() => {
    Queue.large_changes.take_turn(() => amend(is_full_between_changes()))
  })
}
