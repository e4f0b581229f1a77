// The kinds of write. package.stet has every route choose one, so that none can use up the memory
// that a revocation needs.
import error
import runtime
import server/config
import server/http { Response }
import server/rules
import server/saved_state { Author }
import ../crowding { memory_for_connections }
import ../leftovers { Leftovers }
import ../queues { Queue }
import ../refusal { Refusal }
import ../state { State, database }

type Change = saved_state.Edit<State, Response>

// Whether the server could store more, and still revoke everything. A large change uses some of the
// room while it runs, so a no only counts once that has ended.
pub fn has_room() -> Bool {
  config.has_memory_for_growth(memory_to_keep()) or Queue.large_changes.take_turn(has_room_at_rest)
}

fn memory_to_keep() -> Int {
  database.state().memory_to_revoke() + memory_for_connections()
}

// Leftovers are only estimated, so they may stand in for no more than half of the room for them.
fn has_room_at_rest() -> Bool {
  leftovers =
    min(Leftovers.still_held(memory_in_use()), database.state().memory_for_leftovers() / 2)
  config.has_memory_for_growth(memory_to_keep() - leftovers)
}

fn memory_in_use() -> Size { runtime.read(:memory_long_lived) else 0 }

// For a change that adds to what's stored. The store by itself would go on taking those until a
// large change no longer fit.
pub fn write_if_room(request: http.Request, caller: any Author, change: Change) -> Response {
  write_unless_full(request, caller, is_full: not has_room(), change)
}

// The same, for one that may rewrite as many rows as a revocation.
pub fn write_many_if_room(request: http.Request, caller: any Author, change: Change) -> Response {
  Queue.large_changes.take_turn(
    () => write_unless_full(request, caller, is_full: not has_room_at_rest(), change)
  )
}

fn write_unless_full(
  request: http.Request,
  caller: any Author,
  is_full: Bool,
  change: Change,
) -> Response {
  database.write(request, caller, (state, tx) => {
    // It's refused in here so that a repeat of a write that was saved still gets its reply.
    if is_full { fail Refusal.server_full.error() }
    change(edit state, edit tx)
  })
}

// For a change that ends one thing, such as a request or a token.
pub fn write_even_if_full(request: http.Request, caller: any Author, change: Change) -> Response {
  database.write(request, caller, (state, tx) => {
    tx.allow_when_full()
    change(edit state, edit tx)
  })
}

pub fn write_revocation(request: http.Request, caller: any Author, change: Change) -> Response {
  Queue.large_changes.take_turn(() => {
    before = memory_in_use()
    response = write_even_if_full(request, caller, change) catch e {
      if e.code != rules.many_keys { fail e }

      // The limit stays, since a full server's keys would otherwise take the room for revocations.
      fail error.with_retry_after(Refusal.too_many.error(), e.wait())
    }

    Leftovers.record(before, after: memory_in_use())
    response
  })
}

// The largest revocation that the quotas allow has to finish even on a slow, busy machine. With
// `:finish`, an overloaded server doesn't drop it from its queue either.
pub const revocation_options = http.Options { cpu: 20s, slow: :finish }
