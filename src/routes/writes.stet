// The two kinds of write. package.stet has every route choose one, so that none can use up the
// memory that a revocation needs.
import server/config
import server/http { Response }
import server/saved_state { Author }
import ../crowding { memory_for_connections }
import ../refusal { Refusal }
import ../state { State, database }

// Whether the server could store more, and still revoke everything.
pub fn has_room() -> Bool {
  config.has_memory_for_growth(database.state().memory_to_revoke() + memory_for_connections())
}

// For a change that adds to what's stored. The store by itself would go on taking those until a
// large change no longer fit.
pub fn write_if_room(
  request: http.Request,
  caller: any Author,
  change: saved_state.Edit<State, Response>,
) -> Response {
  is_full = not has_room()
  database.write(request, caller, (state, tx) => {
    // It's refused in here so that a repeat of a write that was saved still gets its reply.
    if is_full { fail Refusal.server_full.error() }
    change(edit state, edit tx)
  })
}

// For a change that ends something, such as a delegation, a request or a token.
pub fn write_even_if_full(
  request: http.Request,
  caller: any Author,
  change: saved_state.Edit<State, Response>,
) -> Response {
  database.write(request, caller, (state, tx) => {
    tx.allow_when_full()
    change(edit state, edit tx)
  })
}

// The largest revocation that the quotas allow has to finish even on a slow, busy machine. With
// `:finish`, an overloaded server doesn't drop it from its queue either.
pub const revocation_options = http.Options { cpu: 20s, slow: :finish }
