// The kinds of write. package.stet has every route choose one, so that none can use up the room for
// a revocation. room.stet says how that's kept.
import error
import server/http { Request, Response }
import server/rules
import server/saved_state { Author }
import ../refusal { Refusal }
import ../room
import ../state { State, database }

type Change = saved_state.Edit<State, Response>

// ## Writes that a full server refuses

// For a change that adds to what's stored. The store by itself would go on taking those until a
// large change no longer fit.
pub fn write_addition(request: Request, caller: any Author, change: Change) -> Response {
  write_unless_full(request, caller, room.is_full(), change)
}

// For a new max_length, which may rewrite as many rows as a revocation.
pub fn write_amendment(request: Request, caller: any Author, change: Change) -> Response {
  room.run_amendment(is_full => write_unless_full(request, caller, is_full, change))
}

// Its time limit includes the wait for its turn.
pub const amendment_options = http.Options { cpu: revocation_options.cpu, time_limit: 10m }

fn write_unless_full(
  request: Request,
  caller: any Author,
  is_full: Bool,
  change: Change,
) -> Response {
  database.write(request, caller, (state, tx) => {
    // It's refused in here so that a repeat of a write that was saved still gets its reply.
    if is_full { fail Refusal.server_full.error() }
    change(edit state, edit tx)
  })
}

// ## Writes that a full server accepts

// For an operator's change that ends one thing, such as a pending request or a token.
pub fn write_ending(request: Request, caller: any Author, change: Change) -> Response {
  database.write(request, caller, (state, tx) => {
    tx.allow_when_full()
    change(edit state, edit tx)
  })
}

// For an ending that a customer may make too. A full server doesn't keep its reply for repeats, or
// customers could use up the room with those.
pub fn write_withdrawal(request: Request, caller: any Author, change: Change) -> Response {
  is_full = room.is_full()
  write_ending(request, caller, (state, tx) => {
    if is_full { tx.mark_response_secret() }
    change(edit state, edit tx)
  })
}

pub fn write_revocation(request: Request, caller: any Author, change: Change) -> Response {
  room.run_revocation(() => write_ending(request, caller, change)) catch e {
    if e.code != rules.many_keys { fail e }

    // The limit stays, since a full server's keys would otherwise take the room for revocations.
    fail error.with_retry_after(Refusal.too_many.error(), e.wait())
  }
}

// The largest revocation that the quotas allow has to finish even on a slow, busy machine. With
// `:finish`, an overloaded server doesn't drop it from its queue either.
pub const revocation_options = http.Options { cpu: 20s, slow: :finish }
