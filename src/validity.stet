// What's true of the stored rows at all times, and what follows from it. rules.stet proves that
// every change keeps it true. Nothing here runs.
part of state

spec fn State.is_valid(self) -> Bool {
  @lends_once() and @uses_only_permitted_origins() and every id: Text {
    (if @delegations.row(id) is some(delegation) and delegation.is_live() {
      @covers_delegation(delegation) and @roots_delegation(id, delegation)
    })
      and (if @requests.row(id) is some(request) and request.is_open() {
        @covers_request(request) and @roots_request(request)
      })
  }
}

spec fn State.uses_only_permitted_origins(self) -> Bool {
  every id: Text {
    if @requests.row(id) is some(request) and request.is_open() and request.origin is some(origin) {
      @is_permitted(request.customer, origin)
    }
  }
}

pub proof fn new_state_is_valid() { claim State {}.is_valid() }

// The delegation that's reached by going up so many times, or none past the provider's grant.
spec fn State.above(self, start: Delegation, steps: Int) -> Delegation? {
  if steps <= 0 { return start }
  below = try @above(start, steps - 1)
  @delegations.row(try below.parent)
}

// The spec's rule, with no mention of `longest_allowed`. A pending or announced prefix lies inside
// every delegation above it, however far up, and each of those is live and allows its length.
pub proof fn every_delegation_above_allows(state: State, id: Text, steps: Int) {
  require state.is_valid()
  claim if state.requests.row(id) is some(request) and request.is_open() {
    state.delegations.row(request.delegation) is some(own)
      and own.holder == request.customer
      and if state.above(own, steps) is some(above) {
        above.revocation is none
          and above.prefix.contains(request.prefix)
          and request.prefix.length() <= above.max_length
      }
  }

  request = state.requests.row(id) else return
  own = state.delegations.row(request.delegation) else return
  if request.is_open() { climb(state, own, steps) }
}

proof fn climb(state: State, start: Delegation, steps: Int) {
  require state.is_valid(), start.is_live(), state.covers_delegation(start)
  claim if state.above(start, steps) is some(above) {
    above.is_live()
      and state.covers_delegation(above)
      and above.prefix.contains(start.prefix)
      and start.longest_allowed <= above.longest_allowed
  }

  if steps > 0 { climb(state, start, steps - 1) }
}

// Whether this delegation and every one above it allow a prefix of this length.
spec fn State.chain_allows(self, start: Delegation, length: Int) -> Bool {
  every steps: Int {
    if @above(start, steps) is some(above) { length <= above.max_length }
  }
}

// `longest_allowed` isn't too small either, so it refuses no prefix that the spec allows.
pub proof fn longest_allowed_is_exact(state: State, id: Text, length: Int) {
  require state.is_valid()
  claim if state.delegations.row(id) is some(own) and own.revocation is none {
    (length <= own.longest_allowed) == state.chain_allows(own, length)
  }

  own = state.delegations.row(id) else return
  if not own.is_live() { return }
  prove every steps: Int {
    if state.above(own, steps) is some(above) { own.longest_allowed <= above.max_length }
  } by {
    climb(state, own, steps)
  }

  find_strictest(state, own, own, 0)
}

// Goes on up from `at` to a delegation whose own max_length is the one that binds `start`.
proof fn find_strictest(state: State, start: Delegation, at: Delegation, steps: Int) {
  require state.is_valid(), at.is_live(), state.covers_delegation(at)
  require 0 <= steps, steps + at.prefix.length() <= 128, state.above(start, steps) == at
  claim not state.chain_allows(start, at.longest_allowed + 1)
  decreases at.prefix.length()

  if at.longest_allowed == at.max_length { return }
  parent_id = at.parent else return
  parent = state.delegations.row(parent_id) else return
  find_strictest(state, start, parent, steps + 1)
}
