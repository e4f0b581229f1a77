// What's true of the stored rows at all times, and what follows from it. rules.stet proves that
// every change keeps it true. Nothing here runs.
part of state

spec fn State.is_valid(self) -> Bool {
  every id: Text {
    (if @delegations.row(id) is some(loan) and loan.is_live() { @covers_loan(loan) })
      and (if @requests.row(id) is some(request) and request.is_open() { @covers_request(request) })
  }
}

pub proof fn new_state_is_valid() { claim State {}.is_valid() }

// The delegation that's reached by going up so many times, or none past the provider's grant.
spec fn State.above(self, start: Delegation, steps: Int) -> Delegation? {
  if steps <= 0 { return start }
  below = try @above(start, steps - 1)
  @delegations.row(try below.parent)
}

// The spec's rule, with no mention of `longest_allowed`. A pending or announced prefix lies inside
// every delegation above it, however far up, and each of those is live and allows its length.
pub proof fn every_delegation_above_allows(state: State, id: Text, steps: Int) {
  require state.is_valid()
  claim if state.requests.row(id) is some(request) and request.is_open() {
    state.delegations.row(request.delegation) is some(own)
      and own.holder == request.customer
      and if state.above(own, steps) is some(above) {
        above.revocation is none
          and above.prefix.contains(request.prefix)
          and request.prefix.length() <= above.max_length
      }
  }

  request = state.requests.row(id) else return
  own = state.delegations.row(request.delegation) else return
  if request.is_open() { climb(state, own, steps) }
}

proof fn climb(state: State, start: Delegation, steps: Int) {
  require state.is_valid(), start.is_live(), state.covers_loan(start)
  claim if state.above(start, steps) is some(above) {
    above.is_live()
      and state.covers_loan(above)
      and above.prefix.contains(start.prefix)
      and start.longest_allowed <= above.longest_allowed
  }

  if steps > 0 { climb(state, start, steps - 1) }
}
