// Lenders stay out of what they've lent. It isn't part of `is_valid`, since older data may break it
// and everything else is proved of that data too. Nothing here runs.
part of state

// Whether this request is open, and inside this live loan from the delegation that it's under.
spec fn State.trespasses(self, request_id: Str, loan_id: Str) -> Bool {
  @requests.row(request_id) is some(request)
    and request.is_open()
    and @live_delegation(loan_id) is some(loan)
    and loan.parent == request.delegation
    and loan.prefix.contains(request.prefix)
}

// A request that trespasses after the change already did, on the same loan, and wasn't approved by
// it. rules.stet proves this of every change.
spec fn adds_no_trespass(before: State, after: State) -> Bool {
  every id: Text {
    every loan: Text {
      if after.trespasses(id, loan) {
        before.trespasses(id, loan) and after.requests.row(id) == before.requests.row(id)
      }
    }
  }
}

spec fn State.has_no_trespass(self) -> Bool {
  every id: Text {
    every loan: Text { not @trespasses(id, loan) }
  }
}

// So data that begins empty never has one.
pub proof fn no_trespass_begins(before: State, after: State) {
  claim State {}.has_no_trespass()
  claim if before.has_no_trespass() and adds_no_trespass(before, after) { after.has_no_trespass() }
}

// ## The harm that it prevents

// If a live delegation has the whole of a pending or announced prefix, then the request is under
// that very delegation or one that was lent from it. So nobody further up draws its traffic.
pub proof fn only_the_last_borrower_announces(state: State, id: Text, delegation: Text) {
  require state.is_valid(), state.has_no_trespass()
  claim if state.requests.row(id) is some(request)
      and request.is_open()
      and state.live_delegation(delegation) is some(held)
      and held.prefix.contains(request.prefix) {
    state.comes_from(request.delegation, delegation)
  }

  request = state.requests.row(id) else return
  if not request.is_open() { return }
  an_address_has_one_chain(state, request.delegation, delegation, request.prefix.net.first)
  nothing_below_has_it(state, id, delegation)
}

proof fn nothing_below_has_it(state: State, id: Text, below: Text) {
  require state.is_valid(), state.has_no_trespass()
  claim if state.requests.row(id) is some(request)
      and request.is_open()
      and state.live_delegation(below) is some(held)
      and held.prefix.contains(request.prefix)
      and state.comes_from(below, request.delegation) {
    below == request.delegation
  }

  decreases state.length_of(below)

  held = state.live_delegation(below) else return
  parent = held.parent else return
  nothing_below_has_it(state, id, parent)
}

// Two customers never have the same prefix pending or announced.
pub proof fn a_prefix_has_one_customer(state: State, id: Text, other: Text) {
  require state.is_valid(), state.has_no_trespass()
  claim if state.requests.row(id) is some(a)
      and state.requests.row(other) is some(b)
      and a.is_open()
      and b.is_open()
      and a.prefix == b.prefix {
    a.customer == b.customer
  }

  a = state.requests.row(id) else return
  b = state.requests.row(other) else return
  only_the_last_borrower_announces(state, id, b.delegation)
  nothing_below_has_it(state, other, a.delegation)
}
