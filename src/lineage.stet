// What a valid state's rules, which each link a row to its parent, say about whole chains of loans.
// Nothing here runs.
part of state

// Whether `id` is `ancestor`, or was lent from it through any number of loans.
spec fn State.comes_from(self, id: Str, ancestor: Str) -> Bool {
  decreases @length_of(id)

  if id == ancestor { return true }
  delegation = @delegations.row(id) else return false
  parent = delegation.parent else return false
  @length_of(parent) < @length_of(id) and @comes_from(parent, ancestor)
}

// ## What a grant's quota counts

// A live delegation's `root` is the live grant of the provider's that it comes from.
pub proof fn root_is_the_grant(state: State, id: Text) {
  require state.is_valid()
  claim if state.delegations.row(id) is some(delegation) and delegation.revocation is none {
    state.comes_from(id, delegation.root)
      and state.delegations.row(delegation.root) is some(grant)
      and grant.parent is none
      and grant.revocation is none
  }

  decreases state.length_of(id)

  delegation = state.delegations.row(id) else return
  parent = delegation.parent else return
  if delegation.is_live() { root_is_the_grant(state, parent) }
}

// A revocation changes only rows that come from the delegation that it names, and that one grant's
// quota was counting. So that quota limits its size. The `require`s are what `State.revoke` claims.
pub proof fn quota_counts_all_that_is_revoked(
  before: State,
  after: State,
  named: Text,
  revocation: Revocation,
  id: Text,
) {
  require before.is_valid()
  require revokes_only_beneath(before, after, named, revocation)
  require withdraws_only_beneath(before, after, revocation)
  claim if after.delegations.row(id) != before.delegations.row(id) {
    before.comes_from(id, named)
      and before.delegations.row(named) is some(top)
      and before.delegations.all_with_key(it => it.live_root, top.root).keys().has(id)
  }

  claim if after.requests.row(id) != before.requests.row(id) {
    before.requests.row(id) is some(request)
      and before.comes_from(request.delegation, named)
      and before.delegations.row(named) is some(top)
      and before.requests.all_with_key(it => it.open_root, top.root).keys().has(id)
  }

  trace_revocation(before, after, named, revocation, id)
  request = before.requests.row(id) else return
  trace_revocation(before, after, named, revocation, request.delegation)
}

proof fn trace_revocation(
  before: State,
  after: State,
  named: Text,
  revocation: Revocation,
  id: Text,
) {
  require before.is_valid(), revokes_only_beneath(before, after, named, revocation)
  claim if after.delegations.row(id) != before.delegations.row(id) {
    before.comes_from(id, named)
      and before.delegations.row(id) is some(delegation)
      and before.delegations.row(named) is some(top)
      and delegation.root == top.root
  }

  decreases before.length_of(id)

  delegation = before.delegations.row(id) else return
  parent = delegation.parent else return
  if delegation.is_live() { trace_revocation(before, after, named, revocation, parent) }
}

// ## No address is lent twice

// If two live delegations have an address in common, one was lent from the other, however far down.
pub proof fn an_address_has_one_chain(state: State, id: Text, other: Text, address: Addr) {
  require state.is_valid()
  claim if state.holds(id, address) and state.holds(other, address) {
    state.comes_from(id, other) or state.comes_from(other, id)
  }

  if not (state.holds(id, address) and state.holds(other, address)) { return }
  if state.length_of(id) <= state.length_of(other) {
    smaller_comes_from_larger(state, other, id, address)
  } else {
    smaller_comes_from_larger(state, id, other, address)
  }
}

spec fn State.holds(self, id: Str, address: Addr) -> Bool {
  @delegations.row(id) is some(delegation)
    and delegation.revocation is none
    and delegation.prefix.has(address)
}

proof fn smaller_comes_from_larger(state: State, small: Text, large: Text, address: Addr) {
  require state.is_valid(), state.holds(small, address), state.holds(large, address)
  require state.length_of(large) <= state.length_of(small)
  claim state.comes_from(small, large)

  // And so the larger is the same delegation, or contains the smaller one's parent.
  claim small == large
    or (state.delegations.row(small)?.parent is some(parent)
      and state.length_of(large) <= state.length_of(parent))
  decreases state.length_of(small) + state.length_of(large)

  (small_parent, large_parent) =
    (state.delegations.row(small)?.parent, state.delegations.row(large)?.parent)
  if small_parent is some(parent) and state.length_of(large) <= state.length_of(parent) {
    smaller_comes_from_larger(state, parent, large, address)
    return
  }

  // Otherwise each one's parent is at or above the other's. So they have one source, which doesn't
  // lend an address twice.
  if small_parent is some(parent) { smaller_comes_from_larger(state, large, parent, address) }
  if large_parent is some(parent) { smaller_comes_from_larger(state, small, parent, address) }
  if small_parent is some(a) and large_parent is some(b) {
    smaller_comes_from_larger(state, a, b, address)
  }
}
