// Changing a delegation's max_length, which also binds every loan beneath it.
part of state

// Returns the delegation as it now is.
pub fn State.set_max_length(edit self, tx: Tx, id: Str, max_length: Length) -> Delegation {
  claim if (old self).is_valid() { succeeds == (old self).can_amend(id, max_length) }
  claim if succeeds {
    (old @delegations).row(id) is some(was)
      and @delegations.row(id) == result
      and result.max_length == max_length
      and if was.max_length == max_length {
        identical(self, old self)
      } else {
        result.amended == Stamp { by: tx.user_id, at: tx.now }
      }
  }

  claim if fails { identical(self, old self) }
  claim identical(self, State { ..old self, delegations: @delegations })
  claim amends_only(old self, self, id)
  claim if (old self).is_valid() { @is_valid() }

  delegation = error.found(@delegations.get(id))
  if not delegation.is_live() { fail Refusal.revoked.error() }
  check_max_length(delegation.prefix, max_length)
  spec before = self
  proof nothing_is_longer_than_allowed(self, id)
  if max_length == delegation.max_length { return delegation }
  if @has_longer_beneath(id, max_length) { fail Refusal.longer_in_use.error() }

  @delegations.put(id, Delegation { ..delegation, max_length, amended: stamp(tx) })
  @refresh_limits(id)
  proof amending_keeps_validity(before, self, id, max_length)
  @stored_delegation(id)
}

// Whether an open request or a live loan, however far beneath this delegation, has a longer prefix.
// allow(may-not-terminate): each loan is smaller than its parent, so this is at most 129 calls deep
fn State.has_longer_beneath(self, id: Str, length: Length) -> Bool {
  claim if @is_valid() { result == @uses_longer(id, length) }

  proof longer_is_here_or_under_a_loan(self, id, length)
  requests = @requests.all_with_key(it => it.open_under, id).keys()
  if requests.any(it => @requests.get(it) is some(request) and request.prefix.length() > length) {
    return true
  }

  loans = @delegations.all_with_key(it => it.live_under, id).keys()
  for done, loan in loans {
    invariant every other: Text {
      if @is_valid() and loans[..done].has(other) {
        @length_of(other) <= length and not @uses_longer(other, length)
      }
    }

    if @stored_delegation(loan).prefix.length() > length or @has_longer_beneath(loan, length) {
      return true
    }
  }

  false
}

// Works out a live delegation's `longest_allowed` again, and passes any change on to its live
// loans. Revoked ones keep theirs, since no quota limits how many of those there are.
// allow(may-not-terminate): each loan is smaller than its parent, so this is at most 129 calls deep
fn State.refresh_limits(edit self, id: Str) {
  proved require @is_live(id)
  claim identical(self, State { ..old self, delegations: @delegations })
  claim moves_only_limits(old self, self)
  claim every other: Text {
    if @is_stale(other) { other != id and (old self).is_stale(other) }
  }

  delegation = @stored_delegation(id)
  var longest_allowed = delegation.max_length
  if delegation.parent is some(parent) {
    longest_allowed = min(longest_allowed, @stored_delegation(parent).longest_allowed)
  }

  if longest_allowed == delegation.longest_allowed { return }

  @delegations.put(id, Delegation { ..delegation, longest_allowed })
  loans = @delegations.all_with_key(it => it.live_under, id).keys()
  for done, loan in loans {
    invariant identical(self, State { ..old self, delegations: @delegations })
    invariant moves_only_limits(old self, self)
    invariant every other: Text {
      if @is_stale(other) {
        loans[done..].has(other) or (other != id and (old self).is_stale(other))
      }
    }

    @refresh_limits(loan)
  }
}

// ## What an amendment does

spec fn State.can_amend(self, id: Str, max_length: Int) -> Bool {
  own = @live_delegation(id) else return false
  longest = if own.prefix.net.first is :v4(_) { 32 } else { 128 }
  own.prefix.length() <= max_length <= longest and not @uses_longer(id, max_length)
}

// Whether an open request or a live loan with a longer prefix comes from this delegation.
spec fn State.uses_longer(self, top: Str, length: Int) -> Bool {
  any id: Text {
    @comes_from(id, top) and @is_live(id) and @uses_longer_directly(id, length)
  }
}

spec fn State.uses_longer_directly(self, delegation: Str, length: Int) -> Bool {
  any id: Text {
    (@live_delegation(id) is some(loan)
        and loan.parent == delegation
        and loan.prefix.length() > length)
      or (@requests.row(id) is some(request)
        and request.is_open()
        and request.delegation == delegation
        and request.prefix.length() > length)
  }
}

// Only live delegations change, and all but `named` only in their `longest_allowed`.
spec fn amends_only(before: State, after: State, named: Str) -> Bool {
  every id: Text {
    if before.live_delegation(id) is some(was) and after.delegations.row(id) is some(now) {
      Delegation { max_length, amended, .. } = if id == named { now } else { was }
      now == Delegation { ..was, max_length, amended, longest_allowed: now.longest_allowed }
    } else {
      after.delegations.row(id) == before.delegations.row(id)
    }
  }
}

spec fn moves_only_limits(before: State, after: State) -> Bool {
  every id: Text {
    if before.live_delegation(id) is some(was) and after.delegations.row(id) is some(now) {
      now == Delegation { ..was, longest_allowed: now.longest_allowed }
    } else {
      after.delegations.row(id) == before.delegations.row(id)
    }
  }
}

// Whether it's live, and its `longest_allowed` doesn't follow from its max_length and its parent.
spec fn State.is_stale(self, id: Str) -> Bool {
  delegation = @live_delegation(id) else return false
  parent_id = delegation.parent else return delegation.longest_allowed != delegation.max_length
  @delegations.row(parent_id) is some(parent)
    and delegation.longest_allowed != min(delegation.max_length, parent.longest_allowed)
}

// ## Why the search finds just what's in the way

proof fn longer_is_here_or_under_a_loan(state: State, top: Str, length: Int) {
  claim if state.is_valid() {
    state.uses_longer(top, length)
      == (state.uses_longer_directly(top, length) or any loan: Text {
        state.live_delegation(loan)?.parent == top and state.uses_longer(loan, length)
      })
  }

  if not state.is_valid() { return }
  prove every id: Text {
    if state.is_live(id) and id != top {
      state.comes_from(id, top) == any loan: Text {
        state.live_delegation(loan)?.parent == top and state.comes_from(id, loan)
      }
    }
  } by {
    comes_through_a_loan(state, id, top)
  }
}

proof fn comes_through_a_loan(state: State, id: Str, top: Str) {
  require state.is_valid()
  claim if state.is_live(id) and id != top {
    state.comes_from(id, top) == any loan: Text {
      state.live_delegation(loan)?.parent == top and state.comes_from(id, loan)
    }
  }

  decreases state.length_of(id)

  parent = state.live_delegation(id)?.parent else return
  comes_through_a_loan(state, parent, top)
}

// So the number that a delegation already has needs no search.
proof fn nothing_is_longer_than_allowed(state: State, top: Str) {
  claim if state.is_valid() and state.live_delegation(top) is some(own) {
    not state.uses_longer(top, own.max_length)
  }

  if not state.is_valid() { return }
  own = state.live_delegation(top) else return
  prove every id: Text {
    if state.live_delegation(id) is some(below) and state.comes_from(id, top) {
      below.longest_allowed <= own.max_length
    }
  } by {
    limit_reaches(state, id, top)
  }
}

proof fn limit_reaches(state: State, id: Str, top: Str) {
  require state.is_valid()
  claim if state.live_delegation(id) is some(below) and state.comes_from(id, top) {
    state.live_delegation(top) is some(above) and below.longest_allowed <= above.max_length
  }

  decreases state.length_of(id)

  parent = state.live_delegation(id)?.parent else return
  limit_reaches(state, parent, top)
}

// ## Why nothing is left too long

proof fn amending_keeps_validity(before: State, after: State, named: Str, max_length: Int) {
  require amends_only(before, after, named), after.live_delegation(named)?.max_length == max_length
  require if before.is_valid() {
    not before.uses_longer(named, max_length) and every id: Text { not after.is_stale(id) }
  }

  require identical(after, State { ..before, delegations: after.delegations })
  claim if before.is_valid() { after.is_valid() }

  if not before.is_valid() { return }
  prove every id: Text { falls_no_further(before, after, named, id) } by {
    trace_amendment(before, after, named, id)
  }
}

// A limit only falls beneath `named`, and then only as far as its new max_length.
spec fn falls_no_further(before: State, after: State, named: Str, id: Str) -> Bool {
  if before.live_delegation(id) is some(was)
      and after.delegations.row(id) is some(now)
      and now.longest_allowed < was.longest_allowed {
    before.comes_from(id, named) and after.delegations.row(named)?.max_length == now.longest_allowed
  }
}

proof fn trace_amendment(before: State, after: State, named: Str, id: Str) {
  require before.is_valid(), amends_only(before, after, named)
  require every other: Text { not after.is_stale(other) }
  claim falls_no_further(before, after, named, id)
  decreases before.length_of(id)

  parent = before.live_delegation(id)?.parent else return
  trace_amendment(before, after, named, parent)
}
