// Changing a delegation's max_length, which also binds every loan beneath it.
part of state

// Returns the delegation as it now is.
pub fn State.set_max_length(edit self, tx: Tx, id: Str, max_length: Length) -> Delegation {
  delegation = error.found(@delegations.get(id))
  if not delegation.is_live() { fail Refusal.revoked.error() }
  check_max_length(delegation.prefix, max_length)
  if max_length == delegation.max_length { return delegation }
  if @has_longer_beneath(id, max_length) { fail Refusal.longer_in_use.error() }

  @delegations.put(id, Delegation { ..delegation, max_length, amended: stamp(tx) })
  @refresh_limits(id)
  @stored_delegation(id)
}

// Whether an open request or a live loan, however far beneath this delegation, has a longer prefix.
// allow(may-not-terminate): each loan is smaller than its parent, so this is at most 129 calls deep
fn State.has_longer_beneath(self, id: Str, length: Length) -> Bool {
  requests = @requests.all_with_key(it => it.open_under, id).keys()
  if requests.any(it => @requests.get(it) is some(request) and request.prefix.length() > length) {
    return true
  }

  for loan in @delegations.all_with_key(it => it.live_under, id).keys() {
    if @stored_delegation(loan).prefix.length() > length or @has_longer_beneath(loan, length) {
      return true
    }
  }

  false
}

// Works out a live delegation's `longest_allowed` again, and passes any change on to its live
// loans. Revoked ones keep theirs, since no quota limits how many of those there are.
// allow(may-not-terminate): each loan is smaller than its parent, so this is at most 129 calls deep
fn State.refresh_limits(edit self, id: Str) {
  delegation = @stored_delegation(id)
  var longest_allowed = delegation.max_length
  if delegation.parent is some(parent) {
    longest_allowed = min(longest_allowed, @stored_delegation(parent).longest_allowed)
  }

  if longest_allowed == delegation.longest_allowed { return }

  @delegations.put(id, Delegation { ..delegation, longest_allowed })
  for loan in @delegations.all_with_key(it => it.live_under, id).keys() { @refresh_limits(loan) }
}

fn State.stored_delegation(self, id: Str) -> Delegation {
  @delegations.get(id) else panic("no delegation is deleted")
}
