// Revoking a delegation, along with all that depends on it. Rows are kept, as the record of what
// was decided.
part of state

// `delegation` is the one that the operator named, which may be above the row that has this.
pub data Revocation is Json { delegation: Text, by: Text, at: Moment }

// Returns the delegation as it now is.
pub fn State.revoke(edit self, tx: Tx, id: Str) -> Delegation {
  delegation = error.found(@delegations.get(id))
  if not delegation.is_live() { fail Refusal.revoked.error() }

  revocation = Revocation { delegation: id, by: tx.user_id, at: tx.now }
  @revoke_tree(id, revocation)
  Delegation { ..delegation, revocation }
}

// Each loan is smaller than its parent, so this is at most 129 calls deep.
fn State.revoke_tree(edit self, id: Str, revocation: Revocation) {
  _ = @delegations.update(id, delegation => { delegation.revocation = revocation })
  for request_id in @requests.all_with_key(it => it.open_under, id).keys() {
    _ = @requests.update(request_id, request => { request.withdrawal = revocation })
  }

  for loan_id in @delegations.all_with_key(it => it.live_under, id).keys() {
    @revoke_tree(loan_id, revocation)
  }
}
