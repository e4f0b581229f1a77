// Revoking a delegation, along with all that depends on it. Rows are kept, as the record of what
// was decided.
part of state

// `delegation` is the one that the operator named, which may be above the row that has this.
pub data Revocation is Json { delegation: Text, by: Text, at: Moment }

// What it leaves on each request that it ends.
fn Revocation.withdrawal(self) -> Withdrawal {
  claim result.delegation == @delegation and result.by == @by and result.at == @at
  claim result.permit is none

  Withdrawal { delegation: @delegation, by: @by, at: @at }
}

// Returns the delegation as it now is.
pub fn State.revoke(edit self, tx: Tx, id: Str) -> Delegation {
  claim succeeds == (old self).is_live(id)
  claim if succeeds {
    revocation = Revocation { delegation: id, by: tx.user_id, at: tx.now }
    not @is_live(id)
      and leaves_nothing_beneath(old self, self)
      and revokes_only_beneath(old self, self, id, revocation)
      and withdraws_only_beneath(old self, self, revocation)
  }

  delegation = error.found(@delegations.get(id))
  if not delegation.is_live() { fail Refusal.revoked.error() }

  revocation = Revocation { delegation: id, by: tx.user_id, at: tx.now }
  @revoke_tree(id, revocation)
  Delegation { ..delegation, revocation }
}

// allow(may-not-terminate): each loan is smaller than its parent, so this is at most 129 calls deep
fn State.revoke_tree(edit self, id: Str, revocation: Revocation) {
  proved require @is_live(id)
  claim not @is_live(id) and identical(@customers, old @customers)
  claim leaves_nothing_beneath(old self, self)
  claim revokes_only_beneath(old self, self, id, revocation)
  claim withdraws_only_beneath(old self, self, revocation)

  _ = @delegations.update(id, delegation => { delegation.revocation = revocation })
  @withdraw_requests(id, revocation)

  loans = @delegations.all_with_key(it => it.live_under, id).keys()
  for done, loan in loans {
    invariant not @is_live(id) and identical(@customers, old @customers)
    invariant revokes_only_beneath(old self, self, id, revocation)
    invariant withdraws_only_beneath(old self, self, revocation)
    invariant every i in 0..loans.size { @is_live(loans[i]) == (i >= done) }
    invariant every other: Text {
      if @delegations.row(other) is some(row)
          and row.is_live()
          and row.parent is some(parent)
          and parent != id {
        not ends(old self, self, parent)
      }
    }

    invariant every other: Text {
      if @requests.row(other) is some(row) and row.is_open() {
        not ends(old self, self, row.delegation)
      }
    }

    @revoke_tree(loan, revocation)
  }
}

// Withdraws the open requests that were made under this very delegation.
fn State.withdraw_requests(edit self, delegation: Str, revocation: Revocation) {
  claim identical(self, State { ..old self, requests: @requests })
  claim every id: Text {
    if (old @requests).row(id) is some(was) and was.is_open() and was.delegation == delegation {
      @requests.row(id) == RouteRequest { ..was, withdrawal: revocation.withdrawal() }
    } else {
      @requests.row(id) == (old @requests).row(id)
    }
  }

  ids = @requests.all_with_key(it => it.open_under, delegation).keys()
  @withdraw_all(ids, revocation.withdrawal())
}

// ## What a revocation does

// Whether the change revoked this delegation.
spec fn ends(before: State, after: State, id: Str) -> Bool {
  before.is_live(id) and not after.is_live(id)
}

// No live loan or open request is left under a delegation that the change revoked.
spec fn leaves_nothing_beneath(before: State, after: State) -> Bool {
  every id: Text {
    (if after.delegations.row(id) is some(loan) and loan.is_live() and loan.parent is some(parent) {
      not ends(before, after, parent)
    })
      and (if after.requests.row(id) is some(request) and request.is_open() {
        not ends(before, after, request.delegation)
      })
  }
}

// A delegation only changes by being revoked, and only if it's `named` or its parent was revoked
// too.
spec fn revokes_only_beneath(
  before: State,
  after: State,
  named: Str,
  revocation: Revocation,
) -> Bool {
  every id: Text {
    after.delegations.row(id) == before.delegations.row(id)
      or (before.delegations.row(id) is some(was)
        and was.is_live()
        and after.delegations.row(id) == Delegation { ..was, revocation }
        and (id == named or (was.parent is some(parent) and ends(before, after, parent))))
  }
}

// A request only changes by being withdrawn, and only if it was open and its delegation was
// revoked.
spec fn withdraws_only_beneath(before: State, after: State, revocation: Revocation) -> Bool {
  every id: Text {
    after.requests.row(id) == before.requests.row(id)
      or (before.requests.row(id) is some(was)
        and was.is_open()
        and after.requests.row(id) == RouteRequest { ..was, withdrawal: revocation.withdrawal() }
        and ends(before, after, was.delegation))
  }
}
