// Limits on what customers can store. They only refuse new rows, and so never stop a decision or a
// revocation. Those on a grant and a permit are part of how room.stet keeps room for a revocation.
part of state

const max_pending_requests = 10_000
const max_live_loans = 10_000

// A revocation is one change, and a change can only be so large. Without this limit, customers
// could pile so much under a delegation that it couldn't be revoked. At the limit, revoking takes
// about 2.4 s.
const max_beneath_grant = 50_000

// The same goes for a permit, whose requests may be under many grants.
const max_under_permit = 50_000

fn guard_quotas(before: State, after: State, edit tx: Tx) {
  State { delegations, requests, .. } = after

  few_pending = requests.all_new_values(
    before.requests,
    request => request.customer,
    customer => {
      requests.count_by(it => it.customer_status, (customer, Status.pending.name))
        <= max_pending_requests
    },
  )

  tx.guard_rule("pending requests", few_pending, message: "You have too many pending requests.")

  few_loans = delegations.all_new_values(
    before.delegations,
    delegation => delegation.lender(),
    lender => {
      lender is none
        or (lender is some(id) and delegations.count_by(it => it.live_lender, id) <= max_live_loans)
    },
  )

  tx.guard_rule("live loans", few_loans, message: "You have too many live loans.")

  is_revocable = delegations.all_new_values(
    before.delegations,
    it => it.root,
    root => after.fits(root),
  ) and requests.all_new_values(before.requests, it => it.root, root => after.fits(root))

  tx.guard_rule(
    "a grant's size",
    is_revocable,
    message: "Too much depends on the provider's grant.",
  )

  permits_fit = requests.all_new_values(
    before.requests,
    request => (request.customer, Int(request.origin_key())),
    key => requests.count_by(it => it.open_origin, key) <= max_under_permit,
  )

  tx.guard_rule(
    "a permit's size",
    permits_fit,
    message: "You have too many requests with that origin.",
  )
}

fn State.fits(self, root: Str) -> Bool {
  @delegations.count_by(it => it.live_root, root) + @requests.count_by(it => it.open_root, root)
    <= max_beneath_grant
}

// What room.stet needs to know of the stored rows. `in_largest_revocation` is an upper bound.
pub data RowCounts { delegations: Size, requests: Size, permits: Size, in_largest_revocation: Int }

pub fn State.row_counts(self) -> RowCounts {
  open_rows =
    @delegations.all_by(it => it.live_root).count() + @requests.all_by(it => it.open_root).count()
  RowCounts {
    delegations: @delegations.size(),
    requests: @requests.size(),
    permits: @permits.size(),
    in_largest_revocation: min(open_rows, max(max_beneath_grant, max_under_permit)),
  }
}
