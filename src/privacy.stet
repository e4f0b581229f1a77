// Proves that what State tells a customer doesn't depend on anyone else's requests: not on whether
// they exist, nor on how they were decided. Each proof makes one call on two states that differ in
// those, and compares the answers, refusals included. Nothing calls this code. When a customer's
// route gets a new function of State's, add it here.
//
// A grant's quota is checked after these functions, and does count other customers' requests.
part of state

// Whether the states have the same requests of this customer's. The others may be anything.
spec fn agree_on(customer: Str, a: State, b: State) -> Bool {
  every id: Text {
    if a.requests.row(id)?.customer == customer or b.requests.row(id)?.customer == customer {
      a.requests.row(id) == b.requests.row(id)
    }
  }
}

fn State.with_requests(self, requests: Requests) -> State {
  State {
    customers: copy @customers,
    delegations: copy @delegations,
    requests: copy requests,
    permits: copy @permits,
  }
}

type Outcome<T> = replied(T) | refused(error.Error)

fn outcome<T>(call: fn() -> T fails error.Error) -> Outcome<T> {
  :replied(call() catch refusal { return :refused(refusal) })
}

pub fn fetching_a_request_tells_nothing(
  a: State,
  requests: Requests,
  viewer: Viewer,
  id: Str,
) -> ProofOnly<Bool> fails nothing {
  claim result

  b = a.with_requests(requests)
  (first, second) = (outcome(() => a.request(viewer, id)), outcome(() => b.request(viewer, id)))
  proof_only(viewer.is_operator or not agree_on(viewer.id, a, b) or identical(first, second))
}

// A proof can't compare pages of two tables, so this compares the rows that they're cut from.
pub proof fn listing_requests_tells_nothing(
  a: State,
  b: State,
  viewer: Viewer,
  status: Status?,
  id: Text,
) {
  require not viewer.is_operator, agree_on(viewer.id, a, b)
  claim a.chosen_requests(viewer, status).keys().has(id)
    == b.chosen_requests(viewer, status).keys().has(id)
}

pub fn other_reads_tell_nothing(
  a: State,
  requests: Requests,
  viewer: Viewer,
  id: Str,
  paging: Paging,
) -> ProofOnly<Bool> fails nothing {
  claim result

  b = a.with_requests(requests)
  first = (
    a.own_account(viewer),
    outcome(() => a.delegation(viewer, id)),
    a.list_delegations(viewer, paging),
    outcome(() => a.permit(viewer, id)),
    a.list_permits(viewer, paging),
  )
  second = (
    b.own_account(viewer),
    outcome(() => b.delegation(viewer, id)),
    b.list_delegations(viewer, paging),
    outcome(() => b.permit(viewer, id)),
    b.list_permits(viewer, paging),
  )
  proof_only(identical(first, second))
}

pub fn asking_tells_nothing(
  edit a: State,
  requests: Requests,
  tx: Tx,
  id: Str,
  delegation: Str,
  prefix: Prefix,
  origin: Origin,
) -> ProofOnly<Bool> fails nothing {
  claim result

  var b = a.with_requests(requests)
  if a.requests.has(id) or b.requests.has(id) { return proof_only(true) }  // A new id is unused.
  spec agreed = agree_on(tx.user_id, a, b)
  first = outcome(() => a.ask(tx, id, delegation, prefix, origin))

  // allow(lost-edit): only the answer is compared
  second = outcome(() => b.ask(tx, id, delegation, prefix, origin))
  proof_only(not agreed or identical(first, second))
}

pub fn withdrawing_tells_nothing(
  edit a: State,
  requests: Requests,
  tx: Tx,
  id: Str,
) -> ProofOnly<Bool> fails nothing {
  claim result

  var b = a.with_requests(requests)
  spec agreed = tx.role < operator_role and agree_on(tx.user_id, a, b)
  first = outcome(() => a.withdraw(tx, id))

  // allow(lost-edit): only the answer is compared
  second = outcome(() => b.withdraw(tx, id))
  proof_only(not agreed or identical(first, second))
}

pub fn lending_tells_nothing(
  edit a: State,
  requests: Requests,
  tx: Tx,
  id: Str,
  parent: Str,
  terms: Terms,
) -> ProofOnly<Bool> fails nothing {
  claim result

  var b = a.with_requests(requests)
  if a.delegations.has(id) { return proof_only(true) }
  spec agreed = a.is_valid() and agree_on(tx.user_id, a, b)
  first = outcome(() => a.lend(tx, id, parent, terms))

  // allow(lost-edit): only the answer is compared
  second = outcome(() => b.lend(tx, id, parent, terms))
  proof_only(not agreed or identical(first, second))
}
