// The rules that every change has to follow, whichever route makes it. One that breaks a rule saves
// nothing. They're written apart from the code that makes the changes, and look only at the rows
// that changed.
//
// Each rule is a function that ends with the same two lines. The first checks it before a change is
// saved, and the `proved require` has `stet prove` show that no route can break it. The quotas are
// only checked, since a caller may run into one.
part of state

pub State is saved_state.Stored {
  // A token may be replaced while a request that used it is still running.
  fn check_caller(self, user: saved_state.AppUser, _now: Moment) {
    hash = user.key_hash else return
    if @customer_with_token(hash) != some(user.id) { fail error.new(401, code: "token_replaced") }
  }

  fn rules(before: State, after: State, edit tx: Tx) {
    // A new table won't compile until it's listed here.
    State { customers: _, delegations: _, requests: _, permits: _ } = after

    customers_change_properly(before, after, edit tx)
    delegations_change_properly(before, after, edit tx)
    requests_change_properly(before, after, edit tx)
    permits_change_properly(before, after, edit tx)
    record_is_signed(before, after, edit tx)

    delegations_are_covered(before, after, edit tx)
    addresses_are_lent_once(before, after, edit tx)
    requests_are_covered(before, after, edit tx)
    new_limits_bind(before, after, edit tx)
    origins_are_permitted(before, after, edit tx)
    lenders_keep_out(before, after, edit tx)
    rows_are_rooted(before, after, edit tx)

    nothing_outlasts_its_delegation(before, after, edit tx)
    nothing_outlasts_its_permit(before, after, edit tx)
    revocations_spare_the_rest(before, after, edit tx)
    withdrawals_end_one(before, after, edit tx)

    guard_quotas(before, after, edit tx)

    // These two are about every row, so they're only proved.
    proved require if starts_valid(before, tx) { after.is_valid() }
    proved require if starts_valid(before, tx) { adds_no_trespass(before, after) }
  }
}

// Most rules are only proved of a change that starts from valid rows, which every change leaves.
// Tests that break a rule on purpose skip the proof. package.stet lets no route do that.
spec fn starts_valid(before: State, tx: Tx) -> Bool { before.is_valid() and not tx.skips_proof }

// ## Who may make each change

fn customers_change_properly(before: State, after: State, edit tx: Tx) {
  holds = after.customers.all_changes(before.customers, (_, _, _) => is_operator(tx.role))
  kept = tx.keeps_rule("only an operator adds or changes a customer", holds)
  proved require kept
}

fn delegations_change_properly(before: State, after: State, edit tx: Tx) {
  holds = after.delegations.all_changes(before.delegations, (_, was, now) => {
    delegation_may_follow(before, tx, was, now)
  })

  kept = tx.keeps_rule("a holder lends, and only an operator amends or revokes", holds)
  proved require kept
}

// A delegation is added, live, by whoever has the addresses to lend. After that its limits on
// length can change, until it's revoked.
fn delegation_may_follow(before: State, tx: Tx, was: Delegation?, now: Delegation?) -> Bool {
  delegation = now else return false
  if was is some(earlier) {
    is_revoked = earlier.is_live()
      and delegation == Delegation { ..earlier, revocation: delegation.revocation }
    Delegation { max_length, longest_allowed, amended, .. } = delegation
    is_amended = earlier.is_live()
      and delegation == Delegation { ..earlier, max_length, longest_allowed, amended }
    return delegation == earlier or ((is_revoked or is_amended) and is_operator(tx.role))
  }

  if not delegation.is_live() { return false }
  parent = delegation.parent else return is_operator(tx.role)
  before.delegations.get(parent)?.holder == tx.user_id
}

fn requests_change_properly(before: State, after: State, edit tx: Tx) {
  holds =
    after.requests.all_changes(before.requests, (_, was, now) => request_may_follow(tx, was, now))
  kept = tx.keeps_rule("a customer asks, and only an operator decides, once", holds)
  proved require kept
}

// A request starts out pending, may be decided once, and may be withdrawn while it's open. Only an
// announcement may be withdrawn alone, and that's the one change that its own customer may make.
fn request_may_follow(tx: Tx, was: RouteRequest?, now: RouteRequest?) -> Bool {
  request = now else return false
  earlier = was else return request.customer == tx.user_id and request.status() is :pending
  is_decided = earlier.status() is :pending
    and request == RouteRequest { ..earlier, decision: request.decision }
  is_withdrawn = earlier.is_open()
    and request == RouteRequest { ..earlier, withdrawal: request.withdrawal }
  if request == earlier { return true }
  if request.was_withdrawn_alone() {
    return is_withdrawn
      and earlier.status() is :approved
      and (is_operator(tx.role) or earlier.customer == tx.user_id)
  }

  (is_decided or is_withdrawn) and is_operator(tx.role)
}

fn RouteRequest.was_withdrawn_alone(self) -> Bool {
  @withdrawal is some(ended) and ended.delegation is none and ended.permit is none
}

fn permits_change_properly(before: State, after: State, edit tx: Tx) {
  holds =
    after.permits.all_changes(before.permits, (_, was, now) => permit_may_follow(tx, was, now))
  kept = tx.keeps_rule("only an operator gives a permit, or revokes it, once", holds)
  proved require kept
}

// A permit is added live, and after that can only be revoked.
fn permit_may_follow(tx: Tx, was: Permit?, now: Permit?) -> Bool {
  permit = now else return false
  earlier = was else return permit.is_live() and is_operator(tx.role)
  is_revoked = earlier.is_live() and permit == Permit { ..earlier, revocation: permit.revocation }
  permit == earlier or (is_revoked and is_operator(tx.role))
}

// ## Whom the record names

fn record_is_signed(before: State, after: State, edit tx: Tx) {
  holds = after.delegations.all_changes(before.delegations, (_, was, now) => {
    now is some(delegation) and delegation_is_signed(tx, was, delegation)
  })
    and after.requests.all_changes(before.requests, (_, was, now) => {
      now is some(request) and request_is_signed(tx, was, request)
    })
    and after.permits.all_changes(before.permits, (_, was, now) => {
      now is some(permit) and permit_is_signed(tx, was, permit)
    })

  kept = tx.keeps_rule("the record says who acted, and when", holds)
  proved require kept
}

// Whatever a change adds to the record has the caller's id and the change's time. A loan's
// `granted.by` also decides who may see it.
fn delegation_is_signed(tx: Tx, was: Delegation?, now: Delegation) -> Bool {
  amendment_is_signed = if was is some(earlier) and earlier.max_length != now.max_length {
    now.amended is some(latest) and is_signature(tx, latest.by, latest.at)
  } else {
    now.amended == was?.amended
  }

  amendment_is_signed
    and (was is not none or is_signature(tx, now.granted.by, now.granted.at))
    and (now.revocation == was?.revocation
      or (now.revocation is some(ended) and is_signature(tx, ended.by, ended.at)))
}

fn request_is_signed(tx: Tx, was: RouteRequest?, now: RouteRequest) -> Bool {
  (was is not none or is_signature(tx, now.customer, now.requested_at))
    and (now.decision == was?.decision
      or (now.decision is some(decision) and is_signature(tx, decision.by, decision.at)))
    and (now.withdrawal == was?.withdrawal
      or (now.withdrawal is some(ended) and is_signature(tx, ended.by, ended.at)))
}

fn permit_is_signed(tx: Tx, was: Permit?, now: Permit) -> Bool {
  (was is not none or is_signature(tx, now.granted.by, now.granted.at))
    and (now.revocation == was?.revocation
      or (now.revocation is some(ended) and is_signature(tx, ended.by, ended.at)))
}

fn is_signature(tx: Tx, who: Str, when: Moment) -> Bool { who == tx.user_id and when == tx.now }

// ## What may be lent or asked for

fn delegations_are_covered(before: State, after: State, edit tx: Tx) {
  holds = after.delegations.all_changes(before.delegations, (_, _, now) => {
    now is some(delegation) and (not delegation.is_live() or after.covers_delegation(delegation))
  })

  tx.guard_rule("a live loan is a piece of a live delegation", holds)
  proved require if starts_valid(before, tx) { holds }
}

fn State.covers_delegation(self, delegation: Delegation) -> Bool {
  parent_id = delegation.parent else return delegation.longest_allowed == delegation.max_length
  @delegations.get(parent_id) is some(parent)
    and parent.is_live()
    and parent.prefix.contains(delegation.prefix)
    and parent.prefix.length() < delegation.prefix.length() <= parent.longest_allowed
    and delegation.longest_allowed == min(delegation.max_length, parent.longest_allowed)
}

fn addresses_are_lent_once(before: State, after: State, edit tx: Tx) {
  holds = after.delegations.all_changes(before.delegations, (id, _, _) => not after.has_rival(id))
  tx.guard_rule("no address is lent twice", holds)
  proved require if starts_valid(before, tx) { holds }
}

// Whether this is a live delegation that overlaps one beside it from the same source. If any two
// overlap, then two that are side by side do.
fn State.has_rival(self, id: Str) -> Bool {
  claim if @lends_once() { not result }

  delegation = @delegations.get(id) else return false
  if not delegation.is_live() { return false }

  // The delegation itself may be the first on each side.
  place = delegation.place()
  earlier = @delegations.all_by(it => it.place).through(place).reversed().limit(2).keys()
  later = @delegations.all_by(it => it.place).from(place).limit(2).keys()
  (earlier + later).any(other => {
    other != id
      and @delegations.get(other) is some(rival)
      and rival.is_live()
      and rival.source() == delegation.source()
      and rival.prefix.overlaps(delegation.prefix)
  })
}

fn requests_are_covered(before: State, after: State, edit tx: Tx) {
  holds = after.requests.all_changes(before.requests, (_, _, now) => {
    now is some(request) and (not request.is_open() or after.covers_request(request))
  })

  tx.guard_rule("an open request is within its customer's live delegation", holds)
  proved require if starts_valid(before, tx) { holds }
}

fn State.covers_request(self, request: RouteRequest) -> Bool {
  @delegations.get(request.delegation) is some(delegation)
    and delegation.is_live()
    and delegation.holder == request.customer
    and delegation.prefix.contains(request.prefix)
    and request.prefix.length() <= delegation.longest_allowed
}

// The rules above miss a row that stayed as it was while the limit above it moved.
fn new_limits_bind(before: State, after: State, edit tx: Tx) {
  holds = after.delegations.all_changes(before.delegations, (id, was, now) => {
    was is none or was?.longest_allowed == now?.longest_allowed or after.covers_all_under(id)
  })

  tx.guard_rule("a new max_length binds everything beneath it", holds)
  proved require if starts_valid(before, tx) { holds }
}

fn State.covers_all_under(self, id: Str) -> Bool {
  loans = @delegations.all_with_key(it => it.live_under, id).values()
  requests = @requests.all_with_key(it => it.open_under, id).values()
  loans.all(loan => @covers_delegation(loan)) and requests.all(request => @covers_request(request))
}

// Only older rows may have no origin.
fn origins_are_permitted(before: State, after: State, edit tx: Tx) {
  holds = after.requests.all_changes(before.requests, (_, was, now) => {
    now is some(request) and match request.origin {
      some(origin) => not request.is_open() or after.has_live_permit(request.customer, origin)
      none => was is not none
    }
  })

  tx.guard_rule("an open request's origin is permitted to its customer", holds)
  proved require if starts_valid(before, tx) { holds }
}

// Older rows may be inside a loan, and are left alone until they're approved.
fn lenders_keep_out(before: State, after: State, edit tx: Tx) {
  requests_unlent = after.requests.all_changes(before.requests, (_, was, now) => {
    now is some(request)
      and (was == now
        or not request.is_open()
        or not after.has_lent_all_of(request.delegation, request.prefix))
  })

  loans_unused = after.delegations.all_changes(before.delegations, (_, was, now) => {
    now is some(delegation) and (was is not none or not after.takes_in_request(delegation))
  })

  holds = requests_unlent and loans_unused
  tx.guard_rule("a lender keeps out of what it has lent", holds)
  proved require if starts_valid(before, tx) { holds }
}

// Whether it's a loan that has an open request of its lender's inside it.
fn State.takes_in_request(self, delegation: Delegation) -> Bool {
  parent = delegation.parent else return false
  @has_request_inside(delegation.granted.by, parent, delegation.prefix)
}

fn rows_are_rooted(before: State, after: State, edit tx: Tx) {
  delegations_rooted = after.delegations.all_changes(before.delegations, (id, _, now) => {
    now is some(delegation) and (not delegation.is_live() or after.roots_delegation(id, delegation))
  })

  requests_rooted = after.requests.all_changes(before.requests, (_, _, now) => {
    now is some(request) and (not request.is_open() or after.roots_request(request))
  })

  holds = delegations_rooted and requests_rooted
  tx.guard_rule("a row counts toward the grant that it comes from", holds)
  proved require if starts_valid(before, tx) { holds }
}

fn State.roots_delegation(self, id: Str, delegation: Delegation) -> Bool {
  parent_id = delegation.parent else return delegation.root == id
  @delegations.get(parent_id) is some(parent) and delegation.root == parent.root
}

fn State.roots_request(self, request: RouteRequest) -> Bool {
  @delegations.get(request.delegation) is some(delegation) and request.root == delegation.root
}

// ## What a revocation or a withdrawal ends

fn nothing_outlasts_its_delegation(before: State, after: State, edit tx: Tx) {
  holds = after.delegations.all_changes(before.delegations, (id, _, _) => {
    after.is_live(id)
      or (after.delegations.count_by(it => it.live_under, id) == 0
        and after.requests.count_by(it => it.open_under, id) == 0)
  })

  tx.guard_rule("nothing outlasts the delegation that it depends on", holds)
  proved require if starts_valid(before, tx) { holds }
}

fn nothing_outlasts_its_permit(before: State, after: State, edit tx: Tx) {
  holds = after.permits.all_changes(before.permits, (_, was, now) => {
    now is some(permit)
      and (was == now
        or permit.is_live()
        or after.requests.count_by(it => it.open_origin, (permit.customer, permit.origin)) == 0)
  })

  tx.guard_rule("nothing outlasts the permit that it depends on", holds)
  proved require if starts_valid(before, tx) { holds }
}

fn revocations_spare_the_rest(before: State, after: State, edit tx: Tx) {
  delegations_spared = after.delegations.all_changes(before.delegations, (id, _, now) => {
    now is some(delegation)
      and (delegation.is_live()
        or delegation.revocation?.delegation == id
        or (delegation.parent is some(parent) and not after.is_live(parent)))
  })

  requests_spared = after.requests.all_changes(before.requests, (_, _, now) => {
    now is some(request)
      and (request.withdrawal?.delegation is none or not after.is_live(request.delegation))
      and (request.withdrawal?.permit is none or after.has_revoked_permit_of(request))
  })

  holds = delegations_spared and requests_spared
  tx.guard_rule("a revocation leaves unrelated things alone", holds)
  proved require if starts_valid(before, tx) { holds }
}

// Whether the permit that the request's withdrawal names is revoked, and was one that it needed.
fn State.has_revoked_permit_of(self, request: RouteRequest) -> Bool {
  request.withdrawal?.permit is some(id)
    and @permits.get(id) is some(permit)
    and not permit.is_live()
    and permit.customer == request.customer
    and request.origin == permit.origin
}

fn withdrawals_end_one(before: State, after: State, edit tx: Tx) {
  holds = after.requests.all_changes(before.requests, (id, _, now) => {
    now is some(request) and (not request.was_withdrawn_alone() or changes_only(before, after, id))
  })

  tx.guard_rule("a withdrawal ends one announcement, and nothing else", holds)
  proved require if starts_valid(before, tx) { holds }
}

// Whether this request is the only row that changed.
fn changes_only(before: State, after: State, request: Str) -> Bool {
  after.requests.all_changes(before.requests, (id, _, _) => id == request)
    and after.delegations.all_changes(before.delegations, (_, _, _) => false)
    and after.customers.all_changes(before.customers, (_, _, _) => false)
    and after.permits.all_changes(before.permits, (_, _, _) => false)
}
