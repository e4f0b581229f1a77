// Customers' requests to announce a prefix. One that's approved is a live announcement.
part of state

pub type Verdict = approved | rejected
pub data Decision is Json { verdict: Verdict, by: Text, at: Moment }

// It names the delegation or the permit whose revocation ended the request, or neither if it was
// withdrawn alone.
pub data Withdrawal { delegation: Text?, permit: Text? = none, by: Text, at: Moment }
pub Withdrawal is Json { writes_null = true }

pub data RouteRequest {
  customer: Text,
  delegation: Text,  // The one that it was made under.
  root: Text,        // The provider's grant that that comes from.
  prefix: Prefix,
  origin: Origin? = none,  // It's none only if it was stored before there were origins.
  requested_at: Moment,
  decision: Decision? = none,
  withdrawal: Withdrawal? = none,
}

pub type Status = pending | approved | rejected | withdrawn

pub fn RouteRequest.status(self) -> Status {
  if @withdrawal is not none { return :withdrawn }
  match @decision?.verdict {
    none => :pending
    some(:approved) => :approved
    some(:rejected) => :rejected
  }
}

// Whether it's announced, or may yet be.
fn RouteRequest.is_open(self) -> Bool {
  claim result == (@withdrawal is none and @decision?.verdict != :rejected)

  @status() is :pending | :approved
}

pub data RequestIndexes {
  customer: store.Index<Text>,
  status: store.Index<Text>,
  customer_status: store.Index<(Text, Text)>,
  open_under: store.Index<Text>,
  open_root: store.Index<Text>,
  open_origin: store.Index<(Text, Int)>,  // its customer and its origin
  open_prefix: store.Index<OpenKey>,
  announced: store.Index<RouteKey>,
}

// In an index, 0 stands for no origin, and sorts before every real one.
fn RouteRequest.origin_key(self) -> u32 { u32(@origin else 0) }

// A customer, and the key of a prefix with an origin. In this order, its requests inside a block
// are next to each other.
pub type OpenKey = (Text, Text)

fn RouteRequest.open_key(self) -> OpenKey { (@customer, @prefix.key(@origin_key())) }

// A prefix's first address and its length, and an origin.
pub type RouteKey = (Position, Int, Int)

fn RouteRequest.route_key(self) -> RouteKey { (@prefix.start(), @prefix.length(), @origin_key()) }

pub RequestIndexes is store.Indexes<Text, RouteRequest> {
  fn add_keys(edit self, _id: Text, request: RouteRequest) {
    customer = request.customer
    status = request.status()
    @customer.add(customer)
    @status.add(status.name)
    @customer_status.add((customer, status.name))
    if status is :approved { @announced.add(request.route_key()) }

    if request.is_open() {
      @open_under.add(request.delegation)
      @open_root.add(request.root)
      if request.origin is some(origin) { @open_origin.add((customer, origin)) }

      // It's only unique for each customer, or a refusal would tell one of another's request.
      @open_prefix.add_unique(request.open_key())
    }
  }
}

// Makes the caller's request, under a new id.
pub fn State.ask(
  edit self,
  tx: Tx,
  id: Str,
  delegation: Str,
  prefix: Prefix,
  origin: Origin,
) -> RouteRequest {
  require not @requests.has(id)
  claim if (old self).lends_once() {
    succeeds
      == ((old self).may_use(delegation, tx.user_id, prefix)
        and not (old self).has_asked_for(tx.user_id, prefix, origin)
        and not (old self).is_lent_onward(delegation, prefix)
        and (old self).is_permitted(tx.user_id, origin))
  }

  claim if succeeds {
    @requests.row(id) == result
      and result.delegation == delegation
      and result.prefix == prefix
      and result.origin == origin
  }

  root = @authority(delegation, tx.user_id, prefix).root
  if @has_open_request(tx.user_id, prefix, origin) { fail Refusal.already_requested.error() }
  if @has_lent_all_of(delegation, prefix) { fail Refusal.lent_onward.error() }
  if not @has_live_permit(tx.user_id, origin) { fail Refusal.origin_not_permitted.error() }

  request = RouteRequest {
    customer: tx.user_id,
    delegation,
    root,
    prefix,
    origin,
    requested_at: tx.now,
  }

  @requests.insert(id, request)
  request
}

fn State.has_open_request(self, customer: Str, prefix: Prefix, origin: Origin) -> Bool {
  claim result == @has_asked_for(customer, prefix, origin)

  prove every id: Text {
    if @requests.row(id) is some(request) {
      (request.prefix.key(request.origin_key()) == prefix.key(u32(origin)))
        == (request.prefix == prefix and request.origin == origin)
    }
  } by {
    if @requests.row(id) is some(request) {
      keys_are_distinct(request.prefix, request.origin_key(), prefix, u32(origin))
    }
  }

  @requests.find(it => it.open_prefix, (customer, prefix.key(u32(origin)))) is not none
}

// Only the customer's own requests count.
spec fn State.has_asked_for(self, customer: Str, prefix: Prefix, origin: Origin) -> Bool {
  any id: Text {
    @requests.row(id) is some(own)
      and own.customer == customer
      and own.prefix == prefix
      and own.origin == origin
      and own.is_open()
  }
}

// Approves or rejects a pending request. An approval checks it again, just as when it was made.
pub fn State.decide(edit self, tx: Tx, id: Str, verdict: Verdict) -> RouteRequest {
  claim if (old self).is_valid() {
    succeeds
      == ((old @requests).row(id) is some(was)
        and was.decision is none
        and was.withdrawal is none
        and (verdict is :rejected or not (old self).is_lent_onward(was.delegation, was.prefix)))
  }

  claim if succeeds {
    @requests.row(id) == result and result.decision?.verdict == verdict
  }

  claim @requests.differs_only_at(old @requests, id)

  request = error.found(@requests.get(id))
  if request.status() is not :pending { fail Refusal.not_pending.error() }
  if verdict is :approved {
    _ = @authority(request.delegation, request.customer, request.prefix)
    if @has_lent_all_of(request.delegation, request.prefix) { fail Refusal.lent_onward.error() }
    if request.origin is some(origin) and not @has_live_permit(request.customer, origin) {
      fail Refusal.origin_not_permitted.error()
    }
  }

  decided = RouteRequest { ..request, decision: Decision { verdict, by: tx.user_id, at: tx.now } }
  @requests.put(id, decided)
  decided
}

// Ends one live announcement, for an operator or for its own customer.
pub fn State.withdraw(edit self, tx: Tx, id: Str) -> RouteRequest {
  claim succeeds
    == ((old @requests).row(id) is some(was)
      and was.has_status(:approved)
      and (tx.role >= operator_role or was.customer == tx.user_id))
  claim if succeeds {
    withdrawal = Withdrawal { delegation: none, by: tx.user_id, at: tx.now }
    (old @requests).row(id) is some(was)
      and result == RouteRequest { ..was, withdrawal }
      and @requests.row(id) == result
  }

  claim @requests.differs_only_at(old @requests, id)
  claim identical(self, State { ..old self, requests: @requests })

  request = @request(viewer_of_change(tx), id)
  if request.status() is not :approved { fail Refusal.not_announced.error() }

  withdrawal = Withdrawal { delegation: none, by: tx.user_id, at: tx.now }
  withdrawn = RouteRequest { ..request, withdrawal }
  @requests.put(id, withdrawn)
  withdrawn
}

// Ends these requests, for the revocation of a delegation or a permit.
fn State.withdraw_all(edit self, ids: [Text], withdrawal: Withdrawal) {
  claim identical(self, State { ..old self, requests: @requests })
  claim withdraws_just(old @requests, @requests, ids, withdrawal)

  for id in ids {
    _ = @requests.update(id, request => { request.withdrawal = withdrawal })
  }
}

// Each of these requests gains the withdrawal, and nothing else changes.
spec fn withdraws_just(
  before: Requests,
  after: Requests,
  ids: [Text],
  withdrawal: Withdrawal,
) -> Bool {
  every id: Text {
    if ids.has(id) and before.row(id) is some(was) {
      after.row(id) == RouteRequest { ..was, withdrawal }
    } else {
      after.row(id) == before.row(id)
    }
  }
}
