// Permits, by which an operator says which origins each customer may use.
part of state

// The number of the autonomous system that announces a prefix.
pub type Origin = Int
  where 1 <= it <= 4_294_967_294 and it != 23_456 and it != 65_535,
    "must be 1 to 4294967294, and not 23456 or 65535"

pub data Permit { customer: Text, origin: Origin, granted: Stamp, revocation: Stamp? = none }

pub fn Permit.is_live(self) -> Bool { @revocation is none }

pub data PermitIndexes {
  customer: store.Index<Text>,
  live: store.Index<(Text, Int)>,  // its customer and its origin, while it's live
}

pub PermitIndexes is store.Indexes<Text, Permit> {
  fn add_keys(edit self, _id: Text, permit: Permit) {
    @customer.add(permit.customer)
    if permit.is_live() { @live.add_unique((permit.customer, permit.origin)) }
  }
}

// Lets the customer use the origin, by a permit with a new id.
pub fn State.add_permit(edit self, tx: Tx, id: Str, customer: Str, origin: Origin) -> Permit {
  require not @permits.has(id)
  claim succeeds
    == ((old @customers).row(customer) is not none
      and not (old self).is_permitted(customer, origin))
  claim if succeeds {
    @permits.row(id) == result and result.allows(customer, origin)
  }

  claim @permits.differs_only_at(old @permits, id)
  claim identical(self, State { ..old self, permits: @permits })

  if not @customers.has(customer) { fail error.not_found() }
  if @has_live_permit(customer, origin) { fail Refusal.already_permitted.error() }

  permit = Permit { customer, origin, granted: stamp(tx) }
  @permits.insert(id, permit)
  permit
}

fn State.has_live_permit(self, customer: Str, origin: Origin) -> Bool {
  claim result == @is_permitted(customer, origin)

  @permits.find(it => it.live, (customer, origin)) is not none
}

// Only the customer's own permits count, and not its lender's.
spec fn State.is_permitted(self, customer: Str, origin: Origin) -> Bool {
  any id: Text {
    @permits.row(id) is some(permit) and permit.allows(customer, origin)
  }
}

spec fn Permit.allows(self, customer: Str, origin: Origin) -> Bool {
  @customer == customer and @origin == origin and @revocation is none
}

// ## Revoking a permit

// Revokes the permit, and withdraws its customer's open requests with its origin. Returns the
// permit as it now is.
pub fn State.revoke_permit(edit self, tx: Tx, id: Str) -> Permit {
  claim succeeds == ((old @permits).row(id) is some(was) and was.revocation is none)
  claim if succeeds {
    (old @permits).row(id) is some(was)
      and result == Permit { ..was, revocation: Stamp { by: tx.user_id, at: tx.now } }
      and @permits.row(id) == result
  }

  claim if succeeds {
    withdrawal = Withdrawal { delegation: none, permit: id, by: tx.user_id, at: tx.now }
    withdraws_just_its_own(old @requests, @requests, result, withdrawal)
  }

  claim @permits.differs_only_at(old @permits, id)
  claim identical(self, State { ..old self, permits: @permits, requests: @requests })

  permit = error.found(@permits.get(id))
  if not permit.is_live() { fail Refusal.permit_revoked.error() }

  revoked = Permit { ..permit, revocation: stamp(tx) }
  @permits.put(id, revoked)
  @withdraw_origin(revoked, Withdrawal { delegation: none, permit: id, by: tx.user_id, at: tx.now })
  revoked
}

fn State.withdraw_origin(edit self, permit: Permit, withdrawal: Withdrawal) {
  claim identical(self, State { ..old self, requests: @requests })
  claim withdraws_just_its_own(old @requests, @requests, permit, withdrawal)

  ids = @requests.all_with_key(it => it.open_origin, (permit.customer, permit.origin)).keys()
  @withdraw_all(ids, withdrawal)
}

// Every request that depended on the permit gains this withdrawal, and nothing else changes.
spec fn withdraws_just_its_own(
  before: Requests,
  after: Requests,
  permit: Permit,
  withdrawal: Withdrawal,
) -> Bool {
  every id: Text {
    if before.row(id) is some(was)
        and was.is_open()
        and was.customer == permit.customer
        and was.origin == permit.origin {
      after.row(id) == RouteRequest { ..was, withdrawal }
    } else {
      after.row(id) == before.row(id)
    }
  }
}
