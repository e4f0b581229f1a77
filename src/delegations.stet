// Loans of address blocks.
part of state

// Who did something, and when.
pub data Stamp { by: Text, at: Moment }

// What a lender offers, and to whom.
pub data Terms is Json { holder: Text, prefix: Prefix, max_length: Length }

pub data Delegation { holder: Text, prefix: Prefix, max_length: Length, granted: Stamp }

pub data DelegationIndexes { holder: store.Index<Text>, start: store.Index<Position> }

pub DelegationIndexes is store.Indexes<Text, Delegation> {
  fn add_keys(edit self, _id: Text, delegation: Delegation) {
    @holder.add(delegation.holder)
    @start.add(delegation.prefix.start())
  }
}

// Lends a block of the provider's, and returns the new delegation with its id.
pub fn State.grant(edit self, edit tx: Tx, terms: Terms) -> (Text, Delegation) {
  @check_terms(terms)
  Terms { holder, prefix, max_length } = terms
  id = tx.new_id()
  delegation = Delegation { holder, prefix, max_length, granted: stamp(tx) }
  @delegations.insert(id, delegation)
  (id, delegation)
}

fn stamp(tx: Tx) -> Stamp { Stamp { by: tx.user_id, at: tx.now } }

fn State.check_terms(self, terms: Terms) {
  Terms { holder, prefix, max_length } = terms
  if not (prefix.length() <= max_length <= prefix.address_length()) {
    fail Refusal.bad_max_length.error()
  }

  if not @customers.has(holder) { fail Refusal.unknown_customer.error() }
  if @has_lent_any_of(prefix) { fail Refusal.already_lent.error() }
}

// Loans don't overlap each other, so if any of them reaches into the prefix, the last one to start
// before its end does.
fn State.has_lent_any_of(self, prefix: Prefix) -> Bool {
  nearest = @delegations.all_by(it => it.start).through(prefix.end()).reversed().limit(1)
  nearest.values().any(loan => loan.prefix.overlaps(prefix))
}
