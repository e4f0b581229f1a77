// Delegations of address blocks. One from the provider is a grant, and a smaller piece that its
// holder lends onward is a loan.
part of state

// Who did something, and when.
pub data Stamp is Json { by: Text, at: Moment }

// What a lender offers, and to whom.
pub data Terms is Json { holder: Text, prefix: Prefix, max_length: Length }

pub data Delegation {
  holder: Text,
  prefix: Prefix,
  max_length: Length,
  // The least max_length of this delegation and all those above it. It follows any change to
  // those for as long as this one is live.
  longest_allowed: Length,
  parent: Text?,  // The delegation that it's a piece of, or none if the provider granted it.
  root: Text,     // The provider's grant that it comes from, which may be itself.
  granted: Stamp,
  amended: Stamp? = none,  // The latest change to its own max_length.
  revocation: Revocation? = none,
}

pub fn Delegation.is_live(self) -> Bool { @revocation is none }

// The customer who lent it, or none if the provider did.
pub fn Delegation.lender(self) -> Text? {
  if @parent is none { none } else { @granted.by }
}

pub data DelegationIndexes {
  party: store.Index<Text>,       // its holder, and its lender
  live_under: store.Index<Text>,  // its parent, while it's live
  place: store.Index<Place>,      // also while it's live
  live_lender: store.Index<Text>,
  live_root: store.Index<Text>,
}

// In an index, this stands for the parent of the provider's own grants. No id is empty.
const provider = ""

fn Delegation.source(self) -> Text { @parent else provider }

// A source, and a prefix's path. In this order, delegations that could overlap are side by side.
pub type Place = (Text, Text)

fn Delegation.place(self) -> Place { (@source(), @prefix.path()) }

pub DelegationIndexes is store.Indexes<Text, Delegation> {
  fn add_keys(edit self, _id: Text, delegation: Delegation) {
    @party.add(delegation.holder)
    if delegation.lender() is some(lender) and lender != delegation.holder { @party.add(lender) }
    if delegation.is_live() {
      if delegation.parent is some(parent) { @live_under.add(parent) }
      @place.add(delegation.place())
      @live_root.add(delegation.root)
      if delegation.lender() is some(lender) { @live_lender.add(lender) }
    }
  }
}

// ## Finding one by its id

fn State.is_live(self, id: Str) -> Bool { @delegations.get(id) is some(found) and found.is_live() }

// For an id that came from another row, or from an index.
fn State.stored_delegation(self, id: Str) -> Delegation {
  @delegations.get(id) else panic("no delegation is deleted")
}

spec fn State.live_delegation(self, id: Str) -> Delegation? {
  delegation = try @delegations.row(id)
  if delegation.is_live() { delegation } else { none }
}

spec fn State.length_of(self, id: Str) -> Int { @delegations.row(id)?.prefix.length() else 0 }

// ## Granting and lending

// Why the customer may not announce or lend the prefix under this delegation, or none if they may.
fn Delegation.refusal(self, customer: Str, prefix: Prefix) -> Refusal? {
  if @holder != customer { return :not_held }
  if not @is_live() { return :revoked }
  if not @prefix.contains(prefix) { return :outside_delegation }
  if prefix.length() > @longest_allowed { return :too_long }
  none
}

// Returns the delegation, or fails unless the customer may use the prefix under it.
fn State.authority(self, id: Str, customer: Str, prefix: Prefix) -> Delegation {
  claim succeeds == @may_use(id, customer, prefix)

  delegation = @delegations.get(id) else fail Refusal.not_held.error()
  if delegation.refusal(customer, prefix) is some(refusal) { fail refusal.error() }
  delegation
}

// Lends a block of the provider's, as a delegation with a new id.
pub fn State.grant(edit self, tx: Tx, id: Str, terms: Terms) -> Delegation {
  require not @delegations.has(id)
  claim if (old self).lends_once() { succeeds == (old self).can_offer(provider, terms) }
  claim if succeeds {
    @delegations.row(id) == result and result.has_terms(terms) and result.parent is none
  }

  @check_terms(provider, terms)
  delegation = Delegation {
    holder: terms.holder,
    prefix: terms.prefix,
    max_length: terms.max_length,
    longest_allowed: terms.max_length,
    parent: none,
    root: id,
    granted: stamp(tx),
  }

  @delegations.insert(id, delegation)
  delegation
}

// Lends a piece of a delegation that the caller holds. The terms may have a longer max_length than
// a delegation above allows, but that gives the borrower nothing.
pub fn State.lend(edit self, tx: Tx, id: Str, parent_id: Str, terms: Terms) -> Delegation {
  require not @delegations.has(id)
  claim if (old self).is_valid() {
    succeeds
      == ((old self).may_use(parent_id, tx.user_id, terms.prefix)
        and (old self).length_of(parent_id) < terms.prefix.length()
        and (old self).can_offer(parent_id, terms)
        and not (old self).is_in_use(parent_id, terms.prefix))
  }

  claim if succeeds {
    @delegations.row(id) == result and result.has_terms(terms) and result.parent == parent_id
  }

  parent = @authority(parent_id, tx.user_id, terms.prefix)
  if terms.prefix.length() == parent.prefix.length() { fail Refusal.not_smaller.error() }
  @check_terms(parent_id, terms)
  if @has_request_inside(tx.user_id, parent_id, terms.prefix) { fail Refusal.in_use.error() }

  loan = Delegation {
    holder: terms.holder,
    prefix: terms.prefix,
    max_length: terms.max_length,
    longest_allowed: min(terms.max_length, parent.longest_allowed),
    parent: parent_id,
    root: parent.root,
    granted: stamp(tx),
    amended: none,
  }

  @delegations.insert(id, loan)
  loan
}

fn State.check_terms(self, parent: Str, terms: Terms) {
  Terms { holder, prefix, max_length } = terms
  check_max_length(prefix, max_length)
  if not @customers.has(holder) { fail Refusal.unknown_customer.error() }
  if @has_lent_any_of(parent, prefix) { fail Refusal.already_lent.error() }
}

fn check_max_length(prefix: Prefix, max_length: Length) {
  if not (prefix.length() <= max_length <= prefix.address_length()) {
    fail Refusal.bad_max_length.error()
  }
}

fn stamp(tx: Tx) -> Stamp { Stamp { by: tx.user_id, at: tx.now } }

// ## Which calls are fair
// The rules would all hold if everything were refused, so each change claims exactly when it isn't.

spec fn State.may_use(self, id: Str, customer: Str, prefix: Prefix) -> Bool {
  @delegations.row(id) is some(held)
    and held.holder == customer
    and held.revocation is none
    and held.prefix.contains(prefix)
    and prefix.length() <= held.longest_allowed
}

spec fn State.can_offer(self, source: Str, terms: Terms) -> Bool {
  longest = if terms.prefix.net.first is :v4(_) { 32 } else { 128 }
  terms.prefix.length() <= terms.max_length <= longest
    and @customers.row(terms.holder) is not none
    and not @is_lent(source, terms.prefix)
}

spec fn Delegation.has_terms(self, terms: Terms) -> Bool {
  @holder == terms.holder and @prefix == terms.prefix and @max_length == terms.max_length
}
