// These tests work on a plain State, with no server.

fn cidr(text: Str) -> Prefix {
  Prefix.read(text) else panic("the test's prefix is malformed")
}

// Olga is the operator.
fn tx_for(who: Str) -> Tx {
  saved_state.fake_tx(
    who,
    Moment.epoch(),
    if who == "olga" { operator_role } else { customer_role },
  )
}

// The first rule that `who` would break by this change, or "" if it would be saved.
fn State.broken_by(self, who: Str, change: fn(edit State, Tx) fails error.Error) -> Text {
  var after = copy self, tx = tx_for(who)
  change(edit after, tx)
  saved_state.run_rules(self, after, edit tx)
  tx.broken_rule?.text() else ""
}

// Ann holds "top", and has lent "piece" of it to Bo. Their permits for 64500 are "ann's" and
// "bo's".
fn sample() -> State {
  var state = State {}
  for id in ["ann", "bo"] {
    state.customers.insert(id, Customer { name: id, token_hash: id })
    _ = state.add_permit(tx_for("olga"), "{id}'s", id, 64500)
  }

  _ = state.grant(tx_for("olga"), "top", offer("ann", "10.0.0.0/8"))
  _ = state.lend(tx_for("ann"), "piece", "top", offer("bo", "10.1.0.0/16"))
  state
}

fn offer(holder: Str, prefix: Str) -> Terms {
  Terms { holder, prefix: cidr(prefix), max_length: 32 }
}

// ## Rules
// The routes never break a rule, so these do it on purpose.

// The sample, with Bo's pending request "asked" under "piece".
fn sample_with_request() -> State {
  var state = sample()
  _ = state.ask(tx_for("bo"), "asked", "piece", cidr("10.1.1.0/24"), 64500)
  state
}

fn revocation_of(id: Str) -> Revocation {
  Revocation { delegation: id, by: "olga", at: Moment.epoch() }
}

test "a customer can't do an operator's work" {
  state = sample_with_request()
  expect state.broken_by("bo", (after, _) => { _ = after.replace_token("ann", "mine") })
    == "only an operator adds or changes a customer"
  expect state.broken_by("bo", (after, tx) => { _ = after.decide(tx, "asked", :approved) })
    == "a customer asks, and only an operator decides, once"

  lending = "a holder lends, and only an operator amends or revokes"
  expect state.broken_by("ann", (after, tx) => { _ = after.revoke(tx, "piece") }) == lending
  expect state.broken_by("bo", (after, tx) => {
    _ = after.grant(tx, "new", offer("bo", "11.0.0.0/8"))
  }) == lending
}

test "a customer can't act as another" {
  ann = tx_for("ann")
  expect sample().broken_by("bo", (after, _) => {
    _ = after.lend(ann, "new", "top", offer("bo", "10.2.0.0/16"))
  }) == "a holder lends, and only an operator amends or revokes"

  expect sample().broken_by("bo", (after, _) => {
    _ = after.ask(ann, "new", "top", cidr("10.2.0.0/16"), 64500)
  }) == "a customer asks, and only an operator decides, once"
}

test "the record isn't rewritten" {
  var state = sample_with_request()
  _ = state.decide(tx_for("olga"), "asked", :rejected)
  for_requests = "a customer asks, and only an operator decides, once"
  expect state.broken_by("olga", (after, _) => after.requests.remove("asked")) == for_requests
  expect state.broken_by("olga", (after, _) => {
    _ = after.requests.update("asked", it => { it.decision = none })
  }) == for_requests

  _ = state.revoke(tx_for("olga"), "piece")
  for_loans = "a holder lends, and only an operator amends or revokes"
  expect state.broken_by("olga", (after, _) => {
    _ = after.delegations.update("piece", it => { it.revocation = none })
  }) == for_loans

  expect state.broken_by("olga", (after, _) => {
    _ = after.delegations.update("top", it => { it.max_length = 8 })
  }) == "the record says who acted, and when"
}

test "a loan can't start out revoked" {
  expect sample().broken_by("ann", (after, tx) => {
    _ = after.lend(tx, "new", "top", offer("bo", "10.2.0.0/16"))
    _ = after.revoke(tx, "new")
  }) == "a holder lends, and only an operator amends or revokes"
}

test "the record can't name someone else, or another time" {
  rule = "the record says who acted, and when"
  state = sample_with_request()
  (by, at) = each(("bo", Moment.epoch()), ("olga", Moment.epoch() + 1s))
  forged = saved_state.fake_tx(by, at, operator_role)
  expect state.broken_by("olga", (after, _) => {
    _ = after.grant(forged, "new", offer("bo", "11.0.0.0/8"))
  }) == rule

  expect state.broken_by("olga", (after, _) => { _ = after.decide(forged, "asked", :approved) })
    == rule
  expect sample().broken_by("olga", (after, _) => { _ = after.revoke(forged, "piece") }) == rule
  expect state.broken_by("olga", (after, tx) => {
    _ = after.revoke(tx, "piece")
    _ = after.requests.update("asked", it => {
      it.withdrawal = Withdrawal { delegation: "piece", by, at }
    })
  }) == rule
}

test "a customer can't show a loan to a stranger, or backdate a request" {
  rule = "the record says who acted, and when"
  expect sample().broken_by("ann", (after, tx) => {
    _ = after.lend(tx, "new", "top", offer("ann", "10.2.0.0/16"))
    _ = after.delegations.update("new", it => { it.granted.by = "bo" })
  }) == rule

  expect sample().broken_by("ann", (after, tx) => {
    _ = after.ask(tx, "new", "top", cidr("10.2.0.0/16"), 64500)
    _ = after.requests.update("new", it => { it.requested_at = tx.now - 1s })
  }) == rule
}

test "a loan can't exceed its parent" {
  (prefix, max_length) = each(("11.0.0.0/16", 32), ("10.0.0.0/8", 32), ("10.2.0.0/16", 24))
  broken = sample().broken_by("ann", (after, tx) => {
    loan = after.lend(tx, "new", "top", offer("bo", "10.2.0.0/16"))
    after.delegations.put("new", Delegation { ..loan, prefix: cidr(prefix), max_length })
  })

  expect broken == "a live loan is a piece of a live delegation"
}

test "longest_allowed can't be too long or too short" {
  var state = sample()
  _ = state.grant(tx_for("olga"), "short", Terms { ..offer("ann", "11.0.0.0/8"), max_length: 24 })
  length = each(23, 24, 25)
  expected = if length == 24 { "" } else { "a live loan is a piece of a live delegation" }
  expect state.broken_by("ann", (after, tx) => {
    _ = after.lend(tx, "new", "short", offer("bo", "11.1.0.0/16"))
    _ = after.delegations.update("new", it => { it.longest_allowed = length })
  }) == expected

  expect state.broken_by("olga", (after, tx) => {
    _ = after.grant(tx, "new", Terms { ..offer("bo", "12.0.0.0/8"), max_length: 24 })
    _ = after.delegations.update("new", it => { it.longest_allowed = length })
  }) == expected
}

// Lends the prefix from "top" to Bo, with no search for overlaps.
fn State.lend_blindly(edit self, tx: Tx, id: Str, prefix: Str) {
  piece = @delegations.get("piece") else panic("the sample has it")
  @delegations.insert(id, Delegation { ..piece, prefix: cidr(prefix), granted: stamp(tx) })
}

test "a holder can't lend an address twice" {
  (prefix, is_free) = each(
    ("10.1.0.0/16", false),
    ("10.1.0.0/17", false),
    ("10.1.255.255/32", false),
    ("10.0.0.0/9", false),
    ("10.0.255.255/32", true),
    ("10.2.0.0/15", true),
  )

  id = each("a", "z")  // Loans with one prefix are in the order of their ids.
  expect sample().broken_by("ann", (after, tx) => after.lend_blindly(tx, id, prefix))
    == if is_free { "" } else { "no address is lent twice" }
}

test "new loans can't hide an overlap behind each other" {
  expect sample().broken_by("ann", (after, tx) => {
    for n in 0..5 { after.lend_blindly(tx, "{n}", "10.1.{n + 1}.0/24") }
  }) == "no address is lent twice"

  expect sample().broken_by("ann", (after, tx) => {
    for n in 0..2 { after.lend_blindly(tx, "{n}", "10.2.0.0/16") }
  }) == "no address is lent twice"
}

test "the provider can't lend an address twice" {
  prefix = each("10.0.0.0/8", "10.255.0.0/16", "0.0.0.0/0")
  expect sample().broken_by("olga", (after, tx) => {
    _ = after.grant(tx, "new", offer("bo", "11.0.0.0/8"))
    _ = after.delegations.update("new", it => { it.prefix = cidr(prefix) })
  }) == "no address is lent twice"
}

test "a request can't exceed its delegation" {
  (delegation, prefix) =
    each(("piece", "10.2.0.0/16"), ("top", "10.1.0.0/16"), ("short", "11.0.0.0/9"))
  var state = sample()
  _ = state.grant(tx_for("olga"), "short", Terms { ..offer("bo", "11.0.0.0/8"), max_length: 8 })
  broken = state.broken_by("bo", (after, tx) => {
    request = after.ask(tx, "new", "piece", cidr("10.1.0.0/16"), 64500)
    after.requests.put("new", RouteRequest { ..request, delegation, prefix: cidr(prefix) })
  })

  expect broken == "an open request is within its customer's live delegation"
}

test "a lender can't ask for what it has lent, or have that approved" {
  (prefix, is_lent) = each(
    ("10.1.0.0/16", true),
    ("10.1.255.255/32", true),
    ("10.0.0.0/15", false),
    ("10.2.0.0/32", false),
  )

  expected = if is_lent { "a lender keeps out of what it has lent" } else { "" }
  var state = sample()
  expect state.broken_by("ann", (after, tx) => after.ask_blindly(tx, prefix)) == expected

  state.ask_blindly(tx_for("ann"), prefix)
  expect state.broken_by("olga", (after, tx) => {
    decision = Decision { verdict: :approved, by: tx.user_id, at: tx.now }
    _ = after.requests.update("new", it => { it.decision = decision })
  }) == expected
}

test "a lender can't lend what it has asked for" {
  (prefix, is_used) = each(("10.2.0.0/16", true), ("10.2.0.0/15", true), ("10.2.0.0/17", false))
  var state = sample()
  state.ask_blindly(tx_for("ann"), "10.2.0.0/16")
  expect state.broken_by("ann", (after, tx) => after.lend_blindly(tx, "new", prefix))
    == if is_used { "a lender keeps out of what it has lent" } else { "" }
}

// Makes the request "new" under "top", with no search for loans.
fn State.ask_blindly(edit self, tx: Tx, prefix: Str) {
  @requests.insert("new", RouteRequest {
    customer: tx.user_id,
    delegation: "top",
    root: "top",
    prefix: cidr(prefix),
    origin: 64500,
    requested_at: tx.now,
  })
}

test "a row can't be counted toward another grant's quota" {
  rule = "a row counts toward the grant that it comes from"
  var state = sample()
  _ = state.grant(tx_for("olga"), "other", offer("bo", "11.0.0.0/8"))
  root = each("other", "piece")
  expect state.broken_by("olga", (after, tx) => {
    _ = after.grant(tx, "new", offer("bo", "12.0.0.0/8"))
    _ = after.delegations.update("new", it => { it.root = root })
  }) == rule

  expect state.broken_by("bo", (after, tx) => {
    _ = after.lend(tx, "new", "piece", offer("ann", "10.1.0.0/24"))
    _ = after.delegations.update("new", it => { it.root = root })
  }) == rule

  expect state.broken_by("bo", (after, tx) => {
    _ = after.ask(tx, "new", "piece", cidr("10.1.0.0/24"), 64500)
    _ = after.requests.update("new", it => { it.root = root })
  }) == rule
}

test "a revocation can't do too little" {
  id = each("top", "piece")
  broken = sample_with_request().broken_by("olga", (after, _) => {
    _ = after.delegations.update(id, it => { it.revocation = revocation_of(id) })
  })

  expect broken == "nothing outlasts the delegation that it depends on"
}

test "a revocation can't do too much" {
  rule = "a revocation leaves unrelated things alone"
  other = revocation_of("other")
  expect sample().broken_by("olga", (after, _) => {
    _ = after.delegations.update("piece", it => { it.revocation = other })
  }) == rule

  expect sample_with_request().broken_by("olga", (after, _) => {
    _ = after.requests.update("asked", it => { it.withdrawal = other.withdrawal() })
  }) == rule
}

// The sample, with Bo's announcements "live" and "other", and its pending request "asked".
fn sample_with_announcements() -> State {
  var state = sample_with_request()
  for (id, prefix) in [("live", "10.1.2.0/24"), ("other", "10.1.3.0/24")] {
    _ = state.ask(tx_for("bo"), id, "piece", cidr(prefix), 64500)
    _ = state.decide(tx_for("olga"), id, :approved)
  }

  state
}

// Withdraws the request alone, whoever asks and whatever its status.
fn State.withdraw_blindly(edit self, tx: Tx, id: Str) {
  withdrawal = Withdrawal { delegation: none, by: tx.user_id, at: tx.now }
  _ = @requests.update(id, it => { it.withdrawal = withdrawal })
}

test "only an operator or its own customer withdraws, and only an announcement" {
  (who, id) = (each("olga", "bo", "ann"), each("live", "asked", "other"))
  var state = sample_with_announcements()
  _ = state.withdraw(tx_for(if who == "bo" { "olga" } else { "bo" }), "other")
  expect state.broken_by(who, (after, tx) => after.withdraw_blindly(tx, id))
    == if id == "live" and who != "ann" {
      ""
    } else {
      "a customer asks, and only an operator decides, once"
    }
}

test "a withdrawal can't do more, or name someone else" {
  state = sample_with_announcements()
  broken = state.broken_by("olga", (after, tx) => {
    _ = after.withdraw(tx, "live")
    match each(0..3) {
      0 => _ = after.withdraw(tx, "other")
      1 => _ = after.revoke(tx, "piece")
      else => _ = after.replace_token("bo", "new")
    }
  })

  expect broken == "a withdrawal ends one announcement, and nothing else"
  expect state.broken_by("bo", (after, _) => { _ = after.withdraw(tx_for("olga"), "live") })
    == "the record says who acted, and when"
}

// No route can leave a pending request like this, since revoking withdraws it.
test "an approval checks the request again" {
  var state = sample_with_request()
  _ = state.delegations.update("piece", it => match each(0..3) {
    0 => it.revocation = revocation_of("piece")
    1 => it.longest_allowed = 23
    else => it.prefix = cidr("10.1.128.0/17")
  })

  expect state.decide(tx_for("olga"), "asked", :approved) fails error.Error { .. }
  expect state.decide(tx_for("olga"), "asked", :rejected).status() == :rejected
}

test "a permit is given only by an operator, in their own name, and isn't rewritten" {
  (state, rule) = (sample(), "only an operator gives a permit, or revokes it, once")
  expect state.broken_by("bo", (after, tx) => { _ = after.add_permit(tx, "new", "bo", 7) }) == rule
  expect state.broken_by("olga", (after, _) => after.permits.remove("bo's")) == rule
  expect state.broken_by("olga", (after, _) => {
    _ = after.permits.update("bo's", it => { it.origin = 7 })
  }) == rule

  expect state.broken_by("olga", (after, _) => {
    _ = after.add_permit(tx_for("bo"), "new", "bo", 7)
  }) == "the record says who acted, and when"
}

test "a new request has an origin that's permitted to its own customer" {
  var state = sample()
  _ = state.add_permit(tx_for("olga"), "lender's", "ann", 7)
  origin = Origin.of(each(0, 7, 8))
  expect state.broken_by("bo", (after, tx) => {
    request = after.ask(tx, "new", "piece", cidr("10.1.0.0/16"), 64500)
    after.requests.put("new", RouteRequest { ..request, origin })
  }) == "an open request's origin is permitted to its customer"
}

// No route can leave a pending request like this either.
test "an approval checks the permit again" {
  var state = sample_with_request()
  olga = tx_for("olga")
  _ = state.permits.update("bo's", it => { it.revocation = stamp(olga) })
  expect state.decide(olga, "asked", :approved) fails error.Error { status: 422, .. }
  expect state.decide(olga, "asked", :rejected).status() == :rejected
}

test "a permit is revoked only by an operator, in their own name, and stays revoked" {
  rule = "only an operator gives a permit, or revokes it, once"
  var state = sample()
  expect state.broken_by("bo", (after, tx) => { _ = after.revoke_permit(tx, "bo's") }) == rule
  expect state.broken_by("olga", (after, _) => { _ = after.revoke_permit(tx_for("bo"), "bo's") })
    == "the record says who acted, and when"

  _ = state.revoke_permit(tx_for("olga"), "bo's")
  expect state.broken_by("olga", (after, _) => {
    _ = after.permits.update("bo's", it => { it.revocation = none })
  }) == rule
}

test "revoking a permit can't do too little or too much" {
  var state = sample_with_request()
  _ = state.add_permit(tx_for("olga"), "second", "bo", 7)
  expect state.broken_by("olga", (after, tx) => {
    _ = after.permits.update("bo's", it => { it.revocation = stamp(tx) })
  }) == "nothing outlasts the permit that it depends on"

  (revoked, named) = each(("ann's", "ann's"), ("second", "second"), ("second", "bo's"))
  expect state.broken_by("olga", (after, tx) => {
    _ = after.revoke_permit(tx, revoked)
    withdrawal = Withdrawal { delegation: none, permit: named, by: tx.user_id, at: tx.now }
    _ = after.requests.update("asked", it => { it.withdrawal = withdrawal })
  }) == "a revocation leaves unrelated things alone"
}

test "only an operator changes a max_length, and only of a live delegation" {
  rule = "a holder lends, and only an operator amends or revokes"
  var state = sample()
  who = each("olga", "ann", "bo")
  expect state.broken_by(who, (after, tx) => { _ = after.set_max_length(tx, "piece", 24) })
    == if who == "olga" { "" } else { rule }

  _ = state.revoke(tx_for("olga"), "piece")
  expect state.broken_by(who, (after, tx) => after.amend_blindly(tx, "piece", 24)) == rule
}

// Lowers the max_length of this one row, whatever is beneath it.
fn State.amend_blindly(edit self, tx: Tx, id: Str, max_length: Length) {
  _ = @delegations.update(id, it => {
    it = Delegation { ..it, max_length, longest_allowed: max_length, amended: stamp(tx) }
  })
}

test "an amendment can't change the other terms" {
  broken = sample().broken_by("olga", (after, tx) => {
    _ = after.set_max_length(tx, "piece", 24)
    _ = after.delegations.update("piece", it => match each(0..4) {
      0 => it.holder = "ann"
      1 => it.prefix = cidr("10.2.0.0/16")
      2 => it.parent = none
      else => it.granted = stamp(tx)
    })
  })

  expect broken == "a holder lends, and only an operator amends or revokes"
}

test "`amended` changes just when max_length does, and names the caller" {
  rule = "the record says who acted, and when"
  (by, at) = each(("otto", Moment.epoch()), ("olga", Moment.epoch() + 1s))
  other = saved_state.fake_tx(by, at, operator_role)
  var state = sample()
  _ = state.set_max_length(other, "piece", 28)

  expect state.broken_by("olga", (after, _) => { _ = after.set_max_length(other, "piece", 24) })
    == rule
  expect state.broken_by("olga", (after, tx) => after.amend_blindly(tx, "piece", 28)) == rule
  expect state.broken_by("olga", (after, _) => {
    _ = after.delegations.update("piece", it => { it.amended = none })
  }) == rule

  expect state.broken_by("ann", (after, tx) => {
    lend_spare(edit after, tx)
    after.amend_blindly(tx, "spare", 24)
  }) == rule
}

test "a new max_length can't leave a loan's limit stale, or a request too long" {
  id = each("top", "piece")
  expect sample_with_request().broken_by("olga", (after, tx) => after.amend_blindly(tx, id, 23))
    == "a new max_length binds everything beneath it"
}

test "a new max_length can't leave a loan too long" {
  broken = sample().broken_by("olga", (after, tx) => {
    after.amend_blindly(tx, "top", 15)
    after.refresh_limits("piece")
  })

  expect broken == "a live loan is a piece of a live delegation"
}

// ## Quotas
// test/largest_permit.stet has a permit's.

// The nth single address in 10.1.0.0/16.
fn host(n: Int) -> Text { "10.1.{n / 256}.{n % 256}/32" }

test "a customer has at most 10,000 pending requests" {
  count = each(10_000, 10_001)
  broken = sample().broken_by("bo", (state, tx) => {
    for n in 0..count { _ = state.ask(tx, "{n}", "piece", cidr(host(n)), 64500) }
  })

  expect broken == if count == 10_000 { "" } else { "You have too many pending requests." }
}

test "a customer has at most 10,000 live loans" {
  count = each(10_000, 10_001)
  broken = sample().broken_by("bo", (state, tx) => {
    for n in 0..count { _ = state.lend(tx, "{n}", "piece", offer("ann", host(n))) }
  })

  expect broken == if count == 10_000 { "" } else { "You have too many live loans." }
}

test "a borrower's pending requests and loans don't count toward its lender's own quotas" {
  set_time_limit(120s)
  var state = sample()
  bo = tx_for("bo")
  for n in 0..10_000 {
    _ = state.ask(bo, "{n}", "piece", cidr(host(n)), 64500)
    _ = state.lend(bo, "{n}", "piece", offer("ann", host(10_000 + n)))
  }

  expect state.broken_by("ann", ask_for_spare) == "" and state.broken_by("ann", lend_spare) == ""
}

fn ask_for_spare(edit state: State, tx: Tx) {
  _ = state.ask(tx, "spare", "top", cidr("10.2.0.0/16"), 64500)
}

fn lend_spare(edit state: State, tx: Tx) {
  _ = state.lend(tx, "spare", "top", offer("bo", "10.2.0.0/16"))
}

test "a grant that's full takes nothing more, until some of it is revoked" {
  set_time_limit(120s)
  var state = sample()
  (olga, bo) = (tx_for("olga"), tx_for("bo"))
  for n in 0..49_997 {
    _ = state.ask(bo, "{n}", "piece", cidr(host(n)), 64500)
    _ = state.decide(olga, "{n}", :approved)
  }

  expect state.broken_by("ann", ask_for_spare) == ""
  _ = state.ask(bo, "last", "piece", cidr("10.1.0.0/16"), 64500)

  full = "Too much depends on the provider's grant."
  expect state.broken_by("ann", ask_for_spare) == full
    and state.broken_by("ann", lend_spare) == full
  expect state.broken_by("olga", (after, tx) => { _ = after.decide(tx, "last", :approved) }) == ""

  // Only those under the grant can tell that it's full.
  _ = state.grant(olga, "other", offer("ann", "11.0.0.0/8"))
  expect state.broken_by("ann", (after, tx) => {
    _ = after.ask(tx, "spare", "other", cidr("11.2.0.0/16"), 64500)
    _ = after.lend(tx, "spare", "other", offer("bo", "11.3.0.0/16"))
  }) == ""

  // They can also tell when another customer's request ends. README.md says so.
  var rejected = copy state
  _ = rejected.decide(olga, "last", :rejected)
  expect rejected.broken_by("ann", ask_for_spare) == ""

  expect state.broken_by("bo", (after, tx) => { _ = after.withdraw(tx, "0") }) == ""
  var withdrawn = copy state
  _ = withdrawn.withdraw(bo, "0")
  expect withdrawn.broken_by("ann", ask_for_spare) == ""

  _ = state.revoke(olga, "piece")
  expect state.broken_by("ann", ask_for_spare) == ""
}
