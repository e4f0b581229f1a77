// These tests work on a plain State, with no server.

fn cidr(text: Str) -> Prefix {
  Prefix.read(text) else panic("the test's prefix is malformed")
}

// Olga is the operator.
fn tx_for(who: Str) -> Tx {
  saved_state.fake_tx(
    who,
    Moment.epoch(),
    if who == "olga" { operator_role } else { customer_role },
  )
}

// The first rule that `who` would break by this change, or "" if it would be saved.
fn State.broken_by(self, who: Str, change: fn(edit State, Tx) fails error.Error) -> Text {
  var after = copy self, tx = tx_for(who)
  change(edit after, tx)
  saved_state.run_rules(self, after, edit tx)
  tx.broken_rule?.text() else ""
}

// Ann holds "top", and has lent "piece" of it to Bo.
fn sample() -> State {
  var state = State {}
  for id in ["ann", "bo"] {
    state.customers.insert(id, Customer { name: id, token_hash: id })
  }

  _ = state.grant(tx_for("olga"), "top", offer("ann", "10.0.0.0/8"))
  _ = state.lend(tx_for("ann"), "piece", "top", offer("bo", "10.1.0.0/16"))
  state
}

fn offer(holder: Str, prefix: Str) -> Terms {
  Terms { holder, prefix: cidr(prefix), max_length: 32 }
}

// The nth single address in 10.1.0.0/16.
fn host(n: Int) -> Text { "10.1.{n / 256}.{n % 256}/32" }

test "a customer has at most 10,000 pending requests" {
  count = each(10_000, 10_001)
  broken = sample().broken_by("bo", (state, tx) => {
    for n in 0..count { _ = state.ask(tx, "{n}", "piece", cidr(host(n))) }
  })

  expect broken == if count == 10_000 { "" } else { "You have too many pending requests." }
}

test "a customer has at most 10,000 live loans" {
  count = each(10_000, 10_001)
  broken = sample().broken_by("bo", (state, tx) => {
    for n in 0..count { _ = state.lend(tx, "{n}", "piece", offer("ann", host(n))) }
  })

  expect broken == if count == 10_000 { "" } else { "You have too many live loans." }
}

fn ask_for_spare(edit state: State, tx: Tx) {
  _ = state.ask(tx, "spare", "top", cidr("10.2.0.0/16"))
}

fn lend_spare(edit state: State, tx: Tx) {
  _ = state.lend(tx, "spare", "top", offer("bo", "10.2.0.0/16"))
}

test "a grant that's full takes nothing more, until some of it is revoked" {
  set_time_limit(120s)
  var state = sample()
  (olga, bo) = (tx_for("olga"), tx_for("bo"))
  for n in 0..49_997 {
    _ = state.ask(bo, "{n}", "piece", cidr(host(n)))
    _ = state.decide(olga, "{n}", :approved)
  }

  expect state.broken_by("ann", ask_for_spare) == ""
  _ = state.ask(bo, "last", "piece", cidr("10.1.0.0/16"))

  full = "Too much depends on the provider's grant."
  expect state.broken_by("ann", ask_for_spare) == full
    and state.broken_by("ann", lend_spare) == full
  expect state.broken_by("olga", (after, tx) => { _ = after.decide(tx, "last", :approved) }) == ""

  _ = state.revoke(olga, "piece")
  expect state.broken_by("ann", ask_for_spare) == ""
}
