// Compares the server with a slow model that's written from SPEC.md, README.md and NOTES.md, and
// shares no code with it.
import json
import random { Rng }
import server/scenarios { Reply, TestClient, kill, start }
import ./scenes {
  Account, add_customer, amend, column, decide, grant, operator, permit, revoke_delegation,
  revoke_permit, with_server, withdraw_as,
}

// A prefix in a small space, as up to six bits after 10.0.0.0/26 or 2001:db8::/61. The first
// reaches single addresses, and the second crosses the middle of an IPv6 address.
data Block { is_v6: Bool, bits: Text }

fn Block.length(self) -> Int {
  @bits.size + if @is_v6 { 61 } else { 26 }
}

fn Block.cidr(self) -> Text {
  n = Int(@bits.pad_end(6, '0').parse_digits(2) else panic("they're bits"))
  if not @is_v6 { return "10.0.0.{n}/{@length()}" }

  // It's spelled as the server spells it, with no zeros at the end.
  groups = ":0:{n / 8}:{(n % 8 * 0x2000).hex(1)}"
  "2001:db8{if n == 0 { "" } else { groups.trim_suffix(":0") }}::/{@length()}"
}

fn Block.holds(self, other: Block) -> Bool {
  @is_v6 == other.is_v6 and other.bits.starts_with(@bits)
}

// Customers, and rows of the model, go by their positions.
data Loan {
  id: Text,
  holder: Int,
  block: Block,
  max_length: Int,
  parent: Int?,
  is_named: Bool = false,
  amended_by: Text? = none,
  limit_when_revoked: Int? = none,
}

data Ask {
  id: Text,
  customer: Int,
  block: Block,
  origin: Int,
  loan: Int,
  permit: Int,
  verdict: Text = "pending",
}

data Permit { id: Text, customer: Int, origin: Int, is_revoked: Bool = false }

// As text, or as signed 32-bit numbers, these would sort in another order.
const origins = [9, 64500, 4294967294]

// A revocation only marks the loan or the permit that it names. The rest is worked out when it's
// needed.
type Model { loans: List<Loan> = [], asks: List<Ask> = [], permits: List<Permit> = [] }

fn Model.chain(self, at: Int) -> List<Loan> {
  loan = @loans[at]
  if loan.parent is some(parent) { @chain(parent) + [loan] } else { [loan] }
}

fn Model.is_live(self, at: Int) -> Bool { not @chain(at).any(loan => loan.is_named) }

fn Model.longest_allowed(self, at: Int) -> Int? {
  @loans[at].limit_when_revoked else @chain(at).map(above => above.max_length).min()
}

// Whether every open request and live loan is as short as all the delegations above it demand.
fn Model.respects_limits(self) -> Bool {
  for at, loan in @loans {
    if @is_live(at) and @chain(at).any(above => loan.block.length() > above.max_length) {
      return false
    }
  }

  open = @asks.filter(ask => @status(ask) is "pending" | "approved")
  open.all(ask => @chain(ask.loan).all(above => ask.block.length() <= above.max_length))
}

fn Model.status(self, ask: Ask) -> Text {
  is_backed = @is_live(ask.loan) and not @permits[ask.permit].is_revoked
  if ask.verdict == "rejected" or is_backed { ask.verdict } else { "withdrawn" }
}

fn Model.may_use(self, customer: Int, at: Int, block: Block) -> Bool {
  @loans[at].holder == customer
    and @is_live(at)
    and @loans[at].block.holds(block)
    and @chain(at).all(loan => block.length() <= loan.max_length)
}

fn Model.is_lent(self, parent: Int?, block: Block) -> Bool {
  for at, loan in @loans {
    overlaps = loan.block.holds(block) or block.holds(loan.block)
    if loan.parent == parent and @is_live(at) and overlaps { return true }
  }

  false
}

fn Model.is_lent_onward(self, parent: Int, block: Block) -> Bool {
  for at, loan in @loans {
    if loan.parent == parent and @is_live(at) and loan.block.holds(block) { return true }
  }

  false
}

fn Model.is_in_use(self, parent: Int, block: Block) -> Bool {
  @asks.any(
    ask => ask.loan == parent and block.holds(ask.block) and @status(ask) is "pending" | "approved"
  )
}

fn Model.is_party(self, customer: Int, loan: Loan) -> Bool {
  loan.holder == customer or (loan.parent is some(parent) and @loans[parent].holder == customer)
}

fn Model.live_permit(self, customer: Int, origin: Int) -> Int? {
  @permits.find_where(it => it.customer == customer and it.origin == origin and not it.is_revoked)
}

fn Model.is_requested(self, customer: Int, block: Block, origin: Int) -> Bool {
  @asks.any(
    ask => ask.customer == customer
      and ask.block == block
      and ask.origin == origin
      and @status(ask) is "pending" | "approved"
  )
}

// ## Steps
// Each draws a call that's usually a fair one, and expects the server to agree on whether it is.

fn random_block(edit rng: Rng, near: Block) -> Block {
  var block = if rng.below(8) == 0 {
    Block { is_v6: rng.below(2) == 0, bits: "" }
  } else {
    copy near
  }

  for _ in 0..rng.below(3) {
    if block.bits.size < 6 { block.bits.add("{rng.below(2)}") }
  }

  block
}

fn random_max_length(edit rng: Rng, block: Block) -> Int {
  block.length() + 6 - block.bits.size - max(rng.below(6) - 2, 0)
}

fn Model.random_user(self, edit rng: Rng, at: Int) -> Int {
  if rng.below(8) == 0 { rng.below(3) } else { @loans[at].holder }
}

fn agrees(reply: Reply, is_allowed: Bool) -> Bool {
  expect reply.status() < 500 and (reply.status() < 300) == is_allowed
  is_allowed
}

fn Model.try_grant(edit self, edit rng: Rng, people: [Account]) {
  block = random_block(edit rng, Block { is_v6: rng.below(2) == 0, bits: "" })
  (holder, max_length) = (rng.below(3), random_max_length(edit rng, block))
  reply = grant(people[holder], block.cidr(), max_length)
  if agrees(reply, not @is_lent(none, block)) {
    @loans.push(Loan { id: reply.text_at("id"), holder, block, max_length, parent: none })
  }
}

fn Model.try_loan(edit self, edit rng: Rng, people: [Account], at: Int) {
  (lender, block) = (@random_user(edit rng, at), random_block(edit rng, @loans[at].block))
  (holder, max_length) = (rng.below(3), random_max_length(edit rng, block))
  is_allowed = @may_use(lender, at, block)
    and block != @loans[at].block
    and block.length() <= max_length
    and not @is_lent(at, block)
    and not @is_in_use(at, block)
  reply = people[lender].lend(@loans[at].id, people[holder], block.cidr(), max_length)
  if agrees(reply, is_allowed) {
    @loans.push(Loan { id: reply.text_at("id"), holder, block, max_length, parent: at })
  }
}

fn Model.try_request(edit self, edit rng: Rng, people: [Account], at: Int) {
  (customer, block) = (@random_user(edit rng, at), random_block(edit rng, @loans[at].block))
  origin = origins[rng.below(3)]
  reply = people[customer].ask(@loans[at].id, block.cidr(), origin)
  held = @live_permit(customer, origin)
  is_allowed = @may_use(customer, at, block)
    and not @is_requested(customer, block, origin)
    and not @is_lent_onward(at, block)
    and held is not none
  if agrees(reply, is_allowed) and held is some(found) {
    @asks.push(Ask { id: reply.text_at("id"), customer, block, origin, loan: at, permit: found })
  }
}

fn Model.try_permit(edit self, people: [Account], customer: Int, origin: Int) {
  reply = permit(people[customer], origin)
  if agrees(reply, @live_permit(customer, origin) is none) {
    @permits.push(Permit { id: reply.text_at("id"), customer, origin })
  }
}

fn Model.try_revoking_permit(edit self, at: Int) {
  if agrees(revoke_permit(@permits[at].id), not @permits[at].is_revoked) {
    @permits[at].is_revoked = true
  }
}

fn Model.try_decision(edit self, edit rng: Rng, at: Int) {
  (verb, verdict) = if rng.below(3) == 0 { ("reject", "rejected") } else { ("approve", "approved") }
  ask = @asks[at]
  is_allowed =
    @status(ask) == "pending" and (verb == "reject" or not @is_lent_onward(ask.loan, ask.block))
  if agrees(decide(ask.id, verb), is_allowed) { @asks[at].verdict = verdict }
}

// The caller is the request's customer, an operator, or any customer.
fn Model.try_withdrawal(edit self, edit rng: Rng, people: [Account], at: Int) {
  ask = @asks[at]
  caller: Int? = match rng.below(3) {
    0 => ask.customer
    1 => none
    else => rng.below(3)
  }

  client = if caller is some(customer) { people[customer].client } else { operator() }
  is_allowed = (caller is none or caller == ask.customer) and @status(ask) == "approved"
  if agrees(withdraw_as(client, ask.id), is_allowed) { @asks[at].verdict = "withdrawn" }
}

fn Model.try_revocation(edit self, at: Int) {
  if agrees(revoke_delegation(@loans[at].id), @is_live(at)) { @loans[at].is_named = true }
  for other in 0..@loans.size {
    if not @is_live(other) { @loans[other].limit_when_revoked = @longest_allowed(other) }
  }
}

fn Model.try_amendment(edit self, edit rng: Rng, at: Int) {
  loan = copy @loans[at]
  max_length = loan.block.length() - 1 + rng.below(8)
  by = if rng.below(2) == 0 { "olga" } else { "otto" }
  if max_length != loan.max_length { @loans[at] = Loan { ..loan, max_length, amended_by: by } }
  is_allowed = @is_live(at) and (loan.block.is_v6 or max_length <= 32) and @respects_limits()
  if not agrees(amend(loan.id, max_length, by), is_allowed) { @loans[at] = loan }
}

fn Model.expect_same_lists(self, people: [Account]) {
  statuses = List.filled_by(@loans.size, at => if @is_live(at) { "live" } else { "revoked" })
  expect column(operator().get("/delegations"), "status").join(" ") == statuses.join(" ")
  expect column(operator().get("/requests"), "status") == @asks.map(ask => @status(ask))

  live = @asks.filter(ask => @status(ask) == "approved")
  for ask in live {
    rivals = live.filter(other => other.block == ask.block and other.id != ask.id)
    expect rivals.all(other => other.customer == ask.customer and other.origin != ask.origin)
  }

  in_order = live.sorted_by(ask => (ask.block.is_v6, ask.block.bits[..], ask.origin))
  expect column(operator().get("/announcements"), "id") == in_order.map(ask => ask.id)
  expect paged_ids(operator(), "/announcements?") == in_order.map(ask => ask.id)

  for customer, person in people {
    own = @asks.filter(ask => ask.customer == customer)
    expect column(person.client.get("/requests"), "id") == own.map(ask => ask.id)
  }

  expect_roas("", in_order)
  for origin in origins {
    expect_roas("origin={origin}", in_order.filter(ask => ask.origin == origin))
  }

  for customer, person in people {
    own = in_order.filter(ask => ask.customer == customer)
    expect_roas("customer={person.id}", own)
    expect_roas("customer={person.id}&origin=9", own.filter(ask => ask.origin == 9))
  }
}

fn expect_roas(query: Str, asks: [Ask]) {
  roas = asks.map(ask => {
    json.object()
      .put("asn", ask.origin)
      .put("prefix", ask.block.cidr())
      .put("maxLength", ask.block.length())
      .finish()
  })

  expect operator().get("/roas?{query}").json_at("roas") == "[{roas.join(",")}]"
}

// Every list that anyone can ask for, and every row by its id.
fn Model.expect_same_views(self, people: [Account]) {
  expect paged_ids(operator(), "/delegations?") == @loans.map(loan => loan.id)
  expect paged_ids(operator(), "/permits?") == @permits.map(it => it.id)
  @expect_requests(operator(), @asks)
  for at, loan in @loans {
    shown = operator().get("/delegations/{loan.id}")
    expect shown.int_at("max_length") == loan.max_length
    expect shown.int_at("longest_allowed") == @longest_allowed(at)
    match loan.amended_by {
      some(name) => expect shown.text_at("amended.by") == name
      none => expect shown.json_at("amended") == "null"
    }
  }

  for customer, person in people {
    seen = @loans.filter(loan => @is_party(customer, loan))
    expect paged_ids(person.client, "/delegations?") == seen.map(loan => loan.id)
    for loan in @loans {
      expect person.client.get("/delegations/{loan.id}").status()
        == if @is_party(customer, loan) { 200 } else { 404 }
    }

    own = @permits.filter(it => it.customer == customer)
    expect paged_ids(person.client, "/permits?") == own.map(it => it.id)
    for given in @permits {
      reply = person.client.get("/permits/{given.id}")
      if agrees(reply, given.customer == customer) {
        expect reply.text_at("status") == if given.is_revoked { "revoked" } else { "live" }
      }
    }

    @expect_requests(person.client, @asks.filter(ask => ask.customer == customer))
    for ask in @asks {
      expect person.client.get("/requests/{ask.id}").status()
        == if ask.customer == customer { 200 } else { 404 }
    }
  }
}

fn Model.expect_requests(self, client: TestClient, asks: [Ask]) {
  expect paged_ids(client, "/requests?") == asks.map(ask => ask.id)
  for status in ["pending", "approved", "rejected", "withdrawn"] {
    expect paged_ids(client, "/requests?status={status}&")
      == asks.filter(ask => @status(ask) == status).map(ask => ask.id)
  }
}

// Reads a whole list, two items at a time. `path` ends where a parameter can follow.
fn paged_ids(client: TestClient, path: Str) -> List<Text> {
  var ids = List<Text>(), cursor = ""
  loop {
    page = client.get("{path}limit=2&from={cursor}")
    expect page.int_at("items.size") <= 2
    ids += column(page, "id")
    if page.json_at("next") == "null" { return ids }
    cursor = page.text_at("next")
  }
}

// One of the last few of `count` rows, since older ones are likelier to be finished with.
fn recent(edit rng: Rng, count: Int) -> Int { count - 1 - rng.below(min(count, 6)) }

test "the server agrees with the model" with scenarios {
  set_time_limit(120s)
  var rng = random.new(u64(each(0..40))), model = Model {}
  with_server(() => {
    people = ["ann", "bo", "cy"].map(name => add_customer(name, origins: []))
    for n in 0..8 { model.try_permit(people, n % 3, origins[n / 3]) }
    for _ in 0..155 {
      match if model.loans.is_empty() { 0 } else { rng.below(31) } {
        0..=1 => model.try_grant(edit rng, people)
        2..=8 => model.try_loan(edit rng, people, recent(edit rng, model.loans.size))
        9..=16 => model.try_request(edit rng, people, recent(edit rng, model.loans.size))
        17..=20 => if not model.asks.is_empty() {
          model.try_decision(edit rng, recent(edit rng, model.asks.size))
        }
        21..=22 => if not model.asks.is_empty() {
          model.try_withdrawal(edit rng, people, recent(edit rng, model.asks.size))
        }
        23..=24 => model.try_permit(people, rng.below(3), origins[rng.below(3)])
        25 => {
          model.try_revoking_permit(rng.below(model.permits.size))
          model.expect_same_lists(people)
        }
        26..=29 => model.try_amendment(edit rng, recent(edit rng, model.loans.size))
        else => {
          model.try_revocation(rng.below(model.loans.size))
          model.expect_same_lists(people)
        }
      }
    }

    kill()
    start([])
    model.expect_same_lists(people)
    model.expect_same_views(people)
  })
}
