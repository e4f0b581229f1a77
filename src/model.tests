// Compares the server with a slow model that's written from SPEC.md and NOTES.md, and shares no
// code with it.
import random { Rng }
import server/scenarios { Reply, TestClient, kill, start }
import ./scenes {
  Account, add_customer, column, decide, grant, operator, revoke_delegation, with_server,
  withdraw_as,
}

// A prefix in a small space, as up to six bits after 10.0.0.0/26 or 2001:db8::/61. The first
// reaches single addresses, and the second crosses the middle of an IPv6 address.
data Block { is_v6: Bool, bits: Text }

fn Block.length(self) -> Int {
  @bits.size + if @is_v6 { 61 } else { 26 }
}

fn Block.cidr(self) -> Text {
  n = Int(@bits.pad_end(6, '0').parse_digits(2) else panic("they're bits"))
  if @is_v6 {
    "2001:db8:0:{n / 8}:{(n % 8 * 2).hex(1)}000::/{@length()}"
  } else {
    "10.0.0.{n}/{@length()}"
  }
}

fn Block.holds(self, other: Block) -> Bool {
  @is_v6 == other.is_v6 and other.bits.starts_with(@bits)
}

// Customers, and rows of the model, go by their positions.
data Loan {
  id: Text,
  holder: Int,
  block: Block,
  max_length: Int,
  parent: Int?,
  is_named: Bool = false,
}

data Ask { id: Text, customer: Int, block: Block, loan: Int, verdict: Text = "pending" }

// A revocation only marks the loan that it names. The rest is worked out when it's needed.
type Model { loans: List<Loan> = [], asks: List<Ask> = [] }

fn Model.chain(self, at: Int) -> List<Loan> {
  loan = @loans[at]
  if loan.parent is some(parent) { @chain(parent) + [loan] } else { [loan] }
}

fn Model.is_live(self, at: Int) -> Bool { not @chain(at).any(loan => loan.is_named) }

fn Model.status(self, ask: Ask) -> Text {
  if ask.verdict == "rejected" or @is_live(ask.loan) { ask.verdict } else { "withdrawn" }
}

fn Model.may_use(self, customer: Int, at: Int, block: Block) -> Bool {
  @loans[at].holder == customer
    and @is_live(at)
    and @loans[at].block.holds(block)
    and @chain(at).all(loan => block.length() <= loan.max_length)
}

fn Model.is_lent(self, parent: Int?, block: Block) -> Bool {
  for at, loan in @loans {
    overlaps = loan.block.holds(block) or block.holds(loan.block)
    if loan.parent == parent and @is_live(at) and overlaps { return true }
  }

  false
}

fn Model.is_lent_onward(self, parent: Int, block: Block) -> Bool {
  for at, loan in @loans {
    if loan.parent == parent and @is_live(at) and loan.block.holds(block) { return true }
  }

  false
}

fn Model.is_in_use(self, parent: Int, block: Block) -> Bool {
  @asks.any(
    ask => ask.loan == parent and block.holds(ask.block) and @status(ask) is "pending" | "approved"
  )
}

fn Model.is_party(self, customer: Int, loan: Loan) -> Bool {
  loan.holder == customer or (loan.parent is some(parent) and @loans[parent].holder == customer)
}

fn Model.is_requested(self, customer: Int, block: Block) -> Bool {
  @asks.any(
    ask => ask.customer == customer
      and ask.block == block
      and @status(ask) is "pending" | "approved"
  )
}

// ## Steps
// Each draws a call that's usually a fair one, and expects the server to agree on whether it is.

fn random_block(edit rng: Rng, near: Block) -> Block {
  var block = if rng.below(8) == 0 {
    Block { is_v6: rng.below(2) == 0, bits: "" }
  } else {
    copy near
  }

  for _ in 0..rng.below(3) {
    if block.bits.size < 6 { block.bits.add("{rng.below(2)}") }
  }

  block
}

fn random_max_length(edit rng: Rng, block: Block) -> Int {
  block.length() + 6 - block.bits.size - max(rng.below(6) - 2, 0)
}

fn Model.random_user(self, edit rng: Rng, at: Int) -> Int {
  if rng.below(8) == 0 { rng.below(3) } else { @loans[at].holder }
}

fn agrees(reply: Reply, is_allowed: Bool) -> Bool {
  expect reply.status() < 500 and (reply.status() < 300) == is_allowed
  is_allowed
}

fn Model.try_grant(edit self, edit rng: Rng, people: [Account]) {
  block = random_block(edit rng, Block { is_v6: rng.below(2) == 0, bits: "" })
  (holder, max_length) = (rng.below(3), random_max_length(edit rng, block))
  reply = grant(people[holder], block.cidr(), max_length)
  if agrees(reply, not @is_lent(none, block)) {
    @loans.push(Loan { id: reply.text_at("id"), holder, block, max_length, parent: none })
  }
}

fn Model.try_loan(edit self, edit rng: Rng, people: [Account], at: Int) {
  (lender, block) = (@random_user(edit rng, at), random_block(edit rng, @loans[at].block))
  (holder, max_length) = (rng.below(3), random_max_length(edit rng, block))
  is_allowed = @may_use(lender, at, block)
    and block != @loans[at].block
    and block.length() <= max_length
    and not @is_lent(at, block)
    and not @is_in_use(at, block)
  reply = people[lender].lend(@loans[at].id, people[holder], block.cidr(), max_length)
  if agrees(reply, is_allowed) {
    @loans.push(Loan { id: reply.text_at("id"), holder, block, max_length, parent: at })
  }
}

fn Model.try_request(edit self, edit rng: Rng, people: [Account], at: Int) {
  (customer, block) = (@random_user(edit rng, at), random_block(edit rng, @loans[at].block))
  reply = people[customer].ask(@loans[at].id, block.cidr())
  is_allowed = @may_use(customer, at, block)
    and not @is_requested(customer, block)
    and not @is_lent_onward(at, block)
  if agrees(reply, is_allowed) {
    @asks.push(Ask { id: reply.text_at("id"), customer, block, loan: at })
  }
}

fn Model.try_decision(edit self, edit rng: Rng, at: Int) {
  (verb, verdict) = if rng.below(3) == 0 { ("reject", "rejected") } else { ("approve", "approved") }
  ask = @asks[at]
  is_allowed =
    @status(ask) == "pending" and (verb == "reject" or not @is_lent_onward(ask.loan, ask.block))
  if agrees(decide(ask.id, verb), is_allowed) { @asks[at].verdict = verdict }
}

// The caller is the request's customer, an operator, or any customer.
fn Model.try_withdrawal(edit self, edit rng: Rng, people: [Account], at: Int) {
  ask = @asks[at]
  caller: Int? = match rng.below(3) {
    0 => ask.customer
    1 => none
    else => rng.below(3)
  }

  client = if caller is some(customer) { people[customer].client } else { operator() }
  is_allowed = (caller is none or caller == ask.customer) and @status(ask) == "approved"
  if agrees(withdraw_as(client, ask.id), is_allowed) { @asks[at].verdict = "withdrawn" }
}

fn Model.try_revocation(edit self, at: Int) {
  if agrees(revoke_delegation(@loans[at].id), @is_live(at)) { @loans[at].is_named = true }
}

fn Model.expect_same_lists(self, people: [Account]) {
  statuses = List.filled_by(@loans.size, at => if @is_live(at) { "live" } else { "revoked" })
  expect column(operator().get("/delegations"), "status").join(" ") == statuses.join(" ")
  expect column(operator().get("/requests"), "status") == @asks.map(ask => @status(ask))

  live = @asks.filter(ask => @status(ask) == "approved")
  expect live.all(ask => live.count(other => other.block == ask.block) == 1)
  in_order = live.sorted_by(ask => (ask.block.is_v6, ask.block.bits[..]))
  expect column(operator().get("/announcements"), "id") == in_order.map(ask => ask.id)
  expect paged_ids(operator(), "/announcements?") == in_order.map(ask => ask.id)

  for customer, person in people {
    own = @asks.filter(ask => ask.customer == customer)
    expect column(person.client.get("/requests"), "id") == own.map(ask => ask.id)
  }
}

// Every list that anyone can ask for, and every row by its id.
fn Model.expect_same_views(self, people: [Account]) {
  expect paged_ids(operator(), "/delegations?") == @loans.map(loan => loan.id)
  @expect_requests(operator(), @asks)
  for at, loan in @loans {
    expect operator().get("/delegations/{loan.id}").int_at("longest_allowed")
      == @chain(at).map(above => above.max_length).min()
  }

  for customer, person in people {
    seen = @loans.filter(loan => @is_party(customer, loan))
    expect paged_ids(person.client, "/delegations?") == seen.map(loan => loan.id)
    for loan in @loans {
      expect person.client.get("/delegations/{loan.id}").status()
        == if @is_party(customer, loan) { 200 } else { 404 }
    }

    @expect_requests(person.client, @asks.filter(ask => ask.customer == customer))
    for ask in @asks {
      expect person.client.get("/requests/{ask.id}").status()
        == if ask.customer == customer { 200 } else { 404 }
    }
  }
}

fn Model.expect_requests(self, client: TestClient, asks: [Ask]) {
  expect paged_ids(client, "/requests?") == asks.map(ask => ask.id)
  for status in ["pending", "approved", "rejected", "withdrawn"] {
    expect paged_ids(client, "/requests?status={status}&")
      == asks.filter(ask => @status(ask) == status).map(ask => ask.id)
  }
}

// Reads a whole list, two items at a time. `path` ends where a parameter can follow.
fn paged_ids(client: TestClient, path: Str) -> List<Text> {
  var ids = List<Text>(), cursor = ""
  loop {
    page = client.get("{path}limit=2&from={cursor}")
    expect page.int_at("items.size") <= 2
    ids += column(page, "id")
    if page.json_at("next") == "null" { return ids }
    cursor = page.text_at("next")
  }
}

// One of the last few of `count` rows, since older ones are likelier to be finished with.
fn recent(edit rng: Rng, count: Int) -> Int { count - 1 - rng.below(min(count, 6)) }

test "the server agrees with the model" with scenarios {
  set_time_limit(120s)
  var rng = random.new(u64(each(0..40))), model = Model {}
  with_server(() => {
    people = ["ann", "bo", "cy"].map(name => add_customer(name))
    for _ in 0..110 {
      match if model.loans.is_empty() { 0 } else { rng.below(22) } {
        0..=1 => model.try_grant(edit rng, people)
        2..=8 => model.try_loan(edit rng, people, recent(edit rng, model.loans.size))
        9..=14 => model.try_request(edit rng, people, recent(edit rng, model.loans.size))
        15..=18 => if not model.asks.is_empty() {
          model.try_decision(edit rng, recent(edit rng, model.asks.size))
        }
        19..=20 => if not model.asks.is_empty() {
          model.try_withdrawal(edit rng, people, recent(edit rng, model.asks.size))
        }
        else => {
          model.try_revocation(rng.below(model.loans.size))
          model.expect_same_lists(people)
        }
      }
    }

    kill()
    start([])
    model.expect_same_lists(people)
    model.expect_same_views(people)
  })
}
