// The customers and blocks that most scenes start with.
import ./scenes {
  Account, add_customer, amend, announced, created, grant, operator, refusal, usual_origin,
}

// Acme holds two grants: `top`, 198.18.0.0/16, and `top_v6`, 2001:db8::/32. It has lent Birch
// `piece`, 198.18.16.0/20.
pub data Sample { acme: Account, birch: Account, top: Text, top_v6: Text, piece: Text }

// All that differs between scenes: each delegation's max_length, and each customer's permits.
pub data Setup {
  top_max_length: Int = 24,
  top_v6_max_length: Int = 48,
  piece_max_length: Int = 24,
  acme_origins: List<Int> = [usual_origin],
  birch_origins: List<Int> = [usual_origin],
}

// The loan allows less than the grant above it.
pub const strict_loan = Setup { piece_max_length: 22 }

// The grants allow less than usual, so that `top` binds the loan.
pub const strict_grants = Setup { top_max_length: 22, top_v6_max_length: 40 }

// Each customer has one origin to itself, and they share 64510.
pub const two_origins_each = Setup { acme_origins: [64500, 64510], birch_origins: [64501, 64510] }

pub fn set_up_sample(setup: Setup = Setup {}) -> Sample {
  acme = add_customer("Acme", setup.acme_origins)
  birch = add_customer("Birch", setup.birch_origins)
  top = created(grant(acme, "198.18.0.0/16", setup.top_max_length))
  top_v6 = created(grant(acme, "2001:db8::/32", setup.top_v6_max_length))
  piece = created(acme.lend(top, birch, "198.18.16.0/20", setup.piece_max_length))
  Sample { acme, birch, top, top_v6, piece }
}

// Has Birch announce 198.18.16.0/24 under `piece`, and ask for 198.18.17.0/24. Returns the ids of
// the live request and the pending one.
pub fn add_open_requests(birch: Account, piece: Str) -> (Text, Text) {
  (birch.announce(piece, "198.18.16.0/24"), created(birch.ask(piece, "198.18.17.0/24")))
}

// This and the next start from `strict_grants`, and are tried on both new and old data.
pub fn Sample.expect_raise_to_help_holder(self) {
  _ = @acme.announce(@top_v6, "2001:db8::/32")
  expect refusal(@acme.ask(@top_v6, "2001:db8:1::/48")) == "422 too_long"
  (before, roas) = (operator().get("/delegations/{@top_v6}"), operator().get("/roas").body)

  reply = amend(@top_v6, 48, by: "otto")
  expect reply.status() == 200 and reply.text_at("amended.by") == "otto"
  expect reply.int_at("max_length") == 48 and reply.int_at("longest_allowed") == 48
  for field in ["id", "holder", "prefix", "parent", "status", "granted", "revocation"] {
    expect reply.json_at(field) == before.json_at(field)
  }

  expect announced() == ["2001:db8::/32"] and operator().get("/roas").body == roas
  _ = @acme.announce(@top_v6, "2001:db8:1::/48")
  expect refusal(@acme.ask(@top_v6, "2001:db8:1::/49")) == "422 too_long"
}

pub fn Sample.expect_raise_to_help_borrower(self) {
  expect refusal(@birch.ask(@piece, "198.18.16.0/24")) == "422 too_long"
  expect amend(@top, 26).status() == 200
  _ = created(@birch.ask(@piece, "198.18.16.0/24"))
  expect refusal(@birch.ask(@piece, "198.18.16.0/25")) == "422 too_long"

  shown = operator().get("/delegations/{@piece}")
  expect shown.int_at("max_length") == 24 and shown.int_at("longest_allowed") == 24
  expect shown.json_at("amended") == "null"
}
