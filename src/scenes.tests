// Steps that the scenario tests share. They run the real server on a simulated network and disk.
import json
import server/scenarios { Reply, TestClient, as_user }
import ./main

fn token_of(name: Str) -> Text { "{name}-0123456789abcdef" }

pub fn with_server(scene: fn()) { with_server_on([], scene) }

// The disk starts with these files.
pub fn with_server_on(files: [(Str, [u8])], scene: fn()) {
  operators = "OPERATOR_TOKENS=olga:{token_of("olga")},otto:{token_of("otto")}"
  scenarios.run(main.main, settings: [operators], files: files, scene)
}

// The operators are Olga and Otto.
pub fn operator(name: Str = "olga") -> TestClient {
  as_user(name).with_header("authorization", "Bearer {token_of(name)}")
}

// The same caller, whose calls now carry an idempotency key.
pub fn with_key(client: TestClient, key: Str = "k") -> TestClient {
  client.with_header("idempotency-key", key)
}

pub data Account { id: Text, client: TestClient }

pub fn Account.with_key(self) -> Account { Account { ..self, client: with_key(@client) } }

// Tests that aren't about origins all use this one.
const usual_origin = 64500

// The customer has a permit for the usual origin.
pub fn add_customer(name: Str) -> Account {
  account = add_customer_without_permit(name)
  _ = created(permit(account, usual_origin))
  account
}

pub fn add_customer_without_permit(name: Str) -> Account {
  reply = operator().post("/customers", json.object().put("name", name).finish())
  expect reply.status() == 201
  Account { id: reply.text_at("id"), client: as_user(name).with_login(reply) }
}

pub fn permit(customer: Account, origin: Int) -> Reply {
  operator().post("/customers/{customer.id}/permits", json.object().put("origin", origin).finish())
}

// Gives a stored customer a new token.
pub fn sign_in_again(id: Str) -> Account {
  reply = operator().post("/customers/{id}/token", "")
  Account { id, client: as_user(reply.text_at("name")).with_login(reply) }
}

pub fn terms(holder: Account, prefix: Str, max_length: Int) -> Text {
  json.object()
    .put("holder", holder.id)
    .put("prefix", prefix)
    .put("max_length", max_length)
    .finish()
}

pub fn grant(holder: Account, prefix: Str, max_length: Int) -> Reply {
  operator().post("/delegations", terms(holder, prefix, max_length))
}

pub fn Account.lend(self, parent: Str, holder: Account, prefix: Str, max_length: Int) -> Reply {
  @client.post("/delegations/{parent}/loans", terms(holder, prefix, max_length))
}

pub fn Account.ask(self, delegation: Str, prefix: Str, origin: Int = usual_origin) -> Reply {
  body = json.object().put("prefix", prefix).put("origin", origin).finish()
  @client.post("/delegations/{delegation}/requests", body)
}

// `verb` is "approve" or "reject".
pub fn decide(id: Str, verb: Str) -> Reply { operator().post("/requests/{id}/{verb}", "") }

// Asks for the prefix and has it approved. Returns the request's id.
pub fn Account.announce(self, delegation: Str, prefix: Str, origin: Int = usual_origin) -> Text {
  id = created(@ask(delegation, prefix, origin))
  expect decide(id, "approve").status() == 200
  id
}

pub fn withdraw_as(client: TestClient, id: Str) -> Reply {
  client.post("/requests/{id}/withdraw", "")
}

pub fn revoke_delegation(id: Str) -> Reply { operator().post("/delegations/{id}/revoke", "") }

pub fn amend(id: Str, max_length: Int, by: Str = "olga") -> Reply {
  body = json.object().put("max_length", max_length).finish()
  operator(by).post("/delegations/{id}/max_length", body)
}

pub fn revoke_permit(id: Str) -> Reply { operator().post("/permits/{id}/revoke", "") }

// One field of each item on a list's page.
pub fn column(page: Reply, field: Str) -> List<Text> {
  List.filled_by(page.int_at("items.size"), i => page.text_at("items.{i}.{field}"))
}

pub fn announced() -> List<Text> { column(operator().get("/announcements"), "prefix") }

// The id of what a call has just created.
pub fn created(reply: Reply) -> Text {
  expect reply.status() == 201
  reply.text_at("id")
}

// A refusal's status and code, as in "409 already_lent".
pub fn refusal(reply: Reply) -> Text { "{reply.status()} {reply.text_at("error")}" }

// Acme holds `top`, 198.18.0.0/16, and has lent Birch `piece`, 198.18.16.0/20, with a `max_length`
// of 22.
pub data Lending { acme: Account, birch: Account, top: Text, piece: Text }

pub fn set_up_lending() -> Lending {
  (acme, birch) = (add_customer("Acme"), add_customer("Birch"))
  top = created(grant(acme, "198.18.0.0/16", 24))
  Lending { acme, birch, top, piece: created(acme.lend(top, birch, "198.18.16.0/20", 22)) }
}

// Acme holds `top`, 198.18.0.0/16, and `top_v6`, 2001:db8::/32. It has lent Birch `piece`,
// 198.18.16.0/20. Its permits are `p` for 64500 and `q` for 64510, and Birch's are `r` for 64501
// and `s` for 64510.
pub data Permitted {
  acme: Account,
  birch: Account,
  top: Text,
  top_v6: Text,
  piece: Text,
  p: Text,
  q: Text,
  r: Text,
  s: Text,
}

pub fn set_up_permits() -> Permitted {
  (acme, birch) = (add_customer_without_permit("Acme"), add_customer_without_permit("Birch"))
  top = created(grant(acme, "198.18.0.0/16", 24))
  top_v6 = created(grant(acme, "2001:db8::/32", 48))
  piece = created(acme.lend(top, birch, "198.18.16.0/20", 24))
  (p, q) = (created(permit(acme, 64500)), created(permit(acme, 64510)))
  (r, s) = (created(permit(birch, 64501)), created(permit(birch, 64510)))
  Permitted { acme, birch, top, top_v6, piece, p, q, r, s }
}

// Acme holds `top`, 198.18.0.0/16, with a `max_length` of 22, and `top_v6`, 2001:db8::/32, with 40.
// It has lent Birch `piece`, 198.18.16.0/20, with 24.
pub data Limited { acme: Account, birch: Account, top: Text, top_v6: Text, piece: Text }

pub fn set_up_limits() -> Limited {
  (acme, birch) = (add_customer("Acme"), add_customer("Birch"))
  top = created(grant(acme, "198.18.0.0/16", 22))
  top_v6 = created(grant(acme, "2001:db8::/32", 40))
  Limited { acme, birch, top, top_v6, piece: created(acme.lend(top, birch, "198.18.16.0/20", 24)) }
}

// This and the next are tried on both new and old data.
pub fn Limited.expect_raise_to_help_holder(self) {
  _ = @acme.announce(@top_v6, "2001:db8::/32")
  expect refusal(@acme.ask(@top_v6, "2001:db8:1::/48")) == "422 too_long"
  (before, roas) = (operator().get("/delegations/{@top_v6}"), operator().get("/roas").body)

  reply = amend(@top_v6, 48, by: "otto")
  expect reply.status() == 200 and reply.text_at("amended.by") == "otto"
  expect reply.int_at("max_length") == 48 and reply.int_at("longest_allowed") == 48
  for field in ["id", "holder", "prefix", "parent", "status", "granted", "revocation"] {
    expect reply.json_at(field) == before.json_at(field)
  }

  expect announced() == ["2001:db8::/32"] and operator().get("/roas").body == roas
  _ = @acme.announce(@top_v6, "2001:db8:1::/48")
  expect refusal(@acme.ask(@top_v6, "2001:db8:1::/49")) == "422 too_long"
}

pub fn Limited.expect_raise_to_help_borrower(self) {
  expect refusal(@birch.ask(@piece, "198.18.16.0/24")) == "422 too_long"
  expect amend(@top, 26).status() == 200
  _ = created(@birch.ask(@piece, "198.18.16.0/24"))
  expect refusal(@birch.ask(@piece, "198.18.16.0/25")) == "422 too_long"

  shown = operator().get("/delegations/{@piece}")
  expect shown.int_at("max_length") == 24 and shown.int_at("longest_allowed") == 24
  expect shown.json_at("amended") == "null"
}
