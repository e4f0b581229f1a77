// Steps that the scenario tests share. They run the real server on a simulated network and disk.
import json
import server/scenarios { Reply, TestClient, as_user }
import ./main

fn token_of(name: Str) -> Text { "{name}-0123456789abcdef" }

pub fn with_server(scene: fn()) { with_server_on([], scene) }

// The disk starts with these files.
pub fn with_server_on(files: [(Str, [u8])], scene: fn()) {
  operators = "OPERATOR_TOKENS=olga:{token_of("olga")},otto:{token_of("otto")}"
  scenarios.run(main.main, settings: [operators], files: files, scene)
}

// The operators are Olga and Otto.
pub fn operator(name: Str = "olga") -> TestClient {
  as_user(name).with_header("authorization", "Bearer {token_of(name)}")
}

// The same caller, whose calls now carry an idempotency key.
pub fn with_key(client: TestClient, key: Str = "k") -> TestClient {
  client.with_header("idempotency-key", key)
}

// `permits` has the id of each permit that the customer was added with, by its origin.
pub data Account { id: Text, client: TestClient, permits: Map<Int, Text> = Map() }

pub fn Account.with_key(self) -> Account { Account { ..self, client: with_key(@client) } }

// Tests that aren't about origins all use this one.
pub const usual_origin = 64500

// The customer gets a permit for each of the origins.
pub fn add_customer(name: Str, origins: [Int] = [usual_origin]) -> Account {
  reply = operator().post("/customers", json.object().put("name", name).finish())
  var account = Account { id: created(reply), client: as_user(name).with_login(reply) }
  for origin in origins { account.permits[origin] = created(permit(account, origin)) }

  account
}

pub fn permit(customer: Account, origin: Int) -> Reply {
  operator().post("/customers/{customer.id}/permits", json.object().put("origin", origin).finish())
}

// Gives a stored customer a new token.
pub fn sign_in_again(id: Str) -> Account {
  reply = operator().post("/customers/{id}/token", "")
  Account { id, client: as_user(reply.text_at("name")).with_login(reply) }
}

pub fn terms(holder: Account, prefix: Str, max_length: Int) -> Text {
  json.object()
    .put("holder", holder.id)
    .put("prefix", prefix)
    .put("max_length", max_length)
    .finish()
}

pub fn grant(holder: Account, prefix: Str, max_length: Int) -> Reply {
  operator().post("/delegations", terms(holder, prefix, max_length))
}

pub fn Account.lend(self, parent: Str, holder: Account, prefix: Str, max_length: Int) -> Reply {
  @client.post("/delegations/{parent}/loans", terms(holder, prefix, max_length))
}

pub fn Account.ask(self, delegation: Str, prefix: Str, origin: Int = usual_origin) -> Reply {
  body = json.object().put("prefix", prefix).put("origin", origin).finish()
  @client.post("/delegations/{delegation}/requests", body)
}

// `verb` is "approve" or "reject".
pub fn decide(id: Str, verb: Str) -> Reply { operator().post("/requests/{id}/{verb}", "") }

// Asks for the prefix and has it approved. Returns the request's id.
pub fn Account.announce(self, delegation: Str, prefix: Str, origin: Int = usual_origin) -> Text {
  id = created(@ask(delegation, prefix, origin))
  expect decide(id, "approve").status() == 200
  id
}

pub fn withdraw_as(client: TestClient, id: Str) -> Reply {
  client.post("/requests/{id}/withdraw", "")
}

pub fn revoke_delegation(id: Str) -> Reply { operator().post("/delegations/{id}/revoke", "") }

pub fn amend(id: Str, max_length: Int, by: Str = "olga") -> Reply {
  body = json.object().put("max_length", max_length).finish()
  operator(by).post("/delegations/{id}/max_length", body)
}

pub fn revoke_permit(id: Str) -> Reply { operator().post("/permits/{id}/revoke", "") }

// One field of each item on a list's page.
pub fn column(page: Reply, field: Str) -> List<Text> {
  List.filled_by(page.int_at("items.size"), i => page.text_at("items.{i}.{field}"))
}

pub fn announced() -> List<Text> { column(operator().get("/announcements"), "prefix") }

// The statuses of every delegation and then every request, oldest first.
pub fn statuses() -> List<Text> {
  column(operator().get("/delegations"), "status") + column(operator().get("/requests"), "status")
}

// The id of what a call has just created.
pub fn created(reply: Reply) -> Text {
  expect reply.status() == 201
  reply.text_at("id")
}

// A refusal's status and code, as in "409 already_lent".
pub fn refusal(reply: Reply) -> Text { "{reply.status()} {reply.text_at("error")}" }
