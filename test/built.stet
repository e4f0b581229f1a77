// Steps that the scripts share, to start and call the built server.
import exec
import json { Json }
import settings
import system
import web

// It's long, since a revocation stores it in every row that it changes.
const operator_name: Literal = "olga.konstantinopoulou@network-operations.provider.example.com"
pub const operator_token: Literal = "olga-0123456789abcdef"
pub const other_operator_token: Literal = "omar-0123456789abcdef"

pub data Made is Json { id: Text }
pub data Page is Json { items: List<Made>, next: Text? }
data Login is Json { id: Text, token: Text }

const usual_origin = 64500

// A customer, with its permit for the usual origin.
pub data Account { id: Text, token: Text, permit: Text }

// Starts the server, and waits until it says that it's ready. `memory` is its limit, such as "64M".
pub fn start(memory: system.Setting?) -> exec.Child {
  program = settings.program("PROGRAM") else panic("PROGRAM isn't set")
  var variables: List<exec.EnvVar> = [
    exec.EnvVar {
      name: "OPERATOR_TOKENS",
      value: "{operator_name}:{operator_token},omar:{other_operator_token}",
    },
  ]
  if memory is some(limit) {
    variables.push(exec.EnvVar { name: "STET_MEMORY", value: limit })
  }

  options = exec.Start { output: :pipe, overrides: exec.any_environment(), settings: variables }
  :started(server) = exec.start(program, options) else panic("the server didn't start")
  if Exec.stream(server, :output)?.next() is none { panic("the server didn't start") }
  server
}

// Stops the server as an operator would. It has to exit cleanly.
pub fn stop(server: exec.Child) {
  if exec.stop(server, :term, 10s) is not :exited(0) { panic("the server didn't stop cleanly") }
}

pub fn kill(server: exec.Child) { _ = exec.stop(server, :kill, 0s) }

pub fn client(token: Str) -> web.Client {
  url = settings.url("URL") else panic("URL isn't set")
  web.Client { site: web.site(url), auth: web.bearer_from_secret(copy token, url), timeout: 60s }
}

pub fn terms(holder: Account, prefix: Str, max_length: Int) -> Text {
  json.object()
    .put("holder", holder.id)
    .put("prefix", prefix)
    .put("max_length", max_length)
    .finish()
}

// Returns false if the server had no room. A key is stored too, and so takes more memory.
pub fn try_post(caller: web.Client, path: Url, body: json.Whole, key: Str? = none) -> Bool {
  headers: List<(Str, Str)> = if key is some(text) { [("idempotency-key", text)] } else { [] }
  request = web.Request { method: "POST", headers, body: :json(body) }
  status = caller.send(path, request).status() else 0
  if status is not 200 | 201 | 507 { panic("{path} got {status}") }
  status != 507
}

pub fn post(caller: web.Client, path: Url) -> Made {
  caller.post_json<Made>(path, json.object().finish())
}

pub fn field(name: Str, value: Str) -> Text { json.object().put(name, value).finish() }

// The body of a request to announce the prefix.
pub fn route(prefix: Str, origin: Int = usual_origin) -> Text {
  json.object().put("prefix", prefix).put("origin", origin).finish()
}

pub fn permit_for(origin: Int) -> Text { json.object().put("origin", origin).finish() }

// Sets a delegation's max_length, and returns the reply's status.
pub fn amend(operator: web.Client, id: Str, max_length: Int) -> Int {
  body = json.object().put("max_length", max_length).finish()
  call = web.Request { method: "POST", body: :json(body), timeout: 120s }
  operator.send("/delegations/{id}/max_length", call).status() else 0
}

// Revokes a delegation, and returns the reply's status.
pub fn revoke(operator: web.Client, id: Str) -> Int {
  call = web.Request { method: "POST", timeout: 120s }
  operator.send("/delegations/{id}/revoke", call).status() else 0
}

pub fn add_customer(operator: web.Client) -> Account {
  Login { id, token } = operator.post_json<Login>("/customers", field("name", "Ann"))
  permit = operator.post_json<Made>("/customers/{id}/permits", permit_for(usual_origin)).id
  Account { id, token, permit }
}

// This and the next return the new delegation's id.
pub fn add_grant(operator: web.Client, holder: Account, prefix: Str, max_length: Int) -> Text {
  operator.post_json<Made>("/delegations", terms(holder, prefix, max_length)).id
}

pub fn add_loan(
  lender: web.Client,
  parent: Str,
  holder: Account,
  prefix: Str,
  max_length: Int,
) -> Text {
  lender.post_json<Made>("/delegations/{parent}/loans", terms(holder, prefix, max_length)).id
}

pub fn announce(customer: web.Client, operator: web.Client, delegation: Str, prefix: Str) {
  request = customer.post_json<Made>("/delegations/{delegation}/requests", route(prefix))
  _ = post(operator, "/requests/{request.id}/approve")
}

// Returns the request's id, or none if the server had no room.
pub fn try_announce(
  customer: web.Client,
  operator: web.Client,
  delegation: Str,
  prefix: Str,
) -> Text? {
  call = web.Request { method: "POST", body: :json(route(prefix)) }
  reply = customer.send("/delegations/{delegation}/requests", call)
  if reply.status() == 507 { return none }
  id = json.decode<Made>(reply.require_success(call).body).id
  if try_post(operator, "/requests/{id}/approve", json.object().finish()) { id } else { none }
}

data Roa { asn: Int }
data Export is Json { roas: List<Roa> }

pub fn count_roas(operator: web.Client) -> Int {
  reply = operator.request("/roas", web.Request { max_body: 1 << 28, timeout: 60s })
  json.decode<Export>(reply.body).roas.size
}

pub fn count_announcements(operator: web.Client) -> Int { list_all(operator, "announcements").size }

pub fn list_all(operator: web.Client, name: Str) -> List<Made> {
  var items = List<Made>(), cursor = ""
  loop {
    page = operator.get_json<Page>("/{name}?limit=1000&from={cursor}")
    items += page.items
    cursor = page.next else return items
  }
}
