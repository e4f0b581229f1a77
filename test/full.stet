// Fills the built server until it has no memory for more. Every grant has to be revocable even so.
import exec
import json
import tasks
import web
import ./built { Account, Made, client, operator_token, start, terms }

// Returns false if the server had no room.
fn ask(customer: web.Client, delegation: Str, prefix: Str) -> Bool {
  body = json.object().put("prefix", prefix).finish()
  request = web.Request { method: "POST", body: :json(body) }
  status = customer.send("/delegations/{delegation}/requests", request).status()
  if status != 201 and status != 507 { panic("a request got {status else 0}") }
  status == 201
}

fn main() {
  var server = start("64M"), grants = List<Text>()
  operator = client(operator_token)
  loop {
    account = operator.post_json<Account>("/customers", `{"name":"Ann"}`)
    (customer, net) = (client(account.token), "10.{grants.size}")
    grant = operator.post_json<Made>("/delegations", terms(account, "{net}.0.0/16", 32)).id
    grants.push(grant)
    saved = tasks.map_index(10_000, max_tasks: 64, n => {
      ask(customer, grant, "{net}.{n / 256}.{n % 256}/32")
    })

    if saved.has(false) { break }
  }

  for grant in grants {
    _ = operator.post_json<Made>("/delegations/{grant}/revoke", json.object().finish())
  }

  if exec.stop(server, :term, 10s) is not :exited(0) { panic("the server didn't stop cleanly") }
}
