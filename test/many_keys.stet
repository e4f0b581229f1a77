// An operator who has used all of a day's idempotency keys is told how to revoke, and that works.
import json { Json }
import tasks
import web
import ./built {
  add_customer, add_grant, client, field, operator_token, post, start, stop, try_post,
}

data Refusal is Json { error: Text, message: Text }

fn main() {
  server = start("1G")
  operator = client(operator_token)
  account = add_customer(operator)
  grant = add_grant(operator, account, "198.18.0.0/16", 24)
  tasks.each_index(100_000, max_tasks: 64, n => {
    key: Text = "key-{n}"
    if not try_post(operator, "/customers", field("name", "Bo"), key) { panic("it's full") }
  })

  paths: List<Url> = ["/delegations/{grant}/revoke", "/permits/{account.permit}/revoke"]
  for path in paths {
    keyed = web.Request { method: "POST", headers: [("idempotency-key", "one-more")] }
    :response(reply) = operator.send(path, keyed) else panic("it has no reply")
    Refusal { error, message } = json.decode<Refusal>(reply.body)
    if reply.status != 429 or error != "too_many" { panic("it got {reply.status} {error}") }
    if not message.contains("with no Idempotency-Key") { panic("it's only told: {message}") }
    if reply.header("retry-after") is none { panic("it isn't told when a key comes free") }
    _ = post(operator, path)
  }

  stop(server)
}
