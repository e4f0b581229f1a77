// An operator who has used all of a day's idempotency keys is told how to revoke, and that works.
// Another operator's keys are its own.
import io
import json { Json }
import system
import tasks
import web
import ./built {
  add_customer, add_grant, client, field, operator_token, other_operator_token, post, start, stop,
  try_post,
}

data Refusal is Json { error: Text, message: Text }

fn post_with_new_key(caller: web.Client, path: Url, body: Str = "\{}") -> web.Response {
  call = web.Request { method: "POST", headers: [("idempotency-key", "new")], body: :json(body) }
  :response(reply) = caller.send(path, call) else panic("it has no reply")
  reply
}

// Returns the refusal's message.
fn expect_too_many(reply: web.Response) -> Text {
  Refusal { error, message } = json.decode<Refusal>(reply.body)
  if reply.status != 429 or error != "too_many" { panic("it got {reply.status} {error}") }
  message
}

fn use_up_keys(memory: system.Setting?) {
  server = start(memory)
  operator = client(operator_token)
  account = add_customer(operator)
  grant = add_grant(operator, account, "198.18.0.0/16", 24)
  other_grant = add_grant(operator, account, "198.19.0.0/16", 24)
  tasks.each_index(100_000, max_tasks: 64, n => {
    key: Text = "key-{n}"
    if not try_post(operator, "/customers", field("name", "Bo"), key) { panic("it's full") }
  })

  _ = expect_too_many(post_with_new_key(operator, "/customers", field("name", "Bo")))
  by_other = post_with_new_key(client(other_operator_token), "/delegations/{other_grant}/revoke")
  if by_other.status != 200 { panic("another operator's revocation got {by_other.status}") }

  paths: List<Url> = ["/delegations/{grant}/revoke", "/permits/{account.permit}/revoke"]
  for path in paths {
    reply = post_with_new_key(operator, path)
    message = expect_too_many(reply)
    if not message.contains("with no Idempotency-Key") { panic("it's only told: {message}") }
    if reply.header("retry-after") is none { panic("it isn't told when a key comes free") }
    _ = post(operator, path)
  }

  stop(server)
  io.remove_tree("data")
}

fn main() {
  use_up_keys("1G")
  use_up_keys(none)
}
