import server/scenarios { anonymous, count_writes_containing }
import ../scenes { add_customer, operator, with_server }

with scenarios

test "only an operator adds a customer" {
  with_server(() => {
    body = `{"name":"Mallory"}`
    expect add_customer("ann").client.post("/customers", body).status() == 403
    expect anonymous().post("/customers", body).status() == 401
    stranger = anonymous().with_header("authorization", "Bearer [REDACTED]")
    expect stranger.post("/customers", body).status() == 401
  })
}

test "a customer needs a name" {
  with_server(() => {
    for body in [`{}`, `{"name":" "}`, `{"name":"` + "a".repeat(201) + `"}`] {
      expect operator().post("/customers", body).status() == 400
    }
  })
}

test "a token is never written to the disk" {
  with_server(() => {
    keyed = operator().with_header("idempotency-key", "k")
    token = keyed.post("/customers", `{"name":"Acme Networks"}`).text_at("token")
    expect count_writes_containing("Acme Networks") > 0
    expect count_writes_containing(token) == 0
  })
}
