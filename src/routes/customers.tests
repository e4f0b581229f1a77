import server/scenarios { anonymous, as_user, count_writes_containing, write }
import ../scenes { add_customer, operator, refusal, with_key, with_server }

with scenarios

test "only an operator adds a customer" {
  with_server(() => {
    body = `{"name":"Mallory"}`
    expect add_customer("ann").client.post("/customers", body).status() == 403
    expect anonymous().post("/customers", body).status() == 401
    stranger = anonymous().with_header("authorization", "Bearer [REDACTED]")
    expect stranger.post("/customers", body).status() == 401
  })
}

test "a customer needs a name" {
  with_server(() => {
    for body in [`{}`, `{"name":" "}`, `{"name":"` + "a".repeat(201) + `"}`] {
      expect operator().post("/customers", body).status() == 400
    }
  })
}

test "a token is never written to the disk" {
  with_server(() => {
    keyed = with_key(operator())
    token = keyed.post("/customers", `{"name":"Acme Networks"}`).text_at("token")
    expect count_writes_containing("Acme Networks") > 0
    expect count_writes_containing(token) == 0
  })
}

test "callers can see who they are" {
  with_server(() => {
    ann = add_customer("ann")
    expect ann.client.get("/me").body
      == "\{\"id\":\"{ann.id}\",\"name\":\"ann\",\"role\":\"customer\"}"
    expect operator().get("/me").body == `{"id":"olga","name":"olga","role":"operator"}`
  })
}

test "only an operator lists the customers, a page at a time" {
  with_server(() => {
    (ann, bo) = (add_customer("ann"), add_customer("bo"))
    expect ann.client.get("/customers").status() == 403

    first = operator().get("/customers?limit=1")
    expect first.int_at("items.size") == 1 and first.text_at("items.0.id") == ann.id
    second = operator().get("/customers?limit=1&from={first.text_at("next")}")
    expect second.text_at("items.0.id") == bo.id and second.json_at("next") == "null"
  })
}

test "a replaced token stops working" {
  with_server(() => {
    ann = add_customer("ann")
    expect ann.client.post("/customers/{ann.id}/token", "").status() == 403
    expect operator().post("/customers/nobody/token", "").status() == 404

    renewed = as_user("ann").with_login(operator().post("/customers/{ann.id}/token", ""))
    expect renewed.get("/me").text_at("id") == ann.id
    expect ann.client.get("/me").status() == 401
  })
}

test "a token is replaced once for a key, and isn't shown again" {
  with_server(() => {
    ann = add_customer("ann")
    first = with_key(operator()).post("/customers/{ann.id}/token", "")
    expect first.status() == 200

    repeated = with_key(operator()).post("/customers/{ann.id}/token", "")
    expect refusal(repeated) == "409 already_done"
    expect not repeated.contains(first.text_at("token")) and not repeated.contains(`"token"`)
    expect as_user("ann").with_login(first).get("/me").status() == 200
    expect ann.client.get("/me").status() == 401
  })
}

test "a body may have 4,096 bytes, and headers 12,288" {
  with_server(() => {
    body = `{"name":"` + `\ud83d\ude00`.repeat(200) + `"}`
    expect operator().post("/customers", body.pad_end(4_096)).status() == 201
    expect operator().post("/customers", body.pad_end(4_097)).status() == 413
    expect operator().with_header("x-padding", "x".repeat(12_000)).get("/me").status() == 200
    expect operator().with_header("x-padding", "x".repeat(12_288)).get("/me").status() == 431
  })
}

test "a request may have 100 headers" {
  with_server(() => {
    (count, status) = each((100, 200), (101, 431))
    others = List.filled_by(count - 1, n => "x-{n}: 1\r\n").join("")
    replies = write("guest", "GET /healthz HTTP/1.1\r\nhost: 127.0.0.1\r\n{others}\r\n", 1s)
    expect replies.map(reply => reply.status()) == [status]
  })
}
