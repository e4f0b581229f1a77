import server/scenarios { TestClient, wait, write }
import ../scenes { add_customer, operator, refusal, with_server }

with scenarios

// Asks for more pages than the connections hold, and reads none. Each connection takes one turn.
fn leave_lists_unread(client: TestClient, connection_count: Int) {
  headers = client.headers.map(((name, value)) => "{name}: {value}\r\n").join("")
  requests = "GET /permits HTTP/1.1\r\nhost: 127.0.0.1\r\n{headers}\r\n".repeat(250)
  for n in 0..connection_count { _ = write("{client.name} {n}", requests, 0s) }
  wait(1s)
}

test "a customer's unread lists hold up only its own, and only for a minute" {
  with_server(() => {
    (ann, bo) = (add_customer("ann"), add_customer("bo"))
    leave_lists_unread(ann.client, 4)
    expect bo.client.with_timeout(1s).get("/permits").int_at("items.size") == 1
    expect ann.client.get("/me").status() == 200
    expect refusal(ann.client.get("/requests")) == "503 busy"
    wait(30s)
    expect ann.client.with_timeout(1s).get("/requests").status() == 200
  })
}

test "customers who take every turn don't hold up an operator's list" {
  with_server(() => {
    for name in ["ann", "bo", "cy", "di"] { leave_lists_unread(add_customer(name).client, 4) }
    expect operator().with_timeout(1s).get("/customers").int_at("items.size") == 4
    expect refusal(add_customer("ed").client.get("/permits")) == "503 busy"
  })
}
