import server/scenarios { TestClient, wait, write }
import ../sample { Sample, set_up_sample }
import ../scenes {
  add_customer, column, created, operator, refusal, revoke_delegation, with_server,
}

with scenarios

test "a page has 100 items unless it's given a limit" {
  with_server(() => {
    Sample { acme, top, piece, .. } = set_up_sample()
    expect revoke_delegation(piece).status() == 200  // So all of these are Acme's to ask for.
    for n in 0..=100 { _ = created(acme.ask(top, "198.18.{n}.0/24")) }

    first = acme.client.get("/requests")
    expect first.int_at("items.size") == 100
    second = acme.client.get("/requests?from={first.text_at("next")}")
    expect column(second, "prefix") == ["198.18.100.0/24"] and second.json_at("next") == "null"
  })
}

test "each list's limit is from 1 to 1,000" {
  with_server(() => {
    for list in ["customers", "delegations", "permits", "requests", "announcements"] {
      for limit in [1, 1000] {
        expect operator().get("/{list}?limit={limit}").status() == 200
      }

      for limit in [0, 1001] {
        reply = operator().get("/{list}?limit={limit}")
        expect reply.status() == 400 and reply.text_at("field") == "limit"
      }
    }
  })
}

// Asks for more pages than the connections hold, and reads none. Each connection takes one turn.
fn leave_lists_unread(client: TestClient, connection_count: Int) {
  headers = client.headers.map(((name, value)) => "{name}: {value}\r\n").join("")
  requests = "GET /permits HTTP/1.1\r\nhost: 127.0.0.1\r\n{headers}\r\n".repeat(250)
  for n in 0..connection_count { _ = write("{client.name} {n}", requests, 0s) }
  wait(1s)
}

test "a customer's unread lists hold up only its own, and only for a minute" {
  with_server(() => {
    (ann, bo) = (add_customer("ann"), add_customer("bo"))
    leave_lists_unread(ann.client, 4)
    expect bo.client.with_timeout(1s).get("/permits").int_at("items.size") == 1
    expect ann.client.get("/me").status() == 200
    expect refusal(ann.client.get("/requests")) == "503 busy"
    wait(30s)
    expect ann.client.with_timeout(1s).get("/requests").status() == 200
  })
}

test "customers who take every turn don't hold up an operator's list" {
  with_server(() => {
    for name in ["ann", "bo", "cy", "di"] { leave_lists_unread(add_customer(name).client, 4) }
    expect operator().with_timeout(1s).get("/customers").int_at("items.size") == 4
    expect refusal(add_customer("ed").client.get("/permits")) == "503 busy"
  })
}
