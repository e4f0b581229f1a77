// Ordinary callers are served, even many at once, on a server that holds a grant at its quota.
import json
import tasks
import ./built {
  Page, add_customer, add_grant, add_loan, amend, announce, client, operator_token, route,
}
import ./holders { Holder }
import ./network { Network, expect_no_roas, set_up_network }
import ./raw_http { connect, exchange, head, post_anew }

fn many_at_once(network: Network) {
  cedar = network.cedar
  connections = List.filled_by(200, _ => connect())
  tasks.each_index(connections.size, n => {
    list = head("GET /requests?limit=1000", network.borrowers[0].account.token)
    page = exchange(connections[n], list)
    if page.status != 200 { panic("a list got {page.status}") }
    if json.decode<Page>(page.body).items.size != 1000 { panic("a list is incomplete") }

    (line, body) = ("POST /delegations/{cedar.delegation}/requests", route("10.0.{n}.0/24"))
    asked = exchange(connections[n], head(line, cedar.account.token, body.size) + body)
    if asked.status != 201 { panic("a request got {asked.status}") }
  })

  network.expect_revocation()
  expect_no_roas()
  for connection in connections {
    if exchange(connection, head("GET /healthz", token: none)).status != 200 {
      panic("it's unwell")
    }
  }
}

const revocation_is_over = tasks.Notify.new()

// Calls `write` every 0.1 s, from a second before the revocation until a second after it.
fn during_revocation<E>(network: Network, write: concurrent fn(Int) fails E) {
  _ = tasks.all(
    () => {
      _ = tasks.sleep(1s)
      network.expect_revocation()
      _ = tasks.sleep(1s)
      revocation_is_over.wake_all()
    },
    () => tasks.each_index(320, n => {
      if revocation_is_over.wait(100ms * n) is :timed_out { write(n) }
    }),
  )
}

// Makes each kind of write that a full server refuses.
fn add_everything(cedar: Holder, n: Int) {
  operator = client(operator_token)
  (account, place) = (add_customer(operator), "{n / 256}.{n % 256}.0/24")
  _ = add_grant(operator, account, "11.{place}", 24)
  loan = add_loan(cedar.client(), cedar.delegation, account, "10.{place}", 24)
  announce(client(account.token), operator, loan, "10.{place}")
  if amend(operator, loan, 25) != 200 { panic("a max_length wasn't set") }
}

fn largest_requests() {
  if exchange(connect(), head("GET /me", operator_token, padding: 8_192)).status != 200 {
    panic("8 KB of headers were refused")
  }

  body = `{"name":"` + `\ud83d\ude00`.repeat(200) + `"}`
  if post_anew(operator_token, "/customers", body) != 201 { panic("the longest name was refused") }
}

fn main() {
  network = set_up_network("512M")
  network.with_server(() => {
    many_at_once(network)
    largest_requests()
  })

  network.with_server(() => {
    during_revocation(network, n => network.expect_cedar_served("10.{n / 256}.{n % 256}.0/24"))
    expect_no_roas()
  })

  network.with_server(() => during_revocation(network, n => add_everything(network.cedar, n)))
}
