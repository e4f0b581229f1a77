// Runs the built server with a permit at its quota, under two grants that are each inside theirs.
// Revoking it has to work in one call, and outlast a kill.
import tasks
import web
import ./built {
  Made, Page, add_customer, add_grant, announce, client, count_announcements, count_roas, kill,
  operator_token, permit_for, post, route, start, stop,
}

fn main() {
  var server = start("512M")
  operator = client(operator_token)
  account = add_customer(operator)
  acme = client(account.token)
  _ = operator.post_json<Made>("/customers/{account.id}/permits", permit_for(64510))
  v4 = add_grant(operator, account, "198.18.0.0/16", 24)
  v6 = add_grant(operator, account, "2001:db8::/32", 48)

  for n in 0..100 { announce(acme, operator, v4, "198.18.{100 + n}.0/24") }
  _ = tasks.map_index(49_900, max_tasks: 64, n => {
    announce(acme, operator, v6, "2001:db8:{n.hex(4)}::/48")
  })

  if count_roas(operator) != 50_000 { panic("the export is incomplete") }
  one_more = web.Request { method: "POST", body: :json(route("198.18.1.0/24")) }
  if acme.send("/delegations/{v4}/requests", one_more).status() != 409 {
    panic("the permit went over its quota")
  }

  // Another origin has its own quota, and a withdrawal makes room for one more.
  other = acme.post_json<Made>("/delegations/{v4}/requests", route("198.18.1.0/24", 64510))
  first = acme.get_json<Page>("/requests?limit=1").items[0]
  _ = post(acme, "/requests/{first.id}/withdraw")
  if acme.send("/delegations/{v4}/requests", one_more).status() != 201 {
    panic("the withdrawal made no room")
  }

  another = web.Request { method: "POST", body: :json(route("198.18.2.0/24")) }
  if acme.send("/delegations/{v4}/requests", another).status() != 409 {
    panic("a pending request isn't counted")
  }

  began = Clock.monotonic()
  _ = post(operator, "/permits/{account.permit}/revoke")
  Console.print("revoked in {Clock.monotonic() - began}")

  kill(server)
  server = start("512M")
  if count_announcements(operator) != 0 { panic("the revocation is lost") }
  if acme.get_json<Page>("/requests?status=pending").items != [other] {
    panic("the wrong requests are pending")
  }

  stop(server)
}
