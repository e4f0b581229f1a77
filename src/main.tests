// Tests of every route, with requests that the library makes up.
import server/access_test { Customer }
import server/request_search
import server/scenarios
import ./scenes {
  add_customer, created, decide, grant, operator, permit, revoke_delegation, revoke_permit,
  with_server,
}

with scenarios

fn set_up_customer(name: Str) -> Customer {
  (account, borrower) = (add_customer(name), add_customer("{name}'s borrower"))
  net = "10.{access_test.names.find(name) else panic("it's one of the test's names")}"
  second = created(permit(account, 64510))
  block = created(grant(account, "{net}.0.0/16", 24))
  _ = account.announce(block, "{net}.0.0/24")
  _ = decide(created(account.ask(block, "{net}.1.0/24")), "reject")
  _ = created(account.ask(block, "{net}.2.0/24"))
  _ = account.announce(block, "{net}.0.0/24", 64510)
  _ = revoke_permit(second)
  _ = revoke_delegation(created(account.lend(block, borrower, "{net}.3.0/24", 24)))

  Customer {
    people: [account.client],
    staff: [operator()],
    staff_only: [
      "/customers/*",
      "POST /delegations",
      "/delegations/:id/max_length",
      "/delegations/:id/revoke",
      "/permits/:id/revoke",
      "/requests/:id/approve",
      "/requests/:id/reject",
      "/announcements",
      "/roas",
    ],
  }
}

test "each route keeps customers apart" {
  set_time_limit(5m)

  // A customer may lend to any other, given its id.
  access_test.run(with_server, set_up_customer, [
    :shared_input("POST /delegations/:id/loans", "holder"),
  ])
}

test "no sequence of requests breaks a rule" (seed: request_search.Seed) {
  request_search.run(with_server, seed, set_up_customer)
}
