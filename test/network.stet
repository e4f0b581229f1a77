// The data that the scripts with many callers revoke from. It's stored once, and each try gets a
// fresh copy.
import io
import system
import tasks
import ./built {
  add_customer, add_grant, client, count_roas, kill, operator_token, route, start, stop,
  try_announce,
}
import ./holders { Holder, borrower_count, grant_net }
import ./raw_http { post_anew }

// `grant` is lent to the borrowers, who have all the announcements. Cedar has 10.0.0.0/8.
pub data Network { memory: system.Setting, grant: Text, borrowers: List<Holder>, cedar: Holder }

const announcement_count = 49_990

// Stores a grant that's nearly at its quota, or as near as `memory` holds.
pub fn set_up_network(take memory: system.Setting) -> Network {
  server = start(memory)
  operator = client(operator_token)
  (lender, cedar) = (add_customer(operator), add_customer(operator))
  own = add_grant(operator, cedar, "10.0.0.0/8", 24)
  holder = grant_net(operator, lender, "2001:db8", max_length: 112)
  borrowers = holder.add_borrowers(operator, max_length: 112)
  tasks.each_index(announcement_count, max_tasks: 64, n => {
    borrower = borrowers[n % borrower_count]
    prefix = "{borrower.net}::{n.hex(4)}:0/112"
    _ = try_announce(borrower.client(), operator, borrower.delegation, prefix)
  })

  stop(server)
  io.remove_tree("original")
  io.rename("data", "original")
  Network {
    memory,
    grant: holder.delegation,
    borrowers,
    cedar: Holder { account: cedar, delegation: own, net: "10" },
  }
}

// Runs `f` just after a restart, on a copy of the data.
pub fn Network.with_server<T: Owned, E>(self, f: fn() -> T fails E) -> T {
  io.make_folders("data")
  for name in io.list_names("original") { io.copy_file("original/{name}", "data/{name}") }
  server = start(@memory)
  outcome = f()
  kill(server)
  io.remove_tree("data")
  outcome
}

pub fn Network.expect_revocation(self) {
  began = Clock.monotonic()
  status = post_anew(operator_token, "/delegations/{@grant}/revoke")
  took = Clock.monotonic() - began
  if status != 200 or took > 30s { panic("the revocation got {status} after {took}") }
  Console.print("revoked in {took}")
}

pub fn expect_no_roas() {
  if count_roas(client(operator_token)) != 0 { panic("a route outlasted the revocation") }
}

pub fn Network.expect_cedar_served(self, prefix: Str) {
  status =
    post_anew(@cedar.account.token, "/delegations/{@cedar.delegation}/requests", route(prefix))
  if status != 201 { panic("Cedar's request for {prefix} got {status}") }
}
