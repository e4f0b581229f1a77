// Runs the built server with a grant whose quota is all loans, so that a change to its max_length
// rewrites as many rows as any can. That has to work in one call, outlast a kill, and leave the
// memory and the time to revoke the grant.
import json
import tasks
import ./built { add_customer, add_loan, amend, client, kill, operator_token, revoke, start, stop }
import ./holders { borrower_count, grant_net }

const loan_count = 50_000 - 1 - borrower_count

fn main() {
  var server = start("512M")
  operator = client(operator_token)
  holder = grant_net(operator, add_customer(operator), "2001:db8")
  (grant, borrowers) = (holder.delegation, holder.add_borrowers(operator))
  loans = tasks.map_index(loan_count, max_tasks: 64, n => {
    lender = borrowers[n % borrower_count]
    prefix = "{lender.net}:ffff:ffff:ffff:{n.hex(4)}:0/112"
    add_loan(lender.client(), lender.delegation, holder.account, prefix, 128)
  })

  if amend(operator, grant, 111) != 409 { panic("the loans weren't in the way") }
  for length in [112, 120] {
    began = Clock.monotonic()
    status = amend(operator, grant, length)
    if status != 200 { panic("setting {length} got {status}") }
    Console.print("set {length} in {Clock.monotonic() - began}")
  }

  kill(server)
  server = start("512M")
  last = operator.get_json<json.Tree>("/delegations/{loans[loan_count - 1]}")
  if last.at("longest_allowed").int() != 120 { panic("the change is lost") }

  // A revocation doesn't wait for a whole burst of changes, so most of them find it done.
  (burst, revoked) = tasks.all(
    () => tasks.map_index(16, max_tasks: 16, n => amend(operator, grant, 112 + n)),
    () => {
      _ = tasks.sleep(300ms)
      revoke(operator, grant)
    },
  )

  if revoked != 200 { panic("the revocation got {revoked}") }
  if burst.any(status => status is not 200 | 409) { panic("the burst got {burst}") }
  if burst.filter(status => status == 200).size > 8 { panic("the revocation waited for the burst") }
  stop(server)
}
