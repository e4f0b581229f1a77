// Runs the built server with a grant whose quota is all loans, so that a change to its max_length
// rewrites as many rows as any can. That has to work in one call, outlast a kill, and leave the
// memory and the time to revoke the grant.
import json
import tasks
import web
import ./built {
  Made, add_customer, amend, client, kill, operator_token, revoke, start, stop, terms,
}

const borrower_count = 5
const loan_count = 50_000 - 1 - borrower_count

data Borrower { client: web.Client, loan: Text, net: Text }

fn main() {
  var server = start("512M")
  operator = client(operator_token)
  holder = add_customer(operator)
  grant = operator.post_json<Made>("/delegations", terms(holder, "2001:db8::/32", 128)).id
  borrowers = List.filled_by(borrower_count, number => {
    (account, net) = (add_customer(operator), "2001:db8:{number}")
    offer = terms(account, "{net}::/48", 128)
    loan = client(holder.token).post_json<Made>("/delegations/{grant}/loans", offer).id
    Borrower { client: client(account.token), loan, net }
  })

  loans = tasks.map_index(loan_count, max_tasks: 64, n => {
    lender = borrowers[n % borrower_count]
    offer = terms(holder, "{lender.net}:ffff:ffff:ffff:{n.hex(4)}:0/112", 128)
    lender.client.post_json<Made>("/delegations/{lender.loan}/loans", offer).id
  })

  if amend(operator, grant, 111) != 409 { panic("the loans weren't in the way") }
  for length in [112, 120] {
    began = Clock.monotonic()
    status = amend(operator, grant, length)
    if status != 200 { panic("setting {length} got {status}") }
    Console.print("set {length} in {Clock.monotonic() - began}")
  }

  kill(server)
  server = start("512M")
  last = operator.get_json<json.Tree>("/delegations/{loans[loan_count - 1]}")
  if last.at("longest_allowed").int() != 120 { panic("the change is lost") }

  // A revocation doesn't wait for a whole burst of changes, so most of them find it done.
  (burst, revoked) = tasks.all(
    () => tasks.map_index(16, max_tasks: 16, n => amend(operator, grant, 112 + n)),
    () => {
      _ = tasks.sleep(300ms)
      revoke(operator, grant)
    },
  )

  if revoked != 200 { panic("the revocation got {revoked}") }
  if burst.any(status => status is not 200 | 409) { panic("the burst got {burst}") }
  if burst.filter(status => status == 200).size > 8 { panic("the revocation waited for the burst") }
  stop(server)
}
