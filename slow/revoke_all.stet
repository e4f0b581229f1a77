// Fills a larger server with grants whose rows are mixed together, and then revokes them all, four
// at a time. Each revocation has to leave enough memory for the rest. The gate doesn't run it:
//
//     stet build && stet build slow/revoke_all.stet -o tmp/revoke_all && cd "$(mktemp -d)"
//     PROGRAM=$OLDPWD/tmp/main PORT=8099 URL=http://127.0.0.1:8099 $OLDPWD/tmp/revoke_all
import exec
import tasks
import web
import /test/built { Made, add_customer, client, operator_token, route, start, terms, try_post }

const grant_count = 16
const borrowers_per_grant = 5
const requests_per_borrower = 9_990  // Each grant stays just inside its quota.

data Borrower { client: web.Client, loan: Text, net: Text }

fn main() {
  var server = start("1G"), grants = List<Text>(), borrowers = List<Borrower>()
  operator = client(operator_token)
  holder = add_customer(operator)
  for number in 0..grant_count {
    grant = operator.post_json<Made>("/delegations", terms(holder, "2001:{number}::/32", 128)).id
    grants.push(grant)
    for piece in 0..borrowers_per_grant {
      (account, net) = (add_customer(operator), "2001:{number}:{piece}")
      offer = terms(account, "{net}::/48", 128)
      loan = client(holder.token).post_json<Made>("/delegations/{grant}/loans", offer).id
      borrowers.push(Borrower { client: client(account.token), loan, net })
    }
  }

  for n in 0..requests_per_borrower {
    saved = tasks.map(borrowers, borrower => {
      body = route("{borrower.net}::{n}/128")
      try_post(borrower.client, "/delegations/{borrower.loan}/requests", body)
    })

    if saved.has(false) { break }
  }

  statuses = tasks.map(grants, max_tasks: 4, grant => {
    operator.send("/delegations/{grant}/revoke", web.Request { method: "POST", timeout: 60s })
        .status()
      else 0
  })

  if statuses.any(status => status != 200) { panic("the revocations got {statuses}") }
  if exec.stop(server, :term, 10s) is not :exited(0) { panic("the server didn't stop cleanly") }
}
