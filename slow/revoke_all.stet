// Fills a larger server with grants whose rows are mixed together, and then revokes them all, four
// at a time. Each revocation has to leave enough memory for the rest. Then it nearly fills another,
// which has to go on taking writes after each revocation.
// The gate doesn't run this, and AGENTS.md says how to.
import io
import tasks
import web
import /test/built {
  Made, add_customer, client, field, operator_token, revoke, route, start, stop, terms, try_post,
}

const grant_count = 16
const borrowers_per_grant = 5
const requests_per_borrower = 9_990  // Each grant stays just inside its quota.

data Borrower { client: web.Client, loan: Text, net: Text }

// In each round, every borrower makes one request. Returns the grants, and how many rounds fitted.
fn fill(operator: web.Client, rounds: Int) -> (List<Text>, Int) {
  var grants = List<Text>(), borrowers = List<Borrower>()
  holder = add_customer(operator)
  for number in 0..grant_count {
    grant = operator.post_json<Made>("/delegations", terms(holder, "2001:{number}::/32", 128)).id
    grants.push(grant)
    for piece in 0..borrowers_per_grant {
      (account, net) = (add_customer(operator), "2001:{number}:{piece}")
      offer = terms(account, "{net}::/48", 128)
      loan = client(holder.token).post_json<Made>("/delegations/{grant}/loans", offer).id
      borrowers.push(Borrower { client: client(account.token), loan, net })
    }
  }

  for n in 0..rounds {
    saved = tasks.map(borrowers, borrower => {
      body = route("{borrower.net}::{n}/128")
      try_post(borrower.client, "/delegations/{borrower.loan}/requests", body)
    })

    if saved.has(false) { return (grants, n) }
  }

  (grants, rounds)
}

// Returns how many rounds filled it.
fn revoke_when_full() -> Int {
  server = start("1G")
  operator = client(operator_token)
  (grants, rounds) = fill(operator, requests_per_borrower)
  statuses = tasks.map(grants, max_tasks: 4, grant => revoke(operator, grant))
  if statuses.any(status => status != 200) { panic("the revocations got {statuses}") }
  stop(server)
  io.remove_tree("data")
  rounds
}

// What a revocation doesn't give back mustn't make the server full.
fn write_after_each_revocation(rounds: Int) {
  server = start("1G")
  operator = client(operator_token)
  (grants, fitted) = fill(operator, rounds)
  if fitted != rounds { panic("it was full already") }
  for done, grant in grants {
    if revoke(operator, grant) != 200 { panic("a revocation failed") }
    if not try_post(operator, "/customers", field("name", "Bo")) {
      panic("it's full after {done + 1} revocations")
    }
  }

  stop(server)
}

fn main() { write_after_each_revocation(revoke_when_full() * 97 / 100) }
