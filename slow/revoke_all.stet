// Fills a larger server with grants whose rows are mixed together, and then revokes them all, four
// at a time. Each revocation has to leave enough memory for the rest. Then it nearly fills another,
// which has to go on taking writes after each revocation.
// The gate doesn't run this, and AGENTS.md says how to.
import io
import tasks
import /test/built { client, field, operator_token, revoke, start, stop, try_post }
import ./filling { fill_in_rounds, most_rounds }

const grant_count = 16

// Returns how many rounds filled it.
fn revoke_when_full() -> Int {
  server = start("1G")
  operator = client(operator_token)
  (grants, rounds) = fill_in_rounds(operator, :requests, grant_count, most_rounds)
  statuses = tasks.map(grants, max_tasks: 4, grant => revoke(operator, grant))
  if statuses.any(status => status != 200) { panic("the revocations got {statuses}") }
  stop(server)
  io.remove_tree("data")
  rounds
}

// What a revocation doesn't give back mustn't make the server full.
fn write_after_each_revocation(rounds: Int) {
  server = start("1G")
  operator = client(operator_token)
  (grants, fitted) = fill_in_rounds(operator, :requests, grant_count, rounds)
  if fitted != rounds { panic("it was full already") }
  for done, grant in grants {
    if revoke(operator, grant) != 200 { panic("a revocation failed") }
    if not try_post(operator, "/customers", field("name", "Bo")) {
      panic("it's full after {done + 1} revocations")
    }
  }

  stop(server)
}

fn main() { write_after_each_revocation(revoke_when_full() * 97 / 100) }
