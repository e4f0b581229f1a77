// Nearly fills a server with loans, under grants whose rows are mixed together. Each grant's
// max_length is then changed several times at once, which rewrites every row, and the grants still
// have to be revoked, both meanwhile and afterward.
// The gate doesn't run this, and AGENTS.md says how to.
import io
import system
import tasks
import /test/built {
  add_customer, amend, client, kill, operator_token, revoke, start, stop, terms, try_post,
}
import /test/holders { borrower_count }
import ./filling { fill_in_rounds, most_rounds }

// How many rounds fill a server.
fn capacity(memory: system.Setting, grant_count: Size) -> Int {
  server = start(memory)
  (_, most) = fill_in_rounds(client(operator_token), :loans, grant_count, most_rounds)
  if most == most_rounds { panic("it never filled") }
  kill(server)
  io.remove_tree("data")
  Console.print("{memory} holds {most * grant_count * borrower_count} loans")
  most
}

// Each change takes memory, so those after the first `sure_to_fit` may find the server full.
fn amend_and_revoke(memory: system.Setting, grant_count: Size, rounds: Int, sure_to_fit: Int) {
  server = start(memory)
  operator = client(operator_token)
  spare = terms(add_customer(operator), "10.0.0.0/8", 24)
  (grants, _) = fill_in_rounds(operator, :loans, grant_count, rounds)
  for at, grant in grants {
    status = amend(operator, grant, 112)
    if status == 200 { continue }
    if status != 507 or at < sure_to_fit { panic("change {at} got {status}") }
    if try_post(operator, "/delegations", spare) { panic("a change was refused, but not a grant") }
  }

  (amended, revoked) = tasks.all(
    () => tasks.map_index(32, max_tasks: 32, n => {
      amend(operator, grants[n % grant_count], 113 + n / grant_count % 16)
    }),
    () => tasks.map(grants, max_tasks: 1, grant => {
      _ = tasks.sleep(3s)
      revoke(operator, grant)
    }),
  )

  if revoked.any(status => status != 200) { panic("the revocations got {revoked}") }

  // A later change may find its grant revoked, or the server full.
  if amended.any(it => it is not 200 | 409 | 507) { panic("the changes got {amended}") }

  stop(server)
  io.remove_tree("data")
}

fn main() {
  amend_and_revoke("64M", 1, capacity("64M", 1) * 97 / 100, sure_to_fit: 1)
  amend_and_revoke("400M", 1, capacity("400M", 1) * 97 / 100, sure_to_fit: 1)
  most = capacity("1G", 7)
  amend_and_revoke("1G", 7, most * 97 / 100, sure_to_fit: 1)
  amend_and_revoke("1G", 7, most * 80 / 100, sure_to_fit: 7)
}
