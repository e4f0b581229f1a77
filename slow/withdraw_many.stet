// Fills a larger server with announcements. Customers then withdraw most of them, each under an
// idempotency key, and the rest still have to be revoked.
// The gate doesn't run this, and AGENTS.md says how to.
import json
import tasks
import web
import /test/built {
  Made, add_customer, client, operator_token, post, start, stop, terms, try_announce, try_post,
}

const grant_count = 7
const kept_count = 2  // The announcements under this many grants aren't withdrawn.

// A customer with a grant of its own.
data Holder { client: web.Client, grant: Text, net: Text }

fn main() {
  server = start("1G")
  operator = client(operator_token)
  holders = List.filled_by(grant_count, number => {
    (account, net) = (add_customer(operator), "2001:{number}")
    grant = operator.post_json<Made>("/delegations", terms(account, "{net}::/32", 128)).id
    Holder { client: client(account.token), grant, net }
  })

  // The grants' rows are mixed together, which makes revoking one take the most memory.
  var announcements = List<(Int, Text)>()
  for batch in 0..50 {
    ids = tasks.map_index(grant_count * 999, max_tasks: 64, n => {
      holder = holders[n % grant_count]
      try_announce(holder.client, operator, holder.grant, "{holder.net}::{batch}:{n.hex(4)}/128")
    })

    for n, id in ids {
      if id is some(made) { announcements.push((n % grant_count, made)) }
    }
  }

  if announcements.size == grant_count * 999 * 50 { panic("it never filled") }
  saved = tasks.map(announcements, max_tasks: 64, ((number, id)) => {
    number < kept_count
      or try_post(holders[number].client, "/requests/{id}/withdraw", json.object().finish(), id)
  })

  if saved.has(false) {
    panic("{saved.count(it => not it)} withdrawals were refused")
  }

  for holder in holders { _ = post(operator, "/delegations/{holder.grant}/revoke") }

  stop(server)
}
