// Fills a larger server with announcements. Customers then withdraw most of them, each under an
// idempotency key, and the rest still have to be revoked.
// The gate doesn't run this, and AGENTS.md says how to.
import json
import tasks
import /test/built { client, operator_token, post, start, stop, try_post }
import /test/holders { add_holders }
import ./filling { fill_with_announcements }

const grant_count = 7
const kept_count = 2  // The announcements under this many grants aren't withdrawn.

fn main() {
  server = start("1G")
  operator = client(operator_token)
  holders = add_holders(operator, grant_count)
  announcements = fill_with_announcements(operator, holders, (batch, n) => ":{batch}:{n.hex(4)}")
  saved = tasks.map(announcements, max_tasks: 64, ((number, id)) => {
    number < kept_count
      or try_post(holders[number].client(), "/requests/{id}/withdraw", json.object().finish(), id)
  })

  if saved.has(false) {
    panic("{saved.count(it => not it)} withdrawals were refused")
  }

  for holder in holders {
    _ = post(operator, "/delegations/{holder.delegation}/revoke")
  }

  stop(server)
}
