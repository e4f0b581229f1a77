// Fills a larger server with announcements, under permits whose rows are mixed together. The export
// has to have them all, and several at once mustn't take the memory for revoking every permit.
// The gate doesn't run this, and AGENTS.md says how to.
import tasks
import /test/built { client, count_roas, operator_token, post, start, stop }
import /test/holders { add_holders }
import ./filling { fill_with_announcements }

const holder_count = 7

fn main() {
  server = start("1G")
  operator = client(operator_token)
  holders = add_holders(operator, holder_count, first: 1000)

  // The prefixes are as long as any can be, to make the largest export.
  announcements = fill_with_announcements(operator, holders, (batch, n) => {
    "ffff:ffff:ffff:ffff:{1000 + batch}:{1000 + n}"
  })

  counts = List.filled_by(holder_count, number => announcements.count(it => it.0 == number))
  began = Clock.monotonic()
  if count_roas(operator) != counts.sum() { panic("the export is incomplete") }
  Console.print("exported {counts.sum()} in {Clock.monotonic() - began}")

  (sizes, _) = tasks.all(
    () => tasks.map_index(48, max_tasks: 16, _ => count_roas(operator)),
    () => {
      for holder in holders {
        _ = post(operator, "/permits/{holder.account.permit}/revoke")
      }
    },
  )

  whole_sizes = List.filled_by(holder_count + 1, revoked => counts[revoked..].sum())
  if not sizes.all(size => whole_sizes.has(size)) { panic("an export saw part of a revocation") }
  if count_roas(operator) != 0 { panic("an announcement outlasted its permit") }
  for holder in holders {
    _ = post(operator, "/delegations/{holder.delegation}/revoke")
  }

  stop(server)
}
