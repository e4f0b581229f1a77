// Fills a larger server with announcements, under permits whose rows are mixed together. The export
// has to have them all, and several at once mustn't take the memory for revoking every permit.
// The gate doesn't run this, and AGENTS.md says how to.
import tasks
import web
import /test/built {
  Made, add_customer, client, count_roas, operator_token, post, start, stop, terms, try_announce,
}

const holder_count = 7

data Holder { client: web.Client, grant: Text, permit: Text, net: Text }

fn main() {
  server = start("1G")
  operator = client(operator_token)
  holders = List.filled_by(holder_count, number => {
    (account, net) = (add_customer(operator), "2001:{1000 + number}")
    grant = operator.post_json<Made>("/delegations", terms(account, "{net}::/32", 128)).id
    Holder { client: client(account.token), grant, permit: account.permit, net }
  })

  // The prefixes are as long as any can be, to make the largest export.
  var counts = List.filled(holder_count, 0)
  for batch in 0..50 {
    ids = tasks.map_index(holder_count * 999, max_tasks: 64, n => {
      holder = holders[n % holder_count]
      prefix = "{holder.net}:ffff:ffff:ffff:ffff:{1000 + batch}:{1000 + n}/128"
      try_announce(holder.client, operator, holder.grant, prefix)
    })

    for n, id in ids {
      if id is not none { counts[n % holder_count] += 1 }
    }
  }

  if counts.sum() == holder_count * 999 * 50 { panic("it never filled") }
  began = Clock.monotonic()
  if count_roas(operator) != counts.sum() { panic("the export is incomplete") }
  Console.print("exported {counts.sum()} in {Clock.monotonic() - began}")

  (sizes, _) = tasks.all(
    () => tasks.map_index(48, max_tasks: 16, _ => count_roas(operator)),
    () => {
      for holder in holders { _ = post(operator, "/permits/{holder.permit}/revoke") }
    },
  )

  whole_sizes = List.filled_by(holder_count + 1, revoked => counts[revoked..].sum())
  if not sizes.all(size => whole_sizes.has(size)) { panic("an export saw part of a revocation") }
  if count_roas(operator) != 0 { panic("an announcement outlasted its permit") }
  for holder in holders { _ = post(operator, "/delegations/{holder.grant}/revoke") }
  stop(server)
}
