// Fills the built server's memory with each kind of write that adds to it. Whatever it accepted, an
// operator has to be able to revoke, and to reject a request and replace a token too. An operator
// and a customer each have to be able to withdraw an announcement, and the export has to be whole.
import io
import json
import tasks
import web
import ./built {
  Made, client, count_announcements, count_roas, field, list_all, operator_token, permit_for, post,
  route, start, stop, terms, try_announce, try_post,
}
import ./holders { Holder, add_holders }

type Filler = customers | grants | loans | requests | announcements | permits

// Ann's grant has this many requests before the filling starts, and the server has to take them.
const request_count = 4_000

// It's within a customer's quotas, so only a lack of memory can refuse a write.
const batch_size = 5_000

fn address_of(holder: Holder, n: Int) -> Text { "{holder.net}::{n}/128" }

// Returns false once the server is full.
fn add_batch(operator: web.Client, holder: Holder, filler: Filler) -> Bool {
  Holder { account, delegation, net } = holder
  customer = holder.client()
  saved = tasks.map_index(batch_size, max_tasks: 64, n => {
    address = address_of(holder, n)
    match filler {
      :customers => try_post(operator, "/customers", field("name", "x".repeat(200)), address)
      :grants =>
        try_post(operator, "/delegations", terms(account, "3:{net}::{n}/128", 128), address)
      :loans => {
        try_post(customer, "/delegations/{delegation}/loans", terms(account, address, 128), address)
      }
      :requests => {
        try_post(customer, "/delegations/{delegation}/requests", route(address), address)
      }
      :announcements => try_announce(customer, operator, delegation, address) is not none
      :permits => try_post(operator, "/customers/{account.id}/permits", permit_for(n + 1))
    }
  })

  not saved.has(false)
}

fn fill_and_revoke(filler: Filler) {
  server = start("64M")
  operator = client(operator_token)
  holders = add_holders(operator, 20)
  ann = holders[0]
  customer = ann.client()
  requests = tasks.map_index(request_count, max_tasks: 64, n => {
    customer.post_json<Made>("/delegations/{ann.delegation}/requests", route(address_of(ann, n))).id
  })

  for id in requests[1..3] { _ = post(operator, "/requests/{id}/approve") }

  if holders[1..].all(holder => add_batch(operator, holder, filler)) { panic("it never filled") }

  // Approvals add to the rows, so they take whatever room they're given.
  _ = tasks.map(requests[3..], max_tasks: 64, id => {
    try_post(operator, "/requests/{id}/approve", json.object().finish(), id)
  })

  // Ann's own requests take the last of it.
  var asked = request_count
  while try_post(
    customer,
    "/delegations/{ann.delegation}/requests",
    route(address_of(ann, asked)),
  ) {
    asked += 1
  }

  if count_roas(operator) != count_announcements(operator) { panic("the export is incomplete") }
  _ = post(operator, "/requests/{requests[1]}/withdraw")
  _ = post(customer, "/requests/{requests[2]}/withdraw")
  _ = post(operator, "/requests/{requests[0]}/reject")
  _ = post(operator, "/customers/{ann.account.id}/token")

  // The permits that filled it are revoked under keys, so that their replies are kept.
  revoked = tasks.map(list_all(operator, "permits")[holders.size..], max_tasks: 64, permit => {
    try_post(operator, "/permits/{permit.id}/revoke", json.object().finish(), permit.id)
  })

  if revoked.has(false) { panic("a permit couldn't be revoked") }

  // Whichever is revoked first ends the holder's requests.
  for holder in holders {
    var paths: List<Url> = [
      "/delegations/{holder.delegation}/revoke",
      "/permits/{holder.account.permit}/revoke",
    ]
    if filler is :announcements | :permits { paths.reverse() }
    for path in paths { _ = post(operator, path) }
  }

  stop(server)
  io.remove_tree("data")
}

fn main() {
  for filler in Filler.all {
    Console.print("filling with {filler}")
    fill_and_revoke(filler)
  }
}
