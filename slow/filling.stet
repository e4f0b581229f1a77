// The ways that these scripts fill a server. Each mixes its grants' rows together, which makes
// revoking one take the most memory.
import tasks
import web
import /test/built { add_customer, route, terms, try_announce, try_post }
import /test/holders { Holder, grant_net }

pub type Rows = loans | requests

pub const most_rounds = 9_990  // Each grant stays just inside its quota.

// Each grant is lent to borrowers, and in each round every borrower adds one row. Returns the
// grants, and how many rounds fitted.
pub fn fill_in_rounds(
  operator: web.Client,
  rows: Rows,
  grant_count: Size,
  rounds: Int,
) -> (List<Text>, Int) {
  var grants = List<Text>(), borrowers = List<Holder>()
  lender = add_customer(operator)
  for number in 0..grant_count {
    holder = grant_net(operator, lender, "2001:{number}")
    grants.push(holder.delegation)
    borrowers += holder.add_borrowers(operator)
  }

  for round in 0..rounds {
    saved = tasks.map(borrowers, borrower => {
      body = match rows {
        :loans => terms(lender, "{borrower.net}::{round}:0/112", 128)
        :requests => route("{borrower.net}::{round}/128")
      }

      try_post(borrower.client(), "/delegations/{borrower.delegation}/{rows.name}", body)
    })

    if saved.has(false) { return (grants, round) }
  }

  (grants, rounds)
}

const batch_count = 50
const announcements_per_batch = 999  // For each holder, which stays just inside its quotas.

// The holders announce single addresses until the server is full. `ending` gives what follows the
// holder's `net`, for a batch and a position in it. Returns each announcement's id, after the
// position of its holder.
pub fn fill_with_announcements(
  operator: web.Client,
  holders: [Holder],
  ending: concurrent fn(Int, Int) -> Text,
) -> List<(Int, Text)> {
  var announcements = List<(Int, Text)>()
  batch_size = holders.size * announcements_per_batch
  for batch in 0..batch_count {
    ids = tasks.map_index(batch_size, max_tasks: 64, n => {
      holder = holders[n % holders.size]
      prefix = "{holder.net}:{ending(batch, n)}/128"
      try_announce(holder.client(), operator, holder.delegation, prefix)
    })

    for n, id in ids {
      if id is some(made) { announcements.push((n % holders.size, made)) }
    }
  }

  if announcements.size == batch_count * batch_size { panic("it never filled") }
  announcements
}
