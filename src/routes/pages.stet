// The reply that every list has. A page stays in memory until its caller has read it, so only a few
// are sent at a time, or slow readers could take what a revocation needs.
import error
import json { Json }
import server/http
import server/marks
import server/slots
import server/store
import ../crowding { lists_for_all_customers, lists_per_caller }
import ../state { State, database, operator_role }

// `next` is null on the last page.
pub data Listing<T> { items: List<T>, next: Text? }
pub Listing<T: Json> is Json { writes_null = true }

pub fn listing<Row: Owned, View: Owned>(
  page: store.Page<(Text, Row)>,
  view: fn(Str, Row) -> View,
) -> Listing<View> {
  Listing { items: page.items.map(((id, row)) => view(id, row)), next: page.next }
}

// A slow reader loses its turn at this limit, which includes the wait for it.
pub const list_options = http.Options { time_limit: 60s }

pub fn send_page<View: Json + Owned>(
  edit out: http.Stream,
  request: http.Request,
  role: Int,
  page_of: pure fn(State) -> Listing<View> fails error.Error allowing marks.Rows,
) {
  // Operators have their own queue, so that customers can't keep them from finding what to revoke.
  (queue, size) = if role >= operator_role {
    ("operators' lists", lists_per_caller())
  } else {
    ("customers' lists", lists_for_all_customers())
  }

  sent = slots.run_when_free(queue, () => size, 30s, max_per_tenant: lists_per_caller(), () => {
    body = database.read(request, state => json.encode(page_of(state)))
    out.send_with(http.json(200, ""), to => {
      to.set_length(body.size)

      // With `add`, the last 64 KB would stay in memory after this turn had ended.
      for chunk in body.bytes.chunks(16_384) { to.add_now(chunk) }
    })
  })

  if sent is none { fail error.new(503, code: "busy") }
}
