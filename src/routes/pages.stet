// The reply that every list has.
import error
import json { Json }
import server/http
import server/marks
import server/store
import ../queues { Queue }
import ../state { State, operator_role }
import ./sending { send_in_turn }

// `next` is null on the last page.
pub data Listing<T> { items: List<T>, next: Text? }
pub Listing<T: Json> is Json { writes_null = true }

pub fn listing<Row: Owned, View: Owned>(
  page: store.Page<(Text, Row)>,
  view: fn(Str, Row) -> View,
) -> Listing<View> {
  Listing { items: page.items.map(((id, row)) => view(id, row)), next: page.next }
}

// A slow reader loses its turn at this limit, which includes the wait for it.
pub const list_options = http.Options { time_limit: 60s }

pub fn send_page<View: Json + Owned>(
  edit out: http.Stream,
  request: http.Request,
  role: Int,
  page_of: pure fn(State) -> Listing<View> fails error.Error allowing marks.Rows,
) {
  // Operators have their own queue, so that customers can't keep them from finding what to revoke.
  queue: Queue = if role >= operator_role { :operators_lists } else { :customers_lists }

  // Any customer can ask for a list on every connection, so none of it may outlast its turn.
  send_in_turn(edit out, request, queue, :unbuffered, state => json.encode(page_of(state)))
}
