// Sending a large reply. It stays in memory until its caller has read it, so it's only built once
// it has a turn, and keeps that turn while it's sent.
import error
import server/http
import server/marks
import ../queues { Queue }
import ../state { State, database }

// A buffered reply is sent in larger pieces, but its last 64 KB may stay in memory after its turn.
pub type Buffering = buffered | unbuffered

pub fn send_in_turn(
  edit out: http.Stream,
  request: http.Request,
  queue: Queue,
  buffering: Buffering,
  json_of: pure fn(State) -> Text fails error.Error allowing marks.Rows,
) {
  queue.take_turn(() => {
    body = database.read(request, json_of)
    out.send_with(http.json(200, ""), to => {
      to.set_length(body.size)
      match buffering {
        :buffered => for chunk in body.bytes.chunks(65_536) { to.add(chunk) }
        :unbuffered => for chunk in body.bytes.chunks(16_384) { to.add_now(chunk) }
      }
    })
  })
}
