// Steps for the scripts that revoke a grant while other callers hold connections to the server.
import cores
import io
import net { Net }
import settings
import system
import tasks
import ./built {
  add_customer, add_grant, client, count_roas, kill, operator_token, route, start, stop,
  try_announce,
}
import ./holders { Holder, borrower_count, grant_net }

// ## The data

// `grant` is lent to the borrowers, who have all the announcements. Cedar has 10.0.0.0/8.
pub data Network { memory: system.Setting, grant: Text, borrowers: List<Holder>, cedar: Holder }

const announcement_count = 49_990

// Stores a grant that's nearly at its quota, or as near as `memory` holds.
pub fn set_up_network(take memory: system.Setting) -> Network {
  server = start(memory)
  operator = client(operator_token)
  (lender, cedar) = (add_customer(operator), add_customer(operator))
  own = add_grant(operator, cedar, "10.0.0.0/8", 24)
  holder = grant_net(operator, lender, "2001:db8", max_length: 112)
  borrowers = holder.add_borrowers(operator, max_length: 112)
  tasks.each_index(announcement_count, max_tasks: 64, n => {
    borrower = borrowers[n % borrower_count]
    prefix = "{borrower.net}::{n.hex(4)}:0/112"
    _ = try_announce(borrower.client(), operator, borrower.delegation, prefix)
  })

  stop(server)
  io.remove_tree("original")
  io.rename("data", "original")
  Network {
    memory,
    grant: holder.delegation,
    borrowers,
    cedar: Holder { account: cedar, delegation: own, net: "10" },
  }
}

// Runs `f` just after a restart, on a copy of the data.
pub fn Network.with_server<T: Owned, E>(self, f: fn() -> T fails E) -> T {
  io.make_folders("data")
  for name in io.list_names("original") { io.copy_file("original/{name}", "data/{name}") }
  server = start(@memory)
  outcome = f()
  kill(server)
  io.remove_tree("data")
  outcome
}

pub fn Network.expect_revocation(self) {
  began = Clock.monotonic()
  status = post_anew(operator_token, "/delegations/{@grant}/revoke")
  took = Clock.monotonic() - began
  if status != 200 or took > 30s { panic("the revocation got {status} after {took}") }
  Console.print("revoked in {took}")
}

pub fn expect_no_roas() {
  if count_roas(client(operator_token)) != 0 { panic("a route outlasted the revocation") }
}

pub fn Network.expect_cedar_served(self, prefix: Str) {
  status =
    post_anew(@cedar.account.token, "/delegations/{@cedar.delegation}/requests", route(prefix))
  if status != 201 { panic("Cedar's request for {prefix} got {status}") }
}

// ## Requests, as they're sent

// A request's first line and headers. `padding` is the size of one more header's value.
pub fn head(line: Str, token: Str?, body_size: Int = 0, padding: Size = 0) -> Text {
  var text = "{line} HTTP/1.1\r\nhost: 127.0.0.1\r\ncontent-length: {body_size}\r\n"
  if token is some(bearer) { text += "authorization: Bearer {bearer}\r\n" }
  text + "content-type: application/json\r\nx-padding: {"x".repeat(padding)}\r\n\r\n"
}

pub fn connect() -> net.Conn {
  net.connect("127.0.0.1", settings.port("PORT") else panic("PORT isn't set"))
}

pub data Answer { status: Int, body: List<u8> }

// Sends a request, and reads its whole reply.
pub fn exchange(connection: net.Conn, request: Str) -> Answer {
  connection.add(request)
  var received = List<u8>()
  loop {
    received += connection.next() else panic("the server closed the connection")
    (top, rest) = received.cut_bytes("\r\n\r\n")
    body = rest else continue
    length = top.cut_bytes("content-length: ").1 else panic("the reply has no length")
    if body.size == length.cut('\r').0.to_int() {
      return Answer { status: top[9..12].to_int() else panic("it has no status"), body }
    }
  }
}

// Posts on a new connection, and returns the reply's status.
pub fn post_anew(token: Str, path: Str, body: Str = "") -> Int {
  exchange(connect(), head("POST {path}", token, body.size) + body).status
}

// ## Crowds

// What a caller does once it has sent its requests. A slow reader takes 64 KB a second.
pub type Habit = sends_a_space_every(Duration) | reads_slowly | reads_nothing

// Each of `size` callers sends one of `requests`, on a connection of its own.
pub data Crowd { size: Size, requests: List<Text>, habit: Habit, reconnects: Bool = false }

const crowd_is_over = tasks.Notify.new()

// Runs `f` once the crowd has had `head_start`, and while it goes on. The crowd has a core of its
// own, so that it only holds up `f` by what it does to the server.
pub fn Crowd.during<E: Copy>(self, head_start: Duration, f: concurrent fn() fails E) {
  cores.each(2, core => {
    if core == 0 {
      _ = tasks.sleep(head_start)
      f()
      crowd_is_over.wake_all()
    } else {
      tasks.cancel_on_wake(crowd_is_over, () => tasks.each_index(@size, n => {
        loop {
          hold_connection(@requests[n % @requests.size], @habit) catch _ {}  // It was cut off.
          if not @reconnects or tasks.sleep(100ms) is not :woke { break }
        }
      }))
    }
  })
}

fn hold_connection(request: Str, habit: Habit) {
  connection = connect()
  Net.reset_on_close(connection)  // Otherwise a crowd would use up the machine's ports.
  connection.add(request)
  match habit {
    :sends_a_space_every(pause) => while tasks.sleep(pause) is :woke { connection.add(" ") }
    :reads_slowly => while tasks.sleep(1s) is :woke and connection.next() is not none {}
    :reads_nothing => _ = Net.wait_for_close(connection)
  }
}
