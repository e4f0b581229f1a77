// HTTP as it's sent, for scripts that choose their own connections, or leave a request unfinished.
import net
import settings

// A request's first line and headers. `padding` is the size of one more header's value.
pub fn head(line: Str, token: Str?, body_size: Int = 0, padding: Size = 0) -> Text {
  var text = "{line} HTTP/1.1\r\nhost: 127.0.0.1\r\ncontent-length: {body_size}\r\n"
  if token is some(bearer) { text += "authorization: Bearer {bearer}\r\n" }
  text + "content-type: application/json\r\nx-padding: {"x".repeat(padding)}\r\n\r\n"
}

pub fn connect() -> net.Conn {
  net.connect("127.0.0.1", settings.port("PORT") else panic("PORT isn't set"))
}

pub data Answer { status: Int, body: List<u8> }

// Sends a request, and reads its whole reply.
pub fn exchange(connection: net.Conn, request: Str) -> Answer {
  connection.add(request)
  var received = List<u8>()
  loop {
    received += connection.next() else panic("the server closed the connection")
    (top, rest) = received.cut_bytes("\r\n\r\n")
    body = rest else continue
    length = top.cut_bytes("content-length: ").1 else panic("the reply has no length")
    if body.size == length.cut('\r').0.to_int() {
      return Answer { status: top[9..12].to_int() else panic("it has no status"), body }
    }
  }
}

// Posts on a new connection, and returns the reply's status.
pub fn post_anew(token: Str, path: Str, body: Str = "") -> Int {
  exchange(connect(), head("POST {path}", token, body.size) + body).status
}
