// Limits on the memory that callers hold while they send or read. However many there are, and
// however slow, they have to leave what a revocation needs (see room.stet). test/any_crowd.stet
// checks that they do.
import runtime
import server/http

// The largest body that's needed is 2,411 bytes: a name of 200 characters, each as two escapes.
pub const max_body = 4_096
pub const max_header_bytes = 12_288

// This is measured, with the largest headers and body.
const bytes_per_connection = 64 << 10

// Only a scenario test has no limit.
fn memory_limit() -> Int { runtime.read(:memory_limit) else (512 << 20) }

// One for each MiB. Past that, the server library closes an idle or slow one to let a new one in.
pub fn max_connections() -> http.PositiveCount { max(memory_limit() >> 20, 256) }

// The memory to keep free for connections. They can also use the twentieth of the limit that lies
// between a full server, at 70%, and where the runtime stops a large change, at 75%.
pub fn memory_for_connections() -> Int {
  max(max_connections() * bytes_per_connection - memory_limit() / 20, 0)
}

// How many lists are sent at once to one customer, or to the operators. A page may be about 1 MB.
pub fn lists_per_caller() -> Int { max(memory_limit() >> 27, 2) }

pub fn lists_for_all_customers() -> Int { 4 * lists_per_caller() }
