// The queues in which calls wait for a turn. Each one helps to keep room for a revocation, as
// room.stet explains.
import error
import server/slots
import ./crowding { lists_for_all_customers, lists_per_caller }

// `timeout` is how long a call waits. With `forever`, that's until its route's time limit.
pub table Queue   | key: Str           | timeout: Duration {
  large_changes   | "large change"     | forever
  amendments      | "max_length"       | 5m
  exports         | "export"           | 5m
  operators_lists | "operators' lists" | 30s
  customers_lists | "customers' lists" | 30s
}

// How many calls may have a turn at once, and how many of those may be one caller's.
fn Queue.turns(self) -> (Int, Int?) {
  match self {
    :large_changes | :amendments | :exports => (1, none)
    :operators_lists => (lists_per_caller(), lists_per_caller())
    :customers_lists => (lists_for_all_customers(), lists_per_caller())
  }
}

// Runs `f` once it has a turn, or fails with 503 `busy`. The turns go round the callers, so a flood
// of one customer's calls doesn't hold up an operator.
pub fn Queue.take_turn<T>(self, f: fn() -> T fails error.Error) -> T {
  (turns, max_per_tenant) = @turns()
  slots.run_when_free(@key, () => turns, @timeout, max_per_tenant, f)
    else fail error.new(503, code: "busy")
}
