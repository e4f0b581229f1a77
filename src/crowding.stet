// Limits on the memory that callers hold while they send or read. However many there are, and
// however slow, they have to leave what a revocation needs. test/any_crowd.stet checks that they
// do.
import runtime

// Only a scenario test has no limit.
fn memory_limit() -> Int { runtime.read(:memory_limit) else (512 << 20) }

// How many lists are sent at once to one customer, or to the operators. A page may be about 1 MB.
pub fn lists_per_caller() -> Int { max(memory_limit() >> 27, 2) }

pub fn lists_for_all_customers() -> Int { 4 * lists_per_caller() }
