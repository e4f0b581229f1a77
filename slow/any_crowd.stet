// Revokes on a full server amid each kind of crowd, both at the smallest size and with a grant at
// its quota.
// The gate doesn't run this, and AGENTS.md says how to.
import /test/crowd_kinds { revoke_amid_every_crowd }

fn main() {
  revoke_amid_every_crowd("64M", crowd_size: 1_000, head_start: 1500ms)
  revoke_amid_every_crowd("512M", crowd_size: 8_000, head_start: 5s)
}
