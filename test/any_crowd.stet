// Revokes on a small, full server amid each kind of crowd. slow/any_crowd.stet tries other sizes.
import ./crowd_kinds { revoke_amid_every_crowd }

fn main() {
  revoke_amid_every_crowd("128M", crowd_size: 1_000, head_start: 1500ms)
}
