// Crowds of callers who hold connections to the server, and never finish with them.
import cores
import net { Net }
import tasks
import ./raw_http { connect }

// What a caller does once it has sent its requests. A slow reader takes 64 KB a second.
pub type Habit = sends_a_space_every(Duration) | reads_slowly | reads_nothing

// Each of `size` callers sends one of `requests`, on a connection of its own.
pub data Crowd { size: Size, requests: List<Text>, habit: Habit, reconnects: Bool = false }

const crowd_is_over = tasks.Notify.new()

// Runs `f` once the crowd has had `head_start`, and while it goes on. The crowd has a core of its
// own, so that it only holds up `f` by what it does to the server.
pub fn Crowd.during<E: Copy>(self, head_start: Duration, f: concurrent fn() fails E) {
  cores.each(2, core => {
    if core == 0 {
      _ = tasks.sleep(head_start)
      f()
      crowd_is_over.wake_all()
    } else {
      tasks.cancel_on_wake(crowd_is_over, () => tasks.each_index(@size, n => {
        loop {
          hold_connection(@requests[n % @requests.size], @habit) catch _ {}  // It was cut off.
          if not @reconnects or tasks.sleep(100ms) is not :woke { break }
        }
      }))
    }
  })
}

fn hold_connection(request: Str, habit: Habit) {
  connection = connect()
  Net.reset_on_close(connection)  // Otherwise a crowd would use up the machine's ports.
  connection.add(request)
  match habit {
    :sends_a_space_every(pause) => while tasks.sleep(pause) is :woke { connection.add(" ") }
    :reads_slowly => while tasks.sleep(1s) is :woke and connection.next() is not none {}
    :reads_nothing => _ = Net.wait_for_close(connection)
  }
}
