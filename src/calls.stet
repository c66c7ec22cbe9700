// Works through a backlog of calls to one service, a few at a time.
import random
import tasks

const max_calls_at_once = 8
const max_lanes_at_once = 8

// Without this limit, a service that hangs would hold up a pass for a timeout on every item.
const patience = 1m

// The calls for one backlog share a timer, which any of them renews by getting something done.
shared port Patience = Timer { renew, has_run_out }

type Timer { renewed_at: MonotonicTime }

fn Timer.renew(edit self, now: MonotonicTime) { @renewed_at = now }
fn Timer.has_run_out(self, now: MonotonicTime) -> Bool { now >= @renewed_at + patience }

// Calls `send` on each item, and returns all that those calls got done. It leaves the rest of the
// items if the worker is stopping, or if nothing has got done for a while.
pub fn send_each<X: Owned + Copy, T: Owned + Copy>(
  take items: List<X>,
  send: concurrent fn(X) -> List<T>,
) -> List<T> {
  shuffle(edit items)
  with Patience = Timer { renewed_at: Clock.monotonic() } {
    tasks
      .map(items, max_tasks: max_calls_at_once, item => {
        if tasks.is_canceled() or Patience.has_run_out(Clock.monotonic()) { return List<T>() }
        done = send(item)
        if not done.is_empty() { Patience.renew(Clock.monotonic()) }
        done
      })
      .join([])
  }
}

// Does the same for several backlogs side by side, so that one that's stuck holds up no other.
pub fn send_in_lanes<X: Owned + Copy, T: Owned + Copy>(
  take lanes: List<List<X>>,
  send: concurrent fn(X) -> List<T>,
) -> List<T> {
  shuffle(edit lanes)
  tasks.map(lanes, max_tasks: max_lanes_at_once, lane => send_each(lane, send)).join([])
}

// In a fixed order, items that always hang could keep the same others waiting in every pass.
fn shuffle<X: Owned + Copy>(edit items: List<X>) {
  var order = random.new(Random.below(1 << 32))
  order.shuffle(edit items)
}
