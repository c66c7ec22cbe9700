// Works through a backlog of calls to one service, a few at a time.
import random
import tasks

const max_calls_at_once = 8

// Without this limit, a service that hangs would hold up a pass for a timeout on every item.
const patience = 1m

// Calls `send` on each item, and returns all that those calls got done. It leaves the rest of the
// items if the worker is stopping, or if nothing has got done for a while.
pub fn send_each<X: Owned + Copy, T: Owned + Copy>(
  take items: List<X>,
  send: concurrent fn(X) -> List<T>,
) -> List<T> {
  // In a fixed order, items that always hang could keep the same others waiting in every pass.
  var order = random.new(Random.below(1 << 32))
  order.shuffle(edit items)

  var done = List<T>(), give_up_at = Clock.monotonic() + patience
  for group in items.chunks(max_calls_at_once) {
    if tasks.is_canceled() or Clock.monotonic() >= give_up_at { break }
    results = tasks.map(group, send).join([])
    if not results.is_empty() { give_up_at = Clock.monotonic() + patience }
    done.append(results)
  }

  done
}
