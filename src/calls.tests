// Takes 30 s, and only succeeds for the numbers from `first_good` on.
fn slow_call(number: Int, first_good: Int) -> List<Int> {
  _ = tasks.sleep(30s)
  if number >= first_good { [number] } else { [] }
}

fn numbers() -> List<Int> { List.filled_by(100, number => number) }

test "a slow service gets the whole backlog" {
  expect send_each(numbers(), number => slow_call(number, 0)).sorted() == numbers()
}

test "a service that does nothing is left after a minute" {
  start = Clock.monotonic()
  expect send_each(numbers(), number => slow_call(number, 100)).is_empty()
  expect Clock.monotonic() - start < 61s
}

test "items that always hang don't keep the last one waiting forever" {
  expect numbers().any(_ => send_each(numbers(), number => slow_call(number, 99)) == [99])
}

test "lanes that always hang don't keep the last one waiting forever, if time is short" {
  lanes = numbers().map(number => List.filled(1, number))
  expect numbers().any(
    _ => tasks.limit_waits(31s, () => send_in_lanes(lanes, number => {
      if number == 99 { [number] } else { slow_call(number, 100) }
    })) == [99]
  )
}
