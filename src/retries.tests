test "a job is repeated at each timeout, until its attempts are used up" {
  start = Clock.monotonic()
  var retries = Retries(Patience { timeout: 10s, attempts: 2 })
  retries.start(7, start)
  expect retries.expire(start + 9999ms).is_empty()
  expect retries.expire(start + 10s) == [7]
  expect retries.expire(start + 19s).is_empty() and not retries.has_given_up()
  expect retries.expire(start + 20s).is_empty() and retries.has_given_up()
  expect retries.next_deadline() is none
}

test "each job has a timer of its own" {
  start = Clock.monotonic()
  var retries = Retries(Patience { timeout: 10s, attempts: 3 })
  retries.start(1, start)
  retries.start(2, start + 4s)
  expect retries.expire(start + 10s) == [1]
  expect retries.next_deadline() == start + 14s
  retries.cancel(2)
  expect retries.next_deadline() == start + 20s
}
