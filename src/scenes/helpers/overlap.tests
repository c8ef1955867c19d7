// Makes requests overlap.
import tasks
import server/db
import server/scenarios { Reply, wait }
import server/test_db

// Starts `second` that many milliseconds after `first`, or before it if the delay is negative.
pub fn race<A, B>(delay: Int, first: fn() -> A, second: concurrent fn() -> B) -> (A, B) {
  tasks.all(
    () => {
      wait(1ms * max(0, -delay))
      first()
    },
    () => {
      wait(1ms * max(0, delay))
      second()
    },
  )
}

// `round` runs a race with that delay, and returns its outcome. This expects the rounds that
// overlap to have just the outcomes of the two that don't, and both of those. It returns those two,
// beginning with the one in which the race's `second` came first.
pub fn expect_one_at_a_time<T: Key + Copy>(round: fn(Int) -> T) -> (T, T) {
  apart = [-1_000, 1_000].map(delay => round(delay))
  overlapping = List.filled_by(20, step => round(3 * step))
  expect Set.of(overlapping) == Set.of(apart)
  (apart[0], apart[1])
}

// A search takes none of a test's time, so this holds a request up as it reads the stock instead,
// and does something else meanwhile.
pub fn held_up(seconds: Int, request: concurrent fn() -> Reply, meanwhile: fn()) -> Reply {
  (_, reply, _) = tasks.all(
    () => {
      wait(500ms)
      meanwhile()
    },
    () => {
      wait(200ms)
      request()
    },
    () => with db.Pool = db.new_pool(), db.Db = test_db.of_scene() {
      // A transaction that's idle for long is rolled back.
      db.transaction_no_retry(
        tx => for _ in 0..seconds {
          _ = tx.try_execute("lock table member")
          wait(1s)
        }
      )
    },
  )
  reply
}
