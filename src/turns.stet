// Fills that come at once tend to choose the same lots. If all those that lost searched again
// together, only one would win each time, so they take turns. A first search never waits, and so
// isn't held up by a slow order.
import error
import semaphore
import tasks
import server/http { SignedIn }
import ./access { Worker }
import ./orders { Order }

// An order in batches needs a search for each, so those have a queue of their own.
pub type Queue = plain | in_batches

pub locked port Retries = semaphore.Semaphore
pub locked port BatchRetries = semaphore.Semaphore

pub fn queue_for(order: Order) -> Queue {
  if order.batch_bags is none { :plain } else { :in_batches }
}

// How far one fill's wait has got.
type Stage = waiting | in_turn | filled_meanwhile

shared port Wait = WaitState { stage, move_to }

type WaitState { current: Stage = :waiting }

fn WaitState.stage(self) -> Stage { @current }
fn WaitState.move_to(edit self, stage: Stage) { @current = stage }

// Waits for a turn, and makes the attempt in it. If another request fills the order first, this
// leaves the queue and returns none.
pub fn take_unless_filled<R>(
  user: SignedIn<Worker>,
  order_id: Int,
  queue: Queue,
  attempt: fn() -> R fails error.Error,
) -> R? {
  with Wait = WaitState {} {
    tasks.cancel_when(
      () => in_turn(queue, () => {
        Wait.move_to(:in_turn)
        attempt()
      }),
      () => watch_order(user, order_id),
    ) catch tasks.CancelReason(_) {
      if Wait.stage() == :filled_meanwhile { return none }
      fail error.unavailable("other fills took too long")
    }
  }
}

fn in_turn<R, E>(queue: Queue, attempt: fn() -> R fails E) -> R {
  match queue {
    :plain => semaphore.with_permit(Retries, attempt)
    :in_batches => semaphore.with_permit(BatchRetries, attempt)
  }
}

const order_check_interval = 500ms

// Returns if the order is filled during the wait, and otherwise goes on until it's canceled.
fn watch_order(user: SignedIn<Worker>, order_id: Int) {
  while tasks.sleep(order_check_interval) is :woke {
    // The server may stop a long search whose request holds a database connection.
    if Wait.stage() == :in_turn { continue }

    // A read that fails shouldn't cost the fill its place, so it's just tried again.
    is_filled = orders.is_filled(user, order_id) catch _ { continue }
    if is_filled { return Wait.move_to(:filled_meanwhile) }
  }
}
