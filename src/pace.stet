// Keeps the press's simulated time in step with the clock.
import shared_state
import tasks
import ./press { Bench }
import ./units { ticks_per_minute }

// How many simulated seconds pass in a real one.
pub type Speedup = Int where 1 <= it <= 1000

// After a stall, the press catches up this many ticks at a time, and clients get a turn in between.
const max_batch = 10_000

// Wakes the clients that are in `wait`, when the press is idle or may have been interrupted.
pub const wait_may_be_over: tasks.Notify = tasks.Notify.new()

// Runs until it's canceled.
pub fn keep_time(speedup: Speedup) {
  began = Clock.monotonic()
  var done = 0
  while tasks.sleep(10ms) is :woke {
    due = ((Clock.monotonic() - began) * speedup).ms() / (1m.ms() / ticks_per_minute)
    batch = min(due - done, max_batch)
    shared_state.change(Bench, (press, tx) => {
      for _ in 0..batch { press.tick() }
      if press.activity() is :idle { tx.wake_all(wait_may_be_over) }
    })

    done += batch
  }
}
