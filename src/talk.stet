// Handles one connection: it reads each line, carries it out, and sends the reply.
import net
import shared_state
import tasks
import server/listener
import ./lots { Specimens }
import ./pace
import ./press { Bench, Press }
import ./protocol { Command }
import ./refusal { Refusal }
import ./replies
import ./report { Report }
import ./stack { Stack }

const max_line_size = 16 << 10

pub const options: listener.Options = listener.Options {
  shutdown_timeout: 4s,
  files_per_connection: 0,
  memory_per_connection: 256 << 10,  // a full page of samples, and its text
  limits: tasks.Limits { cpu: :per_slice(10s), memory: 4 << 20 },
}

pub fn handle_connection(edit connection: listener.Connection) {
  // Nothing that was queued behind an interrupted wait is carried out.
  claim before carry_out { wait_for_press never failed Refusal.interrupted }

  loop {
    connection.mark_idle()
    line = connection.read_line(max_line_size)
    command = protocol.parse(line) catch problem {
      connection.send(replies.bad_line(problem))

      // The client may be speaking some other protocol, so its later lines mustn't move the press.
      if problem is :unknown { return }
      continue
    }

    reply = carry_out(edit connection, command) catch Refusal(refusal) {
      if refusal is :interrupted { return connection.send(replies.refused(refusal)) }
      replies.refused(refusal)
    }

    connection.send(reply)
  }
}

fn carry_out(edit connection: listener.Connection, command: Command) -> Text {
  match command {
    :status => return status()
    :run(plan) => return shared_state.change(Bench, (press, _) => {
      press.start(plan)
      "ok test={press.test_count} first={press.samples.taken}\n"
    })
    :wait(timeout) => {
      wait_for_press(edit connection, timeout)
      return status()
    }
    :outcome => return shared_state.read(Bench, press => {
      replies.outcome(press.test_count, press.run else fail Refusal.no_test)
    })
    :samples(from, most) => {
      page = shared_state.read(Bench, press => press.samples.page(from, most))
      return replies.page(page else fail Refusal.too_early)
    }
    :stop => interrupt(Press.stop)
    :retract => interrupt(Press.retract)
    :reset => shared_state.change(Bench, (press, _) => press.reset())
    :limit(limit) => shared_state.change(Bench, (press, _) => press.set_limit(limit))
    :carton(design, lot) => return shared_state.change(Bench, (press, _) => {
      press.load(design, lot)
      replies.specimen_number(press.lots.in_press())
    })
    :join(lot) => return shared_state.change(Bench, (press, _) => {
      press.join(lot)
      replies.specimen_number(press.lots.in_press())
    })
    :lots => return shared_state.read(Bench, press => replies.lots(press.lots.names()))
    :specimens(lot) => return read_lot(lot, replies.specimens)
    :exclude(label) => shared_state.change(Bench, (press, _) => press.set_excluded(label, true))
    :include(label) => shared_state.change(Bench, (press, _) => press.set_excluded(label, false))
    :forget(lot) => shared_state.change(Bench, (press, _) => press.forget(lot))
    :report(lot) => return read_lot(lot, specimens => replies.report(Report(specimens)))
    :stack(lot, mass, factor) => {
      return read_lot(lot, specimens => replies.stack(Stack(specimens, mass, factor)))
    }
  }

  "ok\n"
}

fn status() -> Text { shared_state.read(Bench, press => replies.status(press)) }

fn interrupt(halt: pure fn(edit Press)) {
  shared_state.change(Bench, (press, tx) => {
    halt(edit press)
    tx.wake_all(pace.wait_may_be_over)
  })
}

fn read_lot<E>(name: Str, reply: pure fn(Specimens) -> Text fails E) -> Text {
  shared_state.read(Bench, press => reply(press.lots.specimens(name)))
}

// Waits until the press has finished what it's doing, even if another client then starts a test.
// It fails if another client cuts that short.
fn wait_for_press(edit connection: listener.Connection, timeout: Duration) {
  deadline = Clock.monotonic() + timeout
  (test_count, interruptions) =
    shared_state.read(Bench, press => (press.test_count, press.interruptions))
  connection.flush()

  // A shutdown doesn't end `wait_for`, so wait for a second at a time.
  while Clock.monotonic() < deadline and not listener.is_draining() and not tasks.is_canceled() {
    slice = min(deadline - Clock.monotonic(), 1s)
    waited = connection.wait_for(pace.wait_may_be_over, slice, () => {
      shared_state.read(Bench, press => {
        press.activity() is :idle
          or press.test_count > test_count
          or press.interruptions > interruptions
      })
    })

    if waited is :condition_met { break }
  }

  // This comes last, so that an interruption counts even if the time ran out as well.
  if shared_state.read(Bench, press => press.interruptions > interruptions) {
    fail Refusal.interrupted
  }
}

pub fn send_goodbye(socket: net.Conn, reason: listener.EndReason) {
  match reason {
    :full => _ = Net.write(socket, "error full: too many connections\n")
    :too_long => _ = Net.write(socket, "error too_long: a line is at most {max_line_size} bytes\n")
    :draining | :idle | :stopped(_) | :closed | :aborted => {}
  }
}
