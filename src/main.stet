// rebook [--notice TIME] CLOSURE
//
// Moves the visits that a closure displaced. BOOKINGS_URL and BOOKINGS_TOKEN name the bookings
// server.
import cli
import io
import ./bookings
import ./moving
import ./visits { Id }

// Rebooks the family visits that a room's closure displaced.
data Options {
  closure: Id,             // the closure's id on the bookings server
  notice: Duration = 24h,  // the warning that a family needs before setting off for a new time
}

Options is cli.Cli { closure as "CLOSURE" }

const exit_bad_setting: u8 = 2
const exit_not_started: u8 = 3

fn main() -> u8 {
  options = cli.read<Options>("rebook") catch e { return cli.report(e) }
  server = bookings.for_closure(options.closure) catch e {
    return io.report(exit_bad_setting, "rebook: {e}")
  }

  closure = server.closure() catch e {
    return io.report(exit_not_started, "rebook: can't read the closure, so nothing was done: {e}")
  }

  _ = moving.move_all(server, closure, options.notice)
  0
}
