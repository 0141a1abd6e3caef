// rebook [--notice TIME] [--wait TIME] CLOSURE
//
// Moves the visits that a closure displaced, tells the families and prints a call list.
// BOOKINGS_URL and BOOKINGS_TOKEN name the bookings server, and MESSAGES_URL and MESSAGES_TOKEN the
// message server.
import cli
import io
import ./bookings
import ./messages
import ./moving
import ./report { Report }
import ./telling
import ./visits { Id }

// A notice only goes out for a booking that has just been read back from the server, and to the
// phone that's on it.
claim before messages.Messages.send(_, booking, phone, _) inside telling.tell {
  last bookings.Bookings.visit returned visit
    and visit == booking.visit
    and visit.contact.phone is some(number)
    and number == phone
}

// It only goes once the message server has said that it has no such notice.
claim before messages.Messages.send(_, booking, _, _) inside telling.tell {
  last messages.Messages.delivery(_, asked, _) returned none
    and asked == booking
    and not messages.Messages.send called
}

// Times are given by the clocks of the closure's own zone.
claim before messages.Messages.send(_, _, _, local) {
  any bookings.Bookings.closure(_) returned closure { local == closure.zone }
}

claim before messages.Messages.delivery(_, _, local) {
  any bookings.Bookings.closure(_) returned closure { local == closure.zone }
}

// Each step is given all that the one before it returned, so no family is lost between them.
claim before moving.move_all(_, first, _) {
  last bookings.Bookings.closure returned closure and identical(first, closure)
}

claim before telling.tell_all(_, _, all, _, _) {
  last moving.move_all returned moved and all == moved
}

claim before telling.await_deliveries(_, families, _, _) {
  last telling.tell_all returned told and families == told
}

claim before Report.of(families) {
  any telling.await_deliveries(_, followed, _, _) returned _ { families == followed }
}

claim before Report.text(listing, _) { last Report.of returned made and listing == made }

// What's printed is the report's text, and nothing else apart from --help.
claim never uses Stdout except [io.write_stdout, cli.read, cli.report]

claim before io.write_stdout(bytes) {
  last Report.text(_, local) returned text
    and bytes == text.bytes
    and any bookings.Bookings.closure(_) returned closure { local == closure.zone }
}

// Only move_all moves a visit, so its claims cover every move, and it's given the user's --notice.
claim never uses bookings.Bookings.move except [moving.move_all]

claim before moving.move_all(_, _, notice) {
  any cli.read<Options>(_, _, _, _, _) returned options { notice == options.notice }
}

// Notices are held to the same --notice.
claim before telling.tell_all(_, _, _, notice, _) {
  any cli.read<Options>(_, _, _, _, _) returned options { notice == options.notice }
}

// There's no other way to reach the servers.
claim never uses network except [
  bookings.Bookings.closure,
  bookings.Bookings.visit,
  bookings.Bookings.move,
  messages.Messages.delivery,
  messages.Messages.send,
]

// Rebooks the family visits that a room's closure displaced.
data Options {
  closure: Id,             // the closure's id on the bookings server
  notice: Duration = 24h,  // the warning that a family needs before setting off for a new time
  wait: Duration = 1m,     // how long to wait for messages to be delivered
}

Options is cli.Cli { closure as "CLOSURE" }

const exit_calls_needed: u8 = 1
const exit_bad_setting: u8 = 2
const exit_not_started: u8 = 3
const exit_report_lost: u8 = 4

fn main() -> u8 {
  options = cli.read<Options>("rebook") catch e { return cli.report(e) }
  (server, messenger) = (bookings.for_closure(options.closure), messages.from_env()) catch e {
    return io.report(exit_bad_setting, "rebook: {e}")
  }

  closure = server.closure() catch e {
    return io.report(exit_not_started, "rebook: can't read the closure, so nothing was done: {e}")
  }

  // Every place is secured before any message goes, so a slow message can't cost a family theirs.
  displaced = moving.move_all(server, closure, options.notice)
  var families = telling.tell_all(server, messenger, displaced, options.notice, closure.zone)
  telling.await_deliveries(messenger, edit families, options.wait, closure.zone)

  listing = Report.of(families)
  io.write_stdout(listing.text(closure.zone)) catch e {
    return io.report(exit_report_lost, "rebook: the call list was lost, so run this again: {e}")
  }

  if listing.to_call.is_empty() { 0 } else { exit_calls_needed }
}
