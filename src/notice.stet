// The message that tells a family their new time.
import zone { Zone }
import ./visits { Confirmed, Visit }

// Each move has one notice, whichever run sends it and for whichever closure. The version wouldn't
// do here, since any edit to the booking changes it.
pub fn id(visit: Visit) -> Text { "{visit.id}-{visit.moves}" }

// A notice keeps its id whatever else changes, so it can't go twice. No other notice has that id,
// so the message server can't take it for one that it has already sent.
pub proof fn each_notice_has_its_own_id(a: Visit, b: Visit) {
  claim (id(a) == id(b)) == (a.id == b.id and a.moves == b.moves)
}

pub fn day_and_time(moment: Moment, local: Zone) -> Text {
  local.format("%a %-d %b %Y at %H:%M", moment)
}

pub fn new_time(booking: Confirmed, local: Zone) -> Text {
  // It's the date, start, end and room of the session that the booking is in.
  spec session = booking.visit.session
  claim result
    == local.format("%a %-d %b %Y at %H:%M", session.time.start)
      + " until "
      + local.format("%H:%M", session.time.end)
      + ", in "
      + session.room

  visit = booking.visit
  time = visit.session.time
  "{day_and_time(time.start, local)} until {local.format("%H:%M", time.end)}, in {visit.session.room}"
}

// How a notice ends. Later runs look for this in what was sent, so if it's reworded, every family
// that has already been told goes on the call list.
pub fn confirmation(booking: Confirmed, local: Zone) -> Text {
  "confirmed for {new_time(booking, local)}. Booking {booking.visit.id}."
}

// Others may see a family's phone, so this names neither the prison nor the resident.
pub fn text(booking: Confirmed, local: Zone) -> Text {
  claim result.ends_with("confirmed for {new_time(booking, local)}. Booking {booking.visit.id}.")

  "Sorry, your visit on {day_and_time(booking.visit.original.start, local)} has had to move because "
    + "a room is closed. It is now {confirmation(booking, local)}"
}
