// The message that tells a family their new time.
import zone { Zone }
import ./visits { Confirmed, Visit }

// Each move has one notice, whichever run sends it and for whichever closure. The version wouldn't
// do here, since any edit to the booking changes it.
pub fn id(visit: Visit) -> Text { "{visit.id}-{visit.moves}" }

pub fn day_and_time(moment: Moment, local: Zone) -> Text {
  local.format("%a %-d %b %Y at %H:%M", moment)
}

pub fn new_time(booking: Confirmed, local: Zone) -> Text {
  visit = booking.visit
  time = visit.session.time
  "{day_and_time(time.start, local)} until {local.format("%H:%M", time.end)}, in {visit.session.room}"
}

// Others may see a family's phone, so this names neither the prison nor the resident.
pub fn text(booking: Confirmed, local: Zone) -> Text {
  visit = booking.visit
  "Sorry, your visit on {day_and_time(visit.original.start, local)} has had to move because a room "
    + "is closed. It is now confirmed for {new_time(booking, local)}. Booking {visit.id}."
}
