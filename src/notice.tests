import tzdata
import ./samples { session_on, visit_by }

test "a notice gives both times by the prison's clocks, even if they change in between" {
  visit = Visit { ..visit_by("V1"), session: session_on(29) }
  :confirmed(booking) = visit.standing([]) else panic("it has been moved")
  expect text(booking, try tzdata.load("Europe/London"))
    == "Sorry, your visit on Tue 2 Mar 2027 at 14:00 has had to move because a room is closed. "
      + "It is now confirmed for Mon 29 Mar 2027 at 15:00 until 17:00, in Garden Room. Booking V1."
}

test "a notice's id changes with each move, and not with other edits" {
  visit = Visit { ..visit_by("V1"), moves: 1 }
  expect id(visit) == "V1-1"
  expect id(Visit { ..visit, version: 9 }) == id(visit)
  expect id(Visit { ..visit, moves: 2 }) != id(visit)
}
