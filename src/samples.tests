// Ordinary visits and sessions, for tests to vary.
import time
import ./visits { Allowance, Contact, Id, Original, Period, Session, Timing, Visit, Visitor }

// An hour of a day in March 2027, in UTC. A simulated machine starts on the 1st at 09:00.
pub fn march(day: Int, hour: Int) -> Moment {
  date = time.Date.of(2027, 3, day) else panic("March has that day")
  date.start_of_day() + 1h * hour
}

pub fn hours(day: Int, start: Int, end: Int) -> Period {
  Period { start: march(day, start), end: march(day, end) }
}

pub fn whole_month() -> Period { Period { start: march(1, 0), end: march(31, 24) } }

pub fn usual_timing() -> Timing { Timing { now: march(1, 9), notice: 24h } }

// A session from 14:00 to 16:00, with room for one family.
pub fn session_on(day: Int) -> Session {
  Session {
    id: "day{day}",
    room: "Garden Room",
    time: hours(day, 14, 16),
    is_open: true,
    free_tables: 1,
    free_seats: 4,
    allows_children: true,
    access: [],
  }
}

pub fn closed_session() -> Session {
  Session { ..session_on(2), id: "closed", room: "Main Hall", is_open: false }
}

pub fn adult(id: Id) -> Visitor { Visitor { id, is_child: false, accompanied_by: none } }

pub fn child(id: Id, accompanied_by: Id?) -> Visitor {
  Visitor { id, is_child: true, accompanied_by }
}

// One adult who lives nearby, can come at any time, and is booked in the closed session.
pub fn visit_by(name: Id) -> Visit {
  session = closed_session()
  Visit {
    id: name,
    version: 1,
    moves: 0,
    status: :confirmed,
    session,
    original: Original { session: session.id, start: session.time.start },
    resident: "resident-{name}",
    allowance: Allowance { id: "allowance-{name}", valid: whole_month() },
    contact: Contact { name, phone: "phone-{name}" },
    visitors: [adult(name)],
    access_needs: [],
    availability: [whole_month()],
    busy: [],
    journey_minutes: 30,
    times_canceled: 0,
  }
}
