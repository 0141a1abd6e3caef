// Visits and sessions as the bookings server describes them, and the rules for which sessions suit
// a family. Nothing here calls a server.
import json { Json }

pub type Id = Text where not it.is_empty(), "can't be empty"
pub type Minutes = u32

// A stretch of time, which doesn't include its end.
pub data Period { start: Moment, end: Moment } where start < end, "must end after it starts"

pub fn Period.covers(self, other: Period) -> Bool { @start <= other.start and other.end <= @end }

pub fn Period.overlaps(self, other: Period) -> Bool { @start < other.end and other.start < @end }

// A sitting in a visiting room. Each visit takes one table, and a seat for each visitor.
pub data Session {
  id: Id,
  room: Text,
  time: Period,
  is_open: Bool,
  free_tables: Size,
  free_seats: Size,
  allows_children: Bool,
  access: List<Text>,
}

pub data Visitor { id: Id, is_child: Bool, accompanied_by: Id? }
pub data Contact { name: Text, phone: Text? }

// A blank phone number is as good as none.
pub fn Contact.number(self) -> Str? {
  phone = try @phone
  if phone.is_blank() { none } else { phone }
}

// One of a resident's allowed visits.
pub data Allowance { id: Id, valid: Period }

// Where a visit was booked when the room closed.
pub data Original { session: Id, start: Moment }

pub type Status = confirmed | pending | withdrawn

pub data Visit {
  id: Id,
  version: Int,  // changes whenever anything in the booking does
  moves: Size,   // how many times it has changed session
  status: Status,
  session: Session,
  original: Original,
  resident: Id,
  allowance: Allowance?,
  contact: Contact,
  visitors: List<Visitor>,
  access_needs: List<Text>,
  availability: List<Period>,
  busy: List<Period>,  // other bookings of the resident or of a visitor
  journey_minutes: Minutes,
  times_canceled: Size,
}

pub Period is Json
pub Session is Json
pub Visit is Json

// The present time, and how much warning a family needs before they set off for a new time.
pub data Timing { now: Moment, notice: Duration }

pub fn Visit.needs_moving(self) -> Bool { @status is not :withdrawn and not @session.is_open }

// Whether there's an adult, and each child's own accompanying adult is one of the visitors.
pub fn Visit.has_its_adults(self) -> Bool {
  @visitors.any(visitor => not visitor.is_child)
    and @visitors.all(visitor => not visitor.is_child or @includes_adult(visitor.accompanied_by))
}

fn Visit.includes_adult(self, id: Id?) -> Bool {
  @visitors.any(visitor => not visitor.is_child and id == visitor.id)
}

pub fn Visit.is_allowed_at(self, time: Period) -> Bool {
  @allowance is some(allowance) and allowance.valid.covers(time)
}

// Whether another booking names this one's allowed visit. Only staff can say whose it is.
pub fn Visit.shares_allowance(self, listed: [Visit]) -> Bool {
  claim result == not has_allowance_to_itself(self, listed)

  allowance = @allowance else return false
  listed.any(
    other => other.resident == @resident
      and other.allowance?.id == allowance.id
      and other.id != @id
      and other.status is not :withdrawn
  )
}

fn Visit.is_free_at(self, time: Period) -> Bool {
  @availability.any(period => period.covers(time)) and not @busy.any(busy => busy.overlaps(time))
}

fn Visit.has_notice_of(self, start: Moment, timing: Timing) -> Bool {
  start - timing.now >= timing.notice + 1m * @journey_minutes
}

// A family needs notice before they set off, unless they were coming at that time anyway. One that
// was moved before may or may not have heard, so both of their times have to agree.
fn Visit.can_arrive_by(self, start: Moment, timing: Timing) -> Bool {
  was_coming = start == @original.start and start == @session.time.start
  start > timing.now and (was_coming or @has_notice_of(start, timing))
}

// Whether it's still soon enough to send word of the session that the visit is in. After several
// moves, a family that's back at their first time may have been told not to come then.
pub fn Visit.can_be_warned(self, timing: Timing) -> Bool {
  start = @session.time.start
  (start == @original.start and @moves <= 1) or @has_notice_of(start, timing)
}

fn Session.admits(self, visit: Visit) -> Bool {
  @is_open
    and (@allows_children or not visit.visitors.any(visitor => visitor.is_child))
    and visit.access_needs.all(need => @access.has(need))
}

// Whether this family could have this session, if it had room for them.
pub fn suits(visit: Visit, session: Session, timing: Timing) -> Bool {
  // No child comes without their own adult, or to a session that's only for adults.
  claim if result { children_are_accompanied(visit) }
  claim if result and not session.allows_children {
    every visitor in visit.visitors { not visitor.is_child }
  }

  // The allowed visit that the booking already uses is good for the whole session.
  claim if result { uses_its_allowance(visit, session) }

  // Nobody is sent to a room that's closed or that they can't use, or to a session that has begun.
  claim if result { session.is_open and session.time.start > timing.now }
  claim if result {
    every need in visit.access_needs { session.access.has(need) }
  }

  // The family can stay from start to end, and nobody is expected elsewhere meanwhile.
  claim if result {
    any free in visit.availability {
      free.start <= session.time.start and session.time.end <= free.end
    }
  }

  claim if result {
    every busy in visit.busy {
      busy.end <= session.time.start or session.time.end <= busy.start
    }
  }

  // They have their notice and time to travel, or else their time hasn't changed.
  claim if result { has_enough_warning(visit, session, timing) }

  // Nothing else rules a session out.
  claim result == can_attend(visit, session, timing)

  visit.is_free_at(session.time)
    and visit.can_arrive_by(session.time.start, timing)
    and visit.is_allowed_at(session.time)
    and session.admits(visit)
    and visit.has_its_adults()
}

// Why a visit has no new time that its family may be given.
pub type Obstacle =
  | lacks_adult
  | no_allowance
  | shared_allowance
  | room_closed
  | room_reopened
  | awaiting_approval

// A booking whose new time may be given to its family.
pub type Confirmed { pub readonly visit: Visit }
  claim has_confirmed_new_time(@visit)

pub type Standing = confirmed(Confirmed) | withdrawn | unsettled(Obstacle)

// This goes by the server's records alone, so it doesn't matter who made the move, or in which run.
// `listed` is the closure's visits, and may include an older record of this one.
pub fn Visit.standing(self, listed: [Visit]) -> Standing {
  claim (result is :confirmed(_))
    == (has_confirmed_new_time(self) and has_allowance_to_itself(self, listed))
  claim if result is :confirmed(booking) { booking.visit == self }
  claim (result is :withdrawn) == (@status is :withdrawn)

  if @status is :withdrawn { return :withdrawn }
  if not @has_its_adults() { return :unsettled(:lacks_adult) }
  if @allowance is none { return :unsettled(:no_allowance) }
  if @shares_allowance(listed) { return :unsettled(:shared_allowance) }
  if not @session.is_open { return :unsettled(:room_closed) }
  if not @is_allowed_at(@session.time) { return :unsettled(:no_allowance) }
  if @session.id == @original.session { return :unsettled(:room_reopened) }
  if @status is :pending { return :unsettled(:awaiting_approval) }
  :confirmed(Confirmed { visit: self })
}

// What has to be true of a booking before its family is told about it.
pub spec fn has_confirmed_new_time(visit: Visit) -> Bool {
  visit.status is :confirmed
    and visit.session.is_open
    and visit.session.id != visit.original.session
    and uses_its_allowance(visit, visit.session)
    and children_are_accompanied(visit)
    and any visitor in visit.visitors { not visitor.is_child }
}

// All that the README asks of a session for a family, apart from room. This and the terms below
// call none of the code that they judge.
pub spec fn can_attend(visit: Visit, session: Session, timing: Timing) -> Bool {
  (start, end) = (session.time.start, session.time.end)
  session.is_open
    and start > timing.now
    and has_enough_warning(visit, session, timing)
    and uses_its_allowance(visit, session)
    and children_are_accompanied(visit)
    and (any visitor in visit.visitors { not visitor.is_child })
    and (session.allows_children or every visitor in visit.visitors { not visitor.is_child })
    and (every need in visit.access_needs { session.access.has(need) })
    and (any free in visit.availability { free.start <= start and end <= free.end })
    and (every busy in visit.busy { busy.end <= start or end <= busy.start })
}

pub spec fn has_enough_warning(visit: Visit, session: Session, timing: Timing) -> Bool {
  start = session.time.start
  (start - timing.now).micros() >= timing.notice.micros() + 60_000_000 * visit.journey_minutes
    or (start == visit.original.start and start == visit.session.time.start)
}

pub spec fn uses_its_allowance(visit: Visit, session: Session) -> Bool {
  visit.allowance is some(allowance)
    and allowance.valid.start <= session.time.start
    and session.time.end <= allowance.valid.end
}

pub spec fn has_allowance_to_itself(visit: Visit, listed: [Visit]) -> Bool {
  every other in listed {
    other.id == visit.id or other.status is :withdrawn or not use_one_allowance(visit, other)
  }
}

pub spec fn use_one_allowance(a: Visit, b: Visit) -> Bool {
  a.resident == b.resident
    and a.allowance is some(one)
    and b.allowance is some(other)
    and one.id == other.id
}

pub spec fn children_are_accompanied(visit: Visit) -> Bool {
  every child in visit.visitors {
    if child.is_child {
      any adult in visit.visitors { not adult.is_child and child.accompanied_by == adult.id }
    }
  }
}
