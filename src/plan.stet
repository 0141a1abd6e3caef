// Decides which family gets which session. Nothing here calls a server.
import ./seating { Party }
import ./visits { Id, Session, Timing, Visit, can_attend, suits }

// Only this module can make a Move, so every one that's sent has passed `suits`.
pub type Move { pub readonly visit: Visit, pub readonly session: Session, timing: Timing }
  claim suits(@visit, @session, @timing)

// A move that the server turned down. It may be worth asking again once the booking has changed.
pub data Refusal { visit: Id, version: Int, session: Id }

// What a plan has to work with.
pub data Openings {
  sessions: List<Session>,
  refusals: List<Refusal> = [],
  in_doubt: List<Move> = [],  // moves that got no clear answer, and may yet happen
  timing: Timing,
}

// Sorts the families that were canceled most often first, and then those with the longest journeys.
// The rest of the key only makes every run agree on the order.
fn by_priority(visits: [Visit]) -> List<Visit> {
  claim is_permutation(result, visits)
  claim every later in 0..result.size {
    every earlier in 0..later { not outranks(result[later], result[earlier]) }
  }

  visits.sorted_by(
    visit => (
      -Int(visit.times_canceled),
      -Int(visit.journey_minutes),
      visit.original.start,
      visit.id[..],
    )
  )
}

fn has_room(session: Session, visit: Visit, moves: [Move]) -> Bool {
  tables = moves.count(move => move.session.id == session.id)
  seats =
    moves.sum(move => if move.session.id == session.id { move.visit.visitors.size } else { 0 })
  tables < session.free_tables and visit.visitors.size <= session.free_seats - seats
}

fn share_a_person(a: Visit, b: Visit) -> Bool {
  a.resident == b.resident or a.visitors.any(one => b.visitors.any(other => one.id == other.id))
}

fn clashes(visit: Visit, session: Session, move: Move) -> Bool {
  session.time.overlaps(move.session.time) and share_a_person(visit, move.visit)
}

fn Openings.was_refused(self, visit: Visit, session: Session) -> Bool {
  @refusals.any(
    refusal => refusal.visit == visit.id
      and refusal.version == visit.version
      and refusal.session == session.id
  )
}

// Whether this family can have this session, once these moves have been made.
fn Openings.fits(self, visit: Visit, session: Session, moves: [Move]) -> Bool {
  claim result == could_take(visit, session, self, moves)

  suits(visit, session, @timing)
    and has_room(session, visit, moves)
    and not moves.any(move => clashes(visit, session, move))
    and not @in_doubt.any(move => move.visit.id != visit.id and clashes(visit, session, move))
    and not @was_refused(visit, session)
}

fn distance(a: Moment, b: Moment) -> Duration {
  if a < b { b - a } else { a - b }
}

fn positions_where<T>(items: [T], is_wanted: fn(T) -> Bool) -> List<Size> {
  var positions = List<Size>()
  for at, item in items {
    if is_wanted(item) { positions.push(at) }
  }

  positions
}

// What the search needs to know of a family. They'd like to be near their original time.
fn Openings.party_of(self, visit: Visit, queue: [Visit]) -> Party {
  choices = positions_where(@sessions, session => @fits(visit, session, [])).sorted_by(at => {
    start = @sessions[at].time.start
    (distance(start, visit.original.start), start)
  })

  relatives = positions_where(queue, other => other.id != visit.id and share_a_person(visit, other))
  Party { seats: visit.visitors.size, choices, relatives }
}

// Takes the search's proposal if it fits. The plan's claims hold whatever is proposed, since a
// family is only left out if no session fits.
fn Openings.choose(self, visit: Visit, proposal: Size?, moves: [Move]) -> Session? {
  claim if result is some(session) {
    @sessions.has(session) and could_take(visit, session, self, moves)
  }

  claim if result is none {
    every session in @sessions { not could_take(visit, session, self, moves) }
  }

  if proposal is some(at) and @fits(visit, @sessions[at], moves) { return @sessions[at] }
  @sessions.first_where(session => @fits(visit, session, moves))
}

// Returns a move for each visit that can be placed, in order of priority.
pub fn plan(visits: [Visit], openings: Openings) -> List<Move> {
  claim every move in result {
    visits.has(move.visit) and openings.sessions.has(move.session)
  }

  claim if openings.sessions.all_distinct(session => session.id) {
    none_overfilled(openings.sessions, result)
  }

  claim nobody_double_booked(result)
  claim every move in result { is_clear_of(openings.in_doubt, move.visit, move.session) }

  // No visit gets two moves, which would use its one allowed visit twice.
  claim if visits.all_distinct(visit => visit.id) { result.all_distinct(move => move.visit.id) }

  // A family is only left out if nothing fitted at their turn, when no lower priority had been
  // served.
  claim every visit in visits {
    result.any(move => move.visit == visit)
      or any turn in 0..=result.size { had_no_place(visit, openings, result[..turn]) }
  }

  queue = by_priority(visits)
  proof permutation_distinct(queue, visits, visit => visit.id)
  proposals =
    seating.arrange(queue.map(visit => openings.party_of(visit, queue)), openings.sessions)

  var moves = List<Move>()
  spec var turns: [Int] = []  // how many moves had been planned when each family's turn came
  for at, visit in queue {
    invariant turns.size == at
    invariant if queue.all_distinct(each => each.id) {
      moves.all_distinct(move => move.visit.id) and every later in at..queue.size {
        every move in moves { move.visit.id != queue[later].id }
      }
    }

    invariant every later in at..queue.size { none_outranked_by(queue[later], moves) }
    invariant every done in 0..at {
      0 <= turns[done] <= moves.size
        and ((turns[done] < moves.size and moves[turns[done]].visit == queue[done])
          or had_no_place(queue[done], openings, moves[..turns[done]]))
    }

    spec turns = turns + [moves.size]
    session = openings.choose(visit, proposals[at], moves) else continue
    moves.push(Move { visit, session, timing: openings.timing })
  }

  moves
}

// ## Terms for the claims

spec fn tables_taken(session: Session, moves: [Move]) -> Int {
  moves.count(move => move.session.id == session.id)
}

spec fn seats_taken(session: Session, moves: [Move]) -> Int {
  moves.sum(move => if move.session.id == session.id { move.visit.visitors.size } else { 0 })
}

spec fn none_overfilled(sessions: [Session], moves: [Move]) -> Bool {
  every session in sessions {
    tables_taken(session, moves) <= session.free_tables
      and seats_taken(session, moves) <= session.free_seats
  }
}

spec fn nobody_double_booked(moves: [Move]) -> Bool {
  every later in 0..moves.size {
    every earlier in 0..later {
      can_both_happen(
        moves[earlier].visit,
        moves[earlier].session,
        moves[later].visit,
        moves[later].session,
      )
    }
  }
}

spec fn can_both_happen(a: Visit, a_session: Session, b: Visit, b_session: Session) -> Bool {
  a_session.time.end <= b_session.time.start
    or b_session.time.end <= a_session.time.start
    or (a.resident != b.resident and every one in a.visitors {
      every other in b.visitors { one.id != other.id }
    })
}

// Any of these moves could arrive late without putting one of this visit's people in two places.
spec fn is_clear_of(in_doubt: [Move], visit: Visit, session: Session) -> Bool {
  every move in in_doubt {
    move.visit.id == visit.id or can_both_happen(move.visit, move.session, visit, session)
  }
}

spec fn outranks(a: Visit, b: Visit) -> Bool {
  a.times_canceled > b.times_canceled
    or (a.times_canceled == b.times_canceled and a.journey_minutes > b.journey_minutes)
}

spec fn none_outranked_by(visit: Visit, moves: [Move]) -> Bool {
  every move in moves { not outranks(visit, move.visit) }
}

spec fn had_no_place(visit: Visit, openings: Openings, earlier: [Move]) -> Bool {
  none_outranked_by(visit, earlier)
    and every session in openings.sessions { not could_take(visit, session, openings, earlier) }
}

// Whether a family could have a session after these moves. This must never call `fits` or its
// helpers, or a slip in one of those would still be proved.
spec fn could_take(visit: Visit, session: Session, openings: Openings, earlier: [Move]) -> Bool {
  can_attend(visit, session, openings.timing)
    and tables_taken(session, earlier) + 1 <= session.free_tables
    and seats_taken(session, earlier) + visit.visitors.size <= session.free_seats
    and (every move in earlier { can_both_happen(move.visit, move.session, visit, session) })
    and is_clear_of(openings.in_doubt, visit, session)
    and (every refusal in openings.refusals {
      (refusal.visit, refusal.version, refusal.session) != (visit.id, visit.version, session.id)
    })
}
