// Decides which family gets which session. Nothing here calls a server.
import ./visits { Id, Session, Timing, Visit, suits }

// Only this module can make a Move, so every one that's sent has passed `suits`.
pub type Move { pub readonly visit: Visit, pub readonly session: Session, timing: Timing }
  claim suits(@visit, @session, @timing)

// A move that the server turned down. It may be worth asking again once the booking has changed.
pub data Refusal { visit: Id, version: Int, session: Id }

// What a plan has to work with.
pub data Openings { sessions: List<Session>, refusals: List<Refusal> = [], timing: Timing }

// Sorts the families that were canceled most often first, and then those with the longest journeys.
// The rest of the key only makes every run agree on the order.
fn by_priority(visits: [Visit]) -> List<Visit> {
  claim is_permutation(result, visits)
  claim every later in 0..result.size {
    every earlier in 0..later { not outranks(result[later], result[earlier]) }
  }

  visits.sorted_by(
    visit => (
      -Int(visit.times_canceled),
      -Int(visit.journey_minutes),
      visit.original.start,
      visit.id[..],
    )
  )
}

fn has_room(session: Session, visit: Visit, moves: [Move]) -> Bool {
  tables = moves.count(move => move.session.id == session.id)
  seats =
    moves.sum(move => if move.session.id == session.id { move.visit.visitors.size } else { 0 })
  tables < session.free_tables and visit.visitors.size <= session.free_seats - seats
}

fn share_a_person(a: Visit, b: Visit) -> Bool {
  a.resident == b.resident or a.visitors.any(one => b.visitors.any(other => one.id == other.id))
}

fn clashes(visit: Visit, session: Session, move: Move) -> Bool {
  session.time.overlaps(move.session.time) and share_a_person(visit, move.visit)
}

fn Openings.was_refused(self, visit: Visit, session: Session) -> Bool {
  @refusals.any(
    refusal => refusal.visit == visit.id
      and refusal.version == visit.version
      and refusal.session == session.id
  )
}

// Whether this family can have this session, once these moves have been made.
fn Openings.fits(self, visit: Visit, session: Session, moves: [Move]) -> Bool {
  suits(visit, session, @timing)
    and has_room(session, visit, moves)
    and not moves.any(move => clashes(visit, session, move))
    and not @was_refused(visit, session)
}

fn Openings.has_place_for(self, visit: Visit, moves: [Move]) -> Bool {
  @sessions.any(session => @fits(visit, session, moves))
}

// Returns the position of the first waiting family that would have no session left after this move,
// but has one without it. If there's no such family, it returns how many are waiting.
fn Openings.first_shut_out(self, move: Move, waiting: [Visit], moves: [Move]) -> Size {
  after = moves + [move]
  waiting.find_where(other => not @has_place_for(other, after) and @has_place_for(other, moves))
    else waiting.size
}

fn distance(a: Moment, b: Moment) -> Duration {
  if a < b { b - a } else { a - b }
}

// Returns the session that's nearest to the family's original time, but passes over one that's the
// last chance of a family that's still waiting. If they all are, the lowest priority gives way.
fn Openings.choose(self, visit: Visit, waiting: [Visit], moves: [Move]) -> Session? {
  claim if result is some(session) { @sessions.has(session) and @fits(visit, session, moves) }
  claim if result is none { not @has_place_for(visit, moves) }

  nearest_first = @sessions
    .filter(session => @fits(visit, session, moves))
    .sorted_by(session => (distance(session.time.start, visit.original.start), session.time.start))

  var best: Session? = none, most_spared = 0
  for session in nearest_first {
    spared = @first_shut_out(Move { visit: copy visit, session, timing: @timing }, waiting, moves)
    if best is none or spared > most_spared { (best, most_spared) = (session, spared) }
    if spared == waiting.size { break }
  }

  best
}

// Returns a move for each visit that can be placed, in order of priority.
pub fn plan(visits: [Visit], openings: Openings) -> List<Move> {
  claim every move in result {
    visits.has(move.visit) and openings.sessions.has(move.session)
  }

  claim if has_distinct_ids(openings.sessions) { none_overfilled(openings.sessions, result) }
  claim nobody_double_booked(result)

  // A family is only left out if nothing fitted at their turn, when no lower priority had been
  // served.
  claim every visit in visits {
    result.any(move => move.visit == visit)
      or any turn in 0..=result.size { had_no_place(visit, openings, result[..turn]) }
  }

  queue = by_priority(visits)
  var moves = List<Move>()
  spec var turns: [Int] = []  // how many moves had been planned when each family's turn came
  for at, visit in queue {
    invariant turns.size == at
    invariant every later in at..queue.size { none_outranked_by(queue[later], moves) }
    invariant every done in 0..at {
      0 <= turns[done] <= moves.size
        and ((turns[done] < moves.size and moves[turns[done]].visit == queue[done])
          or had_no_place(queue[done], openings, moves[..turns[done]]))
    }

    spec turns = turns + [moves.size]
    session = openings.choose(visit, queue[at + 1..], moves) else continue
    moves.push(Move { visit, session, timing: openings.timing })
  }

  moves
}

// ## Terms for the claims

spec fn has_distinct_ids(sessions: [Session]) -> Bool {
  every a in sessions {
    every b in sessions {
      if a.id == b.id { a == b }
    }
  }
}

spec fn none_overfilled(sessions: [Session], moves: [Move]) -> Bool {
  every session in sessions {
    moves.count(move => move.session.id == session.id) <= session.free_tables
      and moves.sum(move => if move.session.id == session.id {
        move.visit.visitors.size
      } else {
        0
      }) <= session.free_seats
  }
}

spec fn nobody_double_booked(moves: [Move]) -> Bool {
  every later in 0..moves.size {
    every earlier in 0..later { can_both_happen(moves[earlier], moves[later]) }
  }
}

spec fn can_both_happen(a: Move, b: Move) -> Bool {
  a.session.time.end <= b.session.time.start
    or b.session.time.end <= a.session.time.start
    or (a.visit.resident != b.visit.resident and every one in a.visit.visitors {
      every other in b.visit.visitors { one.id != other.id }
    })
}

spec fn outranks(a: Visit, b: Visit) -> Bool {
  a.times_canceled > b.times_canceled
    or (a.times_canceled == b.times_canceled and a.journey_minutes > b.journey_minutes)
}

spec fn none_outranked_by(visit: Visit, moves: [Move]) -> Bool {
  every move in moves { not outranks(visit, move.visit) }
}

spec fn had_no_place(visit: Visit, openings: Openings, earlier: [Move]) -> Bool {
  none_outranked_by(visit, earlier) and not openings.has_place_for(visit, earlier)
}
