// Carries out a plan, and makes a new one whenever a move doesn't go through.
import ./bookings { Bookings, Closure }
import ./plan { Move, Openings, Refusal }
import ./visits { Id, Timing, Visit, can_attend, has_allowance_to_itself, suits }

// After this many, a person is likelier to get somewhere than another try is.
const max_refusals = 5

// Why this run didn't move a visit.
pub type Setback = no_session | refused | unconfirmed(problem: Text) | not_tried

// A displaced visit, as it was last listed. `visit` is none if its record couldn't be read.
pub data Displaced { id: Id, visit: Visit?, setback: Setback? }

type Progress {
  // Every visit that has been listed, even if a later list leaves it out.
  listed: Map<Id, Visit?> = Map(),
  setbacks: Map<Id, Setback> = Map(),
  refusals: List<Refusal> = [],
  in_doubt: List<Move> = [],
}

pub fn timing_now(notice: Duration) -> Timing {
  claim last Clock.now returned now and result.now == now and result.notice == notice

  Timing { now: Clock.now(), notice }
}

fn Progress.refusals_of(self, id: Id) -> Size { @refusals.count(refusal => refusal.visit == id) }

fn Progress.is_in_doubt(self, id: Id) -> Bool { @setbacks.get(id) is some(:unconfirmed(_)) }

// Plans for the visits that still need moving, and notes why each would stay if the run ended now.
fn Progress.next_moves(edit self, closure: Closure, timing: Timing) -> List<Move> {
  // Every family that may be moved is in the plan, once, and it has all of the sessions.
  claim before plan.plan(waiting, openings) {
    openings.sessions == closure.sessions
      and openings.refusals == (old self).refusals
      and openings.in_doubt == (old self).in_doubt
      and waiting.all_distinct(visit => visit.id)
      and every visit in closure.readable() {
        waiting.has(visit)
          or not may_be_moved(visit, closure)
          or (old self).refusals.count(refusal => refusal.visit == visit.id) >= 5
      }
  }

  // The plan is followed as it stands, apart from the families whose last move is in doubt.
  claim last plan.plan returned planned
    and result == planned.filter(move => @setbacks.get(move.visit.id) is not some(:unconfirmed(_)))
  claim result.all_distinct(move => move.visit.id)
  claim every move in result { may_be_moved(move.visit, closure) }

  // Nobody who has been listed is forgotten, and nor is a move that's in doubt.
  claim every id, _ in closure.visits { @listed.has(id) }
  claim every id, _ in (old self).listed { @listed.has(id) }
  claim @in_doubt == old @in_doubt

  for id, record in closure.visits { @listed[id] = record }

  readable = closure.readable()
  waiting = readable.filter(
    visit => visit.needs_moving()
      and not visit.shares_allowance(readable)
      and @refusals_of(visit.id) < max_refusals
  )

  // A move that's in doubt may still happen, so its family stays in the plan to keep them a place.
  moves = plan.plan(waiting, Openings {
    sessions: closure.sessions,
    refusals: @refusals,
    in_doubt: @in_doubt,
    timing,
  })

  for visit in waiting {
    if @is_in_doubt(visit.id) { continue }
    @setbacks[visit.id] = if moves.any(move => move.visit.id == visit.id) {
      :not_tried
    } else if @refusals_of(visit.id) > 0 {
      :refused
    } else {
      :no_session
    }
  }

  moves.filter(move => not @is_in_doubt(move.visit.id))
}

// Returns whether the server accepted the move.
fn Progress.make_move(edit self, server: Bookings, move: Move) -> Bool {
  // A session is only ruled out for a family if the server refused that move.
  claim @refusals == old @refusals
    or (Bookings.move(_, move) returned :refused
      and @refusals
        == old @refusals + [
          Refusal { visit: move.visit.id, version: move.visit.version, session: move.session.id },
        ])

  // Later plans hear of each move that got no clear answer, and of no other.
  claim last Bookings.move(_, move) returned answer
    and @in_doubt == if answer is :unconfirmed(_) { old @in_doubt + [move] } else { old @in_doubt }

  visit = move.visit
  match server.move(move) {
    :accepted => {
      _ = @setbacks.swap_remove(visit.id)
      return true
    }
    :refused => {
      @refusals.push(Refusal { visit: visit.id, version: visit.version, session: move.session.id })
      @setbacks[visit.id] = :refused
    }
    :unconfirmed(problem) => {
      @in_doubt.push(move)
      @setbacks[visit.id] = :unconfirmed(problem)
    }
  }

  false
}

// Stops at the first move that has become too soon or isn't accepted, since the later ones could
// take that family's other choices. Returns whether they were all accepted.
fn Progress.make_moves(edit self, server: Bookings, moves: [Move], notice: Duration) -> Bool {
  // The moves are made in the plan's order, and each only if all before it were accepted.
  claim before Bookings.move(_, move) {
    Bookings.move.calls.size < moves.size
      and move == moves[Bookings.move.calls.size]
      and every Bookings.move(_, _) returned answer { answer is :accepted }
  }

  claim identical(@listed, (old self).listed)

  for move in moves {
    if not suits(move.visit, move.session, timing_now(notice)) { return false }
    if not @make_move(server, move) { return false }
  }

  true
}

// Moves as many visits as it can, and returns every displaced visit, moved or not.
pub fn move_all(server: Bookings, first: Closure, notice: Duration) -> List<Displaced> {
  claim every id, _ in first.visits { result.any(displaced => displaced.id == id) }

  // Each plan is made for the time that the clock has just given, and for the notice asked for.
  claim before plan.plan(_, openings) {
    last timing_now(notice) returned timing and openings.timing == timing
  }

  // A move is only asked for while the family can still attend, however long the earlier ones took.
  claim before Bookings.move(_, move) {
    last timing_now(notice) returned timing and can_attend(move.visit, move.session, timing)
  }

  // It goes by the latest list that was read.
  claim before Bookings.move(_, move) {
    (Bookings.closure never called and may_be_moved(move.visit, first))
      or (last Bookings.closure returned latest and may_be_moved(move.visit, latest))
  }

  var progress = Progress {}, closure = copy first
  loop {
    invariant (Bookings.closure never called and identical(closure, first))
      or (last Bookings.closure returned latest and identical(closure, latest))
    invariant every id, _ in first.visits { progress.listed.has(id) or closure.visits.has(id) }

    moves = progress.next_moves(closure, timing_now(notice))
    if progress.make_moves(server, moves, notice) { break }

    closure = server.closure() catch e {
      Log.line("rebook: can't read the closure again, so no more visits will be moved: {e}")
      break
    }
  }

  progress.listed.map((id, visit) => Displaced { id, visit, setback: progress.setbacks.get(id) })
}

// ## Terms for the claims

// A visit that this list shows in a closed session, that's still wanted, and whose allowed visit no
// other booking on the list names.
spec fn may_be_moved(visit: Visit, closure: Closure) -> Bool {
  closure.readable().has(visit)
    and not visit.session.is_open
    and visit.status is not :withdrawn
    and has_allowance_to_itself(visit, closure.readable())
}
