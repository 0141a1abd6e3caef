// Searches for a session for each family, shifting those ahead of them to make room. Parties and
// sessions are known by their positions here. None of this is proved, so a plan checks its answer.
import ./visits { Session }

pub data Party {
  seats: Size,
  choices: List<Size>,    // the sessions that suit it, best first
  relatives: List<Size>,  // the other parties that have its resident or one of its visitors
}

// Where a party was before it was shifted.
data Shift { party: Size, from: Size? }

type Seating {
  parties: [Party],
  sessions: [Session],
  places: List<Size?>,       // each party's session
  seated: List<List<Size>>,  // each session's parties
  history: List<Shift> = [],
}

fn Seating.put(edit self, party: Size, place: Size?) {
  if @places[party] is some(from) { @seated[from].retain(other => other != party) }
  if place is some(to) { @seated[to].push(party) }
  @places[party] = place
}

fn Seating.shift(edit self, party: Size, place: Size?) {
  @history.push(Shift { party, from: @places[party] })
  @put(party, place)
}

fn Seating.undo_to(edit self, mark: Size) {
  for shift in @history.split_off(mark).reversed() { @put(shift.party, shift.from) }
}

fn Seating.is_busy_during(self, party: Size, session: Size) -> Bool {
  @places[party] is some(place) and @sessions[place].time.overlaps(@sessions[session].time)
}

// Whether a party can be in this session, beside those of the others that count.
fn Seating.fits_among(self, party: Size, session: Size, counts: fn(Size) -> Bool) -> Bool {
  var tables = 1, seats: Int = @parties[party].seats
  for other in @seated[session] {
    if other == party or not counts(other) { continue }
    tables += 1
    seats += @parties[other].seats
  }

  tables <= @sessions[session].free_tables
    and seats <= @sessions[session].free_seats
    and not @parties[party].relatives.any(
      other => counts(other) and @is_busy_during(other, session)
    )
}

fn Seating.fits(self, party: Size, session: Size) -> Bool { @fits_among(party, session, _ => true) }

fn Seating.is_seated_well(self, party: Size) -> Bool {
  @places[party] is some(place) and @fits(party, place)
}

// Who might have to leave for this party: its relatives, and then the lowest priority first.
fn Seating.in_the_way(self, party: Size, session: Size) -> List<Size> {
  @parties[party].relatives.filter(other => @is_busy_during(other, session))
    + @seated[session].sorted().reversed()
}

// Gives a party its best session that has room, or else makes room by a chain of at most `reach`
// shifts. Everyone who had a session still has one. If it returns false, nothing has changed.
fn Seating.seat(edit self, party: Size, reach: Size, edit tried: Set<Size>) -> Bool {
  choices = @parties[party].choices
  if choices.first_where(session => @fits(party, session)) is some(session) {
    @shift(party, session)
    return true
  }

  if reach == 0 { return false }
  for session in choices {
    if tried.has(session) { continue }
    tried.add(session)

    start = @history.size
    others = @in_the_way(party, session)
    @shift(party, session)
    for other in others {
      mark = @history.size
      @shift(other, none)
      if not @seat(other, reach - 1, edit tried) { @undo_to(mark) }
      if @is_seated_well(party) { return true }
    }

    @undo_to(start)
  }

  false
}

// Short chains are tried first, since they take fewer families away from their best session.
// Returns whether anyone else was shifted.
fn Seating.admit(edit self, party: Size) -> Bool {
  @history.clear()
  for reach in [1, 2, @sessions.size] {
    var tried = Set<Size>()
    if @seat(party, reach, edit tried) { break }
  }

  @history.size > 1
}

// The first party before `end` that was left out, and would now fit but for later ones.
fn Seating.first_passed_over(self, end: Size) -> Size? {
  for party, place in @places[..end] {
    if place is not none { continue }
    for session in @parties[party].choices {
      if @fits_among(party, session, other => other < party) { return party }
    }
  }

  none
}

// Returns each party's session, if it has one. The parties are in order of priority, and none ever
// loses its place to a later one.
pub fn arrange(parties: [Party], sessions: [Session]) -> List<Size?> {
  var seating = Seating {
    parties,
    sessions,
    places: List.filled(parties.size, none),
    seated: List.filled(sessions.size, []),
  }

  var next: Size = 0
  while next < parties.size {
    // Shifts can free the seats that an earlier party lacked, and then the queue goes back to it.
    // That can't go on forever, since each time a party gains a place and none ahead of it loses
    // one.
    if seating.admit(next) and seating.first_passed_over(next) is some(earlier) {
      for later in earlier..=next { seating.put(later, none) }
      next = earlier
    } else {
      next += 1
    }
  }

  seating.places
}
