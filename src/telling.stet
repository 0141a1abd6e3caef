// Tells each family whose new time is confirmed, and finds out how far each of the others got.
import tasks
import zone { Zone }
import ./bookings { Bookings }
import ./messages { Delivery, Messages }
import ./moving { Displaced, timing_now }
import ./visits { Confirmed, Obstacle, Timing, Visit, has_allowance_to_itself }

// Enough that a server that hangs doesn't hold up the call list for long.
const families_at_once = 8
const time_between_checks: Duration = 2s

// What became of the notice of a confirmed time.
pub type Reach =
  | sent(Delivery)
  | perhaps_sent(problem: Text)
  | not_sent(problem: Text)
  | no_phone
  | short_notice
  | too_late

pub type Outcome =
  | rebooked(Confirmed, Reach)
  | unsettled(Visit, Obstacle)
  | withdrawn(Visit)
  | unchecked(problem: Text)

pub data Family { displaced: Displaced, outcome: Outcome }

fn send_once(messenger: Messages, booking: Confirmed, notice: Duration, local: Zone) -> Reach {
  // No message gives a family less warning than they need, however long ago they were moved.
  claim before Messages.send(_, sent, _, _) {
    last timing_now(notice) returned timing and is_fair_warning(sent.visit, timing)
  }

  claim if result is :short_notice {
    last timing_now(notice) returned timing and not is_fair_warning(booking.visit, timing)
  }

  // A message only counts as sent or delivered on the message server's word about this notice.
  claim if result is :sent(status) {
    (any Messages.delivery(_, asked, _) returned answer { asked == booking and answer == status })
      or (any Messages.send(_, sent, _, _) returned answer { sent == booking and answer == status })
  }

  visit = booking.visit
  earlier = messenger.delivery(booking, local) catch e { return :not_sent(e.operator_message()) }
  if earlier is some(delivery) { return :sent(delivery) }

  timing = timing_now(notice)
  if visit.session.time.start <= timing.now { return :too_late }
  if not visit.can_be_warned(timing) { return :short_notice }
  phone = visit.contact.number() else return :no_phone
  delivery = messenger.send(booking, phone, local) catch e {
    problem = e.operator_message()
    return if e.had_no_effect() { :not_sent(problem) } else { :perhaps_sent(problem) }
  }

  :sent(delivery)
}

// The booking is read again here, so what's said never rests on what a move was meant to do.
fn tell(
  server: Bookings,
  messenger: Messages,
  displaced: Displaced,
  listed: [Visit],
  notice: Duration,
  local: Zone,
) -> Outcome {
  // The outcome is about the record that was read back for this family.
  claim before Bookings.visit(_, id) { id == displaced.id }
  claim if result is :rebooked(booking, reach) {
    last Bookings.visit returned visit
      and booking.visit == visit
      and has_allowance_to_itself(visit, listed)
      and last send_once(_, booking, _, _) returned answer
      and answer == reach
  }

  claim if result is :withdrawn(_) {
    last Bookings.visit returned visit and visit.status is :withdrawn
  }

  // No notice goes out for a booking whose allowed visit another one names.
  claim before Messages.send(_, booking, _, _) { has_allowance_to_itself(booking.visit, listed) }

  visit = server.visit(displaced.id) catch e { return :unchecked(e.operator_message()) }
  match visit.standing(listed) {
    :confirmed(booking) => :rebooked(booking, send_once(messenger, booking, notice, local))
    :unsettled(obstacle) => :unsettled(visit, obstacle)
    :withdrawn => :withdrawn(visit)
  }
}

pub fn tell_all(
  server: Bookings,
  messenger: Messages,
  all: [Displaced],
  notice: Duration,
  local: Zone,
) -> List<Family> {
  // Each family comes back, in order, with what `tell` found for them.
  claim result.map(family => family.displaced) == all
  claim every family in result {
    any tell(_, _, displaced, _, _, _) returned outcome { family == Family { displaced, outcome } }
  }

  claim before send_once(_, _, warning, _) { warning == notice }
  claim before tell(_, _, _, others, _, _) {
    every displaced in all {
      if displaced.visit is some(visit) { others.has(visit) }
    }
  }

  listed = all.filter_map(displaced => displaced.visit)
  tasks.map(all, max_tasks: families_at_once, displaced => Family {
    displaced,
    outcome: tell(server, messenger, displaced, listed, notice, local),
  })
}

fn Family.awaits_delivery(self) -> Bool {
  @outcome is :rebooked(_, :sent(:queued) | :perhaps_sent(_))
}

// If the message server has nothing to say, what was known before still stands.
fn Family.checked_again(self, messenger: Messages, local: Zone) -> Family {
  claim is_followed_up(self, result)

  :rebooked(booking, _) = @outcome else return self
  if not @awaits_delivery() { return self }

  answer = messenger.delivery(booking, local) catch _ { none }
  delivery = answer else return self
  Family { ..self, outcome: :rebooked(booking, :sent(delivery)) }
}

// Follows the messages that are still on their way, so that staff needn't call those that arrive.
pub fn await_deliveries(
  messenger: Messages,
  edit families: List<Family>,
  wait: Duration,
  local: Zone,
) {
  claim families.size == (old families).size
  claim every at, family in families { is_followed_up((old families)[at], family) }

  deadline = Clock.monotonic() + wait
  while families.any(family => family.awaits_delivery()) {
    invariant families.size == (old families).size

    // Each round only adds news, so the same is true however many there have been.
    invariant every at, family in families { is_followed_up((old families)[at], family) }

    time_left = deadline - Clock.monotonic()
    if time_left <= 0s or tasks.sleep(min(time_between_checks, time_left)) is not :woke { return }
    families = tasks.map(
      families,
      max_tasks: families_at_once,
      family => family.checked_again(messenger, local),
    )
  }
}

// ## Terms for the claims

// The family has their notice and their journey, unless they've only ever been expected at this
// time.
spec fn is_fair_warning(visit: Visit, timing: Timing) -> Bool {
  start = visit.session.time.start
  start > timing.now
    and ((start - timing.now).micros()
        >= timing.notice.micros() + 60_000_000 * visit.journey_minutes
      or (start == visit.original.start and visit.moves <= 1))
}

// Nothing has changed, unless the message server has given news of this family's own notice.
spec fn is_followed_up(earlier: Family, later: Family) -> Bool {
  later == earlier
    or (later.displaced == earlier.displaced
      and earlier.outcome is :rebooked(booking, _)
      and later.outcome is :rebooked(same, :sent(status))
      and same == booking
      and any Messages.delivery(_, asked, _) returned answer {
        asked == booking and answer == status
      })
}
