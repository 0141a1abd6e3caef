import ./samples { adult, child, hours, march, session_on, usual_timing, visit_by }

fn suits_day(visit: Visit, day: Int) -> Bool { suits(visit, session_on(day), usual_timing()) }

test "a session has to be open, and meet every access need" {
  visit = Visit { ..visit_by("ann"), access_needs: ["step_free", "hearing_loop"] }
  session = Session { ..session_on(5), access: ["hearing_loop", "quiet", "step_free"] }
  expect suits(visit, session, usual_timing())
  expect not suits(visit, Session { ..session, access: ["step_free"] }, usual_timing())
  expect not suits(visit, Session { ..session, is_open: false }, usual_timing())
}

test "a family has to be available for the whole session" {
  availability = [hours(7, 15, 20), hours(5, 14, 16), hours(6, 9, 15)]
  visit = Visit { ..visit_by("ann"), availability }
  expect suits_day(visit, 5)
  expect not suits_day(visit, each(6, 7, 8))
  expect not suits_day(Visit { ..visit, availability: [] }, 5)
}

test "another booking rules a session out, unless it only touches it" {
  visit = Visit { ..visit_by("ann"), busy: [hours(5, 15, 17), hours(6, 12, 14), hours(6, 16, 17)] }
  expect not suits_day(visit, 5)
  expect suits_day(visit, 6)
}

test "the allowed visit has to last until the session ends" {
  valid = Period { start: march(5, 0), end: march(7, 15) }
  visit = Visit { ..visit_by("ann"), allowance: Allowance { id: "a", valid } }
  expect suits_day(visit, 6)
  expect not suits_day(visit, each(4, 7))
  expect not suits_day(Visit { ..visit, allowance: none }, 6)
}

test "a child comes with their own adult, to a session that takes children" {
  visit = Visit { ..visit_by("ann"), visitors: [child("kit", "ann"), adult("ann")] }
  expect suits_day(visit, 5)
  expect not suits(visit, Session { ..session_on(5), allows_children: false }, usual_timing())
}

test "no session suits a party that lacks an adult" {
  parties: List<List<Visitor>> = [
    [],
    [child("kit", "ann")],
    [adult("bob"), child("kit", "ann")],
    [adult("ann"), child("kit", none)],
    [adult("ann"), child("kit", "kit")],
    [adult("ann"), child("kit", "ann"), child("lou", "kit")],
  ]
  for visitors in parties {
    expect not suits_day(Visit { ..visit_by("ann"), visitors }, 5)
  }
}

test "a new time leaves the notice and the journey" {
  // The session on the 3rd starts in 53 hours, of which 24 are notice.
  expect suits_day(Visit { ..visit_by("ann"), journey_minutes: 29 * 60 }, 3)
  expect not suits_day(Visit { ..visit_by("ann"), journey_minutes: 29 * 60 + 1 }, 3)
}

test "another room at the same time needs no notice, until it has begun" {
  expect suits(visit_by("ann"), session_on(2), Timing { now: march(2, 13), notice: 24h })
  expect not suits(visit_by("ann"), session_on(2), Timing { now: march(2, 14), notice: 0s })
}

test "a family that was moved to another time needs notice to come at their first one" {
  visit = Visit {
    ..visit_by("ann"),
    moves: 1,
    session: Session { ..session_on(9), is_open: false },
  }

  expect not suits(visit, session_on(2), Timing { now: march(2, 13), notice: 24h })
  expect suits(visit, session_on(2), usual_timing())
}

test "a booking is only confirmed if everything about it is in order" {
  moved = Visit { ..visit_by("ann"), session: session_on(5) }
  expect moved.standing([]) is :confirmed(_)
  expect visit_by("ann").standing([]) == :unsettled(:room_closed)
  expect Visit { ..moved, status: :withdrawn }.standing([]) == :withdrawn
  expect Visit { ..moved, status: :pending }.standing([]) == :unsettled(:awaiting_approval)
  expect Visit { ..moved, visitors: [child("kit", "ann")] }.standing([]) == :unsettled(:lacks_adult)

  allowance: Allowance? = each(none, some(Allowance { id: "expired", valid: hours(2, 0, 24) }))
  expect Visit { ..moved, allowance }.standing([]) == :unsettled(:no_allowance)

  reopened = Session { ..visit_by("ann").session, is_open: true }
  expect Visit { ..moved, session: reopened }.standing([]) == :unsettled(:room_reopened)
}

test "an allowed visit is only shared with another booking that the same resident still has" {
  ann = Visit { ..visit_by("ann"), session: session_on(5) }
  bob = Visit { ..visit_by("bob"), resident: ann.resident, allowance: ann.allowance }
  expect ann.standing([ann, Visit { ..bob, status: each(:confirmed, :pending) }])
    == :unsettled(:shared_allowance)

  others = [
    visit_by("ann"),
    Visit { ..bob, status: :withdrawn },
    Visit { ..bob, resident: "someone else" },
    Visit { ..bob, allowance: visit_by("bob").allowance },
    Visit { ..bob, allowance: none },
  ]
  expect ann.standing(others) is :confirmed(_)
}
