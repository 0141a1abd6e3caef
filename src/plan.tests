import random
import ./samples { adult, child, hours, march, session_on, usual_timing, visit_by }
import ./visits { Original }

// The plan as text, such as "ann:day3 bob:day4".
fn planned(families: [Visit], sessions: [Session], refusals: [Refusal] = []) -> Text {
  plan(families, Openings { sessions, refusals, timing: usual_timing() })
    .map(move => "{move.visit.id}:{move.session.id}")
    .join(" ")
}

test "earlier cancellations come first, and then the longer journey" {
  families = [
    visit_by("near"),
    Visit { ..visit_by("far"), journey_minutes: 300 },
    Visit { ..visit_by("once"), times_canceled: 1 },
    Visit { ..visit_by("twice"), times_canceled: 2 },
  ]
  expect planned(families, [session_on(5), session_on(4), session_on(3)])
    == "twice:day3 once:day4 far:day5"
}

test "a tie goes to the earlier visit, whatever order the server lists them in" {
  morning = Visit { ..visit_by("zoe"), original: Original { session: "am", start: march(2, 9) } }
  families = [visit_by("bob"), morning, visit_by("ann")]
  sessions = [session_on(3), session_on(4)]
  expect planned(families, sessions) == "zoe:day3 ann:day4"
  expect planned(families.reversed(), sessions) == "zoe:day3 ann:day4"
}

test "a family gets the session nearest to their old time, or the earlier of two" {
  visit = Visit { ..visit_by("ann"), original: Original { session: "old", start: march(10, 14) } }
  expect planned([visit], [session_on(4), session_on(12)]) == "ann:day12"
  expect planned([visit], [session_on(12), session_on(8)]) == "ann:day8"
}

test "a party isn't split to fill the last seats" {
  three = Visit { ..visit_by("ann"), visitors: [adult("ann"), adult("al"), adult("amy")] }
  two = Visit { ..visit_by("bob"), visitors: [adult("bob"), child("kit", "bob")] }
  session = Session { ..session_on(3), free_tables: 3 }
  expect planned([three, two, visit_by("cat")], [session]) == "ann:day3 cat:day3"
}

test "neither a resident nor a visitor is booked in two places at once" {
  second = each(
    Visit { ..visit_by("bob"), resident: "resident-ann" },
    Visit { ..visit_by("bob"), visitors: [adult("bob"), adult("ann")] },
  )
  sessions = [
    Session { ..session_on(3), free_tables: 2 },
    Session { ..session_on(3), id: "overlapping", time: hours(3, 15, 17) },
    Session { ..session_on(3), id: "next", time: hours(3, 16, 18) },
  ]
  expect planned([visit_by("ann"), second], sessions) == "ann:day3 bob:next"
}

test "a refusal rules out one session, for one version of one booking" {
  sessions = [session_on(3), session_on(4)]
  refusals = [Refusal { visit: "ann", version: 1, session: "day3" }]
  expect planned([visit_by("ann"), visit_by("bob")], sessions, refusals) == "ann:day4 bob:day3"
  expect planned([Visit { ..visit_by("ann"), version: 2 }], sessions, refusals) == "ann:day3"
}

test "there may be no visits, or no sessions" {
  expect planned([], [session_on(3)]) == ""
  expect planned([visit_by("ann")], []) == ""
}

test "a family that has a choice leaves the only accessible session to one that needs it" {
  far = Visit { ..visit_by("far"), journey_minutes: 300 }
  wheelchair = Visit { ..visit_by("wheelchair"), access_needs: ["step_free"] }
  step_free = Session { ..session_on(3), access: ["step_free"] }
  expect planned([far, wheelchair], [step_free, session_on(4)]) == "far:day4 wheelchair:day3"

  // They don't give way if there's room for both, or if it would cost them their own visit.
  expect planned([far, wheelchair], [Session { ..step_free, free_tables: 2 }, session_on(4)])
    == "far:day3 wheelchair:day3"
  expect planned([far, wheelchair], [step_free]) == "far:day3"
}

test "if every choice shuts a family out, it's the one with the lowest priority" {
  families = [
    Visit { ..visit_by("first"), times_canceled: 2 },
    Visit { ..visit_by("second"), times_canceled: 1, availability: [hours(3, 0, 24)] },
    Visit { ..visit_by("third"), availability: [hours(4, 0, 24)] },
  ]
  expect planned(families, [session_on(3), session_on(4)]) == "first:day4 second:day3"
}

test "a family that fits nowhere doesn't sway anyone's choice" {
  families = [
    Visit { ..visit_by("first"), times_canceled: 2 },
    Visit { ..visit_by("nowhere"), times_canceled: 1, availability: [] },
    Visit { ..visit_by("third"), availability: [hours(3, 0, 24)] },
  ]
  expect planned(families, [session_on(3), session_on(4)]) == "first:day4 third:day3"
}

test "a family doesn't give way to the lowest priority at the cost of one in between" {
  families = [
    Visit { ..visit_by("first"), times_canceled: 3 },
    Visit { ..visit_by("second"), times_canceled: 2, availability: [hours(4, 0, 24)] },
    Visit { ..visit_by("third"), times_canceled: 1, availability: [hours(4, 0, 24)] },
    Visit { ..visit_by("last"), availability: [hours(3, 0, 24)] },
  ]
  expect planned(families, [session_on(3), Session { ..session_on(4), free_tables: 2 }])
    == "first:day3 second:day4 third:day4"
}

test "several families shift to make room for a large party, and the others stay put" {
  families = [
    visit_by("ann"),
    visit_by("bob"),
    visit_by("cat"),
    Visit {
      ..visit_by("dee"),
      visitors: [adult("dee"), child("kit", "dee"), child("lou", "dee")],
      availability: [hours(3, 0, 24)],
    },
  ]
  sessions = [3, 4].map(day => Session { ..session_on(day), free_tables: 4 })
  expect planned(families, sessions) == "ann:day3 bob:day4 cat:day4 dee:day3"
}

test "a large plan fills every table" {
  families = List.filled_by(300, n => Visit { ..visit_by("family{n}"), journey_minutes: u32(n) })
  sessions =
    List.filled_by(28, n => Session { ..session_on(3 + n), free_tables: 8, free_seats: 30 })
  expect plan(families, Openings { sessions, timing: usual_timing() }).size == 28 * 8
}

// ## Generated closures
// There are few of everything, so that families often tie, share a resident or want the same table.

type Few = Int where 0 <= it <= 3

// A family whose resident is none visits someone whom no other family does.
data Applicant { canceled: Few, journey: Few, children: Few, resident: Few?, days: List<Few> }
data Sitting { day: Few, tables: Few, seats: Few, allows_children: Bool }

// Whether a family could have had a sitting beside these others, worked out from the README.
fn could_have(family: Applicant, at: Int, sittings: [Sitting], others: [(Applicant, Int)]) -> Bool {
  sitting = sittings[at]
  there = others.filter(((_, place)) => place == at)
  family.days.has(sitting.day)
    and (family.children == 0 or sitting.allows_children)
    and there.size < sitting.tables
    and there.sum(((other, _)) => 1 + other.children) + 1 + family.children <= 2 * sitting.seats
    and (family.resident is none
      or not others.any(
        ((other, place)) => other.resident == family.resident and sittings[place].day == sitting.day
      ))
}

// The plan, as each move's position among the applicants and among the sittings.
fn places(applicants: [Applicant], sittings: [Sitting]) -> List<(Int, Int)> {
  families = List.filled_by(applicants.size, n => Visit {
    ..visit_by("{n}"),
    times_canceled: applicants[n].canceled,
    journey_minutes: u32(applicants[n].journey),
    resident: if applicants[n].resident is some(number) { "{number}" } else { "only-{n}" },
    visitors: [adult("{n}")] + List.filled_by(applicants[n].children, c => child("{n}.{c}", "{n}")),
    availability: applicants[n].days.map(day => hours(5 + day, 0, 24)),
  })

  sessions = List.filled_by(sittings.size, n => Session {
    ..session_on(5 + sittings[n].day),
    id: "{n}",
    free_tables: sittings[n].tables,
    free_seats: 2 * sittings[n].seats,
    allows_children: sittings[n].allows_children,
  })

  plan(families, Openings { sessions, timing: usual_timing() })
    .map(move => (position(move.visit.id), position(move.session.id)))
}

fn position(id: Str) -> Int { id.to_int() else panic("each id here is a position") }

test "each family is moved at most once, and is never left out for one with lower priority" (
  applicants: List<Applicant>,
  sittings: List<Sitting>,
) {
  var placed = List<(Applicant, Int)>(), moved = Set<Int>()
  for (who, place) in places(applicants, sittings) {
    expect not moved.has(who) and could_have(applicants[who], place, sittings, placed)
    moved.add(who)
    placed.push((applicants[who], place))
  }

  for who, family in applicants {
    if moved.has(who) { continue }
    ahead = placed.filter(
      ((other, _)) => (other.canceled, other.journey) >= (family.canceled, family.journey)
    )
    for place in 0..sittings.size { expect not could_have(family, place, sittings, ahead) }
  }
}

// ## Crowded closures
// There are about as many families as places, so who is left out depends on where the others go.

fn few(edit rng: random.Rng) -> Few { Few(rng.below(4)) }

// The families are in order of priority, and each can only come on some days.
fn crowded_closure(edit rng: random.Rng) -> (List<Applicant>, List<Sitting>) {
  applicants = List.filled_by(7, n => Applicant {
    canceled: 3 - n / 4,
    journey: 3 - n % 4,
    children: rng.below(3),
    resident: few(edit rng),
    days: List.filled_by(1 + rng.below(3), _ => few(edit rng)),
  })

  sittings = List.filled_by(5, _ => Sitting {
    day: few(edit rng),
    tables: 1 + rng.below(3),
    seats: 1 + rng.below(3),
    allows_children: rng.below(4) > 0,
  })

  (applicants, sittings)
}

fn who_is_placed(applicants: [Applicant], sittings: [Sitting]) -> List<Int> {
  places(applicants, sittings).map(((who, _)) => who)
}

test "no family loses their visit because others with lower priority need one too" (seed: u32) {
  var rng = random.new(seed)
  for _ in 0..20 {
    (applicants, sittings) = crowded_closure(edit rng)
    placed = who_is_placed(applicants, sittings)
    for count in 1..applicants.size {
      // If the rest of the queue changes anything, the first family that it affects gains a visit.
      alone = who_is_placed(applicants[..count], sittings)
      for who in 0..count {
        if placed.has(who) and not alone.has(who) { break }
        expect placed.has(who) == alone.has(who)
      }
    }
  }
}

// Whether families that are free on these days could all have a table, by trying every way.
fn could_all_sit(days: [List<Few>], edit sittings: List<Sitting>) -> Bool {
  first = days.first() else return true
  for at in 0..sittings.size {
    if sittings[at].tables == 0 or not first.has(sittings[at].day) { continue }
    sittings[at].tables -= 1
    is_possible = could_all_sit(days[1..], edit sittings)
    sittings[at].tables += 1
    if is_possible { return true }
  }

  false
}

test "if only tables are short, a family is placed whenever those ahead could make room" (
  seed: u32,
) {
  var rng = random.new(seed)
  for _ in 0..20 {
    (drawn, roomy) = crowded_closure(edit rng)
    applicants = drawn.map(family => Applicant { ..family, children: 0, resident: none })
    var sittings = roomy.map(sitting => Sitting { ..sitting, seats: 3 })
    placed = who_is_placed(applicants, sittings)
    for who, family in applicants {
      ahead = placed.filter(other => other < who).map(other => applicants[other].days)
      expect placed.has(who) == could_all_sit(ahead + [family.days], edit sittings)
    }
  }
}

test "seats that are freed by a shift go first to a family that was left out earlier" {
  parties: List<(Few, Few, List<Few>)> = [
    (1, 3, [3, 1]),
    (1, 2, [0]),
    (1, 2, [1, 0, 2]),
    (2, 2, [3, 2]),
    (1, 1, [1, 0]),
    (1, 1, [1, 0, 2]),
    (1, 2, [2, 3]),
  ]
  applicants = parties.map(((children, resident, days)) => Applicant {
    canceled: 0,
    journey: 0,
    children,
    resident,
    days,
  })

  rooms: List<(Few, Few, Few)> = [(0, 1, 1), (3, 3, 1), (1, 2, 2), (3, 2, 3), (2, 1, 1)]
  sittings =
    rooms.map(((day, tables, seats)) => Sitting { day, tables, seats, allows_children: true })
  expect who_is_placed(applicants, sittings) == [0, 1, 2, 3, 4, 5]
}
