// These tests run the real main against fake servers, on a simulated network and clock.
import json
import tasks
import server/scenarios {
  Behavior, CommandResult, PeerResponse, Peers, checkpoint, peer_address, run_command, set_peer,
  set_peer_behavior, start_command, wait,
}
import ./fakes { Servers }
import ./samples { adult, child, closed_session, hours, march, session_on, visit_by, whole_month }
import ./visits { Allowance, Contact, Id, Original, Period, Session, Status, Visit }

with scenarios
with Peers = Servers {}

fn with_closure(families: [Visit], sessions: [Session], story: fn()) {
  Peers.open_with(families, sessions)
  variables: [Str] = [
    "BOOKINGS_URL={peer_address("bookings")}",
    "BOOKINGS_TOKEN=bookings-token",
    "MESSAGES_URL={peer_address("messages")}",
    "MESSAGES_TOKEN=messages-token",
  ]
  scenarios.run(main, autostart: false, settings: variables, story)
}

// ## Moving visits

test "families are moved whole, in order of priority, and only once" {
  families = [
    visit_by("ann"),
    Visit { ..visit_by("bob"), times_canceled: 1, visitors: [adult("bob"), child("kit", "bob")] },
    Visit { ..visit_by("cat"), times_canceled: 2, status: :withdrawn },
  ]
  with_closure(families, [session_on(3), session_on(4), session_on(5)], () => {
    for _ in 0..2 {
      expect run_command("C1").exit_code == 0
      expect Peers.placements() == "ann:day4 bob:day3 cat:closed"
    }
  })
}

test "--notice keeps a family out of a session that's too soon" {
  with_closure([visit_by("ann")], [session_on(3), session_on(4)], () => {
    expect run_command("C1 --notice 72h").exit_code == 0
    expect Peers.placements() == "ann:day4"
  })
}

test "two bookings on one allowed visit are left for staff, until one of them gives it up" {
  ann = visit_by("ann")
  bob = Visit { ..visit_by("bob"), resident: ann.resident, allowance: ann.allowance }
  with_closure([ann, bob, visit_by("cat")], [session_on(3), session_on(4), session_on(5)], () => {
    run = run_command("C1")
    expect run.stdout.starts_with("Call list: 2 families")
    expect run.stdout.count("No new time. Another booking names the same allowed visit") == 2
    expect Peers.placements() == "ann:closed bob:closed cat:day3"
      and Peers.recipients() == "phone-cat"

    Peers.visits[0].status = :withdrawn
    expect run_command("C1").exit_code == 0
    expect Peers.placements() == "ann:closed bob:day4 cat:day3"
      and Peers.recipients() == "phone-bob phone-cat"
  })
}

test "a booking that staff moved isn't announced while another names its allowed visit" {
  ann = Visit { ..visit_by("ann"), session: session_on(3), moves: 1 }
  bob = Visit { ..visit_by("bob"), resident: ann.resident, allowance: ann.allowance }
  with_closure([ann, bob], [session_on(4)], () => {
    run = run_command("C1")
    expect run.stdout.starts_with("Call list: 2 families") and not run.stdout.contains("3 Mar")
    expect Peers.placements() == "ann:day3 bob:closed" and Peers.recipients() == ""
  })
}

// ## The present time

fn session_in(delay: Duration, id: Id) -> Session {
  start = Clock.now() + delay
  Session { ..session_on(3), id, time: Period { start, end: start + 2h } }
}

// A visit that was booked for the same time as this session, in a room that has closed.
fn visit_during(session: Session, name: Id) -> Visit {
  Visit {
    ..visit_by(name),
    session: Session { ..closed_session(), time: session.time },
    original: Original { session: "closed", start: session.time.start },
  }
}

test "the notice and the journey are counted from the present time" {
  (command, notice) = each(("C1", 24h), ("C1 --notice 40h", 40h))
  with_closure([visit_by("ann")], [], () => {
    // The nearer of these to the old time is the one that's too soon.
    Peers.visits[0].original.start = Clock.now()
    Peers.sessions = [
      session_in(notice + 30m - 1s, "too-soon"),
      session_in(notice + 30m + 5s, "in-time"),
    ]
    expect run_command(command).exit_code == 0
    expect Peers.placements() == "ann:in-time"
  })
}

test "another room at the same time is only taken if that time is still to come" {
  (delay, placement) = each((5s, "ann:same-time"), (0s, "ann:day4"))
  with_closure([], [], () => {
    same_time = session_in(delay, "same-time")
    Peers.open_with([visit_during(same_time, "ann")], [same_time, session_on(4)])
    expect run_command("C1").exit_code == 0
    expect Peers.placements() == placement
  })
}

test "a session that begins while other families are being moved is given up for a later one" {
  with_closure([], [], () => {
    same_time = Session { ..session_in(2s, "same-time"), free_tables: 2 }
    Peers.open_with(
      [visit_by("ann"), visit_during(same_time, "bob")],
      [same_time, session_on(3), session_on(4)],
    )
    Peers.visits[0].times_canceled = 1
    set_peer_behavior("bookings", Behavior { path: "/closures/C1/visits/ann/move", delay: 4s })
    run = run_command("C1")
    expect Peers.placements() == "ann:day3 bob:day4" and run.exit_code == 0
  })
}

// ## Moves that go wrong

fn ann_and_bob() -> List<Visit> { [visit_by("ann"), visit_by("bob")] }

test "a family whose table was just taken keeps their place in the queue" {
  with_closure(ann_and_bob(), [session_on(3), session_on(4)], () => {
    Peers.meanwhile = :takes_last_table(0)
    _ = run_command("C1")
    expect Peers.placements() == "ann:day4 bob:closed"
  })
}

test "a booking that was just edited still gets its first choice" {
  with_closure(ann_and_bob(), [session_on(3), session_on(4)], () => {
    Peers.meanwhile = :edits_booking(0)
    _ = run_command("C1")
    expect Peers.placements() == "ann:day3 bob:day4"
  })
}

test "a session that refuses one family goes to another" {
  with_closure(ann_and_bob(), [session_on(3), session_on(4)], () => {
    Peers.barred = ["ann:day3"]
    _ = run_command("C1")
    expect Peers.placements() == "ann:day4 bob:day3"
  })
}

test "a family that's refused five times is left for staff" {
  sessions = List.filled_by(8, n => session_on(3 + n))
  with_closure(ann_and_bob(), sessions, () => {
    Peers.barred = sessions.map(session => "ann:{session.id}")
    since = checkpoint()
    expect run_command("C1").stdout.contains("No new time. The bookings server refused each")
    expect since.outgoing_calls("POST /closures/C1/visits/ann").size == 5
    expect Peers.placements() == "ann:closed bob:day3"
  })
}

test "a place is kept for a move that went unanswered, and the others go ahead" {
  with_closure(ann_and_bob(), [session_on(3), session_on(4)], () => {
    response = each(PeerResponse.stall, :drop, :status(500), :status(429), :status(403))
    set_peer_behavior("bookings", Behavior { path: "/closures/C1/visits/ann/move", response })
    expect run_command("C1").stdout.contains("No new time. A move wasn't confirmed")
    expect Peers.placements() == "ann:closed bob:day4"
  })
}

test "a move that arrives late doesn't find its resident booked with another family" {
  ann = visit_by("ann")
  bob = Visit { ..visit_by("bob"), resident: ann.resident }
  with_closure([ann, bob], [Session { ..session_on(3), free_tables: 2 }, session_on(4)], () => {
    Peers.delays_moves_of = ["ann"]
    Peers.barred = ["bob:day4"]
    _ = run_command("C1")
    Peers.let_late_moves_arrive()
    expect Peers.placements() == "ann:day3 bob:closed"
  })
}

test "if there can't be a new plan, no later family jumps the queue" {
  with_closure(ann_and_bob(), [session_on(3), session_on(4)], () => {
    Peers.barred = ["ann:day3"]
    Peers.listings_left = 1
    run = run_command("C1")
    expect run.stdout.contains("stopped answering before this family's turn")
    expect run.stderr.contains("no more visits will be moved") and run.exit_code == 1
    expect Peers.placements() == "ann:closed bob:closed"
  })
}

test "a family that drops out of a later list is still told" {
  with_closure(ann_and_bob(), [session_on(3), session_on(4), session_on(5)], () => {
    Peers.barred = ["bob:day4"]
    Peers.lists_only_unmoved = true
    expect run_command("C1").exit_code == 0
    expect Peers.placements() == "ann:day3 bob:day5" and Peers.recipients() == "phone-ann phone-bob"
  })
}

// ## Telling families

// What staff can change about a booking without moving it.
type Change = start | end | room | phone

test "only a family that was moved is told, and a second run changes and sends nothing" {
  with_closure(ann_and_bob(), [session_on(3)], () => {
    _ = run_command("C1")
    expect Peers.recipients() == "phone-ann"

    Peers.visits[0].version += 1
    since = checkpoint()
    _ = run_command("C1")
    expect since.outgoing_calls("POST").is_empty() and since.outgoing_calls("PUT").is_empty()
  })
}

test "references that look alike, or that have to be escaped, each get their own notice" {
  names: List<Id> = ["V1", "V1-1", "v1", "V1 ", "V1%20", "V1/1", "V1?1", "V1#1", "Vé"]
  with_closure(
    names.map(name => visit_by(name)),
    [Session { ..session_on(3), free_tables: 9, free_seats: 9 }],
    () => {
      expect run_command("C1").exit_code == 0
      expect Peers.messages.size == names.size
      for name in names { expect Peers.messages.get("{name}-1")?.to == "phone-{name}" }
    },
  )
}

test "a notice and the list give the time by the prison's clocks" {
  with_closure([visit_by("ann")], [session_on(29)], () => {
    expect run_command("C1").stdout.contains("Confirmed for Mon 29 Mar 2027 at 15:00 until 17:00")
    expect Peers.messages.get("ann-1")?.text
      == "Sorry, your visit on Tue 2 Mar 2027 at 14:00 has had to move because a room is closed. "
        + "It is now confirmed for Mon 29 Mar 2027 at 15:00 until 17:00, in Garden Room. Booking ann."
  })
}

test "a move that awaits approval is only announced once it's approved" {
  with_closure([Visit { ..visit_by("ann"), status: :pending }], [session_on(3)], () => {
    run = run_command("C1")
    expect run.stdout.contains("awaiting approval") and not run.stdout.contains("3 Mar")
    expect Peers.placements() == "ann:day3" and Peers.recipients() == ""

    Peers.visits[0].status = :confirmed
    _ = run_command("C1")
    expect Peers.recipients() == "phone-ann"
  })
}

test "a server that accepts a move but doesn't make it gets nobody told" {
  with_closure([visit_by("ann")], [session_on(3)], () => {
    behavior = Behavior { path: "/closures/C1/visits/ann/move", response: :status(200), body: "" }
    set_peer_behavior("bookings", behavior)
    expect run_command("C1").stdout.contains("No new time. The booking is in a closed session.")
    expect Peers.placements() == "ann:closed" and Peers.recipients() == ""
  })
}

test "a move whose reply is lost is found and announced" {
  with_closure([visit_by("ann")], [session_on(3), session_on(4)], () => {
    set_peer_behavior("bookings", Behavior { path: "/closures/C1/visits/ann/move", delay: 20s })
    _ = run_command("C1")
    expect Peers.placements() == "ann:day3" and Peers.recipients() == "phone-ann"
  })
}

test "a family whose new room closes too is moved again, and gets a new notice" {
  with_closure([visit_by("ann")], [session_on(3), session_on(4)], () => {
    _ = run_command("C1")
    Peers.sessions[0].is_open = false
    Peers.visits[0].session.is_open = false
    _ = run_command("C1")
    expect Peers.placements() == "ann:day4" and Peers.recipients() == "phone-ann phone-ann"
  })
}

test "a family whose message no longer matches their booking is called, and isn't sent another" {
  with_closure([visit_by("ann")], [session_on(3)], () => {
    expect run_command("C1").exit_code == 0

    change = each(Change.all)
    edit ann = Peers.visits[0]
    match change {
      :start => ann.session.time = hours(3, 9, 16)
      :end => ann.session.time = hours(3, 14, 15)
      :room => ann.session.room = "Annex"
      :phone => ann.contact.phone = "corrected"
    }

    run = run_command("C1")
    expect run.stdout.starts_with("Call list: 1 family")
    expect run.stdout.contains(
      if change is :phone {
        "went to a number that's no longer"
      } else {
        "gave a different time or room"
      }
    )
    expect Peers.recipients() == "phone-ann"
  })
}

test "a family isn't taken for reached if another run's older notice got there first" {
  with_closure([visit_by("ann")], [session_on(3)], () => {
    expect run_command("C1").exit_code == 0
    Peers.visits[0].session.room = "Annex"
    Peers.sent_meanwhile = Peers.messages.swap_remove("ann-1")
    expect run_command("C1").stdout
      .contains("in Annex. Their message gave a different time or room.")
  })
}

test "a later run sends what the message server missed, unless the visit has begun" {
  with_closure(ann_and_bob(), [session_on(3), session_on(5)], () => {
    set_peer("messages", :down)
    expect run_command("C1").stdout.count("This run couldn't send them a message") == 2
    expect Peers.placements() == "ann:day3 bob:day5" and Peers.recipients() == ""

    set_peer("messages", :ok)
    wait(54h)
    expect run_command("C1").stdout.contains("That time came before they were sent a message.")
    expect Peers.recipients() == "phone-bob"
  })
}

test "a family that can't be told until it's too late to come is called" {
  ann = Visit { ..visit_by("ann"), status: :pending, journey_minutes: 300 }
  with_closure([ann], [session_on(3)], () => {
    _ = run_command("C1")
    wait(march(3, 14) - 10m - Clock.now())
    Peers.visits[0].status = :confirmed

    run = run_command("C1")
    expect run.stdout.starts_with("Call list: 1 family") and Peers.recipients() == ""
  })
}

test "a message that was held up still has to leave the notice and the journey" {
  (command, time_left, is_sent) = each(
    ("C1", 24h + 30m + 5s, true),
    ("C1", 24h + 30m - 1s, false),
    ("C1 --notice 0s", 30m + 5s, true),
    ("C1 --notice 0s", 30m - 1s, false),
  )
  with_closure([Visit { ..visit_by("ann"), moves: 1 }], [], () => {
    session = session_in(time_left, "new")
    Peers.visits[0].session = session
    run = run_command(command)
    expect (Peers.recipients() == "phone-ann") == is_sent
    expect run.stdout.contains("so ask whether they can come") == not is_sent
  })
}

test "a change of room is announced at short notice, unless another time came in between" {
  (moves, recipients) = each((1, "phone-ann"), (2, ""))
  with_closure([], [], () => {
    session = session_in(10m, "same-time")
    Peers.open_with([Visit { ..visit_during(session, "ann"), session, moves }], [])
    _ = run_command("C1")
    expect Peers.recipients() == recipients
  })
}

test "a message that's queued only spares a call if it's delivered in time" {
  (delay, status, news, exit_code) = each(
    (20s, "delivered", "Their message was delivered.", 0),
    (20s, "failed", "Their message couldn't be delivered.", 1),
    (40s, "delivered", "Their message hasn't been delivered yet.", 1),
  )
  with_closure([visit_by("ann")], [session_on(3)], () => {
    Peers.phones["phone-ann"] = "queued"
    (run, _) = tasks.all(
      () => run_command("C1 --wait 30s"),
      () => {
        wait(delay)
        Peers.phones["phone-ann"] = status
      },
    )
    expect run.stdout.contains(news) and run.exit_code == exit_code
  })
}

test "a message that got no reply is followed up, and isn't sent again" {
  with_closure(ann_and_bob(), [session_on(3), session_on(4)], () => {
    Peers.loses_replies_for = "phone-ann"
    Peers.loses_requests_for = "phone-bob"
    run = run_command("C1")
    expect run.stdout.starts_with("Call list: 1 family\n\nbob")
    expect run.stdout.contains("Their message may not have been sent")
    expect Peers.recipients() == "phone-ann"
  })
}

// ## The call list

test "the call list has whoever wasn't placed or reached, in the order that they'd set off" {
  families = [
    visit_by("ann"),
    Visit { ..visit_by("bob"), journey_minutes: 90 },
    Visit { ..visit_by("cat"), contact: Contact { name: "cat", phone: " " } },
    Visit {
      ..visit_by("dee"),
      visitors: [adult("dee"), child("kit", "dee")],
      access_needs: ["step_free", "quiet"],
      journey_minutes: 300,
      times_canceled: 2,
    },
    Visit {
      ..visit_by("eve"),
      visitors: [adult("eve"), child("lou", "absent")],
      original: Original { session: "morning", start: march(2, 9) },
    },
    Visit { ..visit_by("fay"), status: :withdrawn },
  ]
  with_closure(families, [Session { ..session_on(3), free_tables: 9, free_seats: 20 }], () => {
    Peers.phones["phone-bob"] = "failed"
    stdout = """
      Call list: 4 families

      eve, phone-eve, booking eve, resident resident-eve
        Was Tue 2 Mar 2027 at 09:00, party of 2 with 1 child, 30 min journey.
        No new time. The party has no adult, or a child's accompanying adult isn't in it.

      dee, phone-dee, booking dee, resident resident-dee
        Was Tue 2 Mar 2027 at 14:00, party of 2 with 1 child, 300 min journey, canceled 2 times before, needs step_free and quiet.
        No new time. No session with room fits this family.

      bob, phone-bob, booking bob, resident resident-bob
        Was Tue 2 Mar 2027 at 14:00, party of 1, 90 min journey.
        Confirmed for Wed 3 Mar 2027 at 14:00 until 16:00, in Garden Room. Their message couldn't be delivered.

      cat, no phone, booking cat, resident resident-cat
        Was Tue 2 Mar 2027 at 14:00, party of 1, 30 min journey.
        Confirmed for Wed 3 Mar 2027 at 14:00 until 16:00, in Garden Room. There's no phone number to send a message to.

      No call needed: 2 families

      ann, phone-ann, booking ann, resident resident-ann
        Confirmed for Wed 3 Mar 2027 at 14:00 until 16:00, in Garden Room. Their message was delivered.

      fay, phone-fay, booking fay, resident resident-fay
        They have withdrawn.

      """
    for _ in 0..2 {
      expect run_command("C1") == CommandResult { exit_code: 1, stdout }
    }
  })
}

test "a closure may have displaced nobody" {
  with_closure([], [], () => {
    expect run_command("C1")
      == CommandResult { stdout: "Call list: 0 families\n\nNo call needed: 0 families\n" }
  })
}

test "a record that can't be read is listed, and doesn't hold up the others" {
  with_closure(ann_and_bob(), [session_on(3)], () => {
    Peers.garbled = ["ann"]
    run = run_command("C1")
    expect run.stdout.contains("Name unknown, booking ann\n  The booking couldn't be read")
    expect run.exit_code == 1 and Peers.recipients() == "phone-bob"
  })
}

test "a record that can't be read comes first on the list, and one with no allowed visit stays put" {
  with_closure(
    [Visit { ..visit_by("ann"), allowance: none }, visit_by("bob")],
    [session_on(3)],
    () => {
      Peers.garbled = ["bob"]
      run = run_command("C1")
      expect run.stdout.starts_with("Call list: 2 families\n\nName unknown, booking bob")
      expect run.stdout.contains("No new time. The booking has no allowed visit")
      expect Peers.placements() == "ann:closed bob:closed"
    },
  )
}

test "a moved booking that can't be read back is listed without its new time" {
  with_closure([visit_by("ann")], [session_on(3)], () => {
    set_peer("messages", :down)
    _ = run_command("C1")

    set_peer("messages", :ok)
    other = json.encode(Visit { ..visit_by("bob"), session: session_on(3) })
    behavior = each(Behavior { response: :status(500) }, Behavior { body: other })
    set_peer_behavior("bookings", Behavior { ..behavior, path: "/closures/C1/visits/ann" })
    run = run_command("C1")
    expect run.stdout.contains("ann, phone-ann") and run.stdout.contains("look it up")
    expect not run.stdout.contains("3 Mar") and Peers.recipients() == ""
  })
}

// Nothing else in these tests has this day, these times or this room.
fn telltale_session() -> Session {
  start = march(18, 11) + 25m
  Session {
    ..session_on(18),
    id: "telltale",
    room: "Annex",
    time: Period { start, end: start + 2h },
  }
}

fn expect_no_new_time(run: CommandResult, news: Str) {
  expect run.stdout.contains("\n  {news}") and Peers.recipients() == ""
  for clue in ["Thu", "18 Mar", "03-18", "11:25", "13:25", "Annex", "telltale", "Confirmed"] {
    expect not run.stdout.contains(clue)
  }
}

test "a moved booking that isn't confirmed is listed with the reason, and without its time" {
  session = telltale_session()
  moved = Visit { ..visit_by("ann"), session, moves: 1 }
  ends_too_soon = Allowance {
    id: "a",
    valid: Period { start: march(1, 0), end: session.time.end - 1s },
  }

  (visit, news) = each(
    (Visit { ..moved, allowance: ends_too_soon }, "No new time. The booking has no allowed visit"),
    (Visit { ..moved, allowance: none }, "No new time. The booking has no allowed visit"),
    (Visit { ..moved, visitors: [child("kit", "ann")] }, "No new time. The party has no adult"),
    (Visit { ..moved, status: :pending }, "No new time. The move is awaiting approval."),
    (Visit { ..moved, status: :withdrawn }, "They have withdrawn."),
    (Visit { ..moved, session: Session { ..session, is_open: false } }, "No new time. No session"),
    (
      Visit { ..moved, session: Session { ..session, id: "closed" } },
      "No new time. The booking is in its original session",
    ),
  )
  with_closure([visit], [], () => {
    run = run_command("C1")
    expect_no_new_time(run, news)
    expect run.exit_code == if visit.status is :withdrawn { 0 } else { 1 }
  })
}

test "the time that a failed move asked for isn't listed, even if the server's reply has it" {
  (status, news) = each(
    (PeerResponse.status(409), "No new time. The bookings server refused"),
    (PeerResponse.status(422), "No new time. A move wasn't confirmed"),
    (PeerResponse.status(500), "No new time. A move wasn't confirmed"),
  )
  body = each("Holding Thu 18 Mar at 11:25", `{"error":"Holding Thu 18 Mar at 11:25"}`)
  with_closure([visit_by("ann")], [telltale_session()], () => {
    set_peer_behavior("bookings", Behavior {
      path: "/closures/C1/visits/ann/move",
      response: status,
      body,
    })

    expect_no_new_time(run_command("C1"), news)
  })
}

test "a time in a record that can't be read isn't listed" {
  record = json.encode(Visit { ..visit_by("ann"), session: telltale_session(), status: :pending })
  body = record.replace("2027-03-18T11:25:00.000Z", "Thu 18 Mar at 11:25")
  expect body != record
  with_closure([visit_by("ann")], [], () => {
    set_peer_behavior("bookings", Behavior { path: "/closures/C1/visits/ann", body })
    expect_no_new_time(run_command("C1"), "The booking couldn't be read")
  })
}

test "a name can't add a line to the list" {
  contact = Contact { name: "ann\nNo call needed", phone: none }
  with_closure([Visit { ..visit_by("ann"), contact }], [], () => {
    expect run_command("C1").stdout.contains("ann\u{fffd}No call needed, no phone")
  })
}

test "a call list that can't be written exits with 4" {
  with_closure([visit_by("ann")], [], () => {
    process = start_command("C1")
    process.close_output()
    expect process.wait_for_exit(1m) == 4
  })
}

// ## Runs that can't start

test "a mistake in the command line or a setting exits with 2" {
  with_closure([], [], () => {
    expect run_command(
      each(
        "",
        "''",
        "C1 --notice soon",
        "C1 --notice -1h",
        "BOOKINGS_URL=nowhere C1",
        "MESSAGES_TOKEN= C1",
      )
    ).exit_code == 2
  })
}

test "a closure that's unknown or out of reach exits with 3" {
  with_closure([visit_by("ann")], [session_on(3)], () => {
    expect run_command("C2").exit_code == 3
    set_peer("bookings", each(:down, :stall, :status(401), :status(500)))
    expect run_command("C1").exit_code == 3
  })
}

test "nothing is moved on a list that can't be trusted" {
  (visit, session) = (json.encode(visit_by("ann")), json.encode(session_on(3)))
  (time_zone, listed, sessions, complaint) = each(
    ("Europe/Nowhere", "{visit}", "{session}", "no time zone"),
    ("UTC", "{visit},{visit}", "{session}", "listed twice"),
    ("UTC", "{visit}", "{session},{session}", "listed twice"),
    ("UTC", "{visit},\{}", "{session}", "has no id"),
    ("UTC", "{visit}", session.replace(`"free_seats":4`, `"free_seats":-1`), "free_seats"),
  )
  body = "\{\"time_zone\":\"{time_zone}\",\"visits\":[{listed}],\"sessions\":[{sessions}]}"
  with_closure([], [], () => {
    set_peer_behavior("bookings", Behavior { body })
    since = checkpoint()
    run = run_command("C1")
    expect run.exit_code == 3 and run.stderr.contains(complaint)
    expect since.outgoing_calls("POST").is_empty()
  })
}

// ## Faults and races
// The fakes check the rules at each call. These tests check what has to be true in the end.

fn with_three_families(story: fn()) {
  families = [
    visit_by("ann"),
    Visit { ..visit_by("bob"), visitors: [adult("bob"), child("kit", "bob")], times_canceled: 1 },
    Visit { ..visit_by("cat"), journey_minutes: 200 },
  ]
  with_closure(families, [session_on(3), session_on(4)], story)
}

// A run that ends by itself leaves each family either told or on its call list.
fn expect_nobody_forgotten(run: CommandResult) {
  if run.exit_code > 1 { return }
  (call_list, _) = run.stdout.cut_text("No call needed")
  for name in ["ann", "bob", "cat"] {
    expect call_list.contains("booking {name}") or Peers.recipients().contains(name)
  }
}

// One more run finishes the job, just as if nothing had gone wrong.
fn expect_recovery() {
  run = run_command("C1")
  expect run.exit_code == 1 and run.stdout.starts_with("Call list: 1 family\n\nann")
  expect Peers.placements() == "ann:closed bob:day3 cat:day4"
  expect Peers.visits.map(visit => Int(visit.moves)) == [0, 1, 1]
  expect Peers.recipients() == "phone-bob phone-cat"
}

test "whatever fails, each family is moved once and told once" {
  with_three_families(() => {
    expect_nobody_forgotten(simulate(() => run_command("C1")))
    expect_recovery()
  })
}

test "two people can run it at once" {
  with_three_families(() => {
    runs = simulate(only: [], () => tasks.map_index(2, _ => run_command("C1")))
    for run in runs {
      expect run.exit_code == 1 and run.stdout.starts_with("Call list: 1 family\n\nann")
    }

    expect_recovery()
  })
}

test "two people can run it at once while both servers are unreliable" {
  with_three_families(() => {
    for peer in ["bookings", "messages"] { set_peer(peer, :flaky(50)) }
    runs = simulate(only: [], () => tasks.map_index(2, _ => run_command("C1")))
    for run in runs { expect_nobody_forgotten(run) }

    for peer in ["bookings", "messages"] { set_peer(peer, :ok) }
    expect_recovery()
  })
}

test "if the bookings server goes down partway, the list comes soon and has everyone" {
  families = List.filled_by(40, n => visit_by("family{n}"))
  with_closure(families, [Session { ..session_on(3), free_tables: 40, free_seats: 40 }], () => {
    set_peer("bookings", :slow(1s))
    start = Clock.now()
    (run, _) = tasks.all(
      () => run_command("C1"),
      () => {
        wait(10s)
        set_peer("bookings", :stall)
      },
    )
    expect run.stdout.starts_with("Call list: 40 families") and Clock.now() - start < 3m
    expect Peers.recipients() == ""
  })
}

// ## Generated closures
// There are few of everything, so that families often share a resident, an allowed visit or a
// table. Moves are refused often, so most runs take several plans.

type Few = Int where 0 <= it <= 2

data Applicant {
  canceled: Few,
  resident: Few,
  allowance: Few,
  status: Status,
  answers: [Answer; 3],
}

// What stands between a family and each of the three sessions.
type Answer = welcome | unavailable | barred

fn applicant_visit(name: Id, applicant: Applicant) -> Visit {
  var availability = List<Period>()
  for day, answer in applicant.answers {
    if answer is not :unavailable { availability.push(hours(5 + day, 0, 24)) }
  }

  Visit {
    ..visit_by(name),
    status: applicant.status,
    times_canceled: applicant.canceled,
    resident: "R{applicant.resident}",
    allowance: Allowance { id: "A{applicant.allowance}", valid: whole_month() },
    availability,
  }
}

test "the rules hold at the end of a run, however many plans it took" (
  applicants: [Applicant; 5],
  tables: [Few; 3],
) {
  families = List.filled_by(5, n => applicant_visit("V{n}", applicants[n]))
  sessions = List.filled_by(3, day => Session { ..session_on(5 + day), free_tables: tables[day] })
  with_closure(families, sessions, () => {
    for n, applicant in applicants {
      for day, answer in applicant.answers {
        if answer is :barred { Peers.barred.push("V{n}:{sessions[day].id}") }
      }
    }

    (call_list, _) = run_command("C1").stdout.cut_text("No call needed")
    booked = copy Peers.visits
    for n, visit in booked {
      is_told = Peers.recipients().contains("phone-V{n}")
      expect is_told == (visit.moves == 1 and visit.status is :confirmed)
      expect call_list.contains("booking V{n}") == not (is_told or visit.status is :withdrawn)

      others = booked.filter(other => other.id != visit.id and other.status is not :withdrawn)
      relatives = others.filter(other => other.resident == visit.resident)
      if visit.status is :withdrawn or relatives.any(other => other.allowance == visit.allowance) {
        expect visit.moves == 0
        continue
      }

      for day, session in sessions {
        there = others.filter(other => other.session.id == session.id)
        if visit.session.id == session.id {
          expect applicants[n].answers[day] is :welcome and there.size < tables[day]
          expect not there.any(other => other.resident == visit.resident)
        } else if visit.moves == 0 and applicants[n].answers[day] is :welcome {
          // They lost this session to families whose priority is at least their own.
          ahead = there.filter(other => other.times_canceled >= visit.times_canceled)
          expect ahead.size == tables[day] or ahead.any(other => other.resident == visit.resident)
        }
      }
    }
  })
}

// Each of these families shares the resident or a visitor with the others.
test "nobody is in two places at once, whichever moves arrive late" (
  answers: [[Answer; 3]; 3],
  is_late: [Bool; 3],
  share_the_resident: Bool,
) {
  families = List.filled_by(3, n => {
    applicant = Applicant {
      canceled: 0,
      resident: n,
      allowance: n,
      status: :confirmed,
      answers: answers[n],
    }

    visit = applicant_visit("V{n}", applicant)
    if share_the_resident {
      Visit { ..visit, resident: "R" }
    } else {
      Visit { ..visit, visitors: [adult("gran")] }
    }
  })

  sessions = List.filled_by(3, day => Session { ..session_on(5 + day), free_tables: 3 })
  with_closure(families, sessions, () => {
    for n, family in families {
      if is_late[n] { Peers.delays_moves_of.push(family.id) }
      for day, answer in answers[n] {
        if answer is :barred { Peers.barred.push("V{n}:{sessions[day].id}") }
      }
    }

    _ = run_command("C1")
    Peers.let_late_moves_arrive()
    for session in sessions {
      expect Peers.visits.count(visit => visit.session.id == session.id) <= 1
    }
  })
}

// ## Changes between runs

type Event =
  | retimes(start: Few, end: Few)
  | changes_room(Few)
  | changes_phone(Few)
  | changes_status(Status)
  | closes_room

fn happen(event: Event) {
  edit ann = Peers.visits[0]
  match event {
    :retimes(start, end) => ann.session.time = Period {
      start: ann.session.time.start - 1h * start,
      end: ann.session.time.end + 1h * end,
    }
    :changes_room(number) => ann.session.room = "Room {number}"
    :changes_phone(number) => ann.contact.phone = if number == 0 { none } else { "phone-{number}" }
    :changes_status(status) => ann.status = status
    :closes_room => ann.session.is_open = false
  }

  ann.version += 1
}

test "whatever changes between runs, a family is spared a call just when they know their visit" (
  events: [Event; 4],
) {
  with_closure([visit_by("ann")], List.filled_by(5, n => session_on(5 + n)), () => {
    expect run_command("C1").exit_code == 0
    for event in events {
      happen(event)
      is_spared = run_command("C1").exit_code == 0
      ann = copy Peers.visits[0]
      expect is_spared
        == (ann.status is :withdrawn or (ann.status is :confirmed and Peers.has_told(ann)))
    }
  })
}
