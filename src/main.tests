// These tests run the real main against fake servers, on a simulated network and clock.
import json
import server/scenarios {
  Behavior, PeerResponse, Peers, checkpoint, peer_address, run_command, set_peer, set_peer_behavior,
  wait,
}
import ./fakes { Servers }
import ./samples { adult, child, session_on, visit_by }
import ./visits { Session, Visit }

with scenarios
with Peers = Servers {}

fn with_closure(families: [Visit], sessions: [Session], story: fn()) {
  Peers.open_with(families, sessions)
  variables: [Str] = [
    "BOOKINGS_URL={peer_address("bookings")}",
    "BOOKINGS_TOKEN=bookings-token",
    "MESSAGES_URL={peer_address("messages")}",
    "MESSAGES_TOKEN=messages-token",
  ]
  scenarios.run(main, autostart: false, settings: variables, story)
}

// ## Moving visits

test "families are moved whole, in order of priority, and only once" {
  families = [
    visit_by("ann"),
    Visit { ..visit_by("bob"), times_canceled: 1, visitors: [adult("bob"), child("kit", "bob")] },
    Visit { ..visit_by("cat"), times_canceled: 2, status: :withdrawn },
  ]
  with_closure(families, [session_on(3), session_on(4), session_on(5)], () => {
    for _ in 0..2 {
      expect run_command("C1").exit_code == 0
      expect Peers.placements() == "ann:day4 bob:day3 cat:closed"
    }
  })
}

test "--notice keeps a family out of a session that's too soon" {
  with_closure([visit_by("ann")], [session_on(3), session_on(4)], () => {
    expect run_command("C1 --notice 72h").exit_code == 0
    expect Peers.placements() == "ann:day4"
  })
}

// ## Moves that go wrong

fn ann_and_bob() -> List<Visit> { [visit_by("ann"), visit_by("bob")] }

test "a family whose table was just taken keeps their place in the queue" {
  with_closure(ann_and_bob(), [session_on(3), session_on(4)], () => {
    Peers.meanwhile = :takes_last_table(0)
    _ = run_command("C1")
    expect Peers.placements() == "ann:day4 bob:closed"
  })
}

test "a booking that was just edited still gets its first choice" {
  with_closure(ann_and_bob(), [session_on(3), session_on(4)], () => {
    Peers.meanwhile = :edits_booking(0)
    _ = run_command("C1")
    expect Peers.placements() == "ann:day3 bob:day4"
  })
}

test "a session that refuses one family goes to another" {
  with_closure(ann_and_bob(), [session_on(3), session_on(4)], () => {
    Peers.barred = ["ann:day3"]
    _ = run_command("C1")
    expect Peers.placements() == "ann:day4 bob:day3"
  })
}

test "a family that's refused five times is left for staff" {
  sessions = List.filled_by(8, n => session_on(3 + n))
  with_closure(ann_and_bob(), sessions, () => {
    Peers.barred = sessions.map(session => "ann:{session.id}")
    since = checkpoint()
    _ = run_command("C1")
    expect since.outgoing_calls("POST /closures/C1/visits/ann").size == 5
    expect Peers.placements() == "ann:closed bob:day3"
  })
}

test "a place is kept for a move that went unanswered, and the others go ahead" {
  with_closure(ann_and_bob(), [session_on(3), session_on(4)], () => {
    response = each(PeerResponse.stall, :drop, :status(500), :status(429), :status(403))
    set_peer_behavior("bookings", Behavior { path: "/closures/C1/visits/ann/move", response })
    _ = run_command("C1")
    expect Peers.placements() == "ann:closed bob:day4"
  })
}

// ## Telling families

test "only a family that was moved is told, and a second run changes and sends nothing" {
  with_closure(ann_and_bob(), [session_on(3)], () => {
    _ = run_command("C1")
    expect Peers.recipients() == "phone-ann"

    Peers.visits[0].version += 1
    since = checkpoint()
    _ = run_command("C1")
    expect since.outgoing_calls("POST").is_empty() and since.outgoing_calls("PUT").is_empty()
  })
}

test "a move that awaits approval is only announced once it's approved" {
  with_closure([Visit { ..visit_by("ann"), status: :pending }], [session_on(3)], () => {
    _ = run_command("C1")
    expect Peers.placements() == "ann:day3" and Peers.recipients() == ""

    Peers.visits[0].status = :confirmed
    _ = run_command("C1")
    expect Peers.recipients() == "phone-ann"
  })
}

test "a server that accepts a move but doesn't make it gets nobody told" {
  with_closure([visit_by("ann")], [session_on(3)], () => {
    behavior = Behavior { path: "/closures/C1/visits/ann/move", response: :status(200), body: "" }
    set_peer_behavior("bookings", behavior)
    _ = run_command("C1")
    expect Peers.placements() == "ann:closed" and Peers.recipients() == ""
  })
}

test "a move whose reply is lost is found and announced" {
  with_closure([visit_by("ann")], [session_on(3), session_on(4)], () => {
    set_peer_behavior("bookings", Behavior { path: "/closures/C1/visits/ann/move", delay: 20s })
    _ = run_command("C1")
    expect Peers.placements() == "ann:day3" and Peers.recipients() == "phone-ann"
  })
}

test "a family whose new room closes too is moved again, and gets a new notice" {
  with_closure([visit_by("ann")], [session_on(3), session_on(4)], () => {
    _ = run_command("C1")
    Peers.sessions[0].is_open = false
    Peers.visits[0].session.is_open = false
    _ = run_command("C1")
    expect Peers.placements() == "ann:day4" and Peers.recipients() == "phone-ann phone-ann"
  })
}

test "a later run sends what the message server missed, unless the visit has begun" {
  with_closure(ann_and_bob(), [session_on(3), session_on(4)], () => {
    set_peer("messages", :down)
    _ = run_command("C1")
    expect Peers.placements() == "ann:day3 bob:day4" and Peers.recipients() == ""

    set_peer("messages", :ok)
    wait(54h)
    _ = run_command("C1")
    expect Peers.recipients() == "phone-bob"
  })
}

// ## Runs that can't start

test "a mistake in the command line or a setting exits with 2" {
  with_closure([], [], () => {
    expect run_command(
      each(
        "",
        "''",
        "C1 --notice soon",
        "C1 --notice -1h",
        "BOOKINGS_URL=nowhere C1",
        "MESSAGES_TOKEN= C1",
      )
    ).exit_code == 2
  })
}

test "a closure that's unknown or out of reach exits with 3" {
  with_closure([visit_by("ann")], [session_on(3)], () => {
    expect run_command("C2").exit_code == 3
    set_peer("bookings", each(:down, :stall, :status(401), :status(500)))
    expect run_command("C1").exit_code == 3
  })
}

test "nothing is moved on a list that can't be trusted" {
  (visit, session) = (json.encode(visit_by("ann")), json.encode(session_on(3)))
  (time_zone, listed, sessions, complaint) = each(
    ("Europe/Nowhere", "{visit}", "{session}", "no time zone"),
    ("UTC", "{visit},{visit}", "{session}", "listed twice"),
    ("UTC", "{visit}", "{session},{session}", "listed twice"),
    ("UTC", "{visit},\{}", "{session}", "has no id"),
    ("UTC", "{visit}", session.replace(`"free_seats":4`, `"free_seats":-1`), "free_seats"),
  )
  body = "\{\"time_zone\":\"{time_zone}\",\"visits\":[{listed}],\"sessions\":[{sessions}]}"
  with_closure([], [], () => {
    set_peer_behavior("bookings", Behavior { body })
    since = checkpoint()
    run = run_command("C1")
    expect run.exit_code == 3 and run.stderr.contains(complaint)
    expect since.outgoing_calls("POST").is_empty()
  })
}
