// The servers as API.md describes them. They check the rules in NOTES.md at every call.
import json
import tzdata
import server/scenarios { FakeResponse, PeerRequest, Peers }
import ./visits { Session, Visit }

pub shared type Servers {
  pub visits: List<Visit> = [],
  pub sessions: List<Session> = [],
  // Moves that are refused for a reason that the program can't see, such as "ann:day3".
  pub barred: List<Text> = [],
  // What someone else does just before the next move arrives.
  pub meanwhile: Interference? = none,
  // Visits whose moves get a gateway's timeout, and only arrive at `let_late_moves_arrive`.
  pub delays_moves_of: List<Text> = [],
  pub late_moves: List<(Text, Asked)> = [],
  pub messages: Map<Text, Message> = Map(),
  // What another run sends under the same id, just before the next message arrives.
  pub sent_meanwhile: Message? = none,
  // What becomes of messages to a phone, if they aren't delivered at once.
  pub phones: Map<Text, Text> = Map(),
  // Phones whose messages go unanswered, either after they're sent or before.
  pub loses_replies_for: Text = "",
  pub loses_requests_for: Text = "",
  // How many more times the closure can be read, and whether it wrongly leaves out moved visits.
  pub listings_left: Int = Int.max_value(),
  pub lists_only_unmoved: Bool = false,
  // Visits whose records the server sends without their visitors.
  pub garbled: List<Text> = [],
}

pub data Message is json.Json { to: Text, text: Text }

pub type Interference = takes_last_table(session: Size) | edits_booking(visit: Size)

pub Servers is Peers {
  fn respond(edit self, request: PeerRequest) -> FakeResponse {
    expect request.header("authorization") == "Bearer {request.peer}-token"
    match (request.peer[..], request.route[..]) {
      ("bookings", ["GET", "closures", "C1"]) => @closure()
      ("bookings", ["GET", "closures", "C1", "visits", id]) => @visit(id)
      ("bookings", ["POST", "closures", "C1", "visits", id, "move"]) => @move(id, request)
      ("messages", ["GET", "messages", id]) => @delivery(id)
      ("messages", ["PUT", "messages", id]) => @send(id, request)
      else => FakeResponse { status: 404 }
    }
  }
}

pub fn Servers.open_with(edit self, families: [Visit], sessions: [Session]) {
  (@visits, @sessions) = (copy families, copy sessions)
}

// Where each visit is booked, such as "ann:day3 bob:closed".
pub fn Servers.placements(self) -> Text {
  @visits.map(visit => "{visit.id}:{visit.session.id}").join(" ")
}

// The phones that have been sent a message, in alphabetical order.
pub fn Servers.recipients(self) -> Text {
  @messages.map((_, message) => message.to).sorted().join(" ")
}

// Whether the latest message about this booking is on its phone, and has its present time and room.
pub fn Servers.has_told(self, visit: Visit) -> Bool {
  sent = @messages.values()
  latest =
    sent.last_where(message => message.text.ends_with("Booking {visit.id}.")) else return false
  london = tzdata.load("Europe/London") else panic("that's a zone")
  start = london.format("%a %-d %b %Y at %H:%M", visit.session.time.start)
  end = london.format("%H:%M", visit.session.time.end)
  visit.contact.phone == latest.to
    and latest.text.contains("for {start} until {end}, in {visit.session.room}.")
}

// ## The bookings server

fn Servers.others_of_same_people(self, visit: Visit) -> List<Visit> {
  @visits.filter(
    other => (other.resident == visit.resident
        or other.visitors.any(one => visit.visitors.has(one)))
      and other.id != visit.id
      and other.status != :withdrawn
  )
}

fn Servers.record(self, visit: Visit) -> Text {
  elsewhere = @others_of_same_people(visit).filter(other => other.session.is_open)
  whole =
    json.encode(Visit { ..visit, busy: visit.busy + elsewhere.map(other => other.session.time) })
  if @garbled.has(visit.id) { whole.replace(`"visitors"`, `"people"`) } else { whole }
}

fn Servers.closure(edit self) -> FakeResponse {
  if @listings_left == 0 { return FakeResponse { status: 500 } }
  @listings_left -= 1

  listed = @visits.filter(visit => visit.moves == 0 or not @lists_only_unmoved)
  records = listed.map(visit => @record(visit))
  reply = json.object().put("time_zone", "Europe/London").raw_list("visits", records)
  FakeResponse { body: reply.put("sessions", @sessions).finish() }
}

fn Servers.visit(self, id: Str) -> FakeResponse {
  visit = @visits.first_where(each => each.id == id) else return FakeResponse { status: 404 }
  FakeResponse { body: @record(visit) }
}

pub data Asked is json.Json { version: Int, session: Text, allowance: Text, visitors: List<Text> }

fn Servers.move(edit self, id: Str, request: PeerRequest) -> FakeResponse {
  match @meanwhile.take() {
    some(:takes_last_table(at)) => @sessions[at].free_tables = 0
    some(:edits_booking(at)) => @visits[at].version += 1
    none => {}
  }

  asked = json.try_decode<Asked>(request.body) else panic("a move has all of its fields")
  if not @delays_moves_of.has(id) { return @carry_out(id, asked) }
  @late_moves.push((id, asked))
  FakeResponse { status: 504 }
}

pub fn Servers.let_late_moves_arrive(edit self) {
  for (id, asked) in replace(edit @late_moves, []) { _ = @carry_out(id, asked) }
}

fn Servers.carry_out(edit self, id: Str, asked: Asked) -> FakeResponse {
  edit visit = @visits.first_where(each => each.id == id) else panic("the visit exists")
  edit session =
    @sessions.first_where(each => each.id == asked.session) else panic("the session exists")
  if asked.version != visit.version { return FakeResponse { status: 409 } }

  expect not visit.session.is_open and visit.status != :withdrawn   // A good booking is left alone.
  expect visit.allowance?.id == asked.allowance                     // It uses one allowed visit.
  expect asked.visitors == visit.visitors.map(each => "{each.id}")  // Nobody is left behind.

  if not session.is_open or session.free_tables == 0 or session.free_seats < asked.visitors.size {
    return FakeResponse { status: 409 }
  }

  if @barred.has("{id}:{session.id}") { return FakeResponse { status: 409 } }

  session.free_tables -= 1
  session.free_seats -= asked.visitors.size
  visit.session = session
  visit.version += 1
  visit.moves += 1
  FakeResponse {}
}

// ## The message server

fn Servers.delivery(self, id: Str) -> FakeResponse {
  message = @messages.get(id) else return FakeResponse { status: 404 }
  status = @phones.get(message.to) else "delivered"
  FakeResponse {
    body: json.object()
      .put("status", status)
      .put("to", message.to)
      .put("text", message.text)
      .finish(),
  }
}

fn Servers.send(edit self, id: Str, request: PeerRequest) -> FakeResponse {
  message = json.try_decode<Message>(request.body) else panic("a message has all of its fields")
  if message.to == @loses_requests_for { return FakeResponse { status: 0 } }
  if @sent_meanwhile.take() is some(earlier) { @messages[id] = earlier }
  if not @messages.has(id) { @deliver(id, message) }
  if message.to == @loses_replies_for { return FakeResponse { status: 0 } }
  @delivery(id)
}

fn Servers.deliver(edit self, id: Str, message: Message) {
  // The family is told just what the bookings server has confirmed.
  visit = @visits.first_where(each => each.contact.phone == message.to)
    else panic("the phone is a family's")
  london = tzdata.load("Europe/London") else panic("that's a zone")
  expect visit.status == :confirmed and visit.session.is_open
  expect message.text.contains(
    london.format("confirmed for %a %-d %b %Y at %H:%M", visit.session.time.start)
  )

  // The id is that of their own booking's latest move.
  expect id == "{visit.id}-{visit.moves}"

  // They haven't had the same notice under another id.
  expect not @messages.any((_, earlier) => earlier == message)

  @messages[id] = message
}
