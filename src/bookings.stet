// The bookings server, as API.md describes it.
import error
import json { Json }
import tzdata
import web
import zone
import ./plan { Move }
import ./service
import ./visits { Id, Session, Visit }

pub type Bookings { api: web.Client, closure_id: Id }

pub fn for_closure(closure_id: Id) -> Bookings {
  api = web.from_env(url: "BOOKINGS_URL", bearer: "BOOKINGS_TOKEN")
  Bookings { api: service.with_retries(api), closure_id }
}

pub type Closure {
  pub readonly zone: zone.Zone,
  // A record that can't be read is none here, so that it doesn't hold up the other families.
  pub readonly visits: Map<Id, Visit?>,
  pub readonly sessions: List<Session>,
}
  // No visit or session is listed twice, which a plan's claims rely on.
  claim every id, record in @visits {
    if record is some(visit) { visit.id == id }
  }
  claim @sessions.all_distinct(session => session.id)

// The visits whose records could be read.
pub fn Closure.readable(self) -> List<Visit> {
  claim every _, record in @visits {
    if record is some(visit) { result.has(visit) }
  }

  claim every visit in result {
    @visits.get(visit.id) is some(some(listed)) and listed == visit
  }

  claim result.all_distinct(visit => visit.id)

  @visits.filter_map((_, record) => record)
}

data ClosureReply is Json { time_zone: Text, visits: List<json.RawJson>, sessions: List<Session> }
data Identified is Json { id: Id }

fn id_of(record: json.RawJson) -> Id fails error.Error {
  record.decode<Identified>().id catch e { fail error.other("a visit has no id: {e}") }
}

pub fn Bookings.closure(self) -> Closure fails error.Error {
  reply = @api.get_json<ClosureReply>("/closures/{@closure_id}")
  local_zone = tzdata.load(reply.time_zone)
    else fail error.other("there's no time zone named {reply.time_zone}")

  var by_id = Map<Id, Visit?>()
  for record in reply.visits {
    visit = json.try_decode<Visit>(record.text())
    id = visit?.id else id_of(record)
    by_id[id] = visit
  }

  session_ids = Set.of(reply.sessions.map(session => session.id))
  if by_id.size < reply.visits.size or session_ids.size < reply.sessions.size {
    fail error.other("a visit or a session is listed twice")
  }

  Closure { zone: local_zone, visits: by_id, sessions: reply.sessions }
}

pub fn Bookings.visit(self, id: Id) -> Visit fails error.Error {
  claim if succeeds { result.id == id }

  visit = @api.get_json<Visit>("/closures/{@closure_id}/visits/{id}")
  if visit.id != id { fail error.other("the server answered with another visit") }
  visit
}

data MoveRequest is Json { version: Int, session: Id, allowance: Id, visitors: List<Id> }

fn move_body(move: Move) -> Text {
  // A move asks for the allowed visit that the booking already uses, and for the whole party.
  claim json.try_decode<MoveRequest>(result) is some(sent)
    and sent.version == move.visit.version
    and sent.session == move.session.id
    and move.visit.allowance is some(allowance)
    and sent.allowance == allowance.id
    and sent.visitors == move.visit.visitors.map(visitor => visitor.id)

  visit = move.visit
  allowance = visit.allowance else panic("no session suits a visit that has no allowance")
  json.encode(MoveRequest {
    version: visit.version,
    session: move.session.id,
    allowance: allowance.id,
    visitors: visit.visitors.map(visitor => visitor.id),
  })
}

fn Bookings.move_path(self, visit: Id) -> Url { "/closures/{@closure_id}/visits/{visit}/move" }

pub type MoveResult = accepted | refused | unconfirmed(problem: Text)

// The request names the booking's version, so the server can't carry it out twice.
pub fn Bookings.move(self, move: Move) -> MoveResult {
  // The one request is for this booking, and has the body that's proved above.
  claim before web.Client.post(_, url, body, _) {
    url == @move_path(move.visit.id) and body is :json(sent) and sent == move_body(move)
  }

  claim web.Client.post.calls.size == 1
  claim never uses network except [web.Client.post]

  _ = @api.post(@move_path(move.visit.id), :json(move_body(move)), :repeatable) catch e {
    if e.code == "409" and e.had_no_effect() { return :refused }
    return :unconfirmed(e.operator_message())
  }

  :accepted
}
