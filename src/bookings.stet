// The bookings server, as API.md describes it.
import error
import json { Json }
import tzdata
import web
import zone
import ./plan { Move }
import ./service
import ./visits { Id, Session, Visit }

pub type Bookings { api: web.Client, closure_id: Id }

pub fn for_closure(closure_id: Id) -> Bookings {
  api = web.from_env(url: "BOOKINGS_URL", bearer: "BOOKINGS_TOKEN")
  Bookings { api: service.with_retries(api), closure_id }
}

pub data Closure {
  zone: zone.Zone,
  // A record that can't be read is none here, so that it doesn't hold up the other families.
  visits: Map<Id, Visit?>,
  sessions: List<Session>,
}

data ClosureReply is Json { time_zone: Text, visits: List<json.RawJson>, sessions: List<Session> }
data Identified is Json { id: Id }

pub fn Bookings.closure(self) -> Closure fails error.Error {
  reply = @api.get_json<ClosureReply>("/closures/{@closure_id}")
  local_zone = tzdata.load(reply.time_zone)
    else fail error.other("there's no time zone named {reply.time_zone}")

  var by_id = Map<Id, Visit?>()
  for record in reply.visits {
    id = record.decode<Identified>().id catch e { fail error.other("a visit has no id: {e}") }
    by_id[id] = json.try_decode<Visit>(record.text())
  }

  session_ids = Set.of(reply.sessions.map(session => session.id))
  if by_id.size < reply.visits.size or session_ids.size < reply.sessions.size {
    fail error.other("a visit or a session is listed twice")
  }

  Closure { zone: local_zone, visits: by_id, sessions: reply.sessions }
}

pub fn Bookings.visit(self, id: Id) -> Visit fails error.Error {
  claim if succeeds { result.id == id }

  visit = @api.get_json<Visit>("/closures/{@closure_id}/visits/{id}")
  if visit.id != id { fail error.other("the server answered with another visit") }
  visit
}

data MoveRequest is Json { version: Int, session: Id, allowance: Id, visitors: List<Id> }

fn move_body(move: Move) -> Text {
  // A move asks for the allowed visit that the booking already uses, and for the whole party.
  claim json.try_decode<MoveRequest>(result) is some(sent)
    and sent.version == move.visit.version
    and sent.session == move.session.id
    and move.visit.allowance is some(allowance)
    and sent.allowance == allowance.id
    and sent.visitors == move.visit.visitors.map(visitor => visitor.id)

  visit = move.visit
  allowance = visit.allowance else panic("no session suits a visit that has no allowance")
  json.encode(MoveRequest {
    version: visit.version,
    session: move.session.id,
    allowance: allowance.id,
    visitors: visit.visitors.map(visitor => visitor.id),
  })
}

pub type MoveResult = accepted | refused | unconfirmed(problem: Text)

// The request names the booking's version, so the server can't carry it out twice.
pub fn Bookings.move(self, move: Move) -> MoveResult {
  path: Url = "/closures/{@closure_id}/visits/{move.visit.id}/move"
  _ = @api.post(path, :json(move_body(move)), :repeatable) catch e {
    if e.code == "409" and e.had_no_effect() { return :refused }
    return :unconfirmed(e.operator_message())
  }

  :accepted
}
