// The bookings server, as API.md describes it.
import error
import json { Json }
import tzdata
import web
import zone
import ./plan { Move }
import ./service
import ./visits { Id, Session, Visit }

pub type Bookings { api: web.Client, closure_id: Id }

pub fn for_closure(closure_id: Id) -> Bookings {
  api = web.from_env(url: "BOOKINGS_URL", bearer: "BOOKINGS_TOKEN")
  Bookings { api: service.with_retries(api), closure_id }
}

// A visit whose record can't be read. It's set aside, so that it doesn't hold up the others.
pub data Unreadable { id: Id, problem: Text }

pub data Closure {
  zone: zone.Zone,
  visits: List<Visit>,
  unreadable: List<Unreadable>,
  sessions: List<Session>,
}

data ClosureReply is Json { time_zone: Text, visits: List<json.RawJson>, sessions: List<Session> }
data Identified is Json { id: Id }

fn has_repeats(ids: [Id]) -> Bool { Set.of(ids).size < ids.size }

pub fn Bookings.closure(self) -> Closure fails error.Error {
  reply = @api.get_json<ClosureReply>("/closures/{@closure_id}")
  local_zone = tzdata.load(reply.time_zone)
    else fail error.other("there's no time zone named {reply.time_zone}")

  var ids = List<Id>(), readable = List<Visit>(), unreadable = List<Unreadable>()
  for record in reply.visits {
    id = record.decode<Identified>().id catch e { fail error.other("a visit has no id: {e}") }
    ids.push(id)
    readable.push(record.decode<Visit>()) catch e {
      unreadable.push(Unreadable { id, problem: "{e}" })
    }
  }

  if has_repeats(ids) or has_repeats(reply.sessions.map(session => session.id)) {
    fail error.other("a visit or a session is listed twice")
  }

  Closure { zone: local_zone, visits: readable, unreadable, sessions: reply.sessions }
}

data MoveRequest is Json { version: Int, session: Id, allowance: Id, visitors: List<Id> }

fn move_body(move: Move) -> Text {
  // A move asks for the allowed visit that the booking already uses, and for the whole party.
  claim json.try_decode<MoveRequest>(result) is some(sent)
    and sent.version == move.visit.version
    and sent.session == move.session.id
    and move.visit.allowance is some(allowance)
    and sent.allowance == allowance.id
    and sent.visitors == move.visit.visitors.map(visitor => visitor.id)

  visit = move.visit
  allowance = visit.allowance else panic("no session suits a visit that has no allowance")
  json.encode(MoveRequest {
    version: visit.version,
    session: move.session.id,
    allowance: allowance.id,
    visitors: visit.visitors.map(visitor => visitor.id),
  })
}

// The request names the booking's version, so the server can't carry it out twice.
pub fn Bookings.move(self, move: Move) fails error.Error {
  body = move_body(move)
  _ = @api.post("/closures/{@closure_id}/visits/{move.visit.id}/move", :json(body), :repeatable)
}
