// The message server, as API.md describes it.
import error
import json { Json }
import web
import zone { Zone }
import ./notice
import ./service
import ./visits { Confirmed, Visit }

pub type Messages { api: web.Client }

pub fn from_env() -> Messages {
  Messages {
    api: service.with_retries(web.from_env(url: "MESSAGES_URL", bearer: "MESSAGES_TOKEN")),
  }
}

pub type Delivery = queued | delivered | failed

data Receipt is Json { status: Delivery }
data Message is Json { to: Text, text: Text }

fn path_of(id: Str) -> Url { "/messages/{id}" }

// Returns what became of the notice of this visit's latest move, or none if it hasn't been sent.
pub fn Messages.delivery(self, visit: Visit) -> Delivery? fails error.Error {
  // It asks about this notice, and only a 404 means that it hasn't been sent.
  claim before web.Client.get_json<Receipt>(_, path) { path == path_of(notice.id(visit)) }
  claim if succeeds and result is some(status) {
    last web.Client.get_json<Receipt> returned receipt and receipt.status == status
  }

  claim if succeeds and result is none {
    any web.Client.get_json<Receipt>(_, _) failed e { e.cause is :missing }
  }

  claim never uses network except [web.Client.get_json]

  receipt = @api.get_json<Receipt>(
    path_of(notice.id(visit))
  ) catch error.Error { cause: :missing, .. } {
    return none
  }

  receipt.status
}

// The server sends one message for each id, so a retry or another run can't repeat the notice.
pub fn Messages.send(self, booking: Confirmed, phone: Str, local: Zone) -> Delivery
    fails error.Error {
  // The one request has this notice's id, this phone and this booking's text.
  claim before web.Client.request(_, path, call) {
    call.method == "PUT"
      and path == path_of(notice.id(booking.visit))
      and call.body is :json(body)
      and json.try_decode<Message>(body) is some(sent)
      and sent.to == phone
      and sent.text == notice.text(booking, local)
  }

  claim web.Client.request.calls.size == 1
  claim never uses network except [web.Client.request]

  body = json.encode(Message { to: phone, text: notice.text(booking, local) })
  call = web.Request { method: "PUT", body: :json(body) }
  @api.request(path_of(notice.id(booking.visit)), call).parse_json<Receipt>().status
}
