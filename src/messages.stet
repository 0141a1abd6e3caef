// The message server, as API.md describes it.
import error
import json { Json }
import web
import zone { Zone }
import ./notice
import ./service
import ./visits { Confirmed, Visit }

pub type Messages { api: web.Client }

pub fn from_env() -> Messages {
  Messages {
    api: service.with_retries(web.from_env(url: "MESSAGES_URL", bearer: "MESSAGES_TOKEN")),
  }
}

pub type Delivery = queued | delivered | failed

data Receipt is Json { status: Delivery }
data Message is Json { to: Text, text: Text }

// Returns what became of the notice of this visit's latest move, or none if it hasn't been sent.
pub fn Messages.delivery(self, visit: Visit) -> Delivery? fails error.Error {
  receipt = @api.get_json<Receipt>(
    "/messages/{notice.id(visit)}"
  ) catch error.Error { cause: :missing, .. } {
    return none
  }

  receipt.status
}

// The server sends one message for each id, so a retry or another run can't repeat the notice.
pub fn Messages.send(self, booking: Confirmed, phone: Str, local: Zone) -> Delivery
    fails error.Error {
  body = json.encode(Message { to: phone, text: notice.text(booking, local) })
  call = web.Request { method: "PUT", body: :json(body) }
  @api.request("/messages/{notice.id(booking.visit)}", call).parse_json<Receipt>().status
}
