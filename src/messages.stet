// The message server, as API.md describes it.
import error
import json { Json }
import web
import zone { Zone }
import ./notice
import ./service
import ./visits { Confirmed }

pub type Messages { api: web.Client }

pub fn from_env() -> Messages {
  Messages {
    api: service.with_retries(web.from_env(url: "MESSAGES_URL", bearer: "MESSAGES_TOKEN")),
  }
}

// What became of a notice. The last two mean that the booking was edited after its notice was sent.
pub type Delivery = queued | delivered | failed | had_other_details | went_to_other_phone

type Status = queued | delivered | failed

data Receipt is Json { status: Status, to: Text, text: Text }
data Message is Json { to: Text, text: Text }

fn path_of(id: Str) -> Url { "/messages/{id}" }

fn Receipt.delivery_for(self, booking: Confirmed, local: Zone) -> Delivery {
  // A family has been reached just when their own phone has the time and room that are booked now.
  claim (result is :delivered)
    == (@status is :delivered
      and booking.visit.contact.phone == @to
      and @text.ends_with(
        "confirmed for {notice.new_time(booking, local)}. Booking {booking.visit.id}."
      ))

  if not @text.ends_with(notice.confirmation(booking, local)) { return :had_other_details }
  if booking.visit.contact.phone != @to { return :went_to_other_phone }
  match @status {
    :queued => :queued
    :delivered => :delivered
    :failed => :failed
  }
}

// Returns what became of the notice of this booking's latest move, or none if it hasn't been sent.
pub fn Messages.delivery(self, booking: Confirmed, local: Zone) -> Delivery? fails error.Error {
  // It asks about this notice, and only a 404 means that it hasn't been sent.
  claim before web.Client.get_json<Receipt>(_, path) { path == path_of(notice.id(booking.visit)) }
  claim if succeeds and result is some(delivery) {
    last web.Client.get_json<Receipt> returned receipt
      and delivery == receipt.delivery_for(booking, local)
  }

  claim if succeeds and result is none {
    any web.Client.get_json<Receipt>(_, _) failed e { e.cause is :missing }
  }

  claim never uses network except [web.Client.get_json]

  receipt = @api.get_json<Receipt>(
    path_of(notice.id(booking.visit))
  ) catch error.Error { cause: :missing, .. } {
    return none
  }

  receipt.delivery_for(booking, local)
}

// The server sends one message for each id, so a retry or another run can't repeat the notice.
pub fn Messages.send(self, booking: Confirmed, phone: Str, local: Zone) -> Delivery
    fails error.Error {
  // The one request has this notice's id, this phone and this booking's text.
  claim before web.Client.request(_, path, call) {
    call.method == "PUT"
      and path == path_of(notice.id(booking.visit))
      and call.body is :json(body)
      and json.try_decode<Message>(body) is some(sent)
      and sent.to == phone
      and sent.text == notice.text(booking, local)
  }

  // Another run may have got there first, so the answer is about what the server says was sent.
  claim if succeeds {
    last web.Response.parse_json<Receipt> returned receipt
      and result == receipt.delivery_for(booking, local)
  }

  claim web.Client.request.calls.size == 1
  claim never uses network except [web.Client.request]

  body = json.encode(Message { to: phone, text: notice.text(booking, local) })
  call = web.Request { method: "PUT", body: :json(body) }
  response = @api.request(path_of(notice.id(booking.visit)), call)
  response.parse_json<Receipt>().delivery_for(booking, local)
}
