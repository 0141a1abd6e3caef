# What the servers have to do

Bodies are JSON, times are RFC 3339 with any offset, and ids are text that isn't empty. Each server gets its own token, as `Authorization: Bearer …`. Unknown fields are ignored. Every field is required unless it says that it may be null, so a missing access need is never taken for none. A read has to show every change that was acknowledged before it.

## The bookings server

Staff record the closure here first, which closes its sessions and gives it an id.

### `GET /closures/{closure}`

```json
{"time_zone": "Europe/London", "visits": [], "sessions": []}
```

`visits` has every visit that the closure displaced, **including those that have since been moved**, so that a later run can finish telling them. `sessions` has those that they might move to. No id is listed twice.

A session:

```json
{
  "id": "S7",
  "room": "Garden Room",
  "time": {"start": "2027-03-05T14:00:00Z", "end": "2027-03-05T16:00:00Z"},
  "is_open": true,
  "free_tables": 3,
  "free_seats": 9,
  "allows_children": true,
  "access": ["step_free", "hearing_loop"]
}
```

`is_open` is false only if the session was canceled. One that's full or over is still open, or its visits would be moved.

A visit takes one table, and one seat for each visitor. It has these fields:

| Field | Meaning |
|-|-|
| `id` | The booking's reference, which a move keeps |
| `version` | A number that changes whenever the booking does |
| `moves` | How many times it has changed session |
| `status` | `confirmed`, `pending` (not yet approved) or `withdrawn` (the family gave it up) |
| `session` | The session that it's in now, as above |
| `original` | `{"session", "start"}`: the id and start of the session that this closure displaced it from |
| `resident` | The resident's id |
| `allowance` | `{"id", "valid": {"start", "end"}}`: the one allowed visit that the booking uses. Its id is unique among that resident's. May be null |
| `contact` | `{"name", "phone"}`. The phone may be null |
| `visitors` | A list of `{"id", "is_child", "accompanied_by"}`. The last is the id of a child's adult, and may be null |
| `access_needs` | A list of words, each of which has to be in the session's `access`, spelled the same |
| `availability` | A list of `{"start", "end"}`. A session has to lie inside one of them |
| `busy` | A list of `{"start", "end"}`: other bookings of the resident or a visitor, apart from those in closed sessions |
| `journey_minutes` | The journey to the prison, one way |
| `times_canceled` | How many of this family's visits were canceled before this closure |

### `GET /closures/{closure}/visits/{visit}`

One visit as it is now. A family is only told what this returns.

### `POST /closures/{closure}/visits/{visit}/move`

```json
{"version": 4, "session": "S7", "allowance": "A12", "visitors": ["P1", "P2"]}
```

**In one step,** the server moves the existing booking to the session, with these visitors and on the same allowance, and raises its `version` and `moves`. It answers 200. If `version` isn't the current one, or the session can't take the visit, it changes nothing and answers 409. So a request that's repeated or arrives late can't move a visit twice.

It also has to answer 409 if the session overlaps the visit's `busy` as it is at that moment, or if another booking that isn't withdrawn uses the same allowance. One run can't see what another has in flight, or the bookings outside its closure.

## The message server

### `PUT /messages/{id}`

```json
{"to": "+447700900123", "text": "Sorry, your visit on …"}
```

Sends the message, **unless it already has one with this id**, whatever that one said. Either way it answers with a 2xx and the same body as below. It has to remember an id until the visit is over. The id is the visit's `id`, a hyphen and its `moves`.

### `GET /messages/{id}`

```json
{"status": "queued", "to": "+447700900123", "text": "Sorry, your visit on …"}
```

The status is `queued`, `delivered` or `failed`. `to` and `text` are exactly those of the request that sent the message, so that they can be compared with the booking. It's 404 if there's no such message.
