# Family Visit Rebooking

When a prison's visiting room closes, this command moves each displaced visit to a session that fits the family, reads the new booking back, and then sends them a message. It ends by printing a call list of the families that it couldn't place or reach.

## Running it

Build it with `stet build`, which writes tmp/main. It needs a bookings server and a message server that do what [API.md](API.md) says. Set `BOOKINGS_URL`, `BOOKINGS_TOKEN`, `MESSAGES_URL` and `MESSAGES_TOKEN`, and pass the closure's id. This tries it on a sample closure, with stand-ins for both servers:

    python3 test/servers.py tmp/main C1

The output begins like this, with other dates:

    Call list: 1 family

    Cy Marsh, +447700900003, booking V3, resident R3
      Was Sat 9 Jan 2027 at 14:00, party of 1, 30 min journey.
      No new time. No session with room fits this family.

    No call needed: 2 families

- `--notice 24h` is the least warning that a family gets before they have to set off for a new time. If a message is held up past that, the family goes on the call list instead.
- `--wait 1m` is how long it waits for messages to be delivered.

It saves nothing itself. After any failure, run it again and it finishes the job. Two people can run it at once.

| Exit code | Meaning |
|-|-|
| 0 | Nobody needs a call |
| 1 | There are families to call |
| 2 | An argument or a setting is wrong |
| 3 | The closure couldn't be read, and nothing was done |
| 4 | The call list couldn't be written |

## Who gets what

Families that were canceled most often choose first, and then those with the longest journeys. Each gets the session that fits and is nearest to their old time. If none has room, the plan shifts families that chose earlier to other sessions that fit them, so long as they all keep a visit. A session fits if the family is available, there's a table and a seat for everyone, it meets their access needs, it takes children if they have any, and the resident's allowed visit is still valid then. It also has to leave them their notice and their journey, unless their time hasn't changed, and mustn't overlap another booking of the resident or a visitor. If two bookings name the same allowed visit, both go on the call list.

## What's proved

The proofs begin at the records that were read from the servers and at this machine's clock. They end at the arguments given to the HTTP client, and at the text that's printed. The numbers are those of the rules in [NOTES.md](NOTES.md).

**Moves (1, 4, 5)**
- Each move asks for the allowed visit that the booking already uses, and for the whole party, with each child's own adult in it.
- A move is only asked for if the latest list shows the booking in a closed session and not withdrawn, and has no other booking that names its allowed visit. Withdrawn and unreadable ones don't count. A plan has at most one move for each visit.
- Each move is to an open session that the allowed visit covers, that the family is available for, that meets their access needs, and that takes children if they have any.
- Each plan is made for the time that the clock has just given. The clock is read again just before each move, and the session then hasn't begun, and leaves the family `--notice` and their journey unless their time hasn't changed. The HTTP client's retries of that request may come later.
- A plan overfills no session, and puts no resident or visitor in two places at once, even if one of the unanswered moves that it's told of arrives late.

**Priority (6)**
- Each plan is given all of the sessions, and every visit that may be moved and hasn't been refused five times.
- A plan only leaves a family out if no session would fit them even with every lower priority taken away. A session doesn't count if the server refused it to them, or if it clashes with an unanswered move. This takes the sessions of the families ahead as given: shifting those to make room is only tested.
- A plan's moves are sent in order, apart from those of families whose earlier move is in doubt, and none is sent after one that wasn't accepted.

**Notices (2, 3)**
- A notice only goes out for a booking that was just read back as confirmed, in an open session that its allowed visit covers, and whose allowed visit no other listed booking names, counted as above. It only goes after the message server was asked for that notice and had none.
- By the clock just before it goes, it leaves the family `--notice` and their journey, unless their time has never changed.
- Its request has the phone on that booking, that notice's id, and text that confirms the start, end and room of that booking's session, in the closure's time zone.
- Two notices have the same id exactly when they're for the same move of the same booking.

**The call list (2, 7)**
- A confirmed time in the report comes from the record that was read back. The report's text would be the same whichever session each unconfirmed booking was in, so it can't show that time or room. This takes the order of the families, and the messages of failed calls, as given.
- Every visit on the first list reaches the report. A family is only left off the call list if they withdrew, or the message server reported that their notice was delivered to the phone on the booking, with its present time and room.

## What's only tested

- That a visit is moved once and a notice is sent once, through lost replies, late requests, kills and two runs at once. **This depends on the servers:** one has to move a booking in one step and check its version, and the other has to send one message for each id. No real server has been tried.
- That planned moves are in fact made and notices sent, and that priority and unanswered moves carry over from one plan to the next. Keeping a resident out of two places across plans relies on the server's `busy`, and across runs on the server refusing the move.
- That families are shifted to make room, and that none loses a visit because those with lower priority need one too.
- That the bookings which a notice is compared with, for a shared allowed visit, are those that were last listed.
- That each family in the report is printed, in order of urgency, that the message of a failed call gives away no time, and the exit codes.
- Which of several sessions a family gets, the rest of the wording, how a time is written, how an id is put in a URL, and reading the servers' replies.
- Size: with 120 sessions and the stand-ins, 600 visits take about a second, and 2,400 about 4 seconds. Each move that's refused costs another plan.

## What's checked as it runs

- Each session that the search for a plan proposes. If it doesn't fit, the family gets one that does, if there is one.
- Each record's shape as it's read, that a list has no id twice, and that a booking that's read back is the one that was asked for.
