# Family Visit Rebooking

When a prison's visiting room closes, this command moves each displaced visit to a session that fits the family, reads the new booking back, and then sends them a message. It ends by printing a call list of the families that it couldn't place or reach.

## Running it

Build it with `stet build`, which writes tmp/main. It needs a bookings server and a message server that do what [API.md](API.md) says. Set `BOOKINGS_URL`, `BOOKINGS_TOKEN`, `MESSAGES_URL` and `MESSAGES_TOKEN`, and pass the closure's id. This tries it on a sample closure, with stand-ins for both servers:

    python3 test/servers.py tmp/main C1

The output begins like this, with other dates:

    Call list: 1 family

    Cy Marsh, +447700900003, booking V3, resident R3
      Was Sat 9 Jan 2027 at 14:00, party of 1, 30 min journey.
      No new time. No session with room fits this family.

    No call needed: 2 families

- `--notice 24h` is the least warning that a family gets before they have to set off for a new time.
- `--wait 1m` is how long it waits for messages to be delivered.

It saves nothing itself. After any failure, run it again and it finishes the job. Two people can run it at once.

| Exit code | Meaning |
|-|-|
| 0 | Nobody needs a call |
| 1 | There are families to call |
| 2 | An argument or a setting is wrong |
| 3 | The closure couldn't be read, and nothing was done |
| 4 | The call list couldn't be written |

## Who gets what

Families that were canceled most often choose first, and then those with the longest journeys. Each gets the session that fits and is nearest to their old time, unless it's the last chance of a family that's still waiting and they have another. A session fits if the family is available, there's a table and a seat for everyone, it meets their access needs, it takes children if they have any, and the resident's allowed visit is still valid then.

## What's proved

These are about the records that the servers return.

- Each move asks for the allowed visit that the booking already uses, and for the whole party, with each child's own adult in it.
- Each move is to an open session that the allowed visit covers, that the family is available for, that meets their access needs, and that takes children if they have any.
- A plan overfills no session, and puts no resident or visitor in two places at once.
- A plan only leaves a family out if nothing fitted at their turn, when no family with lower priority had been given a place. That a good session is never judged not to fit is only tested.
- A notice only goes out for a booking that was just read back as confirmed, in an open session, to the phone on that booking, and after the message server was asked for that notice and had none.
- Of the families that reach the report, only those whose message was delivered or who withdrew are left off the call list.

## What's only tested

- That a visit is moved once and a notice is sent once, through lost replies, late requests, kills and two runs at once. **This depends on the servers:** one has to move a booking in one step and check its version, and the other has to send one message for each id. No real server has been tried.
- That priority holds when a move fails and there's a new plan, and that every displaced family reaches the report.
- Which of several sessions a family gets, how much notice they get, the wording and times in messages and the report, and reading the servers' replies.
- Size: 600 visits and 120 sessions take about 3 seconds against the stand-ins. Planning slows sharply beyond that, and 2,400 visits took 2 minutes.
