# Notes

## Open questions about the spec
- **What do the two servers look like?** The spec doesn't say, so API.md defines them. The rules below need these things of them. A move changes the existing booking in one step, and is refused if it would double-book a person or an allowed visit. A message's id is only ever sent once, and its number and text can be read back.
- **Do cancellations or journeys count for more?** For now, more earlier cancellations come first, and the longer journey decides between equals.
- **Should a family with no new time get a message too?** For now they don't. They go on the call list, so that a person gives them the bad news and can look for another time.
- **Should a family with priority accept a later session so that another gets a visit at all?** For now they do, within the availability that they gave.
- **May two bookings use the same allowed visit?** For now they may not, and the program doesn't choose between them. Neither is moved or announced, and both go on the call list until staff correct one or it's withdrawn. No place is kept for them meanwhile. It can only compare the readable visits of one closure, as they were last listed, so any other double use is for the bookings server to refuse.
- **What if a new time is too soon by the time it can be announced?** An approval or an outage can hold a message up. For now it isn't sent once it would leave less than `--notice` and the journey. The booking stands, and the family goes on the call list with the time. A change of room alone is still sent, if that was the booking's only move.
- **Should a run give up when moves keep going unanswered?** For now it tries every family, since the trouble may be with one booking. Each costs about 15 seconds, so with 60 families the messages and the call list could wait 15 minutes.
- **Should the call list show a new time that has itself been canceled?** For now it only shows the original time, and never a session that isn't confirmed. So if a family's new room closes too and there's no other place, staff aren't shown the time that the family is expecting.

## Rules that must always hold
1. A moved visit uses exactly one of the resident's allowed visits, which no other booking uses.
2. No family is told a new time before it is confirmed.
3. No family is sent the same notice twice.
4. Children are always booked with their accompanying adult.
5. A family is only moved to a session that they can attend, that has room for all of them, and that meets their access needs.
6. No family goes without a place because it went to a family with lower priority.
7. No family is forgotten: each one is either reached with a confirmed time or is on the call list, unless they withdrew.

## Other rules
- Between equal priorities, the earlier original visit goes first. Between two sessions that are equally near the old time, the earlier one wins.
- Where only tables are short, a family is placed whenever the families ahead of them could make room. Where seats are short, or bookings share a resident or a visitor, the search can miss a way to do so.
- Another room at the very same time needs no notice, as long as the session hasn't begun and is within the family's availability. A family that has since been moved to another time needs the full notice, even to come at their first one.
- Notice is counted from when each move is asked for, and again from when its message would go. If a planned session has become too soon to move to, there's a new plan.
- A party with no adult, a child whose adult isn't in the party, or a booking with no allowed visit isn't moved or announced. It goes on the call list.
- A visit whose record can't be read goes on the call list by its reference, and no place is kept for it. An unreadable session, an unknown time zone or an id that's listed twice stops the run from moving anyone.
- A booking that awaits approval is moved, but its new time is neither sent nor shown until a later run finds it approved.
- A refused move is tried in another session. After five refusals, the family goes on the call list.
- A move that gets no clear answer isn't tried elsewhere in that run, and a place is kept for that family meanwhile. No other booking of its resident or visitors is moved to that time.
- A displaced visit that staff moved by hand is announced like any other. One whose original session has reopened goes on the call list.
- A family counts as reached only once their message is delivered, and only while the booking still has the time, room and phone number that it was sent with. Each move has one message, so none is sent again after a failure or an edit, even to a corrected number, and none is sent once the new visit has begun.
- Messages are in English, and name neither the prison nor the resident. Times are in the closure's time zone, by the clock rules that were built into the program.
- The call list is ordered by when each family would set off. The program doesn't know who has been phoned, so a later run lists them again.
