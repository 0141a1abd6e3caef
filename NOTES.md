# Notes

## Open questions about the spec
- **What do the two servers look like?** The spec doesn't say, so this project defines them. The rules below need two things of them: a move changes the existing booking in one step, and a message's id is only ever sent once.
- **Do cancellations or journeys count for more?** For now, more earlier cancellations come first, and the longer journey decides between equals.
- **Should a family with no new time get a message too?** For now they don't. They go on the call list, so that a person gives them the bad news and can look for another time.

## Rules that must always hold
1. A moved visit uses exactly one of the resident's allowed visits.
2. No family is told a new time before it is confirmed.
3. No family is sent the same notice twice.
4. Children are always booked with their accompanying adult.
5. A family is only moved to a session that they can attend, that has room for all of them, and that meets their access needs.
6. No family goes without a place because it went to a family with lower priority.
7. No family is forgotten: each one is either reached with a confirmed time or is on the call list.
