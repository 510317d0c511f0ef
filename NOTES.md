# Notes

## Open questions
None.

## Rules that must always hold
1. Nobody is sent to a clinic unless every service that they need is available when they arrive.
2. Nobody is sent to a clinic during a temporary closure, whatever its regular hours say.
3. Nobody is given an arrival time that they can't make.
4. No trip that keeps these rules is passed over for a later one, or for none.
5. Each option fits one text message, and has the clinic's whole name, the date and the arrival time.
6. Nothing that a caller asked for is saved or logged.
7. The server never adds a service's name to a text message. A message has only fixed words, the
   trip's date and times, and the clinic's name, stop, address and phone number as the directory
   gives them. So it names a service only if one of those four does.
8. Nobody can use the server to flood someone else with large replies.
9. No area's callers are sent to two clinic entries by the same name.
10. The counselor always gets an option's "Leave at", and its "Be there before" if it has one,
    however long the name.
11. No trip that keeps these rules arrives before a SEARCHED time.
12. Nobody is offered a trip without a taxi out, time for the whole visit and a taxi home.
13. Nobody is offered a trip outside their limits.
14. An address or a phone number is never cut short, and is never given for the wrong option.
15. A caller who would be turned away by arriving less than a day later is always given a "Be there
    before", in the message or its note. From `valid_until` on, everyone counts as turned away.
16. A mobile clinic is never at two stops at once in a directory that's loaded.

## Other rules
- A caller who would arrive before the services start, or during a closure or a power cut, is told
  to leave later. Nobody is told to wait at the clinic.
- A departure in the past counts as now, which is rounded up to a whole minute.
- All the services have to be available in one visit. A request is never split between clinics.
- An unknown or empty item in a request's list counts toward its 20 services.
- A clinic is offered once, at its best stop. Sooner ranks before nearer. If both the arrival and the
  travel time tie, the one that's first in the file wins.
- A name, stop or address that gives away a service is loaded, and isn't cut or changed.
- Public holidays aren't built in. Enter them as closures.
- A text message holds 160 GSM characters, or 70 if any is outside that alphabet, as ê, š and ṱ are.
  Names are never respelled.
- Details are added in this order, each only if it fits whole: when to leave, "Be there before",
  the address and the phone number.
- A note has the details that its message left out, in that order and in the same words.
- If a reply can't hold them all, the messages, the notes' times and the HOME lines keep their room.
  Then each option in turn gets its address and then its phone number, each only if it still fits
  whole. One that doesn't fit doesn't keep out a later one that does.
- "Be there before" holds the caller to the `hours` of the day on which the offered trip leaves, even
  if a later arrival would fall on another day that they're free.
- A visit of 0 minutes still needs a taxi home, though it gets no HOME line.
- A caller who would get home after the year 9999 is told so, with a year of five digits.
- A mobile clinic is at a stop from opening until closing, whatever the queue cutoff or its closures.
  It's one entry in `clinics`, so the stops of two entries never clash, even under one name.
- Answers are also marked as stale if the file's contents have changed and still aren't loaded about
  five seconds later, as when it's rewritten in place every second. An edit that keeps the file's
  size and time is loaded just after that, or at the next check if the answers have been stale for
  that long. Putting back the contents that were loaded ends the mark.
- The server exits with 2 if an option or the directory is bad at startup, and with 0 on SIGTERM.
  SIGHUP reloads the directory at once.
