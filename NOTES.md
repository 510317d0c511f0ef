# Notes

## Open questions
None.

## Rules that must always hold
1. Nobody is sent to a clinic unless every service that they need is available when they arrive. A
   temporary closure always overrides the regular hours.
2. Nobody is offered a trip that they can't make. It has a taxi out, an arrival time that they can
   meet, time for the whole visit and a taxi home, and it's within their limits.
3. No trip that keeps these rules is passed over for a later one, or for none. So none arrives before
   a SEARCHED time.
4. Each option fits one text message, and has the clinic's whole name, the date and the arrival time.
5. However long the name, an option's message or its note has its "Leave at". It also has a "Be there
   before" if the caller would be turned away by arriving less than a day later. From `valid_until`
   on, everyone counts as turned away.
6. An address or a phone number is never cut short, and is never given for the wrong option.
7. The server never adds a service's name to a text message. A message has only fixed words, the
   trip's date and times, and the clinic's name, stop, address and phone number as the directory
   gives them. So it names a service only if one of those four does.
8. Nothing that a caller asked for is saved or logged.
9. Nobody can use the server to flood someone else with large replies.
10. No area's callers are sent to two clinic entries by the same name.
11. A mobile clinic is never at two stops at once in a directory that's loaded.

## Other rules
- A departure in the past counts as now, which is rounded up to a whole minute.
- An unknown or empty item in a request's list counts toward its 20 services.
- If two clinics or two stops tie on the arrival, the shorter ride wins. If that ties too, the one
  that's first in the file wins.
- A text message holds 160 GSM characters, or 70 if any is outside that alphabet, as ê, š and ṱ are.
- Details are added to a message in this order, each only if it fits whole: when to leave, "Be there
  before", the address and the phone number. In a message or a note, one that doesn't fit doesn't
  keep out a later one that does.
- "Be there before" holds the caller to the `hours` of the day on which the offered trip leaves, even
  if a later arrival would fall on another day that they're free.
- A visit of 0 minutes still needs a taxi home.
- A caller who would get home after the year 9999 is told so, with a year of five digits.
- A mobile clinic is at a stop from opening until closing, whatever the queue cutoff or its closures.
- Answers are also marked as stale if the file's contents have changed and still aren't loaded about
  five seconds later, as when it's rewritten in place every second. An edit that keeps the file's
  size and time is loaded just after that, or at the next check if the answers have been stale for
  that long. Putting back the contents that were loaded ends the mark.
