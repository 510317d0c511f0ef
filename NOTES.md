# Notes

## Open questions
- **Should an option leave time to spare?** The spec asks only about the arrival time, so an arrival
  one minute before a queue cutoff, a closure or a power cut is offered. If it has room, the message
  says "Be there before" that time, so that the counselor can judge.
- **Do taxis run at every hour?** Travel times have no hours, so an option may mean leaving at 04:00.
- **Is sooner always better than nearer?** Options are ranked by arrival time, and then by travel
  time. So a far clinic that opens at 07:00 comes before a near one that opens at 07:30.
- **Should the hotline stop when an edit to the directory is broken?** That edit may have held a
  closure. The server goes on from the last good directory, and marks its answers as stale.

## Rules that must always hold
1. Nobody is sent to a clinic unless every service that they need is available when they arrive.
2. Nobody is sent to a clinic during a temporary closure, whatever its regular hours say.
3. Nobody is given an arrival time that they can't make.
4. Nobody is told to wait, or that there's nowhere to go, when a clinic could see them sooner.
5. Each option fits one text message, and has the clinic's whole name, the date and the arrival time.
6. Nothing that a caller asked for is saved or logged, and no text message names a service.
7. Nobody can use the server to flood someone else with large replies.
