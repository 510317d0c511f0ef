# Open Clinic Referral

A UDP directory for health hotline counselors. A console sends an area, the services needed and an
earliest departure. The server answers with up to three clinics that will be offering all of them
when the caller could get there, each worded as one text message. It offers only trips that the
caller can finish and get home from.

## Try it
Build it with `stet build`, and start it on the made-up clinics in demo/:

    tmp/main --listen 127.0.0.1:7400 --directory demo/clinics.json

Then ask, from bash:

    exec 3<>/dev/udp/127.0.0.1/7400
    printf '%-400s' 'FIND 1 ward-12 hiv-test 2030-01-09T08:00' >&3
    dd bs=1200 count=1 status=none <&3

The reply is:

    OK 1 3
    Riverside Health Centre: arrive Wed 9 Jan 2030 08:45. Leave at 08:00. Be there before 14:00. 12 Main Road. Tel 047 555 0100
    Mobile Clinic 2 at Hilltop School: arrive Wed 9 Jan 2030 09:00. Leave at 08:40. Be there before 11:00.
    Tshiṱavha Clinic: arrive Thu 10 Jan 2030 08:00. Leave at 07:45.
    NOTE 3 Be there before 16:00.

Ask for `hiv-test,xray`, and the one option is Riverside at 10:30, after its power cut.

The demo has no taxi hours or visit lengths. So an option may mean leaving at 04:00, or arriving a
minute before the door shuts. [Which trips are offered](#which-trips-are-offered) adds them.

There's no sign-in or encryption, so run it on the hotline's private network.

## The protocol
A request is one datagram, **padded with spaces to between 400 and 1,200 bytes**:

    FIND <id> <area> <service>[,<service>…] <departure> [<limit>…]

The id is 1 to 9 digits, and comes back in the reply. The departure is `now`, or a time such as
`2030-01-09T08:00`. All times are South African (UTC+2). A request changes nothing, so if no reply
comes, send it again.

A request may list **at most 20 services**, counting repeats. More is a `bad-request`. The directory
may have any number.

A request may end with the caller's limits, in any order:

| Limit | Meaning |
|-|-|
| `ride=30` | The longest ride each way, in one to four digits, and at most 1440 minutes. |
| `days=fri,sat` | The weekdays on which the caller can leave. One may repeat. Without `hours`, it implies `00:00-24:00`. |
| `hours=08:00-14:00` | The caller leaves no earlier than the first time, and is home no later than the second, on the day of leaving. The first is before the second, which may be `24:00`. |

With neither `days` nor `hours`, a trip may cross midnight. Any other extra word, or a limit that's
given twice, is a `bad-request`.

A reply is one datagram of UTF-8 lines:

| First line | Meaning |
|-|-|
| `OK <id> <count>` | That many messages follow, one on each line, soonest first. The search covers a caller who leaves within five weeks of the departure and arrives before the directory's `valid_until`. |
| `STALE <id> <count>` | The same, but the latest edit to the directory couldn't be loaded, so a closure may be missing. Warn the counselor. |
| `ERROR <id> <code>` | The code is `too-short`, `bad-request`, `unknown-area`, `unknown-service`, `bad-time`, `no-schedule` if the departure isn't before `valid_until`, or `bad-limit` if a limit's value is bad. It's the first of those that applies. |

If a message had no room for its "Leave at", its "Be there before", the site's address or the
clinic's phone number, a line after the last message has what was left out, for the counselor to
read aloud. The details are in that order, and worded as they would be in a message:

    NOTE <n> <sentences>

`n` is the message's place, from 1, and the notes come in that order. They aren't in the count. An
option that lost nothing has no note. If the demo's Tshiṱavha Clinic is given an address and a phone
number, the reply in [Try it](#try-it) ends with:

    Tshiṱavha Clinic: arrive Thu 10 Jan 2030 08:00. Leave at 07:45.
    NOTE 3 Be there before 16:00. Stand 418, next to the tribal office. Tel 015 555 0142

**A reply never has more than 1,200 bytes,** so it may have no room for a very long address. The
messages, the notes' times and the `HOME` lines are always sent. Then each option in turn gets its
address and then its phone number, each only if it still fits whole. The reply doesn't say if one was
left out. With three options in plain ASCII, there's room for at least 140 bytes of address and
phone number for each.

If the visit is longer than 0 minutes, each option has a line that says when the caller is home.
These follow any notes, in order, and aren't in the count either:

    HOME <n> 2030-01-10T08:30

A count of 0 is followed by one line, such as:

    SEARCHED 2030-02-13T08:00

No trip that keeps the rules below arrives before that time, though one may after it. It's the
earlier of `valid_until` and 35 days after the departure, where a past departure counts as now.
Midnight is written as `00:00`. All three kinds of line come with `STALE` as with `OK`.

A datagram that's too long, or doesn't begin with `FIND` and an id, gets no reply.

## Which trips are offered
A visit starts on arrival, and lasts the sum of `visit_minutes` for the requested services, each
counted once. Each clinic is offered at its soonest trip that keeps the caller's limits and these
rules:
1. The ride out starts within the taxi hours of the caller's area, though it may end outside them.
   Nobody is told to arrive early and wait.
2. On arrival, and in every minute of the visit up to but not including its end, every requested
   service is in session, not closed and not stopped by a power cut, and `valid_until` hasn't come.
   Sessions that touch count as unbroken. A queue cutoff limits only the arrival.
3. The ride home takes as long as the ride out. It starts at the first minute, from the visit's end
   on, that's within that area's taxi hours, and that has to be at most 360 minutes after the visit's
   end. It may be after `valid_until`.

"Be there before" is the first minute after the arrival at which someone arriving then would be
turned away, couldn't have the whole visit, or couldn't get home by rule 3 and that day's `hours`.
The ride out plays no part. Nothing is known from `valid_until` on, so a caller counts as turned away
then, even at a clinic that never closes. The warning may thus be `valid_until` itself, and is never
later. It's given just when it's less than a day after the arrival.

For example, add these to the demo's file:

    "taxi_hours": {
      "ward-15": [
        { "days": ["mon", "tue", "wed", "thu", "fri"], "from": "06:00", "until": "09:00" },
        { "days": ["mon", "tue", "wed", "thu", "fri"], "from": "14:00", "until": "17:00" }
      ]
    },
    "visit_minutes": { "hiv-test": 30, "xray": 45 },

The caller in `FIND 4 ward-15 hiv-test 2030-01-09T08:00` comes home by the 14:00 taxi:

    OK 4 1
    Riverside Health Centre: arrive Wed 9 Jan 2030 09:10. Leave at 08:00. Be there before 14:00. 12 Main Road. Tel 047 555 0100
    HOME 1 2030-01-09T15:10

With `hours=06:00-15:00` added, that's too late, so they need a morning taxi home:

    OK 4 1
    Riverside Health Centre: arrive Thu 10 Jan 2030 07:10. Leave at 06:00. Be there before 08:30. 12 Main Road. Tel 047 555 0100
    HOME 1 2030-01-10T08:50

## The directory
It's one JSON file, like [demo/clinics.json](demo/clinics.json). To add a closure or a power cut,
edit it, ideally by renaming a new file over it. The server takes that up within a few seconds. It
refuses a file with an unknown name or another mistake, and logs what's wrong. A corrected file is
in use within ten seconds, however long the broken one was there.

| In | Field | Meaning |
|-|-|-|
| the file | `valid_until` | Nothing is offered from this time on, since the schedules aren't known. |
| | `areas`, `services` | The codes that consoles may send, in lower-case letters, digits and hyphens. |
| | `power_cuts`* | For each load-shedding block, a list of `from` and `until`. |
| | `taxi_hours`* | For an area, a list of at least one taxi entry. They add up. An area that isn't listed has taxis at every hour. |
| | `visit_minutes`* | For a service, how long it takes: 0 to 480 whole minutes. One that isn't listed takes 0. |
| | `clinics` | A list of clinics. |
| a taxi entry | `days`, `from`, `until` | At least one weekday, and the times between which a ride can start. `from` is before `until`, so split a night at `24:00`. |
| a clinic | `name`, `phone`* | What the caller is told. |
| | `closures`* | Each has `from` and `until`, and `services`* if it closes only those. It covers all the clinic's sites. |
| | `sites` | One site, or one for each stop of a mobile clinic. |
| a site | `stop`*, `address`* | What the caller is told. With several sites, each needs a `stop`. |
| | `travel_minutes` | From each area that it serves, up to 1,440. It isn't offered to other areas. |
| | `needs_power`, `power_block`* | The services that a power cut stops, and the block, which is needed if there are any. |
| | `sessions` | A list of sessions. |
| a session | `services` | What it offers. |
| | `days`*, `dates`* | Weekdays, `mon` to `sun`, and single dates. It needs at least one of either. |
| | `opens`, `queue_cutoff`*, `closes` | A caller has to arrive before the cutoff and closing time. Split a night shift at `24:00`. |

Fields with * may be left out. A period includes its `from`, and not its `until`.

A name, with " at " and its stop, can have 129 characters, and a few such as € count twice. It can
have only 39 if any is outside the GSM alphabet, as ê, ṱ and a curly apostrophe are. If one is too
long, the log gives the first such character and its code point.

A file is refused if a mobile clinic is at two stops at once, even on a date that's past. The log
names the two stops, and one day on which they clash. That's a weekday such as `wed` if both are
there every week on it, and otherwise a date such as `2025-01-08`.

A closure covers only its own entry, so a file is refused if sites of two entries serve the same
area and are called the same. A site is called by its clinic's name, followed by " at " and its stop
if it has one. Those are compared with spaces removed and A to Z taken as a to z, **and nothing
cleverer**. So "St Mary's" and "St. Mary's" count as different, as do straight and curly
apostrophes, or "É" and "é". Sites that share no area may share a name.

## Known limits
- An `ERROR` doesn't say that the directory is stale. If a broken edit adds an area or extends
  `valid_until`, counselors get a plain `unknown-area` or `no-schedule` until the file is corrected.
- A public holiday is an ordinary day, unless it's entered as a closure.
- A name, a stop or an address is sent as it's written, so "Riverside HIV Clinic" tells anyone who
  sees the caller's phone what the visit may be for.
- Two entries whose names only look alike both load, and closing one leaves the other on offer. The
  difference may be impossible to see, as with a no-break space, or ṱ written as two code points.
- A mobile clinic should be one entry with several sites. If each stop is an entry of its own, a
  closure covers only that stop, and nothing notices if two stops are at the same time.
- A name that has only invisible characters, such as a soft hyphen, isn't refused as blank.

## What's proved, and what isn't
**Proved,** for any datagram, any time on the clock and whichever directory is loaded:
- A datagram that isn't a request gets no reply, and a bad request gets the error for its first
  fault. No search is for more than 20 services. Working out a reply never panics or hangs.
- A good request's trips are for the area and all the services that it names. They leave no earlier
  than it asked, and no earlier than now.
- At each trip's arrival time, every requested service is in session, before its queue cutoff, not
  closed and not stopped by a power cut. The arrival is the departure plus the travel time.
- Each trip has a taxi out, time for the whole visit and a taxi home, by the three rules above, and
  is within the caller's limits.
- There are at most three trips, soonest first, each to a different entry in `clinics`.
- Each clinic is offered at its soonest trip that keeps those rules and limits, and leaves within
  the five weeks. One that has such a trip is left out only if three others are at least as soon.
- A trip has a `HOME` line just when its visit is longer than 0 minutes. It gives the end of the
  first ride home after the visit.
- An `OK` or `STALE` reply has a `SEARCHED` line just when it has no trips. It gives the time
  described above, and no trip that keeps the rules and limits arrives before then.
- Each trip has a message, which fits one text message. It begins with the clinic's whole name, the
  stop, the date and the arrival time. A detail is left out of it only if it doesn't fit whole.
- A message has only fixed words, the trip's date and times, and the clinic's name, stop, address
  and phone number. So it names a service only if one of those four does.
- "Leave at" is the trip's departure, and "Be there before" is the minute that's described above.
  The first, and the second if the trip has one, are always in its message or its note. So a caller
  who would be turned away by arriving less than a day late is always warned.
- The site's address and the clinic's phone number are in the message or the note too, unless adding
  one to the note would take the reply over 1,200 bytes.
- A note has only details that its own option's message left out, each whole and in order. An option
  that lost nothing has no note.
- A directory is refused if a name and stop leave no room for the date and time, or if a site needs
  power and has no known block.
- In a directory that's loaded, no entry in `clinics` is at two stops at once. If a file is refused
  for that, the two stops that were found do clash on the day that was found. Stops of different
  entries aren't compared, even if the entries share a name.
- No area's callers are sent to two entries by the same name, and no directory is wrongly refused
  for that. Names are compared as described above, so two that only look alike count as different.
- A datagram is read just as it arrived. The server tries to send one reply to each request that it
  handles, and only to its sender. No reply is over three times the size of its request, or over
  1,200 bytes.

**Checked by the compiler:** the code that sees requests can't log, print or save anything. The
program writes no files, and sends no datagrams but those replies.

**Where the proofs stop:** they begin with the decoded JSON, the bytes from the socket and the
clock's reading, and they end when a reply is handed to the socket. So they say nothing of a closure
in an edit that hasn't been loaded, or of how soon a reply comes. They rely on Stet's own library,
including its calendar, and on a request not running out of memory or time. They also trust three of
the program's tables, which are only tested: the GSM alphabet, the spelling of the error codes, and
which day each of `mon` to `sun` means.

**Checked on every request:** the clock is between 1970 and 9999. If it isn't, there's no reply.

**Only tested:**
- Reading the file: decoding it, accepting a good one, refusing its other mistakes (such as a
  misspelled name or an empty list of taxis), what the log says of a refusal, and how long a load
  takes.
- Making a reply: breaking ties, which addresses and phone numbers get the room in a full reply, and
  how long a search takes.
- Running the server: starting and stopping, reloading, when answers become stale, dropping a
  datagram that's too long, and handing each one to a worker.

Tests also compare the replies from random directories with a model that tries every minute. Those
have mobile rounds, two areas, names up to the limit in several alphabets, more than five weeks of
schedule, taxi hours, visit lengths, limits, and addresses that overfill a reply.

With 5,000 clinics, the server used about 70 MB and answered about 4,000 requests a second. A search
that found nothing took 2 ms for an area with 100 clinics, and 0.1 s for one with all 5,000.
Keeping a year of old power cuts hardly changed those searches, but brought it down to 1,500
requests a second and took 120 MB. Those clinics load in about 50 ms. Comparing their names adds
up to a tenth, or a third if they all share names. A 36 MB file of 500 mobile clinics, with two years
of dates, loads in under half a second. Consoles wait for a load to end.

With taxi hours, visits and limits, finding nothing among 100 clinics also took about 2 ms, even
with 720 taxi entries. It took 55 ms with 48 sessions a day at each, and 75 ms with a power cut
every hour. A search is slower if the clinics have long lists of services. Finding nothing for 20
services took about 2 s in an area with 1,500 clinics that each offer 380. Other consoles wait
meanwhile, and a search that takes 10 s is stopped with no reply.
