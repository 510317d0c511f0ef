# Open Clinic Referral

This is a server for counselors on a South African health hotline, who don't want to send anyone on a
wasted taxi ride. A counselor's console sends it a UDP datagram with the caller's area, the services
that they need and the earliest that they can leave. The server answers with up to three clinics that
will be offering all of those when the caller gets there, each worded as one text message. It offers
only trips that the caller can finish and get home from.

It reads the clinics, their hours and closures, the power cuts and the travel times from one JSON
file, which is called the directory.

## Try it
From the top of this project, build the server and start it on the made-up clinics in demo/:

    stet build
    tmp/main --listen 127.0.0.1:7400 --directory demo/clinics.json

It prints `listening on 127.0.0.1:7400`, and keeps that terminal busy until you stop it with Ctrl-C.
So open a second terminal, and send it a request from bash:

    exec 3<>/dev/udp/127.0.0.1/7400
    printf '%-400s' 'FIND 1 ward-12 hiv-test 2030-01-09T08:00' >&3
    dd bs=1200 count=1 status=none <&3

That asks where a caller from ward-12 can get an HIV test, if they can leave on 9 January 2030 at
08:00. The `printf` pads the request to the 400 bytes that the server needs.

The reply is:

    OK 1 3
    Riverside Health Centre: arrive Wed 9 Jan 2030 08:45. Leave at 08:00. Be there before 14:00. 12 Main Road. Tel 047 555 0100
    Mobile Clinic 2 at Hilltop School: arrive Wed 9 Jan 2030 09:00. Leave at 08:40. Be there before 11:00.
    Tshiṱavha Clinic: arrive Thu 10 Jan 2030 08:00. Leave at 07:45.
    NOTE 3 Be there before 16:00.

The `NOTE` is for the counselor to read aloud, since the third message had no room for it.

Ask for `hiv-test,xray`, and the one option is Riverside at 10:30, after its power cut.

The demo has no taxi hours or visit lengths. So an option may mean leaving at 04:00, or arriving a
minute before the door shuts. [Which trips are offered](#which-trips-are-offered) adds them.

## Running it
There's no sign-in or encryption, so run it on the hotline's private network.

The server needs both `--listen` and `--directory`. If an option or the directory is bad at startup,
it says why and exits with 2. It exits with 0 on SIGTERM, and SIGHUP reloads the directory at once.

It works on one thing at a time, so every console waits during a load or a slow search. These times
were measured on one machine, and are only a guide:
- A directory of 5,000 clinics takes about 70 MB of memory, and loads in about 50 ms. The server then
  answers a few thousand requests a second, or fewer if the file keeps years of old power cuts.
- A load takes more time and memory as the file grows. A 36 MB file took half a second, and a 285 MB
  one took 3 s and 3.7 GB.
- A search is slowest when it finds nothing. That takes a few milliseconds in an area with 100
  clinics, but took about 2 s for 20 services in an area with 1,500 clinics that each offer 380.
- A search that takes 10 s is stopped, and gets no reply.

## The protocol
A request is one datagram, **padded with spaces to between 400 and 1,200 bytes**:

    FIND <id> <area> <service>[,<service>…] <departure> [<limit>…]

The id is 1 to 9 digits, and comes back in the reply. The departure is `now`, or a time such as
`2030-01-09T08:00`. All times are South African (UTC+2). A request changes nothing, so if no reply
comes, send it again.

A request may list **at most 20 services**, counting repeats. More is a `bad-request`. The directory
may have any number.

A request may end with the caller's limits, in any order:

| Limit | Meaning |
|-|-|
| `ride=30` | The longest ride each way, in one to four digits, and at most 1440 minutes. |
| `days=fri,sat` | The weekdays on which the caller can leave. One may repeat. Without `hours`, it implies `00:00-24:00`. |
| `hours=08:00-14:00` | The caller leaves no earlier than the first time, and is home no later than the second, on the day of leaving. The first is before the second, which may be `24:00`. |

With neither `days` nor `hours`, a trip may cross midnight. Any other extra word, or a limit that's
given twice, is a `bad-request`.

A reply is one datagram of UTF-8 lines:

| First line | Meaning |
|-|-|
| `OK <id> <count>` | That many messages follow, one on each line, soonest first. The search covers a caller who leaves within five weeks of the departure and arrives before the directory's `valid_until`. |
| `STALE <id> <count>` | The same, but the latest edit to the directory couldn't be loaded, so a closure may be missing. Warn the counselor. |
| `ERROR <id> <code>` | The code is `too-short`, `bad-request`, `unknown-area`, `unknown-service`, `bad-time`, `no-schedule` if the departure isn't before `valid_until`, or `bad-limit` if a limit's value is bad. It's the first of those that applies. |

If a message had no room for its "Leave at", its "Be there before", the site's address or the
clinic's phone number, a line after the last message has what was left out, for the counselor to
read aloud. The details are in that order, and worded as they would be in a message:

    NOTE <n> <sentences>

`n` is the message's place, from 1, and the notes come in that order. They aren't in the count. An
option that lost nothing has no note. If the demo's Tshiṱavha Clinic is given an address and a phone
number, the reply in [Try it](#try-it) ends with:

    Tshiṱavha Clinic: arrive Thu 10 Jan 2030 08:00. Leave at 07:45.
    NOTE 3 Be there before 16:00. Stand 418, next to the tribal office. Tel 015 555 0142

**A reply never has more than 1,200 bytes,** so it may have no room for a very long address. The
messages, the notes' times and the `HOME` lines are always sent. Then each option in turn gets its
address and then its phone number, each only if it still fits whole. The reply doesn't say if one was
left out. With three options in plain ASCII, there's room for at least 140 bytes of address and
phone number for each.

If the visit is longer than 0 minutes, each option has a line that says when the caller is home.
These follow any notes, in order, and aren't in the count either:

    HOME <n> 2030-01-10T08:30

A count of 0 is followed by one line, such as:

    SEARCHED 2030-02-13T08:00

No trip that keeps the rules below arrives before that time, though one may after it. It's the
earlier of `valid_until` and 35 days after the departure, where a past departure counts as now.
Midnight is written as `00:00`. All three kinds of line come with `STALE` as with `OK`.

A datagram that's too long, or doesn't begin with `FIND` and an id, gets no reply.

## Which trips are offered
A visit starts on arrival, and lasts the sum of `visit_minutes` for the requested services, each
counted once. Each clinic is offered at its soonest trip that keeps the caller's limits and these
rules:
1. The ride out starts within the taxi hours of the caller's area, though it may end outside them.
   Nobody is told to arrive early and wait.
2. On arrival, and in every minute of the visit up to but not including its end, every requested
   service is in session, not closed and not stopped by a power cut, and `valid_until` hasn't come.
   Sessions that touch count as unbroken. A queue cutoff limits only the arrival.
3. The ride home takes as long as the ride out. It starts at the first minute, from the visit's end
   on, that's within that area's taxi hours, and that has to be at most 360 minutes after the visit's
   end. It may be after `valid_until`.

"Be there before" is the first minute after the arrival at which someone arriving then would be
turned away, couldn't have the whole visit, or couldn't get home by rule 3 and that day's `hours`.
The ride out plays no part. Nothing is known from `valid_until` on, so a caller counts as turned away
then, even at a clinic that never closes. The warning may thus be `valid_until` itself, and is never
later. It's given just when it's less than a day after the arrival.

For example, add these to the demo's file:

    "taxi_hours": {
      "ward-15": [
        { "days": ["mon", "tue", "wed", "thu", "fri"], "from": "06:00", "until": "09:00" },
        { "days": ["mon", "tue", "wed", "thu", "fri"], "from": "14:00", "until": "17:00" }
      ]
    },
    "visit_minutes": { "hiv-test": 30, "xray": 45 },

The caller in `FIND 4 ward-15 hiv-test 2030-01-09T08:00` comes home by the 14:00 taxi:

    OK 4 1
    Riverside Health Centre: arrive Wed 9 Jan 2030 09:10. Leave at 08:00. Be there before 14:00. 12 Main Road. Tel 047 555 0100
    HOME 1 2030-01-09T15:10

With `hours=06:00-15:00` added, that's too late, so they need a morning taxi home:

    OK 4 1
    Riverside Health Centre: arrive Thu 10 Jan 2030 07:10. Leave at 06:00. Be there before 08:30. 12 Main Road. Tel 047 555 0100
    HOME 1 2030-01-10T08:50

## The directory
It's one JSON file, like [demo/clinics.json](demo/clinics.json). To add a closure or a power cut,
edit it, ideally by renaming a new file over it. The server takes that up within a few seconds. It
refuses a file with an unknown name or another mistake, and logs what's wrong. A corrected file is
in use within ten seconds, however long the broken one was there.

| In | Field | Meaning |
|-|-|-|
| the file | `valid_until` | Nothing is offered from this time on, since the schedules aren't known. |
| | `areas`, `services` | The codes that consoles may send, in lower-case letters, digits and hyphens. |
| | `power_cuts`* | For each load-shedding block, a list of `from` and `until`. |
| | `taxi_hours`* | For an area, a list of at least one taxi entry. They add up. An area that isn't listed has taxis at every hour. |
| | `visit_minutes`* | For a service, how long it takes: 0 to 480 whole minutes. One that isn't listed takes 0. |
| | `clinics` | A list of clinics. |
| a taxi entry | `days`, `from`, `until` | At least one weekday, and the times between which a ride can start. `from` is before `until`, so split a night at `24:00`. |
| a clinic | `name`, `phone`* | What the caller is told. |
| | `closures`* | Each has `from` and `until`, and `services`* if it closes only those. It covers all the clinic's sites. |
| | `sites` | One site, or one for each stop of a mobile clinic. |
| a site | `stop`*, `address`* | What the caller is told. With several sites, each needs a `stop`. |
| | `travel_minutes` | From each area that it serves, up to 1,440. It isn't offered to other areas. |
| | `needs_power`, `power_block`* | The services that a power cut stops, and the block, which is needed if there are any. |
| | `sessions` | A list of sessions. |
| a session | `services` | What it offers. |
| | `days`*, `dates`* | Weekdays, `mon` to `sun`, and single dates. It needs at least one of either. |
| | `opens`, `queue_cutoff`*, `closes` | A caller has to arrive before the cutoff and closing time. Split a night shift at `24:00`. |

Fields with * may be left out. A period includes its `from`, and not its `until`.

A name, with " at " and its stop, can have 129 characters, and a few such as € count twice. It can
have only 39 if any is outside the GSM alphabet, as ê, ṱ and a curly apostrophe are. If one is too
long, the log gives the first such character and its code point.

A file is refused if a mobile clinic is at two stops at once, even on a date that's past. The log
names the two stops, and one day on which they clash. That's a weekday such as `wed` if both are
there every week on it, and otherwise a date such as `2025-01-08`.

A closure covers only its own entry, so a file is refused if sites of two entries serve the same
area and are called the same. A site is called by its clinic's name, followed by " at " and its stop
if it has one. Those are compared with spaces removed and A to Z taken as a to z, **and nothing
cleverer**. So "St Mary's" and "St. Mary's" count as different, as do straight and curly
apostrophes, or "É" and "é". Sites that share no area may share a name.

## Known limits
- An `ERROR` doesn't say that the directory is stale. If a broken edit adds an area or extends
  `valid_until`, counselors get a plain `unknown-area` or `no-schedule` until the file is corrected.
- A public holiday is an ordinary day, unless it's entered as a closure.
- A name, a stop or an address is sent as it's written, so "Riverside HIV Clinic" tells anyone who
  sees the caller's phone what the visit may be for.
- Two entries whose names only look alike both load, and closing one leaves the other on offer. The
  difference may be impossible to see, as with a no-break space, or ṱ written as two code points.
- A mobile clinic should be one entry with several sites. If each stop is an entry of its own, a
  closure covers only that stop, and nothing notices if two stops are at the same time.
- A name that has only invisible characters, such as a soft hyphen, isn't refused as blank.

## What's proved, and what isn't
`stet prove` checks the proofs, and `stet test --scripts` runs the tests.

### Proved
These hold for any datagram, any time on the clock and whichever directory is loaded.

**If the directory is right, a caller can make the trip and be seen.**
- A trip is for the area and all the services that the request names. It leaves no earlier than the
  request asked, and no earlier than now. Its arrival is its departure plus the travel time.
- On arrival, every requested service is in session, before its queue cutoff, not closed and not
  stopped by a power cut.
- The trip has a taxi out, time for the whole visit and a taxi home, by the three rules in
  [Which trips are offered](#which-trips-are-offered), and it's within the caller's limits.

**A caller doesn't miss a sooner trip.**
- There are at most three trips, soonest first, each to a different entry in `clinics`.
- Each clinic is offered at its soonest trip that keeps those rules and limits, and leaves within
  the five weeks. One that has such a trip is left out only if three others are at least as soon.
- An `OK` or `STALE` reply has a `SEARCHED` line just when it has no trips. The line has the time
  described above, and no trip that keeps the rules and limits arrives before then.

**The caller and the counselor are told what they need.**
- Each trip has a message that fits one text message. It begins with the clinic's whole name, the
  stop, the date and the arrival time, and leaves out a detail only if that doesn't fit whole.
- The message or its note always has "Leave at", which is the trip's departure. One of them also has
  the "Be there before" that's described above, if there is one. So a caller who would be turned
  away by arriving less than a day late is always warned.
- One of them has the site's address and the clinic's phone number too, unless adding that to the
  note would take the reply over 1,200 bytes.
- A note has only details that its own option's message left out, each whole and in order. An option
  that lost nothing has no note.
- A trip has a `HOME` line just when its visit is longer than 0 minutes. It gives the end of the
  first ride home after the visit.

**The server never adds a service's name to a message.** A message has only fixed words, the trip's
date and times, and the clinic's name, stop, address and phone number. So it names a service only if
one of those four does.

**Some mistakes in the directory can't be loaded.**
- A directory is refused if a name and stop leave no room for the date and time, or if a site needs
  power and has no known block.
- No loaded entry in `clinics` is at two stops at once. If a file is refused for that, the two stops
  that were found do clash on the day that was found. Stops of different entries aren't compared.
- No area's callers are sent to two entries by the same name, and no directory is wrongly refused
  for that. Names are compared as described above, so two that only look alike count as different.

**A bad or forged datagram can't crash a search, or draw a much larger reply.**
- A datagram is read just as it arrived. One that isn't a request gets no reply, and a bad request
  gets the error for its first fault.
- Working out a reply never panics or hangs, and no search is for more than 20 services.
- The server tries to send one reply to each request that it handles, and only to its sender. No
  reply is over three times the size of its request, or over 1,200 bytes.

### Where the proofs stop
They begin with the decoded JSON, the bytes from the socket and the clock's reading, and they end
when a reply is handed to the socket. So they say nothing of a closure in an edit that hasn't been
loaded, or of how soon a reply comes. They rely on Stet's own library, including its calendar, and on
a request not running out of memory or time. They also trust three of the program's tables, which are
only tested: the GSM alphabet, the spelling of the error codes, and which day each of `mon` to `sun`
means.

The compiler checks that the code that sees requests can't log, print or save anything. It also
checks that the program writes no files, and sends no datagrams but its replies.

The server checks on every request that its clock is between 1970 and 9999. If it isn't, there's no
reply.

### Only tested
- The rest of reading the file is only tested. That's decoding it, accepting a good one, refusing its
  other mistakes (such as a misspelled name or an empty list of taxis) and what the log says.
- In a reply, only tests check how ties are broken, and which addresses and phone numbers get the
  room when it's full.
- Running the server is only tested. That's starting and stopping, reloading, when answers become
  stale, dropping a datagram that's too long, and handing each one to a worker.
- Tests of the built server check that large directories load quickly and are searched quickly.

Tests also compare the replies from random directories with a slow model that tries every minute.
Those directories have mobile rounds, long names in several alphabets, taxi hours, visit lengths and
addresses that overfill a reply.
