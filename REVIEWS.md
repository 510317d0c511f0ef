# Reviews

## 2027-01-07, at 5b16775
One bug: mobile rounds can make a load take a minute, with no replies meanwhile. No wrong reply was
found.

### What was tried
All of it was on the built server.
- 6,000 requests to 600 random directories, against a new minute-by-minute model written from the
  README. They had closures, power cuts, taxis, visits, limits, stops, several alphabets and about
  1,000 details that overfilled a reply. Every reply matched, byte for byte.
- Files with repeated keys, nulls, misspellings, bad dates and numbers, a byte-order mark, two
  documents, and control or invisible characters in a label.
- Datagrams of 0 to 65,000 bytes, bad UTF-8, two requests in one, a reply sent as a request, and the
  edges of times and limits. Also 30 consoles at once, repeats and a restart.
- A file that's cut short, deleted, replaced by a pipe or a folder, edited with its size and time
  kept, or reached through a link or a folder that's swapped, and SIGHUP. Each was loaded or marked
  as stale within about five seconds.
- Large directories of mobile clinics, and requests for hundreds of services.

### Bug 1: a directory with many dated mobile rounds silences the server for a minute at each load
**Input:** 500 mobile clinics, each going round 20 stops on weekdays. A stop has a session for each
of 8 services, with this year's and last year's dates. This prints the file, which is 36 MB:

    import datetime as dt, json
    days = [d for i in range(730) if (d := dt.date(2029, 1, 1) + dt.timedelta(i)).weekday() < 5]
    services = [f"s{i}" for i in range(8)]
    print(json.dumps({"valid_until": "2031-01-01T00:00", "services": services,
      "areas": [f"w{c}" for c in range(500)],
      "clinics": [{"name": f"Mobile {c}", "sites": [
        {"stop": f"Stop {k}", "travel_minutes": {f"w{c}": 30}, "needs_power": [], "sessions": [
          {"services": [s], "dates": [str(d) for d in days[k::20]], "opens": "09:00", "closes": "14:00"}
          for s in services]} for k in range(20)]} for c in range(500)]}))

Start the server on it, and keep sending `FIND 1 w1 s1 2030-01-09T08:00`.

**The right answer:** it loads in seconds at most, and counselors get replies meanwhile. The README
says that an edit is taken up "within a few seconds", and that a broken one gives `STALE` replies.
The same sites and dates load in 0.14 s if each stop is an entry of its own in `clinics`.

**What it did:**
- It took 61 s to start. It answered for a second or two, and then not at all for another 60 s.
- When this file, with one closure added, was renamed over a running server's, no request was
  answered for 60 s.
- When that edit had a mistake instead (a closure of `Mobile 499` that ends as it starts), it fell
  silent for a minute at a time, again and again. It answered for about 12 of the 200 s watched.

A smaller file shows it too. With 100 such clinics, 12 services and one year of dates (6 MB), a load
took 6 s, and a request waited 7 s. If a stop has one session for all its services, 800 clinics took
0.5 s with one year of dates, and 3 s with three.

### For the owner to decide
README.md or NOTES.md names each of these gaps, so they aren't counted as bugs. Each was seen.
1. **Names that look the same can get round a closure.** List `Hill Clinic` twice for one area, once
   with a no-break space, and close the other entry on 9 January. The file loads, and the caller is
   sent to "Hill Clinic" that day. The same goes for straight and curly apostrophes, and for
   `Tshiṱavha` with its ṱ as one code point or two. The keeper can't see the first or last of these.
2. **A full reply drops an address without saying so.** With directions of 361 bytes at each of the
   demo's sites, the third option had no address, just as if the directory had none. This is the
   open question in NOTES.md.
3. **One slow request holds up every counselor.** With 100 clinics that offer 380 services, asking
   for all of those and one that none offers made another console wait 1.3 s. With 1,500 clinics it
   waited 10 s, and the slow request got no reply, which the README says to answer by sending again.
4. **There's no warning if the door shuts just at `valid_until`.** Set the demo's to
   `2030-01-09T13:00`. `FIND 1 ward-12 xray 2030-01-09T12:14` arrives at 12:59 for an X-ray session
   that closes at 13:00, with no "Be there before".
5. **A public holiday is an ordinary day unless it's entered as a closure.** The demo sends callers
   to two clinics on 25 December 2030.
6. **A name can give away a service.** "Riverside HIV Clinic" goes to the caller's phone as it is.

## 2027-01-07, at a01f937
A second look at the same code, where the review above didn't look. One small bug: a mended file can
wait nearly a minute to be loaded. No wrong `OK` reply was found. Bug 1 above is still open.

### What was tried
All of it was on the built server.
- Runs of edits: a file that's mended after a minute of being broken or empty, one that's removed
  just after startup, times in the past and future, a loop of links, 200 SIGHUPs and a paused
  process. Seven ways of swapping a file, link or folder all loaded, in a release build too.
- Edits while 40 consoles kept the server busy with slow searches. Memory stayed level over 120
  reloads, half of them bad.
- 64,433 characters, each in messages of 69 to 71 and 159 to 161 characters, against a separately
  written GSM table. All matched, as did the ticket's five cases.
- 4,000 random mobile rounds, against a model of being at two stops at once. Just the right ones
  were refused.
- `now` on the real clock in three time zones, leap days, keys that repeat only once their escapes
  are read, other spellings of numbers, days and times, and a second server on the same port.
- A search that's stopped at 10 s. The server went on, and its log had nothing of the request.
- A travel time from each of 4,500 areas to each of 3,500 clinics (285 MB). A load took 3 s, with no
  replies meanwhile, and a request took 10 ms. Memory peaked at 3.7 GB.

### Bug 2 (small): a mended file that keeps its size and time waits nearly a minute to be loaded
**Input:** a closure with a misspelling, and then its correction, both from a build with fixed file
times. Start the server on `c.json`, a copy of the demo's file, and run:

    closure='"closures": [{"from": "2030-01-09T00:00", "until": "2030-01-10T00:00"}],'
    sed "s/\"phone\": \"047 555 0100\",/& $closure/" demo/clinics.json > good.json
    sed '/047 555 0100/s/until/untli/' good.json > bad.json
    touch -d 2030-01-01 good.json bad.json
    cp -p bad.json c.json; sleep 70; cp -p good.json c.json

Then keep sending `FIND 1 ward-12 xray 2030-01-09T08:00`.

**The right answer:** within about six seconds, `OK 1 1` and Riverside on Mon 14 Jan. NOTES.md says
that an edit that keeps the file's size and time is loaded just after five seconds, and README.md
says "within a few seconds".

**What it did:** for 50 s after the file was right, it answered `STALE 1 1` and offered Riverside on
Wed 9 Jan, when it's closed. The harm is small, since the replies were marked. A correction that was
renamed over the file loaded in under a second.

### For the owner to decide
These follow from what README.md or NOTES.md says, so they aren't counted as bugs. Each was seen.
They're numbered on from the six above.

7. **A mobile clinic that's entered once for each stop loses two protections.** Split the demo's
   Mobile Clinic 2 into two entries by that name, with one stop each. Close the first on 9 January,
   and callers are still sent to "Mobile Clinic 2 at Valley Store" that day. Give both the hours
   09:00 to 11:00 instead, and one reply offers the clinic at both stops at 09:00. So splitting
   entries isn't a safe way round bug 1.
8. **An error doesn't say that the directory is stale.** After a broken edit that adds `ward-20` and
   extends `valid_until`, counselors get a plain `unknown-area` or `no-schedule`, with no hint that
   an edit is waiting.
9. **A date long past can get a file refused.** Give Hilltop School only the date 2025-01-08, and
   Valley Store every Wednesday at the same hours. The log says that the clinic can't be at both at
   once, and doesn't give the date.
10. **A name can be invisible.** A name that's just a soft hyphen (U+00AD) isn't taken as blank, so
    the message seems to begin ": arrive Wed 9 Jan 2030 10:30."
