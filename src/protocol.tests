import ./directory { Clinic, Code, Draft, Label, Site }
import ./helpers { at, clinic, draft_of, session, site, taxi_hours }
import ./sizes { max_request_size }

const no_reply = "(no reply)"

const hill_sessions = [
  session(["nurse"], [:wed, :thu], "07:00", "16:00"),
  session(["xray"], [:thu], "09:00", "12:00"),
]

const hill_clinic = draft_of([clinic("Hill Clinic", [site(45, hill_sessions)])])

// No character has more bytes than these for the room that it takes in a message, and no note is
// longer than one with two weekdays.
fn longest_names() -> Draft {
  place = site(45, [session(["nurse"], [:wed], "00:30", "24:00")])
  draft_of(["é", "è", "à"].map(letter => clinic(letter.repeat(129), [place])))
}

// Three clinics whose names leave no room for any detail.
fn with_addresses(addresses: [Label]) -> Draft {
  place = site(45, [session(["nurse"], [:wed], "07:00", "16:00")])
  var draft = draft_of(List.filled_by(3, i => Clinic {
    ..clinic("{i + 1}".repeat(129), [Site { ..place, address: addresses[i] }]),
    phone: "047 555 010{i + 1}",
  }))

  draft.visit_minutes["nurse"] = 30
  draft
}

// The request is padded to `size`. 6 January is a Wednesday.
fn reply_to(
  request: [u8],
  draft: Draft = hill_clinic,
  now: Str = "2027-01-06T08:00",
  size: Int = min_request_size,
) -> Text {
  datagram = concat([request, " ".repeat(max(size - request.size, 0))])
  answer(Edition { directory: Frozen.of(Directory.of(draft)) }, at(now), datagram) else no_reply
}

fn expect_arrival(request: Str, arrival: Str) {
  expect reply_to(request).starts_with("OK 1 1\nHill Clinic: arrive {arrival}.")
}

// Good requests

test "a request names an area, the services and a departure" {
  expect_arrival("FIND 1 river nurse now", "Wed 6 Jan 2027 08:45")
  expect_arrival("FIND 1 river nurse 2027-01-06T10:00\r\n", "Wed 6 Jan 2027 10:45")
  expect_arrival("FIND 1 river nurse,xray,nurse now", "Thu 7 Jan 2027 09:00")
  expect reply_to("FIND 002 river dentist now") == "OK 002 0\nSEARCHED 2027-02-10T08:00\n"
}

test "a departure that has passed counts as now" {
  expect_arrival("FIND 1 river nurse 2027-01-06T07:00", "Wed 6 Jan 2027 08:45")
}

test "limits may come in any order, and each holds up to its very edge" {
  today = each(
    "ride=45",
    "ride=0045 days=wed,wed",
    "hours=08:00-09:30 ride=1440",
    "days=sun,wed hours=00:00-24:00 ride=45",
  )
  expect_arrival("FIND 1 river nurse now {today}", "Wed 6 Jan 2027 08:45")
  expect_arrival("FIND 1 river nurse now hours=08:01-24:00", "Wed 6 Jan 2027 08:46")
  tomorrow = each("days=thu", "hours=00:00-09:29")
  expect_arrival("FIND 1 river nurse now {tomorrow}", "Thu 7 Jan 2027 07:00")
  expect reply_to("FIND 1 river nurse now {each("ride=44", "ride=0", "days=fri")}")
    == "OK 1 0\nSEARCHED 2027-02-10T08:00\n"
}

test "a trip may cross midnight only if the caller gave neither days nor hours" {
  draft =
    draft_of([clinic("Hill", [site(30, [session(["nurse"], [:wed, :thu], "00:00", "24:00")])])])
  for (words, times) in [
    ("23:01 ride=30", "Wed 6 Jan 2027 23:31. Leave at 23:01."),
    ("23:00 days=wed,thu", "Wed 6 Jan 2027 23:30. Leave at 23:00. Be there before 23:31."),
    ("23:01 days=wed,thu", "Thu 7 Jan 2027 00:30. Leave at 00:00. Be there before 23:31."),
  ] {
    expect reply_to("FIND 1 river nurse 2027-01-06T{words}", draft)
      == "OK 1 1\nHill: arrive {times}\n"
  }
}

test "a message is the same whichever services were asked for, and a name is sent as it's written" {
  name: Label = each("Riverside Centre", "Riverside hiv-test Centre")
  services: List<Code> = each(["hiv-test"], ["nurse"], ["abortion", "tb", "hiv-test"])
  place = Site { ..site(45, [session(services, [:wed], "07:00", "16:00")]), address: "1 Main Road" }
  draft = Draft { ..draft_of([clinic(name, [place])]), services: Set.of(services) }
  expect reply_to("FIND 1 river {services.join(",")} now", draft)
    == "OK 1 1\n{name}: arrive Wed 6 Jan 2027 08:45. Leave at 08:00. Be there before 16:00. "
      + "1 Main Road.\n"
}

// Bad requests

test "a datagram that isn't a request gets no reply" {
  datagram = each(
    "",
    "FIND",
    "OK 1 0\n",
    "ERROR 1 bad-request\n",
    "FIND thandi river nurse now",
    "FIND 0821234567 river nurse now",
  )
  expect reply_to(datagram) == no_reply
}

test "whatever follows the id, the reply has that id" (rest: List<u8>) {
  reply = reply_to(concat(["FIND 1 ", rest]))
  expect reply.starts_with("OK 1 ") or reply.starts_with("ERROR 1 ")
}

test "a request has to be padded" {
  request = "FIND 1 river dentist now"
  expect reply_to(request, size: 399) == "ERROR 1 too-short\n"
  expect reply_to(request, size: 400) == "OK 1 0\nSEARCHED 2027-02-10T08:00\n"
}

test "a request that can't be answered is told why" {
  expect reply_to("FIND 1 river nurse") == "ERROR 1 bad-request\n"
  expect reply_to("FIND 1 river nurse now Thandi") == "ERROR 1 bad-request\n"
  expect reply_to("FIND 1 rivr nurse now") == "ERROR 1 unknown-area\n"
  expect reply_to("FIND 1 river {each("nurse,xrya", "nurse,", ",")} now")
    == "ERROR 1 unknown-service\n"
  expect reply_to("FIND 1 river nurse 2027-02-30T08:00") == "ERROR 1 bad-time\n"
  expect reply_to("FIND 1 river nurse 2027-03-01T00:00") == "ERROR 1 no-schedule\n"
}

test "a limit with a bad value is refused" {
  for (prefix, values) in [
    ("ride=", " 1441 00045 -1 +45 4.5 4_5 45m é"),
    ("days=", " , wed, ,wed Wed wednesday wed;thu"),
    ("hours=", " - 08:00 08:00- 8:00-14:00 08:00-08:00 08:00-24:01 24:00-24:00 08:00-09:00-10:00"),
  ] {
    for value in values.split(' ') {
      expect reply_to("FIND 1 river nurse now {prefix}{value}") == "ERROR 1 bad-limit\n"
    }
  }
}

test "a stray or repeated word is the first fault to be reported, and a bad value is the last" {
  extra = each("ride", "Ride=45", "day=wed", "days=wed days=wed", "hours= ride=x hours=")
  expect reply_to("FIND 1 rivr nurse now {extra}") == "ERROR 1 bad-request\n"
  expect reply_to("FIND 1 river nurs now ride=x") == "ERROR 1 unknown-service\n"
  expect reply_to("FIND 1 river nurse ride=x now") == "ERROR 1 bad-request\n"
  expect reply_to("FIND 1 river nurse ride=x") == "ERROR 1 bad-time\n"
  expect reply_to("FIND 1 river nurse 2027-03-01T00:00 ride=x") == "ERROR 1 no-schedule\n"
}

test "a 21st service, even an unknown or empty one, outranks every fault but a lack of padding" {
  services = "nurse,".repeat(20) + each("nurse", "xrya", "")
  request = "FIND 1 river {services} {each("now", "soon", "2027-03-01T00:00", "now ride=x")}"
  expect reply_to(request) == "ERROR 1 bad-request\n"
  expect reply_to(request, size: 0) == "ERROR 1 too-short\n"
}

// SEARCHED and HOME lines

test "none found counts five weeks from now at the earliest, and stops at the directory's end" {
  for (departure, searched) in [
    ("1970-01-01T00:00", "2027-02-10T08:00"),
    ("2027-01-06T24:00", "2027-02-11T00:00"),
    ("2027-01-24T23:59", "2027-02-28T23:59"),
    ("2027-01-25T00:01", "2027-03-01T00:00"),
  ] {
    expect reply_to("FIND 1 river dentist {departure}") == "OK 1 0\nSEARCHED {searched}\n"
  }
}

test "five weeks that would run past the year 9999 stop at the directory's end" {
  draft = Draft { ..draft_of([]), valid_until: at("9999-12-31T23:59") }
  expect reply_to("FIND 1 river nurse 9999-12-31T23:58", draft)
    == "OK 1 0\nSEARCHED 9999-12-31T23:59\n"
}

test "a caller may get home after the directory ends, even in the year 10000" {
  place = site(1440, [session(["nurse"], [:fri], "23:00", "24:00")])
  var draft = Draft { ..draft_of([clinic("Hill", [place])]), valid_until: at("9999-12-31T23:59") }
  draft.visit_minutes["nurse"] = 59
  request = "FIND 1 river nurse 9999-12-30T08:00"
  expect reply_to(request, draft).ends_with("\nHOME 1 10000-01-01T23:59\n")

  draft.taxi_hours["river"] = [
    taxi_hours([:thu], "23:00", "24:00"),
    taxi_hours([:sat], "05:59", "06:00"),
  ]
  expect reply_to(request, draft).ends_with("\nHOME 1 10000-01-02T05:59\n")
}

// A reply's size

test "no reply is more than three times the size of its request" (rest: List<u8>) {
  request = concat(["FIND 1", rest])
  reply = reply_to(request, size: 0)
  expect reply == no_reply or reply.size <= 3 * request.size
}

test "the largest reply without HOME lines is within three times the smallest request" {
  reply = reply_to("FIND 123456789 river nurse now", longest_names(), now: "2027-01-12T08:00")
  expect reply.ends_with("NOTE 3 Leave at 23:45 on Tue. Be there before 00:00 on Thu.\n")
  expect reply.starts_with("OK 123456789 3\n") and reply.size <= 3 * min_request_size
}

test "the largest reply with HOME lines is within three times the smallest request" {
  var draft = longest_names()
  draft.visit_minutes["nurse"] = 1
  reply = reply_to("FIND 123456789 river nurse 2027-01-12T08:00", draft)
  expect reply.contains("NOTE 3 Leave at 23:45 on Tue. Be there before 00:00 on Thu.\nHOME 1 ")
  expect reply.ends_with("HOME 3 2027-01-13T01:16\n") and reply.size <= 3 * min_request_size
}

test "a reply may be filled to its last byte, and one more leaves out just the last phone number" {
  both_times = "Leave at 08:00. Be there before 15:31."
  request = "FIND 1 river nurse now"
  spare = 1200 - reply_to(request, with_addresses(["A", "B", "C"])).size
  address = "A".repeat(1 + spare)
  full = reply_to(request, with_addresses([address, "B", "C"]))
  expect full.size == 1200
  expect full.contains("""

    NOTE 1 {both_times} {address}. Tel 047 555 0101
    NOTE 2 {both_times} B. Tel 047 555 0102
    NOTE 3 {both_times} C. Tel 047 555 0103
    HOME 1
    """)
  expect reply_to(request, with_addresses([address, "B", "CC"]))
    == full.replace("C. Tel 047 555 0103", "CC.")
}

test "an address that no reply could hold is left out whole, however large the request" {
  request = "FIND 1 river nurse now"
  size = each(min_request_size, max_request_size)
  expect reply_to(request, with_addresses(["A".repeat(each(1000, 100_000)), "B", "C"]), size: size)
    == reply_to(request, with_addresses(["A", "B", "C"])).replace(" A. Tel", " Tel")
}
