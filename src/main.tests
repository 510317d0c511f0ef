// These tests run the real main on a simulated network and clock.
import time
import server/scenarios {
  checkpoint, count_writes_containing, move_clock, run_command, send_sigterm, udp_connect_to,
  reload_config, remove_file, wait, write_file, write_bytes,
}
import ./demo { copy_of_riverside, demo, riverside, with_closure, with_last_clinic }

with scenarios

const sample = `
  {
    "valid_until": "2027-03-01T00:00",
    "areas": ["river"],
    "services": ["nurse"],
    "clinics": [{
      "name": "Hill Clinic",
      "sites": [{
        "travel_minutes": { "river": 45 },
        "needs_power": [],
        "sessions": [{ "services": ["nurse"], "days": ["wed"], "opens": "07:00", "closes": "16:00" }]
      }]
    }]
  }
  `

// The scenario starts just before 08:00 on Wednesday 6 January, local time.
fn with_server(scenario: fn()) { with_server_on(sample, scenario) }

fn with_server_on(file: Str, scenario: fn()) {
  start = time.parse("2027-01-06T05:59:01Z") else panic("that's a timestamp")
  scenarios.run(
    main,
    settings: ["--listen", "127.0.0.1:8090", "--directory", "clinics.json"],
    files: [("clinics.json", file)],
    () => {
      move_clock(start - Clock.now())
      scenario()
    },
  )
}

// Sends a padded datagram, and returns the one that answers it, or nothing.
fn ask(request: Str, console: Str = "console") -> Text {
  udp_connect_to(console, 8090)
  write_bytes(console, request.pad_end(protocol.min_request_size), 1s).bytes().utf8_lossy()
}

test "a console is told when the caller can arrive, by the server's clock" {
  with_server(() => {
    expect ask("FIND 7 river nurse now")
      == "OK 7 1\nHill Clinic: arrive Wed 6 Jan 2027 08:45. Leave at 08:00. Be there before 16:00.\n"
    move_clock(8h)
    expect ask("FIND 8 river nurse now")
      == "OK 8 1\nHill Clinic: arrive Wed 13 Jan 2027 07:00. Leave at 06:15. Be there before 16:00.\n"
  })
}

test "a datagram that isn't a request gets no reply, and the server carries on" {
  with_server(() => {
    expect ask("ERROR 8 unknown-area\n") == ""
    expect ask("FIND 9 {"x".repeat(protocol.max_request_size)}") == ""
    expect ask("FIND 10 coast nurse now") == "ERROR 10 unknown-area\n"
  })
}

test "a request may have 1,200 bytes, and no more" {
  with_server(() => {
    expect ask("FIND 1 river nurse".pad_end(1197) + "now").starts_with("OK 1 1\n")
    expect ask("FIND 2 river nurse now".pad_end(1201)) == ""
  })
}

test "a request that isn't padded gets only a short error" {
  with_server(() => {
    udp_connect_to("console", 8090)
    request = "FIND 1 river nurse now".pad_end(each(0, 399))
    expect write_bytes("console", request, 1s).bytes().utf8_lossy() == "ERROR 1 too-short\n"
  })
}

test "nothing that a caller asked for is logged or saved" {
  with_server(() => {
    since = checkpoint()
    expect ask("FIND 1 river nurse now").starts_with("OK")
    expect ask("FIND 2 river nurse now Thandi").starts_with("ERROR")
    expect since.log_lines() == [] and since.output() == ""
    expect count_writes_containing("nurse") == 0
  })
}

test "the server doesn't start with a bad directory, and says what's wrong" {
  scenarios.run(
    main,
    autostart: false,
    files: [("bad.json", sample.replace(`"river":`, `"rivr":`))],
    () => {
      refused = run_command("--listen 127.0.0.1:8090 --directory bad.json")
      expect refused.exit_code == 2
      expect refused.stderr.contains(`"Hill Clinic": "rivr" isn't in areas`)
      expect run_command("--listen 127.0.0.1:8090 --directory missing.json").exit_code == 2
    },
  )
}

test "the server stops when it's told to" {
  with_server(() => {
    since = checkpoint()
    send_sigterm()
    expect since.exit_codes() == [0]
  })
}

fn closed_sample() -> Text {
  with_closure(sample, "Hill Clinic", "2027-01-06T08:30", "2027-01-06T11:00")
}

const before_closure = "Hill Clinic: arrive Wed 6 Jan 2027 08:45."
const after_closure = "Hill Clinic: arrive Wed 6 Jan 2027 11:00."

test "a closure that's added to the file takes effect within seconds" {
  with_server(() => {
    wait(5s)
    write_file("clinics.json", closed_sample())
    wait(3s)
    expect ask("FIND 1 river nurse now").starts_with("OK 1 1\n{after_closure}")
  })
}

test "answers are marked as stale while the file is broken, empty or missing" {
  with_server(() => {
    wait(5s)
    match each(some(closed_sample().replace("until", "untill")), some(""), none) {
      some(contents) => write_file("clinics.json", contents)
      none => remove_file("clinics.json")
    }

    wait(3s)
    expect ask("FIND 1 river nurse now").starts_with("STALE 1 1\n{before_closure}")

    write_file("clinics.json", each(closed_sample(), sample))
    wait(3s)
    expect ask("FIND 1 river nurse now").starts_with("OK 1 1\n")
  })
}

test "a file that stays broken is soon tried at most twice a minute" {
  with_server(() => {
    wait(5s)
    write_file("clinics.json", closed_sample().replace("until", "untill"))
    wait(2m)
    since = checkpoint()
    wait(2m)
    expect 1 <= since.log_lines().count(line => line.contains("untill")) <= 4
  })
}

test "consoles that ask during a reload each get their own whole answer" {
  with_server(() => {
    replies = simulate(only: [], () => tasks.map_index(4, i => {
      if i == 1 { reload_config([("clinics.json", closed_sample())]) }
      ask("FIND {i} river nurse now", console: "console-{i}")
    }))

    for i, reply in replies {
      expect [before_closure, after_closure].any(option => reply.starts_with("OK {i} 1\n{option}"))
    }

    expect ask("FIND 1 river nurse now").starts_with("OK 1 1\n{after_closure}")
  })
}

test "answers are marked as stale while the file is rewritten too often to be loaded" {
  with_server(() => {
    wait(5s)
    for turn in 0..each(12, 40) {
      write_file("clinics.json", closed_sample() + " ".repeat(turn))
      wait(500ms)
    }

    expect ask("FIND 1 river nurse now").starts_with("STALE 1 1\n{before_closure}")

    wait(3s)
    expect ask("FIND 1 river nurse now").starts_with("OK 1 1\n{after_closure}")
  })
}

test "a run of edits that all get loaded never makes an answer stale" {
  with_server(() => {
    for turn in 0..10 {
      write_file("clinics.json", closed_sample() + " ".repeat(turn))
      for _ in 0..6 {
        wait(500ms)
        expect ask("FIND 1 river nurse now").starts_with("OK 1 1\n")
      }
    }

    wait(1m)
    expect ask("FIND 1 river nurse now").starts_with("OK 1 1\n{after_closure}")
  })
}

// Starts the server on a file that it has to refuse, and returns its log.
fn refusal_of(file: Str) -> Text {
  var log = ""
  scenarios.run(main, autostart: false, files: [("bad.json", file)], () => {
    refused = run_command("--listen 127.0.0.1:8090 --directory bad.json")
    expect refused.exit_code == 2
    log = refused.stderr
  })

  log
}

const both_wards = `"ward-12": 45, "ward-15": 70`

// The demo with Riverside closed on 9 January, and then a copy of its entry that isn't.
fn with_copy(name: Str, original_areas: Str = both_wards, copy_areas: Str = both_wards) -> Text {
  closed = with_closure(demo, riverside, "2030-01-09T00:00", "2030-01-10T00:00")
  entry = copy_of_riverside(name).replace(both_wards, copy_areas)
  with_last_clinic(closed.replace(both_wards, original_areas), entry)
}

test "the server doesn't start if an area has two entries with the same name" {
  name = each(riverside, "riverside  health centre", "Mobile Clinic 2 at Valley Store")
  log = refusal_of(with_copy(name))
  expect log.contains(name) and (log.contains("ward-12") or log.contains("ward-15"))
  expect name.starts_with("Mobile") or log.contains(riverside)
}

test "an edit that lists a clinic twice makes the answers stale" {
  with_server_on(demo, () => {
    wait(5s)
    since = checkpoint()
    write_file("clinics.json", with_copy(riverside))
    wait(3s)
    expect ask("FIND 1 ward-12 xray 2030-01-09T08:00").starts_with("STALE 1 1\n")
    expect since.was_logged(riverside) and since.was_logged("ward-12")
  })
}

test "entries that share no area may share a name" {
  with_server_on(with_copy(riverside, `"ward-12": 45`, `"ward-15": 70`), () => {
    expect ask("FIND 2 ward-12 xray 2030-01-09T08:00")
      == "OK 2 1\nRiverside Health Centre: arrive Mon 14 Jan 2030 08:00. Leave at 07:15. "
        + "Be there before 13:00. 12 Main Road. Tel 047 555 0100\n"
  })
}

test "a note gives the warning that a message had no room for" {
  with_server_on(demo, () => {
    expect ask("FIND 3 ward-12 hiv-test 2030-01-09T08:00") == """
      OK 3 3
      Riverside Health Centre: arrive Wed 9 Jan 2030 08:45. Leave at 08:00. Be there before 14:00. 12 Main Road. Tel 047 555 0100
      Mobile Clinic 2 at Hilltop School: arrive Wed 9 Jan 2030 09:00. Leave at 08:40. Be there before 11:00.
      Tshiṱavha Clinic: arrive Thu 10 Jan 2030 08:00. Leave at 07:45.
      NOTE 3 Be there before 16:00.

      """
  })
}

test "a long name can't hide that the door is about to shut" {
  with_server_on(demo.replace("Tshiṱavha Clinic", "Tshiṱavha Community Health Centre"), () => {
    expect ask("FIND 4 ward-12 hiv-test 2030-01-10T15:44") == """
      OK 4 3
      Tshiṱavha Community Health Centre: arrive Thu 10 Jan 2030 15:59.
      Riverside Health Centre: arrive Fri 11 Jan 2030 07:00. Leave at 06:15. Be there before 14:00. 12 Main Road. Tel 047 555 0100
      Mobile Clinic 2 at Hilltop School: arrive Wed 6 Feb 2030 09:00. Leave at 08:40. Be there before 11:00.
      NOTE 1 Leave at 15:44. Be there before 16:00.

      """
  })
}

test "none found says so if the directory merely ends tonight" {
  with_server_on(demo, () => {
    expect ask("FIND 5 ward-12 xray 2030-12-31T08:00") == "OK 5 0\nSEARCHED 2031-01-01T00:00\n"
  })
}

test "none found says how far the search went if a clinic reopens later, even when it's stale" {
  with_server_on(with_closure(demo, riverside, "2030-01-01T00:00", "2030-03-01T00:00"), () => {
    request = "FIND 6 ward-12 xray 2030-01-09T08:00"
    expect ask(request) == "OK 6 0\nSEARCHED 2030-02-13T08:00\n"

    wait(5s)
    write_file("clinics.json", "broken")
    wait(3s)
    expect ask(request) == "STALE 6 0\nSEARCHED 2030-02-13T08:00\n"
  })
}

const st_marys = "St Mary’s Mariannhill Community Health Centre"

test "a name that's refused for a curly apostrophe says so, at startup and after an edit" {
  file = demo.replace(riverside, st_marys)
  wanted = each("U+2019", "129", "39")
  expect refusal_of(file).contains(wanted)
  with_server_on(demo, () => {
    wait(5s)
    since = checkpoint()
    write_file("clinics.json", file)
    wait(3s)
    expect since.was_logged(wanted)
  })
}

test "the same name loads with a straight apostrophe" {
  name = st_marys.replace("’", "'")
  with_server_on(demo.replace(riverside, name), () => {
    expect ask("FIND 7 ward-12 xray 2030-01-09T08:00").starts_with("OK 7 1\n{name}: arrive")
  })
}

const taxis_and_visits = `
  "taxi_hours": {
    "ward-12": [{ "days": ["mon", "tue", "wed", "thu", "fri", "sat"], "from": "06:30", "until": "18:00" }],
    "ward-15": [
      { "days": ["mon", "tue", "wed", "thu", "fri"], "from": "06:00", "until": "09:00" },
      { "days": ["mon", "tue", "wed", "thu", "fri"], "from": "14:00", "until": "17:00" }
    ]
  },
  "visit_minutes": { "hiv-test": 30, "xray": 45 },
  `

const taxi_demo = demo.replace(`"clinics"`, "{taxis_and_visits} \"clinics\"")

// The demo with taxis and visits, and these entries in place of ward-15's.
fn with_ward_15_taxis(entries: Str) -> Text {
  (start, rest) = taxi_demo.cut_text(`"ward-15": [`)
  end = rest?.cut_text("\n  ]").1 else panic("ward-15 has taxis")
  "{start}\"ward-15\": [{entries}]{end}"
}

fn riverside_option(arrival: Str, leave: Str, before: Str) -> Text {
  "{riverside}: arrive {arrival}. Leave at {leave}. Be there before {before}. "
    + "12 Main Road. Tel 047 555 0100"
}

test "a caller waits for the first taxi, and the counselor is told when they'd be home" {
  with_server_on(taxi_demo, () => {
    options = """
      1 3
      Riverside Health Centre: arrive Thu 10 Jan 2030 07:15. Leave at 06:30. Be there before 14:00. 12 Main Road. Tel 047 555 0100
      Tshiṱavha Clinic: arrive Thu 10 Jan 2030 08:00. Leave at 07:45.
      Mobile Clinic 2 at Hilltop School: arrive Wed 6 Feb 2030 09:00. Leave at 08:40. Be there before 10:31.
      NOTE 2 Be there before 15:31.
      HOME 1 2030-01-10T08:30
      HOME 2 2030-01-10T08:45
      HOME 3 2030-02-06T09:50

      """
    expect ask("FIND 1 ward-12 hiv-test 2030-01-10T05:00") == "OK {options}"

    wait(5s)
    write_file("clinics.json", "broken")
    wait(3s)
    expect ask("FIND 1 ward-12 hiv-test 2030-01-10T05:00") == "STALE {options}"
  })
}

test "a visit may end just at closing time, and a service that's named twice counts once" {
  with_server_on(taxi_demo, () => {
    today = riverside_option("Wed 9 Jan 2030 12:15", leave: "11:30", before: "12:16")
    expect ask("FIND 2 ward-12 xray,xray 2030-01-09T11:30")
      == "OK 2 1\n{today}\nHOME 1 2030-01-09T13:45\n"

    monday = riverside_option("Mon 14 Jan 2030 08:00", leave: "07:15", before: "12:16")
    expect ask("FIND 2 ward-12 xray,xray 2030-01-09T11:31")
      == "OK 2 1\n{monday}\nHOME 1 2030-01-14T09:30\n"
  })
}

test "an X-ray isn't begun if a power cut would interrupt it" {
  cut = `{ "from": "2030-01-14T08:30", "until": "2030-01-14T10:30" }`
  with_server_on(taxi_demo.replace(`"block-7": [`, "\"block-7\": [{cut},"), () => {
    option = riverside_option("Mon 14 Jan 2030 10:30", leave: "09:45", before: "12:16")
    expect ask("FIND 3 ward-12 xray 2030-01-14T07:00")
      == "OK 3 1\n{option}\nHOME 1 2030-01-14T12:00\n"
  })
}

test "a caller may wait for the afternoon taxi home, and a stop that no taxi reaches is left out" {
  with_server_on(taxi_demo, () => {
    option = riverside_option("Wed 9 Jan 2030 09:10", leave: "08:00", before: "14:00")
    expect ask("FIND 4 ward-15 hiv-test 2030-01-09T08:00")
      == "OK 4 1\n{option}\nHOME 1 2030-01-09T15:10\n"
  })
}

test "a visit lasts for all of its services together" {
  with_server_on(taxi_demo, () => {
    option = riverside_option("Mon 14 Jan 2030 08:00", leave: "06:50", before: "11:46")
    expect ask("FIND 5 ward-15 hiv-test,xray 2030-01-09T06:00")
      == "OK 5 1\n{option}\nHOME 1 2030-01-14T15:10\n"
  })
}

test "a caller who would be stranded is offered nothing" {
  mornings = `{ "days": ["mon", "tue", "wed", "thu", "fri"], "from": "06:00", "until": "09:00" }`
  with_server_on(with_ward_15_taxis(mornings), () => {
    expect ask("FIND 5 ward-15 hiv-test,xray 2030-01-09T06:00")
      == "OK 5 0\nSEARCHED 2030-02-13T06:00\n"
  })
}

test "a caller who has to be home by three needs a morning taxi home" {
  with_server_on(taxi_demo, () => {
    option = riverside_option("Thu 10 Jan 2030 07:10", leave: "06:00", before: "08:30")
    expect ask("FIND 4 ward-15 hiv-test 2030-01-09T08:00 hours=06:00-15:00")
      == "OK 4 1\n{option}\nHOME 1 2030-01-10T08:50\n"
  })
}

test "all three limits hold together, and a visit that takes no time has no HOME line" {
  with_server_on(taxi_demo, () => {
    expect ask("FIND 6 ward-12 vaccination 2030-01-09T08:00 hours=10:00-13:00 ride=20 days=fri,sat")
      == """
        OK 6 1
        Tshiṱavha Clinic: arrive Fri 11 Jan 2030 10:15. Leave at 10:00.
        NOTE 1 Be there before 12:46.

        """
  })
}

test "a bad limit has an error of its own" {
  with_server_on(taxi_demo, () => {
    request = "FIND 7 ward-12 xray 2030-01-09T08:00"
    for limit in ["ride=1441", "days=", "days=Mon", "hours=14:00-08:00"] {
      expect ask("{request} {limit}") == "ERROR 7 bad-limit\n"
    }

    for extra in ["ride=20 ride=30", "Thandi"] {
      expect ask("{request} {extra}") == "ERROR 7 bad-request\n"
    }

    expect ask("FIND 7 ward-99 xray 2030-01-09T08:00 ride=x") == "ERROR 7 unknown-area\n"
  })
}

test "a mistake in the taxis or the visits is logged, at startup and after an edit" {
  (file, wanted) = each(
    (taxi_demo.replace(`"ward-15": [`, `"ward-99": [`), `"taxi_hours": "ward-99" isn't in areas`),
    (with_ward_15_taxis(""), `"taxi_hours": the list for ward-15 is empty`),
    (
      with_ward_15_taxis(`{ "days": ["mon"], "from": "18:00", "until": "06:00" }`),
      `ward-15 from 18:00 until 06:00 has to end after it starts`,
    ),
    (
      taxi_demo.replace(`"xray": 45`, `"xray": 481`),
      `"xray" takes 481 minutes, and has to take 0 to 480`,
    ),
  )
  expect refusal_of(file).contains(wanted)
  with_server_on(taxi_demo, () => {
    wait(5s)
    since = checkpoint()
    write_file("clinics.json", file)
    wait(3s)
    expect ask("FIND 8 ward-12 xray 2030-01-09T08:00").starts_with("STALE 8 1\n")
    expect since.was_logged(wanted)
  })
}

// The demo, with an address and a phone number for Tshiṱavha Clinic.
const contact_demo = demo
  .replace(`"Tshiṱavha Clinic",`, `"Tshiṱavha Clinic", "phone": "015 555 0142",`)
  .replace(
    `"ward-12": 15 },`,
    `"ward-12": 15 }, "address": "Stand 418, next to the tribal office",`,
  )

test "a note gives the address and the phone number that a message left out, even when it's stale" {
  with_server_on(contact_demo, () => {
    options = """
      1 3
      Riverside Health Centre: arrive Wed 9 Jan 2030 08:45. Leave at 08:00. Be there before 14:00. 12 Main Road. Tel 047 555 0100
      Mobile Clinic 2 at Hilltop School: arrive Wed 9 Jan 2030 09:00. Leave at 08:40. Be there before 11:00.
      Tshiṱavha Clinic: arrive Thu 10 Jan 2030 08:00. Leave at 07:45.
      NOTE 3 Be there before 16:00. Stand 418, next to the tribal office. Tel 015 555 0142

      """
    expect ask("FIND 1 ward-12 hiv-test 2030-01-09T08:00") == "OK {options}"

    wait(5s)
    write_file("clinics.json", "broken")
    wait(3s)
    expect ask("FIND 1 ward-12 hiv-test 2030-01-09T08:00") == "STALE {options}"
  })
}

const directions = "Off the R61 at the river bridge, behind Riverside Primary School"

test "an option that lost only its address gets a note" {
  with_server_on(demo.replace("12 Main Road", "{directions}, blue gate"), () => {
    expect ask("FIND 2 ward-12 xray 2030-01-09T08:00") == """
      OK 2 1
      Riverside Health Centre: arrive Wed 9 Jan 2030 10:30. Leave at 09:45. Be there before 13:00. Tel 047 555 0100
      NOTE 1 Off the R61 at the river bridge, behind Riverside Primary School, blue gate.

      """
  })
}

test "so does one that lost only its phone number" {
  with_server_on(demo.replace("12 Main Road", directions), () => {
    expect ask("FIND 3 ward-12 xray 2030-01-09T08:00") == """
      OK 3 1
      Riverside Health Centre: arrive Wed 9 Jan 2030 10:30. Leave at 09:45. Be there before 13:00. Off the R61 at the river bridge, behind Riverside Primary School.
      NOTE 1 Tel 047 555 0100

      """
  })
}

test "a note may have all four details, and comes before the HOME line" {
  file = contact_demo
    .replace("Tshiṱavha Clinic", "Tshiṱavha Community Health Centre")
    .replace(`"clinics"`, `"visit_minutes": { "hiv-test": 30 }, "clinics"`)
  with_server_on(file, () => {
    expect ask("FIND 4 ward-12 hiv-test 2030-01-10T08:00 ride=15") == """
      OK 4 1
      Tshiṱavha Community Health Centre: arrive Thu 10 Jan 2030 08:15.
      NOTE 1 Leave at 08:00. Be there before 15:31. Stand 418, next to the tribal office. Tel 015 555 0142
      HOME 1 2030-01-10T09:00

      """
  })
}

test "a mobile clinic's note has the address of the stop that's offered" {
  file = demo
    .replace(`"Mobile Clinic 2",`, `"Mobile Clinic 2", "phone": "082 555 0177",`)
    .replace(`"Hilltop School",`, `"Hilltop School", "address": "Old Mission Road",`)
    .replace(
      `"Valley Store",`,
      `"Valley Store", "address": "Behind the café on the Vêrgenoeg road",`,
    )
  with_server_on(file, () => {
    expect ask("FIND 5 ward-15 hiv-test 2030-01-09T08:00") == """
      OK 5 2
      Riverside Health Centre: arrive Wed 9 Jan 2030 09:10. Leave at 08:00. Be there before 14:00. 12 Main Road. Tel 047 555 0100
      Mobile Clinic 2 at Valley Store: arrive Wed 9 Jan 2030 12:00. Leave at 11:50. Be there before 14:00. Tel 082 555 0177
      NOTE 2 Behind the café on the Vêrgenoeg road.

      """
  })
}

test "a request may list 20 services, and no more" {
  with_server_on(demo, () => {
    twenty = List.filled(20, "xray").join(",")
    option = riverside_option("Wed 9 Jan 2030 10:30", leave: "09:45", before: "13:00")
    expect ask("FIND 3 ward-12 {twenty} 2030-01-09T08:00") == "OK 3 1\n{option}\n"
    expect ask("FIND 3 {each("ward-12", "ward-99")} {twenty},xray 2030-01-09T08:00")
      == "ERROR 3 bad-request\n"
  })
}

fn demo_until(end: Str) -> Text { demo.replace("2031-01-01T00:00", end) }

test "a caller is warned if the directory ends just at closing time" {
  with_server_on(demo_until("2030-01-09T13:00"), () => {
    option = riverside_option("Wed 9 Jan 2030 12:59", leave: "12:14", before: "13:00")
    expect ask("FIND 5 ward-12 xray 2030-01-09T12:14") == "OK 5 1\n{option}\n"
  })
}

test "or if it ends while the clinic is open, and sooner if the visit takes time" {
  (visits, before, home) = each(
    ("", "12:30", ""),
    (`"visit_minutes": { "xray": 45 },`, "11:46", "HOME 1 2030-01-09T12:00\n"),
  )
  with_server_on(
    demo_until("2030-01-09T12:30").replace(`"clinics"`, "{visits} \"clinics\""),
    () => {
      option = riverside_option("Wed 9 Jan 2030 10:30", leave: "09:45", before)
      expect ask("FIND 6 ward-12 xray 2030-01-09T08:00") == "OK 6 1\n{option}\n{home}"
    },
  )
}

test "a warning of the directory's end goes in a note if the message has no room" {
  with_server_on(demo_until("2030-01-10T16:00"), () => {
    expect ask("FIND 7 ward-12 hiv-test 2030-01-10T08:00 ride=15") == """
      OK 7 1
      Tshiṱavha Clinic: arrive Thu 10 Jan 2030 08:15. Leave at 08:00.
      NOTE 1 Be there before 16:00.

      """
  })
}

// The demo with both of Mobile Clinic 2's stops at the same hours, and Valley Store's on
// Wednesdays.
fn with_hilltop_on(days: Str) -> Text {
  dates = `"dates": ["2030-01-09", "2030-02-06"]`
  (start, rest) = demo.cut_text(dates)
  end = rest else panic("the demo has a round")
  "{start}{days}{end}"
    .replace(dates, `"days": ["wed"]`)
    .replace(`"opens": "12:00", "closes": "14:00"`, `"opens": "09:00", "closes": "11:00"`)
}

test "the log gives a day on which two stops clash, at startup and after an edit" {
  (days, day) = each((`"dates": ["2025-01-08"]`, "2025-01-08"), (`"days": ["wed"]`, "wed"))
  wanted = ["Mobile Clinic 2", "Hilltop School", "Valley Store", day]
  log = refusal_of(with_hilltop_on(days))
  expect wanted.all(words => log.contains(words))
  with_server_on(demo, () => {
    wait(5s)
    since = checkpoint()
    write_file("clinics.json", with_hilltop_on(days))
    wait(3s)
    expect wanted.all(words => since.was_logged(words))
  })
}

test "a past date on another weekday is no clash" {
  with_server_on(with_hilltop_on(`"dates": ["2025-01-09"]`), () => {
    expect ask("FIND 8 ward-12 xray 2030-01-09T08:00").starts_with("OK 8 1\n")
  })
}
