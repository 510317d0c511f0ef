// Which trips the server offers from the demo directory, and how late a caller may be.
import server/scenarios
import ../demo {
  copy_of_riverside, demo, demo_until, riverside, riverside_option, taxi_demo, with_closure,
  with_first_clinic, with_last_clinic, with_ward_15_taxis, xray_option,
}
import ../main { ask, edit_directory, with_server_on }

with scenarios

// Ties and holidays

test "clinics whose arrivals and rides tie are offered in the file's order" {
  entry = copy_of_riverside("Albert Road Clinic")
  albert_road = xray_option.replace(riverside, "Albert Road Clinic")
  (file, options) = each(
    (with_last_clinic(demo, entry), "{xray_option}\n{albert_road}"),
    (with_first_clinic(demo, entry), "{albert_road}\n{xray_option}"),
  )
  with_server_on(file, () => {
    expect ask("FIND 1 ward-12 xray 2030-01-09T08:00") == "OK 1 2\n{options}\n"
  })
}

test "a public holiday is an ordinary day" {
  with_server_on(demo, () => {
    option = riverside_option("Wed 25 Dec 2030 08:45", leave: "08:00", before: "13:00")
    expect ask("FIND 2 ward-12 xray 2030-12-25T08:00") == "OK 2 1\n{option}\n"
  })
}

test "a holiday's closure stops every service, whether its list is left out or null" {
  more = each("", `, "services": null`)
  with_server_on(
    with_closure(demo, riverside, "2030-12-25T00:00", "2030-12-25T24:00", more),
    () => {
      option = riverside_option("Mon 30 Dec 2030 08:00", leave: "07:15", before: "13:00")
      expect ask("FIND 2 ward-12 xray 2030-12-25T08:00") == "OK 2 1\n{option}\n"
    },
  )
}

// Services and visits

test "a request may list 20 services, and no more" {
  with_server_on(demo, () => {
    twenty = List.filled(20, "xray").join(",")
    expect ask("FIND 3 ward-12 {twenty} 2030-01-09T08:00") == "OK 3 1\n{xray_option}\n"
    expect ask("FIND 3 {each("ward-12", "ward-99")} {twenty},xray 2030-01-09T08:00")
      == "ERROR 3 bad-request\n"
  })
}

test "a visit may end just at closing time, and a service that's named twice counts once" {
  with_server_on(taxi_demo, () => {
    today = riverside_option("Wed 9 Jan 2030 12:15", leave: "11:30", before: "12:16")
    expect ask("FIND 2 ward-12 xray,xray 2030-01-09T11:30")
      == "OK 2 1\n{today}\nHOME 1 2030-01-09T13:45\n"

    monday = riverside_option("Mon 14 Jan 2030 08:00", leave: "07:15", before: "12:16")
    expect ask("FIND 2 ward-12 xray,xray 2030-01-09T11:31")
      == "OK 2 1\n{monday}\nHOME 1 2030-01-14T09:30\n"
  })
}

test "a visit lasts for all of its services together" {
  with_server_on(taxi_demo, () => {
    option = riverside_option("Mon 14 Jan 2030 08:00", leave: "06:50", before: "11:46")
    expect ask("FIND 5 ward-15 hiv-test,xray 2030-01-09T06:00")
      == "OK 5 1\n{option}\nHOME 1 2030-01-14T15:10\n"
  })
}

test "an X-ray isn't begun if a power cut would interrupt it" {
  cut = `{ "from": "2030-01-14T08:30", "until": "2030-01-14T10:30" }`
  with_server_on(taxi_demo.replace(`"block-7": [`, "\"block-7\": [{cut},"), () => {
    option = riverside_option("Mon 14 Jan 2030 10:30", leave: "09:45", before: "12:16")
    expect ask("FIND 3 ward-12 xray 2030-01-14T07:00")
      == "OK 3 1\n{option}\nHOME 1 2030-01-14T12:00\n"
  })
}

// Taxis

test "a caller waits for the first taxi, and the counselor is told when they'd be home" {
  with_server_on(taxi_demo, () => {
    options = """
      1 3
      Riverside Health Centre: arrive Thu 10 Jan 2030 07:15. Leave at 06:30. Be there before 14:00. 12 Main Road. Tel 047 555 0100
      Tshiṱavha Clinic: arrive Thu 10 Jan 2030 08:00. Leave at 07:45.
      Mobile Clinic 2 at Hilltop School: arrive Wed 6 Feb 2030 09:00. Leave at 08:40. Be there before 10:31.
      NOTE 2 Be there before 15:31.
      HOME 1 2030-01-10T08:30
      HOME 2 2030-01-10T08:45
      HOME 3 2030-02-06T09:50

      """
    expect ask("FIND 1 ward-12 hiv-test 2030-01-10T05:00") == "OK {options}"

    edit_directory("broken")
    expect ask("FIND 1 ward-12 hiv-test 2030-01-10T05:00") == "STALE {options}"
  })
}

test "a caller may wait for the afternoon taxi home, and a stop that no taxi reaches is left out" {
  with_server_on(taxi_demo, () => {
    option = riverside_option("Wed 9 Jan 2030 09:10", leave: "08:00", before: "14:00")
    expect ask("FIND 4 ward-15 hiv-test 2030-01-09T08:00")
      == "OK 4 1\n{option}\nHOME 1 2030-01-09T15:10\n"
  })
}

test "a caller who would be stranded is offered nothing" {
  mornings = `{ "days": ["mon", "tue", "wed", "thu", "fri"], "from": "06:00", "until": "09:00" }`
  with_server_on(with_ward_15_taxis(mornings), () => {
    expect ask("FIND 5 ward-15 hiv-test,xray 2030-01-09T06:00")
      == "OK 5 0\nSEARCHED 2030-02-13T06:00\n"
  })
}

// The caller's limits

test "a caller who has to be home by three needs a morning taxi home" {
  with_server_on(taxi_demo, () => {
    option = riverside_option("Thu 10 Jan 2030 07:10", leave: "06:00", before: "08:30")
    expect ask("FIND 4 ward-15 hiv-test 2030-01-09T08:00 hours=06:00-15:00")
      == "OK 4 1\n{option}\nHOME 1 2030-01-10T08:50\n"
  })
}

test "all three limits hold together, and a visit that takes no time has no HOME line" {
  with_server_on(taxi_demo, () => {
    expect ask("FIND 6 ward-12 vaccination 2030-01-09T08:00 hours=10:00-13:00 ride=20 days=fri,sat")
      == """
        OK 6 1
        Tshiṱavha Clinic: arrive Fri 11 Jan 2030 10:15. Leave at 10:00.
        NOTE 1 Be there before 12:46.

        """
  })
}

test "a bad limit has an error of its own" {
  with_server_on(taxi_demo, () => {
    request = "FIND 7 ward-12 xray 2030-01-09T08:00"
    for limit in ["ride=1441", "days=", "days=Mon", "hours=14:00-08:00"] {
      expect ask("{request} {limit}") == "ERROR 7 bad-limit\n"
    }

    for extra in ["ride=20 ride=30", "Thandi"] {
      expect ask("{request} {extra}") == "ERROR 7 bad-request\n"
    }

    expect ask("FIND 7 ward-99 xray 2030-01-09T08:00 ride=x") == "ERROR 7 unknown-area\n"
  })
}

// The directory's end

test "a caller is warned if the directory ends just at closing time" {
  with_server_on(demo_until("2030-01-09T13:00"), () => {
    option = riverside_option("Wed 9 Jan 2030 12:59", leave: "12:14", before: "13:00")
    expect ask("FIND 5 ward-12 xray 2030-01-09T12:14") == "OK 5 1\n{option}\n"
  })
}

test "a caller is warned if the directory ends while the clinic is open, and sooner for a long visit" {
  (visits, before, home) = each(
    ("", "12:30", ""),
    (`"visit_minutes": { "xray": 45 },`, "11:46", "HOME 1 2030-01-09T12:00\n"),
  )
  with_server_on(
    demo_until("2030-01-09T12:30").replace(`"clinics"`, "{visits} \"clinics\""),
    () => {
      option = riverside_option("Wed 9 Jan 2030 10:30", leave: "09:45", before)
      expect ask("FIND 6 ward-12 xray 2030-01-09T08:00") == "OK 6 1\n{option}\n{home}"
    },
  )
}

// Finding nothing

test "none found says so if the directory merely ends tonight" {
  with_server_on(demo, () => {
    expect ask("FIND 5 ward-12 xray 2030-12-31T08:00") == "OK 5 0\nSEARCHED 2031-01-01T00:00\n"
  })
}

test "none found says how far the search went if a clinic reopens later, even when it's stale" {
  with_server_on(with_closure(demo, riverside, "2030-01-01T00:00", "2030-03-01T00:00"), () => {
    request = "FIND 6 ward-12 xray 2030-01-09T08:00"
    expect ask(request) == "OK 6 0\nSEARCHED 2030-02-13T08:00\n"

    edit_directory("broken")
    expect ask(request) == "STALE 6 0\nSEARCHED 2030-02-13T08:00\n"
  })
}
