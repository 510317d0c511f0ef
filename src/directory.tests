import ./helpers { taxi_hours }
import ./mistakes { Mistake }

const good = `
  {
    "valid_until": "2027-03-01T00:00",
    "areas": ["river"],
    "services": ["nurse", "xray", "ultrasound"],
    "power_cuts": { "block-7": [{ "from": "2027-01-20T10:00", "until": "2027-01-20T12:30" }] },
    "clinics": [{
      "name": "Hill Clinic",
      "closures": [{ "from": "2027-01-13T00:00", "until": "2027-01-14T00:00", "services": ["xray"] }],
      "sites": [{
        "travel_minutes": { "river": 45 },
        "power_block": "block-7", "needs_power": ["ultrasound"],
        "sessions": [{
          "services": ["nurse"], "days": ["wed"],
          "opens": "07:00", "queue_cutoff": "14:00", "closes": "16:00"
        }]
      }]
    }]
  }
  `

// Parses the good file with one piece of it replaced.
fn parse_with(piece: Str, replacement: Str) -> Directory {
  expect good.count(piece) == 1
  parse(good.replace(piece, replacement))
}

expect parse(good).clinics[0].sites[0].travel_minutes.get("river") == 45

test "a misspelled name is refused" {
  expect parse_with(`"river":`, `"rivr":`) fails Mistake { problem: :unknown_area("rivr"), .. }
  expect parse_with(`["nurse"]`, `["nurs"]`) fails Mistake { problem: :unknown_service("nurs"), .. }
  expect parse_with("queue_cutoff", "cutoff") fails json.Error { .. }
  expect parse_with("wed", "wednesday") fails json.Error { .. }
}

test "a session that could admit nobody is refused" {
  expect parse_with(`["nurse"]`, "[]") fails Mistake { problem: :no_services, .. }
  expect parse_with(`["wed"]`, "[]") fails Mistake { problem: :no_days, .. }
  expect parse_with("14:00", each("07:00", "16:01")) fails Mistake {
    problem: :hours_out_of_order,
    ..,
  }
}

test "a value that's out of range is refused" {
  expect parse_with("45", each("-1", "1441")) fails json.Error { .. }
  expect parse_with("Hill Clinic", each(" ", `Hill\nClinic`)) fails json.Error { .. }
  expect parse_with(`, "xray"`, each(`, "x ray"`, `, "x,ray"`, `, ""`)) fails json.Error { .. }
}

test "a closure that would close nothing is refused" {
  expect parse_with("2027-01-14", each("2027-01-13", "2026-01-14")) fails Mistake {
    problem: :ends_before_start(_),
    ..,
  }

  expect parse_with(`["xray"]`, "[]") fails Mistake { problem: :no_services, .. }
  expect parse_with(`["xray"]`, `["x-ray"]`) fails Mistake {
    problem: :unknown_service("x-ray"),
    ..,
  }
}

test "a mistake that would hide a power cut is refused" {
  expect parse_with(`"block-7":`, `"block-8":`) fails Mistake {
    problem: :unknown_block("block-7"),
    ..,
  }

  expect parse_with(`"block-7",`, "null,") fails Mistake { problem: :no_block, .. }
  expect parse_with(`["ultrasound"]`, `["sonar"]`) fails Mistake {
    problem: :unknown_service("sonar"),
    ..,
  }

  expect parse_with(`, "needs_power": ["ultrasound"]`, "") fails json.Error { .. }
  expect parse_with("T12:30", "T00:30") fails Mistake {
    subject: "block-7",
    problem: :ends_before_start(_),
  }

  expect parse_with(`"block-7":`, `"block-7": [], "block-7":`) fails json.Error { .. }
}

test "a file's rounds are checked" {
  unnamed = `"sites": [{ "travel_minutes": {}, "sessions": [], "needs_power": [] }, {`
  expect parse_with(`"sites": [{`, unnamed) fails Mistake { problem: :unnamed_stop, .. }
}

test "a name that would have to be cut is refused" {
  expect parse_with("Hill Clinic", "N".repeat(130)) fails Mistake {
    problem: :name_too_long(none),
    ..,
  }

  expect parse_with(
    `"travel_minutes"`,
    "\"stop\": \"{"ê".repeat(25)}\", \"travel_minutes\"",
  ) fails Mistake { problem: :name_too_long(some('ê')), .. }
}

fn parse_with_field(field: Str) -> Directory { parse_with(`"clinics"`, "{field}, \"clinics\"") }

test "a known service may take 0 to 480 whole minutes" {
  minutes = each(0, 480)
  directory = parse_with_field("\"visit_minutes\": \{ \"xray\": {minutes} }")
  expect directory.visit_minutes.get("xray") == minutes
  expect parse_with_field("\"visit_minutes\": \{ \"xray\": {each(-1, 481)} }") fails Mistake {
    problem: :visit_out_of_range("xray", _),
    ..,
  }

  expect parse_with_field(`"visit_minutes": { "xray": 1.5 }`) fails json.Error { .. }
  expect parse_with_field(`"visit_minutes": { "x-ray": 5 }`) fails Mistake {
    subject: "visit_minutes",
    problem: :unknown_service("x-ray"),
  }
}

test "taxi hours that are misspelled, or would carry nobody, are refused" {
  entry = `{ "days": ["mon"], "from": "06:00", "until": "24:00" }`
  field = "\"taxi_hours\": \{ \"river\": [{entry}] }"
  expect parse_with_field(field).taxi_hours.get("river") == [taxi_hours([:mon], "06:00", "24:00")]
  expect parse_with_field(field.replace("river", "rivr")) fails Mistake {
    subject: "taxi_hours",
    problem: :unknown_area("rivr"),
  }

  expect parse_with_field(field.replace(entry, "")) fails Mistake {
    problem: :no_taxi_entries("river"),
    ..,
  }

  expect parse_with_field(field.replace(`"mon"`, "")) fails Mistake {
    problem: :no_taxi_days("river"),
    ..,
  }

  expect parse_with_field(field.replace("24:00", each("06:00", "05:59"))) fails Mistake {
    problem: :taxi_hours_out_of_order("river", _, _),
    ..,
  }

  expect parse_with_field(field.replace(each("mon", "days", "24:00"), "x")) fails json.Error { .. }
}
