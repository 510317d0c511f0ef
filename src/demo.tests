// The demo directory, the edits that tests make to its text, and what it offers.
const bytes: [u8] = embed "../demo/clinics.json"

pub const demo = bytes.utf8_lossy()
pub const riverside = "Riverside Health Centre"

const taxis_and_visits = `
  "taxi_hours": {
    "ward-12": [{ "days": ["mon", "tue", "wed", "thu", "fri", "sat"], "from": "06:30", "until": "18:00" }],
    "ward-15": [
      { "days": ["mon", "tue", "wed", "thu", "fri"], "from": "06:00", "until": "09:00" },
      { "days": ["mon", "tue", "wed", "thu", "fri"], "from": "14:00", "until": "17:00" }
    ]
  },
  "visit_minutes": { "hiv-test": 30, "xray": 45 },
  `

// The demo with taxi hours and visit lengths.
pub const taxi_demo = demo.replace(`"clinics"`, "{taxis_and_visits} \"clinics\"")

pub fn demo_until(end: Str) -> Text { demo.replace("2031-01-01T00:00", end) }

// `more` is any other fields, each after a comma.
pub fn with_closure(file: Str, clinic: Str, from: Str, until: Str, more: Str = "") -> Text {
  name = "\"name\": \"{clinic}\","
  if file.count(name) != 1 { panic("the file has no single entry for {clinic}") }
  closure = "\{ \"from\": \"{from}\", \"until\": \"{until}\"{more} }"
  file.replace(name, "{name} \"closures\": [{closure}],")
}

// Riverside's whole entry, under another name.
pub fn copy_of_riverside(name: Str) -> Text {
  entries = demo.cut_text(`"clinics": [`).1 else panic("the demo has clinics")
  entries.cut_text("\n    },").0.replace(riverside, name) + " }"
}

pub fn with_first_clinic(file: Str, entry: Str) -> Text {
  file.replace(`"clinics": [`, "\"clinics\": [{entry},")
}

pub fn with_last_clinic(file: Str, entry: Str) -> Text { file.replace("\n  ]\n}", ", {entry}] }") }

// The demo with taxis and visits, and these entries in place of ward-15's.
pub fn with_ward_15_taxis(entries: Str) -> Text {
  (start, rest) = taxi_demo.cut_text(`"ward-15": [`)
  end = rest?.cut_text("\n  ]").1 else panic("ward-15 has taxis")
  "{start}\"ward-15\": [{entries}]{end}"
}

pub fn riverside_option(arrival: Str, leave: Str, before: Str) -> Text {
  "{riverside}: arrive {arrival}. Leave at {leave}. Be there before {before}. "
    + "12 Main Road. Tel 047 555 0100"
}

// What a caller from ward-12 is offered for an X-ray, if they can leave at 2030-01-09T08:00.
pub const xray_option = riverside_option("Wed 9 Jan 2030 10:30", leave: "09:45", before: "13:00")
