// The demo directory, and the edits that tests make to its text.
const bytes: [u8] = embed "../demo/clinics.json"

pub const demo = bytes.utf8_lossy()
pub const riverside = "Riverside Health Centre"

// `more` is any other fields, each after a comma.
pub fn with_closure(file: Str, clinic: Str, from: Str, until: Str, more: Str = "") -> Text {
  name = "\"name\": \"{clinic}\","
  expect file.count(name) == 1
  closure = "\{ \"from\": \"{from}\", \"until\": \"{until}\"{more} }"
  file.replace(name, "{name} \"closures\": [{closure}],")
}

// Riverside's whole entry, under another name.
pub fn copy_of_riverside(name: Str) -> Text {
  entries = demo.cut_text(`"clinics": [`).1 else panic("the demo has clinics")
  entries.cut_text("\n    },").0.replace(riverside, name) + " }"
}

pub fn with_first_clinic(file: Str, entry: Str) -> Text {
  file.replace(`"clinics": [`, "\"clinics\": [{entry},")
}

pub fn with_last_clinic(file: Str, entry: Str) -> Text { file.replace("\n  ]\n}", ", {entry}] }") }
