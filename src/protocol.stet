// Turns a console's datagram into the datagram that answers it.
import ./directory { Directory }

pub const max_request_size = 1200

// Returns none for a datagram that isn't a request. Two servers that answered each other's errors
// would never stop.
pub fn answer(directory: Directory, datagram: [u8]) -> Text? {
  ["FIND", id, area] = (try datagram.utf8()).words().list() else return none
  if not is_request_id(id) { return none }
  if not directory.areas.has(area) { return "ERROR {id} unknown-area\n" }

  clinics =
    directory.clinics.filter(clinic => clinic.sites.any(site => site.travel_minutes.has(area)))
  "OK {id} {clinics.size}\n{clinics.map(clinic => "{clinic.name}\n").join("")}"
}

// An id is only digits, so that it has no room for a caller's name.
fn is_request_id(word: Str) -> Bool {
  1 <= word.size <= 9 and word.bytes.all(byte => byte.is_digit())
}
