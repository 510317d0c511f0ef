// Turns a console's datagram into the datagram that answers it. README.md describes both.
import ./directory { Directory }
import ./live { Edition }
import ./local_time { LocalTime }
import ./referral { Query }
import ./wording

pub const max_request_size = 1200

// A sender's address can be forged, so a large reply to a small request could be used to flood
// someone else. Consoles pad requests to this size, which is over a third of the largest reply.
pub const min_request_size = 400

table Refusal     | code: Str {
  too_short       | "too-short"
  bad_request     | "bad-request"
  unknown_area    | "unknown-area"
  unknown_service | "unknown-service"
  bad_time        | "bad-time"
  no_schedule     | "no-schedule"
}

// Returns none for a datagram that isn't a request. Two servers that answered each other's errors
// would never stop.
pub fn answer(edition: Edition, now: LocalTime, datagram: [u8]) -> Text? {
  text = datagram.utf8_lossy()
  words = text.words().list()
  ["FIND", id, ..] = words else return none
  if not is_request_id(id) { return none }

  if datagram.size < min_request_size { return error_reply(id, :too_short) }
  directory = edition.directory.value
  query = read_query(directory, now, words[2..]) catch refusal { return error_reply(id, refusal) }

  trips = referral.best_trips(directory, query)
  var reply = "{if edition.is_stale { "STALE" } else { "OK" }} {id} {trips.size}\n"
  for trip in trips {
    reply.add("{wording.message(directory.clinics[trip.clinic], trip)}\n")
  }

  reply
}

fn error_reply(id: Str, refusal: Refusal) -> Text { "ERROR {id} {refusal.code}\n" }

// An id is only digits, so that it has no room for a caller's name.
fn is_request_id(word: Str) -> Bool {
  1 <= word.size <= 9 and word.bytes.all(byte => byte.is_digit())
}

fn read_query(directory: Directory, now: LocalTime, words: [Str]) -> Query fails Refusal {
  claim if succeeds { result.earliest_departure >= now.minute }

  [area, service_list, departure_text] = words else fail :bad_request
  if not directory.areas.has(area) { fail :unknown_area }

  var services = List<Text>()
  for service in service_list.split(',') {
    if not directory.services.has(service) { fail :unknown_service }
    services.push_unique(service)
  }

  asked = if departure_text == "now" {
    now
  } else {
    LocalTime.read(departure_text) else fail :bad_time
  }

  earliest_departure = max(asked.minute, now.minute)  // Nobody can leave in the past.
  if earliest_departure >= directory.valid_until.minute { fail :no_schedule }
  Query { area, services, earliest_departure }
}
