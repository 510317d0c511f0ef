// Reads the words of a console's request, or finds the first thing that's wrong with them.
import ./directory { Code, Directory }
import ./limits { Limits }
import ./local_time { LocalTime, Minute, spells }
import ./referral { Query }

part proofs/requests

// No caller needs more, and a search for hundreds would hold up every counselor. Repeats count.
const max_services = 20

pub table Refusal | code: Str {
  too_short       | "too-short"
  bad_request     | "bad-request"
  unknown_area    | "unknown-area"
  unknown_service | "unknown-service"
  bad_time        | "bad-time"
  no_schedule     | "no-schedule"
  bad_limit       | "bad-limit"
}

// The claims are stated in the next six terms, which the code doesn't use. `fields` are the
// words that follow a request's id.
spec fn is_departure(word: [u8], now: LocalTime, departure: Minute) -> Bool {
  if word == "now" { return departure == now.minute }
  any asked: Minute { spells(word, asked) and departure == max(asked, now.minute) }
}

spec fn are_services(word: [u8], services: [Text]) -> Bool {
  (every asked in word.parts(',') {
    any service in services { service == asked }
  })
    and (every service in services {
      any asked in word.parts(',') { service == asked }
    })
    and services.all_distinct(service => service)
}

// The query has the area, the departure, the limits and each service that was asked for, once, and
// no others.
pub spec fn asks_for(fields: [List<u8>], now: LocalTime, query: Query) -> Bool {
  fields.size >= 3
    and query.area == fields[0]
    and are_services(fields[1], query.services)
    and is_departure(fields[2], now, query.earliest_departure)
    and limits.give(fields[3..], query.limits)
}

spec fn is_listed(word: [u8], codes: Set<Code>) -> Bool {
  any code in codes { code == word }
}

// The first thing that's wrong with the fields, or none if they're valid.
pub spec fn refusal_for(directory: Directory, now: LocalTime, fields: [List<u8>]) -> Refusal? {
  if fields.size < 3 or not limits.name_limits(fields[3..]) { return :bad_request }
  if fields[1].parts(',').size > 20 { return :bad_request }
  if not is_listed(fields[0], directory.areas) { return :unknown_area }
  if any asked in fields[1].parts(',') { not is_listed(asked, directory.services) } {
    return :unknown_service
  }

  if not any at: Minute { is_departure(fields[2], now, at) } { return :bad_time }
  if any at: Minute {
    is_departure(fields[2], now, at) and at >= directory.valid_until.minute
  } {
    return :no_schedule
  }

  if not any given: Limits { limits.give(fields[3..], given) } { return :bad_limit }

  none
}

pub spec fn is_request(words: [List<u8>]) -> Bool {
  words.size >= 2
    and words[0] == "FIND"
    and 1 <= words[1].size <= 9
    and every byte in words[1] { '0' <= byte <= '9' }
}

// An id is only digits, so that it has no room for a caller's name.
pub fn is_request_id(word: Str) -> Bool {
  1 <= word.size <= 9 and word.bytes.all(byte => byte.is_digit())
}

pub fn read_query(directory: Directory, now: LocalTime, words: [Str]) -> Query fails Refusal {
  spec fields = words.map(word => word.bytes)
  claim if succeeds { asks_for(fields, now, result) }
  claim if succeeds {
    result.earliest_departure >= now.minute and 0 < result.services.size <= 20
  }

  claim succeeds == (refusal_for(directory, now, fields) is none)
  claim if fails refusal { refusal_for(directory, now, fields) == refusal }

  [area, service_list, departure_text, ..] = words else fail :bad_request
  if not limits.are_named_once(words[3..]) { fail :bad_request }
  if service_list.split(',').count() > max_services { fail :bad_request }
  if not directory.areas.has(area) { fail :unknown_area }
  services = read_services(directory, service_list) else fail :unknown_service
  earliest_departure = read_departure(now, departure_text) else fail :bad_time
  if earliest_departure >= directory.valid_until.minute { fail :no_schedule }
  given = Limits.read(words[3..]) else fail :bad_limit
  Query { area, services, earliest_departure, limits: given }
}

fn read_services(directory: Directory, word: Str) -> List<Text>? {
  claim (result is none)
    == any asked in word.parts(',') { not is_listed(asked, directory.services) }
  claim if result is some(services) {
    0 < services.size <= word.parts(',').size and are_services(word, services)
  }

  var services = List<Text>()
  for service in word.split(',') {
    if not directory.services.has(service) { return none }
    services.push_unique(service)
  }

  services
}

fn read_departure(now: LocalTime, word: Str) -> Minute? {
  claim every at: Minute { (result == at) == is_departure(word, now, at) }

  if word == "now" { return now.minute }
  asked = try LocalTime.read(word)
  max(asked.minute, now.minute)  // Nobody can leave in the past.
}
