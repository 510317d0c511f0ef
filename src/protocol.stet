// Turns a console's datagram into the datagram that answers it. README.md describes both.
import ./directory { Directory }
import ./live { Edition }
import ./local_time { LocalTime, time_spelling }
import ./referral { Query, Trip, are_best, is_hopeless_before }
import ./replies {
  error_reply, lists, none_found_reply, offers, status_line, tells_contacts, tells_every_time,
  trips_reply,
}
import ./requests { asks_for, is_request, is_request_id, read_query, refusal_for }
import ./sizes { min_request_size }

// The claims are stated in the next two terms, which the code doesn't use.
spec fn searched_until(directory: Directory, query: Query) -> Int {
  min(directory.valid_until.minute, query.earliest_departure + 35 * 24 * 60)
}

pub spec fn is_right_reply(edition: Edition, now: LocalTime, datagram: [u8], reply: [u8]) -> Bool {
  words = datagram.utf8_lossy().word_list()
  if not is_request(words) { return false }
  (id, fields) = (words[1], words[2..])
  directory = edition.directory.value
  if datagram.size < 400 { return reply == "ERROR " + id + " too-short\n" }
  if refusal_for(directory, now, fields) is some(refusal) {
    return reply == "ERROR " + id + " " + refusal.code + "\n"
  }

  any query: Query {
    asks_for(fields, now, query) and any trips: List<Trip> {
      first_line = status_line(edition, id, trips.size)
      end = searched_until(directory, query)
      are_best(directory, query, trips)
        and if trips.size > 0 {
          offers(reply, first_line, directory, trips)
            and tells_every_time(reply, trips)
            and every i, trip in trips { tells_contacts(reply, i + 1, directory, trip) }
        } else {
          lists(reply, first_line, directory, trips, ["SEARCHED " + time_spelling(end)])
            and is_hopeless_before(directory, query, end)
        }
    }
  }
}

// Returns none for a datagram that isn't a request. Two servers that answered each other's errors
// would never stop.
pub fn answer(edition: Edition, now: LocalTime, datagram: [u8]) -> Text? {
  claim (result is not none) == is_request(datagram.utf8_lossy().word_list())
  claim if result is some(reply) { is_right_reply(edition, now, datagram, reply) }

  // A forged request can't draw a much larger reply, and every reply fits a console's buffer.
  claim if result is some(reply) { reply.size <= 3 * datagram.size and reply.size <= 1200 }

  claim never panics
  claim terminates

  text = datagram.utf8_lossy()
  words = text.words().list()
  ["FIND", id, ..] = words else return none
  if not is_request_id(id) { return none }

  proof requests.request_is_longer_than_id(datagram)
  if datagram.size < min_request_size { return error_reply(id, :too_short) }
  directory = edition.directory.value
  query = read_query(directory, now, words[2..]) catch refusal { return error_reply(id, refusal) }

  trips = referral.best_trips(directory, query)
  if trips.is_empty() {
    proof referral.no_trips_means_no_help(directory, query, trips)
    return none_found_reply(edition, id, referral.search_horizon(directory, query))
  }

  trips_reply(edition, id, trips)
}
