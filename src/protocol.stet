// Turns a console's datagram into the datagram that answers it. README.md describes both.
import ./directory { Directory }
import ./live { Edition }
import ./local_time { LocalTime, late_time_spelling, late_time_text, time_spelling }
import ./notes
import ./referral { Query, Trip, are_best, is_hopeless_before }
import ./requests { Refusal, asks_for, is_request, is_request_id, read_query, refusal_for }
import ./sizes {
  max_home_line_size, max_message_line_size, max_reply_size, min_request_size, searched_line_size,
}
import ./sms
import ./wording

part proofs/protocol

// The claims are stated in the next twelve terms, which the code doesn't use.
spec fn is_message_of(line: [u8], directory: Directory, trip: Trip) -> Bool {
  opaque
  clinic = directory.clinics.get(trip.clinic) else return false
  site = clinic.sites.get(trip.site) else return false
  line == wording.full_spelling(clinic.name, site.stop, site.address, clinic.phone, trip)
    and line.starts_with(wording.opening(clinic.name, site.stop, trip.arrival))
    and sms.is_one_text(line)
}

spec fn is_note_of(note: [u8], directory: Directory, trip: Trip, spare: Int) -> Bool {
  opaque
  clinic = directory.clinics.get(trip.clinic) else return false
  site = clinic.sites.get(trip.site) else return false
  notes.is_note(
    note,
    wording.times_spelling(clinic.name, site.stop, trip),
    wording.contacts_spelling(clinic.name, site.stop, site.address, clinic.phone, trip),
    spare,
  )
}

spec fn home_lines(trips: [Trip]) -> [List<u8>] {
  last = trips.last() else return []
  earlier = home_lines(trips[..trips.size - 1])
  home = last.home else return earlier
  earlier + ["HOME " + signed_decimal(trips.size) + " " + late_time_spelling(home)]
}

spec fn searched_until(directory: Directory, query: Query) -> Int {
  min(directory.valid_until.minute, query.earliest_departure + 35 * 24 * 60)
}

// A console that splits the reply at line breaks finds the first line, then a message for each
// trip, then `last_lines`, and nothing else.
spec fn lists(
  reply: [u8],
  first_line: [u8],
  directory: Directory,
  trips: [Trip],
  last_lines: [List<u8>],
) -> Bool {
  lines = reply.parts('\n')
  lines.size >= trips.size + 2
    and lines[0] == first_line
    and (every i, trip in trips { is_message_of(lines[i + 1], directory, trip) })
    and lines[trips.size + 1..] == last_lines + [[]]
}

// The messages are followed by each trip's own note, under its number, and then by the HOME lines.
spec fn offers(reply: [u8], first_line: [u8], directory: Directory, trips: [Trip]) -> Bool {
  any texts: List<Text> {
    texts.size == trips.size
      and (every i, trip in trips { is_note_of(texts[i], directory, trip, 1200 - reply.size) })
      and lists(reply, first_line, directory, trips, notes.lines(texts) + home_lines(trips))
  }
}

// The counselor can read the sentence in the nth message, or in a note with that number.
spec fn tells(lines: [List<u8>], n: Int, sentence: [u8]) -> Bool {
  lines.get(n) is some(message) and message.contains(sentence) or any line in lines {
    line.starts_with("NOTE " + signed_decimal(n) + " ") and line.contains(sentence)
  }
}

// However long the names are, the counselor knows when to leave and when it would be too late.
spec fn tells_every_time(reply: [u8], trips: [Trip]) -> Bool {
  lines = reply.parts('\n')
  every i, trip in trips {
    tells(lines, i + 1, wording.leave_spelling(trip))
      and (trip.too_late is not some(end)
        or tells(lines, i + 1, wording.warning_spelling(trip, end)))
  }
}

// Even a line of its own would have fitted, if the reply has this much room.
spec fn tells_if_room(reply: [u8], n: Int, sentence: [u8]) -> Bool {
  tells(reply.parts('\n'), n, sentence) or reply.size + "NOTE n \n".size + sentence.size > 1200
}

// The counselor needn't look up an option's address or phone number, unless the reply is too full.
spec fn tells_contacts(reply: [u8], n: Int, directory: Directory, trip: Trip) -> Bool {
  opaque
  clinic = directory.clinics.get(trip.clinic) else return false
  site = clinic.sites.get(trip.site) else return false
  (site.address is not some(street) or tells_if_room(reply, n, street.bytes + "."))
    and (clinic.phone is not some(number) or tells_if_room(reply, n, "Tel " + number.bytes))
}

spec fn status_line(edition: Edition, id: [u8], count: Int) -> [u8] {
  (if edition.is_stale { "STALE " } else { "OK " }).bytes + id + " " + signed_decimal(count)
}

pub spec fn is_right_reply(edition: Edition, now: LocalTime, datagram: [u8], reply: [u8]) -> Bool {
  words = datagram.utf8_lossy().word_list()
  if not is_request(words) { return false }
  (id, fields) = (words[1], words[2..])
  directory = edition.directory.value
  if datagram.size < 400 { return reply == "ERROR " + id + " too-short\n" }
  if refusal_for(directory, now, fields) is some(refusal) {
    return reply == "ERROR " + id + " " + refusal.code + "\n"
  }

  any query: Query {
    asks_for(fields, now, query) and any trips: List<Trip> {
      first_line = status_line(edition, id, trips.size)
      end = searched_until(directory, query)
      are_best(directory, query, trips)
        and if trips.size > 0 {
          offers(reply, first_line, directory, trips)
            and tells_every_time(reply, trips)
            and every i, trip in trips { tells_contacts(reply, i + 1, directory, trip) }
        } else {
          lists(reply, first_line, directory, trips, ["SEARCHED " + time_spelling(end)])
            and is_hopeless_before(directory, query, end)
        }
    }
  }
}

// Returns none for a datagram that isn't a request. Two servers that answered each other's errors
// would never stop.
pub fn answer(edition: Edition, now: LocalTime, datagram: [u8]) -> Text? {
  claim (result is not none) == is_request(datagram.utf8_lossy().word_list())
  claim if result is some(reply) { is_right_reply(edition, now, datagram, reply) }

  // A forged request can't draw a much larger reply, and every reply fits a console's buffer.
  claim if result is some(reply) { reply.size <= 3 * datagram.size and reply.size <= 1200 }

  claim never panics
  claim terminates

  text = datagram.utf8_lossy()
  words = text.words().list()
  ["FIND", id, ..] = words else return none
  if not is_request_id(id) { return none }

  proof requests.request_is_longer_than_id(datagram)
  if datagram.size < min_request_size { return error_reply(id, :too_short) }
  directory = edition.directory.value
  query = read_query(directory, now, words[2..]) catch refusal { return error_reply(id, refusal) }

  trips = referral.best_trips(directory, query)
  if trips.is_empty() {
    proof referral.no_trips_means_no_help(directory, query, trips)
    return none_found_reply(edition, id, referral.search_horizon(directory, query))
  }

  trips_reply(edition, id, trips)
}

fn trips_reply(edition: Edition, id: Str, trips: [Trip]) -> Text {
  spec clinics = edition.directory.value.clinics
  proved require every trip in trips {
    trip.clinic < clinics.size and trip.site < clinics[trip.clinic].sites.size
  }

  proved require trips.size <= 3, id.size <= 9, not id.has('\n')
  spec first_line = status_line(edition, id, trips.size)
  claim offers(result, first_line, edition.directory.value, trips)
  claim tells_every_time(result, trips)
  claim every i, trip in trips { tells_contacts(result, i + 1, edition.directory.value, trip) }
  claim result.size <= 1200

  directory = edition.directory.value
  var reply = "{status(edition)} {id} {trips.size}\n"
  var messages = List<wording.Message>()
  for done, trip in trips {
    invariant reply.ends_with("\n") and lists(reply, first_line, directory, trips[..done], [])
    invariant reply.size <= first_line.size + 1 + max_message_line_size * done
      and messages.size == done
    invariant every i, message in messages { is_left_out_of(message, directory, trips[i]) }

    clinic = directory.clinics[trip.clinic]
    message = wording.message(clinic, trip)
    spec site = clinic.sites[trip.site]
    proof wording.message_is_one_line(clinic.name, site.stop, site.address, clinic.phone, trip)
    proof wording.message_is_small(clinic.name, site.stop, trip.arrival, message.text)
    reply.add("{message.text}\n")
    messages.push(message)
  }

  homes = home_text(trips)
  prove every i, message in messages { notes.can_be_noted(message) } by {
    left_out_can_be_noted(message, directory, trips[i])
  }

  texts = notes.compose(messages, max_reply_size - reply.size - homes.size)
  note_text = notes.text(texts)
  spec whole = reply.bytes + note_text + homes
  prove every i, trip in trips { is_note_of(texts[i], directory, trip, 1200 - whole.size) }
  proof add_lines(reply, note_text)
  proof add_lines(reply.bytes + note_text, homes)
  prove lists(whole, first_line, directory, trips, notes.lines(texts) + home_lines(trips))
  proof notes_tell_the_rest(whole, first_line, directory, trips, texts)
  reply + note_text + homes
}

fn home_text(trips: [Trip]) -> Text {
  proved require trips.size <= 3
  claim result.bytes.parts('\n') == home_lines(trips) + [[]]
  claim result.size <= max_home_line_size * trips.size

  var text = ""
  for done, trip in trips {
    invariant text.size <= max_home_line_size * done and (text.size == 0 or text.ends_with("\n"))

    home = trip.home else continue
    line = "HOME {done + 1} {late_time_text(home)}"
    proof notes.add_line(text, line)
    text.add("{line}\n")
  }

  text
}

fn none_found_reply(edition: Edition, id: Str, horizon: LocalTime) -> Text {
  proved require not id.has('\n')
  spec first_line = status_line(edition, id, 0)
  spec last_line = "SEARCHED " + time_spelling(horizon.minute)
  claim result.bytes.parts('\n') == [first_line, last_line, []]
  claim result.size <= first_line.size + 1 + searched_line_size

  "{status(edition)} {id} 0\nSEARCHED {horizon}\n"
}

fn status(edition: Edition) -> Str {
  if edition.is_stale { "STALE" } else { "OK" }
}

fn error_reply(id: Str, refusal: Refusal) -> Text { "ERROR {id} {refusal.code}\n" }
