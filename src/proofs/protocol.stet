// Lemmas about requests and replies.
part of protocol

proof fn add_line(text: [u8], line: [u8]) {
  require text.size == 0 or text[text.size - 1] == '\n', not line.has('\n')

  spec lines = text.parts('\n')
  claim (text + line + "\n").parts('\n') == lines[..lines.size - 1] + [line, []]
}

proof fn add_lines(text: [u8], more: [u8]) {
  require text.size > 0, text[text.size - 1] == '\n'

  spec lines = text.parts('\n')
  claim (text + more).parts('\n') == lines[..lines.size - 1] + more.parts('\n')

  parts_join(text[..text.size - 1], '\n', [])
}

proof fn every_note_is_listed(directory: Directory, trips: [Trip]) {
  decreases trips.size
  claim every i, trip in trips {
    note_of(directory, trip).size == 0
      or note_lines(directory, trips)
        .has("NOTE " + signed_decimal(i + 1) + " " + note_of(directory, trip))
  }

  if trips.size > 0 { every_note_is_listed(directory, trips[..trips.size - 1]) }
}

proof fn trip_is_told(lines: [List<u8>], n: Int, directory: Directory, trip: Trip) {
  spec note = note_of(directory, trip)

  require 0 <= n < lines.size, is_message_of(lines[n], directory, trip)
  require note.size == 0 or lines.has("NOTE " + signed_decimal(n) + " " + note)

  claim tells(lines, n, wording.leave_spelling(trip))
  claim if trip.too_late is some(end) { tells(lines, n, wording.warning_spelling(trip, end)) }

  spec clinic = directory.clinics[trip.clinic]
  spec site = clinic.sites[trip.site]
  wording.no_time_is_lost(clinic.name, site.stop, site.address, clinic.phone, trip)
}

proof fn notes_tell_the_rest(reply: [u8], first_line: [u8], directory: Directory, trips: [Trip]) {
  require lists(
    reply,
    first_line,
    directory,
    trips,
    note_lines(directory, trips) + home_lines(trips),
  )
  claim tells_every_time(reply, trips)

  spec lines = reply.parts('\n')
  every_note_is_listed(directory, trips)
  prove every i, trip in trips {
    tells(lines, i + 1, wording.leave_spelling(trip))
      and (trip.too_late is not some(end)
        or tells(lines, i + 1, wording.warning_spelling(trip, end)))
  } by {
    trip_is_told(lines, i + 1, directory, trip)
  }
}

spec fn ascii_count(bytes: [u8]) -> Int { bytes.count(byte => byte < 128) }

// Mending bad UTF-8 may make a text longer, but it adds no ASCII.
proof fn mending_adds_no_ascii(bytes: [u8]) {
  decreases bytes.size
  claim ascii_count(bytes.utf8_lossy()) <= bytes.size

  if bytes.size > 0 {
    utf8_lossy_step(bytes)
    mending_adds_no_ascii(bytes[utf8_first_size(bytes)..])
  }
}

proof fn request_is_mostly_ascii(text: [u8]) {
  require is_request(text.word_list())
  claim ascii_count(text) >= "FIND ".size + text.word_list()[1].size

  spec start = text.word_start(0)
  spec end = text.word_end(start + 1)
  spec rest = text[end..]
  spec id_start = rest.word_start(0)
  spec id_end = rest.word_end(id_start + 1)
  prove text[start..end] == "FIND"
  prove rest[id_start..id_end] == text.word_list()[1]
}

proof fn request_is_longer_than_id(datagram: [u8]) {
  spec words = datagram.utf8_lossy().word_list()

  require is_request(words)

  claim datagram.size >= "FIND ".size + words[1].size

  mending_adds_no_ascii(datagram)
  request_is_mostly_ascii(datagram.utf8_lossy())
}
