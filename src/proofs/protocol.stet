// Lemmas about requests and replies.
part of protocol

proof fn add_lines(text: [u8], more: [u8]) {
  require text.size > 0, text[text.size - 1] == '\n'

  spec lines = text.parts('\n')
  claim (text + more).parts('\n') == lines[..lines.size - 1] + more.parts('\n')
}

// The message has just what this trip's text left out.
spec fn is_left_out_of(message: wording.Message, directory: Directory, trip: Trip) -> Bool {
  opaque
  clinic = directory.clinics.get(trip.clinic) else return false
  site = clinic.sites.get(trip.site) else return false
  message.times_left_out == wording.times_spelling(clinic.name, site.stop, trip)
    and message.contacts_left_out.map(detail => detail.bytes)
      == wording.contacts_spelling(clinic.name, site.stop, site.address, clinic.phone, trip)
}

proof fn left_out_can_be_noted(message: wording.Message, directory: Directory, trip: Trip) {
  require is_left_out_of(message, directory, trip)
  claim notes.can_be_noted(message)

  spec clinic = directory.clinics[trip.clinic]
  spec site = clinic.sites[trip.site]
  wording.times_are_one_short_line(clinic.name, site.stop, trip)
  wording.contacts_are_one_line(clinic.name, site.stop, site.address, clinic.phone, trip)
}

proof fn trip_is_told(reply: [u8], n: Int, note: [u8], directory: Directory, trip: Trip) {
  spec lines = reply.parts('\n')

  require 0 <= n < lines.size, is_message_of(lines[n], directory, trip)
  require is_note_of(note, directory, trip, 1200 - reply.size)
  require note.size == 0 or lines.has("NOTE " + signed_decimal(n) + " " + note)

  claim tells(lines, n, wording.leave_spelling(trip))
  claim if trip.too_late is some(end) { tells(lines, n, wording.warning_spelling(trip, end)) }
  claim tells_contacts(reply, n, directory, trip)

  spec clinic = directory.clinics[trip.clinic]
  spec site = clinic.sites[trip.site]
  wording.no_time_is_lost(clinic.name, site.stop, site.address, clinic.phone, trip)
  wording.no_contact_is_lost(clinic.name, site.stop, site.address, clinic.phone, trip)
  notes.note_has_what_fits(
    note,
    wording.times_spelling(clinic.name, site.stop, trip),
    wording.contacts_spelling(clinic.name, site.stop, site.address, clinic.phone, trip),
    1200 - reply.size,
  )
}

proof fn notes_tell_the_rest(
  reply: [u8],
  first_line: [u8],
  directory: Directory,
  trips: [Trip],
  texts: [Text],
) {
  require texts.size == trips.size
  require every i, trip in trips { is_note_of(texts[i], directory, trip, 1200 - reply.size) }
  require lists(reply, first_line, directory, trips, notes.lines(texts) + home_lines(trips))
  claim tells_every_time(reply, trips)
  claim every i, trip in trips { tells_contacts(reply, i + 1, directory, trip) }

  spec lines = reply.parts('\n')
  notes.every_note_is_listed(texts)
  prove every i, trip in trips {
    tells(lines, i + 1, wording.leave_spelling(trip))
      and (trip.too_late is not some(end)
        or tells(lines, i + 1, wording.warning_spelling(trip, end)))
      and tells_contacts(reply, i + 1, directory, trip)
  } by {
    trip_is_told(reply, i + 1, texts[i], directory, trip)
  }
}

spec fn ascii_count(bytes: [u8]) -> Int { bytes.count(byte => byte < 128) }

// Mending bad UTF-8 may make a text longer, but it adds no ASCII.
proof fn mending_adds_no_ascii(bytes: [u8]) {
  decreases bytes.size
  claim ascii_count(bytes.utf8_lossy()) <= bytes.size

  if bytes.size > 0 {
    utf8_lossy_step(bytes)
    mending_adds_no_ascii(bytes[utf8_first_size(bytes)..])
  }
}

proof fn request_is_mostly_ascii(text: [u8]) {
  require is_request(text.word_list())
  claim ascii_count(text) >= "FIND ".size + text.word_list()[1].size

  spec start = text.word_start(0)
  spec end = text.word_end(start + 1)
  spec rest = text[end..]
  spec id_start = rest.word_start(0)
  spec id_end = rest.word_end(id_start + 1)
  prove text[start..end] == "FIND"
  prove rest[id_start..id_end] == text.word_list()[1]
}

proof fn request_is_longer_than_id(datagram: [u8]) {
  spec words = datagram.utf8_lossy().word_list()

  require is_request(words)

  claim datagram.size >= "FIND ".size + words[1].size

  mending_adds_no_ascii(datagram)
  request_is_mostly_ascii(datagram.utf8_lossy())
}
