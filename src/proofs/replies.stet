// Lemmas about replies.
part of replies

spec fn has_site(directory: Directory, trip: Trip) -> Bool {
  trip.clinic < directory.clinics.size and trip.site < directory.clinics[trip.clinic].sites.size
}

spec fn is_head(text: [u8], first_line: [u8], messages: [Message]) -> Bool {
  lines = text.parts('\n')
  text.ends_with("\n")
    and lines.size == messages.size + 2
    and lines[0] == first_line
    and (every i, message in messages { lines[i + 1] == message.text })
    and lines[messages.size + 1].size == 0
}

// The message has just what this trip's text left out.
spec fn is_left_out_of(message: Message, directory: Directory, trip: Trip) -> Bool {
  opaque
  clinic = directory.clinics.get(trip.clinic) else return false
  site = clinic.sites.get(trip.site) else return false
  message.times_left_out == wording.times_spelling(clinic.name, site.stop, trip)
    and message.contacts_left_out.map(detail => detail.bytes)
      == wording.contacts_spelling(clinic.name, site.stop, site.address, clinic.phone, trip)
}

proof fn add_lines(text: [u8], more: [u8]) {
  require text.size == 0 or text[text.size - 1] == '\n'

  spec lines = text.parts('\n')
  claim (text + more).parts('\n') == lines[..lines.size - 1] + more.parts('\n')
}

proof fn message_suits_a_reply(message: Message, directory: Directory, trip: Trip) {
  require is_message_of(message.text, directory, trip), is_left_out_of(message, directory, trip)
  claim message.text.size <= max_message_size and not message.text.has('\n')
  claim notes.can_be_noted(message)

  spec clinic = directory.clinics[trip.clinic]
  spec site = clinic.sites[trip.site]
  wording.message_is_one_line(clinic.name, site.stop, site.address, clinic.phone, trip)
  wording.message_is_small(clinic.name, site.stop, trip.arrival, message.text)
  wording.times_are_one_short_line(clinic.name, site.stop, trip)
  wording.contacts_are_one_line(clinic.name, site.stop, site.address, clinic.phone, trip)
}

proof fn every_note_is_listed(texts: [Text]) {
  decreases texts.size
  claim every i, note in texts {
    note.size == 0 or note_lines(texts).has("NOTE " + signed_decimal(i + 1) + " " + note)
  }

  if texts.size > 0 { every_note_is_listed(texts[..texts.size - 1]) }
}

proof fn trip_is_told(reply: [u8], n: Int, note: [u8], directory: Directory, trip: Trip) {
  spec lines = reply.parts('\n')

  require 0 <= n < lines.size, is_message_of(lines[n], directory, trip)
  require is_note_of(note, directory, trip, 1200 - reply.size)
  require note.size == 0 or lines.has("NOTE " + signed_decimal(n) + " " + note)

  claim tells(lines, n, wording.leave_spelling(trip))
  claim if trip.too_late is some(end) { tells(lines, n, wording.warning_spelling(trip, end)) }
  claim tells_contacts(reply, n, directory, trip)

  spec clinic = directory.clinics[trip.clinic]
  spec site = clinic.sites[trip.site]
  wording.no_time_is_lost(clinic.name, site.stop, site.address, clinic.phone, trip)
  wording.no_contact_is_lost(clinic.name, site.stop, site.address, clinic.phone, trip)
  notes.note_has_what_fits(
    note,
    wording.times_spelling(clinic.name, site.stop, trip),
    wording.contacts_spelling(clinic.name, site.stop, site.address, clinic.phone, trip),
    1200 - reply.size,
  )
}

proof fn notes_tell_the_rest(
  reply: [u8],
  first_line: [u8],
  directory: Directory,
  trips: [Trip],
  texts: [Text],
) {
  require texts.size == trips.size
  require every i, trip in trips { is_note_of(texts[i], directory, trip, 1200 - reply.size) }
  require lists(reply, first_line, directory, trips, note_lines(texts) + home_lines(trips))
  claim tells_every_time(reply, trips)
  claim every i, trip in trips { tells_contacts(reply, i + 1, directory, trip) }

  spec lines = reply.parts('\n')
  every_note_is_listed(texts)
  prove every i, trip in trips {
    tells(lines, i + 1, wording.leave_spelling(trip))
      and (trip.too_late is not some(end)
        or tells(lines, i + 1, wording.warning_spelling(trip, end)))
      and tells_contacts(reply, i + 1, directory, trip)
  } by {
    trip_is_told(reply, i + 1, texts[i], directory, trip)
  }
}

proof fn parts_make_an_offer(
  head: [u8],
  noted: [u8],
  homes: [u8],
  first_line: [u8],
  directory: Directory,
  trips: [Trip],
  messages: [Message],
  texts: [Text],
) {
  spec whole = head + noted + homes

  require messages.size == trips.size, texts.size == trips.size
  require every i, trip in trips { is_message_of(messages[i].text, directory, trip) }
  require every i, trip in trips { is_note_of(texts[i], directory, trip, 1200 - whole.size) }
  require is_head(head, first_line, messages)
  require noted.parts('\n') == note_lines(texts) + [[]], noted.size == 0 or noted.ends_with("\n")
  require homes.parts('\n') == home_lines(trips) + [[]]

  claim offers(whole, first_line, directory, trips)
  claim tells_every_time(whole, trips)
  claim every i, trip in trips { tells_contacts(whole, i + 1, directory, trip) }

  // Each part ends with a line break, so the whole has just the lines of the three.
  add_lines(head, noted)
  add_lines(head + noted, homes)  // The HOME lines come last.

  // With the notes' own details, that's all that `offers` asks for.
  prove lists(whole, first_line, directory, trips, note_lines(texts) + home_lines(trips))
  notes_tell_the_rest(whole, first_line, directory, trips, texts)
}
