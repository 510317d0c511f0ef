// The terms in which the claims on a reply are stated. The code doesn't use them.
part of replies

pub spec fn status_line(edition: Edition, id: [u8], count: Int) -> [u8] {
  (if edition.is_stale { "STALE " } else { "OK " }).bytes + id + " " + signed_decimal(count)
}

spec fn is_message_of(line: [u8], directory: Directory, trip: Trip) -> Bool {
  opaque
  clinic = directory.clinics.get(trip.clinic) else return false
  site = clinic.sites.get(trip.site) else return false
  line == wording.full_spelling(clinic.name, site.stop, site.address, clinic.phone, trip)
    and line.starts_with(wording.opening(clinic.name, site.stop, trip.arrival))
    and sms.is_one_text(line)
}

spec fn is_note_of(note: [u8], directory: Directory, trip: Trip, spare: Int) -> Bool {
  opaque
  clinic = directory.clinics.get(trip.clinic) else return false
  site = clinic.sites.get(trip.site) else return false
  notes.is_note(
    note,
    wording.times_spelling(clinic.name, site.stop, trip),
    wording.contacts_spelling(clinic.name, site.stop, site.address, clinic.phone, trip),
    spare,
  )
}

spec fn note_lines(texts: [Text]) -> [List<u8>] {
  last = texts.last() else return []
  earlier = note_lines(texts[..texts.size - 1])
  if last.size == 0 {
    earlier
  } else {
    earlier + ["NOTE " + signed_decimal(texts.size) + " " + last]
  }
}

spec fn home_lines(trips: [Trip]) -> [List<u8>] {
  last = trips.last() else return []
  earlier = home_lines(trips[..trips.size - 1])
  home = last.home else return earlier
  earlier + ["HOME " + signed_decimal(trips.size) + " " + late_time_spelling(home)]
}

// A console that splits the reply at line breaks finds the first line, then a message for each
// trip, then `last_lines`, and nothing else.
pub spec fn lists(
  reply: [u8],
  first_line: [u8],
  directory: Directory,
  trips: [Trip],
  last_lines: [List<u8>],
) -> Bool {
  lines = reply.parts('\n')
  lines.size >= trips.size + 2
    and lines[0] == first_line
    and (every i, trip in trips { is_message_of(lines[i + 1], directory, trip) })
    and lines[trips.size + 1..] == last_lines + [[]]
}

// The messages are followed by each trip's own note, under its number, and then by the HOME lines.
pub spec fn offers(reply: [u8], first_line: [u8], directory: Directory, trips: [Trip]) -> Bool {
  any texts: List<Text> {
    texts.size == trips.size
      and (every i, trip in trips { is_note_of(texts[i], directory, trip, 1200 - reply.size) })
      and lists(reply, first_line, directory, trips, note_lines(texts) + home_lines(trips))
  }
}

// The counselor can read the sentence in the nth message, or in a note with that number.
spec fn tells(lines: [List<u8>], n: Int, sentence: [u8]) -> Bool {
  lines.get(n) is some(message) and message.contains(sentence) or any line in lines {
    line.starts_with("NOTE " + signed_decimal(n) + " ") and line.contains(sentence)
  }
}

// However long the names are, the counselor knows when to leave and when it would be too late.
pub spec fn tells_every_time(reply: [u8], trips: [Trip]) -> Bool {
  lines = reply.parts('\n')
  every i, trip in trips {
    tells(lines, i + 1, wording.leave_spelling(trip))
      and (trip.too_late is not some(end)
        or tells(lines, i + 1, wording.warning_spelling(trip, end)))
  }
}

// Even a line of its own would have fitted, if the reply has this much room.
spec fn tells_if_room(reply: [u8], n: Int, sentence: [u8]) -> Bool {
  tells(reply.parts('\n'), n, sentence) or reply.size + "NOTE n \n".size + sentence.size > 1200
}

// The counselor needn't look up an option's address or phone number, unless the reply is too full.
pub spec fn tells_contacts(reply: [u8], n: Int, directory: Directory, trip: Trip) -> Bool {
  opaque
  clinic = directory.clinics.get(trip.clinic) else return false
  site = clinic.sites.get(trip.site) else return false
  (site.address is not some(street) or tells_if_room(reply, n, street.bytes + "."))
    and (clinic.phone is not some(number) or tells_if_room(reply, n, "Tel " + number.bytes))
}
