// Writes every line of a reply. sizes.stet says why they fit.
import ./directory { Directory }
import ./live { Edition }
import ./local_time { LocalTime, late_time_spelling, late_time_text, time_spelling }
import ./notes
import ./referral { Trip }
import ./requests { Refusal }
import ./sizes {
  max_first_line_size, max_home_line_size, max_message_line_size, max_message_size, max_reply_size,
  searched_line_size,
}
import ./sms
import ./wording { Message }

part reply_terms, proofs/replies

pub fn error_reply(id: Str, refusal: Refusal) -> Text { "ERROR {id} {refusal.code}\n" }

pub fn none_found_reply(edition: Edition, id: Str, horizon: LocalTime) -> Text {
  proved require not id.has('\n')
  spec first_line = status_line(edition, id, 0)
  spec last_line = "SEARCHED " + time_spelling(horizon.minute)
  claim result.bytes.parts('\n') == [first_line, last_line, []]
  claim result.size <= first_line.size + 1 + searched_line_size

  "{status_text(edition, id, 0)}SEARCHED {horizon}\n"
}

pub fn trips_reply(edition: Edition, id: Str, trips: [Trip]) -> Text {
  proved require every trip in trips { has_site(edition.directory.value, trip) }
  proved require trips.size <= 3, id.size <= 9, not id.has('\n')
  spec first_line = status_line(edition, id, trips.size)
  claim offers(result, first_line, edition.directory.value, trips)
  claim tells_every_time(result, trips)
  claim every i, trip in trips { tells_contacts(result, i + 1, edition.directory.value, trip) }
  claim result.size <= 1200

  directory = edition.directory.value
  messages = trips.map(trip => message_for(directory, trip))
  head = head_text(edition, id, messages)
  homes = home_text(trips)

  // The notes come before the HOME lines, but get only the room that those leave.
  texts = notes.compose(messages, room: max_reply_size - head.size - homes.size)
  noted = note_text(texts)
  proof parts_make_an_offer(head, noted, homes, first_line, directory, trips, messages, texts)
  head + noted + homes
}

fn message_for(directory: Directory, trip: Trip) -> Message {
  proved require has_site(directory, trip)
  claim is_message_of(result.text, directory, trip) and is_left_out_of(result, directory, trip)
  claim result.text.size <= max_message_size and not result.text.has('\n')
  claim notes.can_be_noted(result)

  message = wording.message(directory.clinics[trip.clinic], trip)
  proof message_suits_a_reply(message, directory, trip)
  message
}

fn status_text(edition: Edition, id: Str, count: Int) -> Text {
  claim result == status_line(edition, id, count) + "\n"
  claim if id.size <= 9 and 0 <= count <= 3 { result.size <= max_first_line_size }

  "{if edition.is_stale { "STALE" } else { "OK" }} {id} {count}\n"
}

// The first line, and then the messages.
fn head_text(edition: Edition, id: Str, messages: [Message]) -> Text {
  proved require messages.size <= 3, id.size <= 9, not id.has('\n')
  proved require every message in messages {
    message.text.size <= max_message_size and not message.text.has('\n')
  }

  spec first_line = status_line(edition, id, messages.size)
  claim is_head(result, first_line, messages)
  claim result.size <= max_first_line_size + max_message_line_size * messages.size

  var text = status_text(edition, id, messages.size)
  for done, message in messages {
    invariant is_head(text, first_line, messages[..done])
    invariant text.size <= max_first_line_size + max_message_line_size * done

    text.add("{message.text}\n")
  }

  text
}

pub fn note_text(texts: [Text]) -> Text {
  proved require texts.size <= 3
  proved require every note in texts { not note.has('\n') }
  claim result.bytes.parts('\n') == note_lines(texts) + [[]]
  claim result.size == texts.sum(note => notes.line_size(note))
  claim result.size == 0 or result.ends_with("\n")

  var text = ""
  for done, note in texts {
    invariant text.size == texts[..done].sum(each => notes.line_size(each))

    if note.is_empty() { continue }
    line = "NOTE {done + 1} {note}\n"
    proof add_lines(text, line)
    text.add(line)
  }

  text
}

fn home_text(trips: [Trip]) -> Text {
  proved require trips.size <= 3
  claim result.bytes.parts('\n') == home_lines(trips) + [[]]
  claim result.size <= max_home_line_size * trips.size

  var text = ""
  for done, trip in trips {
    invariant text.size <= max_home_line_size * done and (text.size == 0 or text.ends_with("\n"))

    home = trip.home else continue
    line = "HOME {done + 1} {late_time_text(home)}\n"
    proof add_lines(text, line)
    text.add(line)
  }

  text
}
