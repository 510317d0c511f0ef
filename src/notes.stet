// Decides what goes in the notes, which give the counselor what the messages had no room for. A
// directory's addresses and phone numbers may be of any length, so a reply can't always hold them.
import ./sizes { max_times_line_size, max_times_size, note_overhead }
import ./wording { Message }

part proofs/notes

// The claims are stated in the next five terms, which the code doesn't use.
spec fn joined(note: [u8], detail: [u8]) -> [u8] {
  if note.size == 0 or detail.size == 0 { note + detail } else { note + " " + detail }
}

pub spec fn line_size(note: [u8]) -> Int {
  if note.size == 0 { 0 } else { "NOTE n ".size + note.size + "\n".size }
}

spec fn has_no_room(note: [u8], detail: [u8], spare: Int) -> Bool {
  line_size(joined(note, detail)) - line_size(note) > spare
}

// The note is the times and then up to two contact details, each of them whole. One is missing only
// if adding it would take more than the `spare` bytes that the reply didn't use.
pub spec fn is_note(note: [u8], times: [u8], contacts: [List<u8>], spare: Int) -> Bool {
  first: [u8] = contacts.get(0) else []
  second: [u8] = contacts.get(1) else []
  note == joined(joined(times, first), second)
    or note == joined(times, first) and has_no_room(note, second, spare)
    or note == joined(times, second) and has_no_room(note, first, spare)
    or note == times and has_no_room(note, first, spare) and has_no_room(note, second, spare)
}

pub spec fn can_be_noted(message: Message) -> Bool {
  message.times_left_out.size <= max_times_size
    and not message.times_left_out.has('\n')
    and message.contacts_left_out.size <= 2
    and every detail in message.contacts_left_out { detail.size > 0 and not detail.has('\n') }
}

// Returns a note for each message, which is empty if it has nothing to say. `room` is for all their
// lines, in bytes. Every note has its times, and the contact details share what's left, in order.
pub fn compose(messages: [Message], room: Int) -> List<Text> {
  proved require messages.size <= 3, max_times_line_size * messages.size <= room
  proved require every message in messages { can_be_noted(message) }
  claim every note in result { not note.has('\n') }
  claim result.size == messages.size
  claim result.sum(note => line_size(note)) <= room
  claim every i, message in messages {
    is_note(
      result[i],
      message.times_left_out,
      message.contacts_left_out.map(detail => detail.bytes),
      room - result.sum(note => line_size(note)),
    )
  }

  claim never panics

  var spare = room
  for done, message in messages {
    invariant spare == room - messages[..done].sum(each => line_size(each.times_left_out))

    if not message.times_left_out.is_empty() {
      spare -= note_overhead + message.times_left_out.size
    }
  }

  var notes = List<Text>()
  for done, message in messages {
    invariant notes.size == done and spare >= 0
    invariant room
      == spare
        + notes.sum(note => line_size(note))
        + messages[done..].sum(each => line_size(each.times_left_out))
    invariant every i, earlier in messages[..done] {
      is_note(
        notes[i],
        earlier.times_left_out,
        earlier.contacts_left_out.map(detail => detail.bytes),
        spare,
      )
    }

    notes.push(note_for(message, edit spare))
  }

  notes
}

// Each contact detail that's added takes its bytes from `spare`.
fn note_for(message: Message, edit spare: Int) -> Text {
  spec contacts = message.contacts_left_out.map(detail => detail.bytes)
  proved require spare >= 0, can_be_noted(message)
  claim not result.has('\n')
  claim is_note(result, message.times_left_out, contacts, spare)
  claim 0 <= spare <= old spare
  claim old spare - spare == line_size(result) - line_size(message.times_left_out)
  claim never panics

  var note = message.times_left_out
  for detail in message.contacts_left_out {
    needed = detail.size + if note.is_empty() { note_overhead } else { " ".size }
    if needed > spare { continue }
    note = if note.is_empty() { detail } else { "{note} {detail}" }
    spare -= needed
  }

  note
}
