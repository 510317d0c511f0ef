// The NOTE lines, which give the counselor what the messages had no room for. A directory's
// addresses and phone numbers may be of any length, so a reply can't always hold them all.
import ./wording { Message }

// What a line takes besides its note. A reply has at most three options.
const line_overhead = "NOTE 1 \n".size

// Returns a note for each message, which is empty if it has nothing to say. `room` is for all their
// lines, in bytes. Every note has its times, and the contact details share what's left, in order.
pub fn compose(messages: [Message], room: Int) -> List<Text> {
  var spare = room
  for message in messages {
    if not message.times_left_out.is_empty() {
      spare -= line_overhead + message.times_left_out.size
    }
  }

  var notes = List<Text>()
  for message in messages {
    var note = message.times_left_out
    for detail in message.contacts_left_out {
      needed = detail.size + if note.is_empty() { line_overhead } else { " ".size }
      if needed > spare { continue }
      note = if note.is_empty() { detail } else { "{note} {detail}" }
      spare -= needed
    }

    notes.push(note)
  }

  notes
}

pub fn text(notes: [Text]) -> Text {
  var lines = ""
  for done, note in notes {
    if not note.is_empty() { lines.add("NOTE {done + 1} {note}\n") }
  }

  lines
}
