// Lemmas about the notes.
part of notes

pub proof fn add_line(text: [u8], line: [u8]) {
  require text.size == 0 or text[text.size - 1] == '\n', not line.has('\n')

  spec lines = text.parts('\n')
  claim (text + line + "\n").parts('\n') == lines[..lines.size - 1] + [line, []]
}

pub proof fn every_note_is_listed(notes: [Text]) {
  decreases notes.size
  claim every i, note in notes {
    note.size == 0 or lines(notes).has("NOTE " + signed_decimal(i + 1) + " " + note)
  }

  if notes.size > 0 { every_note_is_listed(notes[..notes.size - 1]) }
}

pub proof fn note_has_what_fits(note: [u8], times: [u8], contacts: [List<u8>], spare: Int) {
  require is_note(note, times, contacts, spare), contacts.size <= 2
  claim note.starts_with(times)
  claim every detail in contacts { note.contains(detail) or detail.size + note_overhead > spare }
}
