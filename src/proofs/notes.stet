// Lemmas about the notes.
part of notes

pub proof fn note_has_what_fits(note: [u8], times: [u8], contacts: [List<u8>], spare: Int) {
  require is_note(note, times, contacts, spare), contacts.size <= 2
  claim note.starts_with(times)
  claim every detail in contacts { note.contains(detail) or detail.size + note_overhead > spare }
}
