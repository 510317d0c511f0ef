// Lemmas about requests and replies.
part of protocol

proof fn add_line(text: [u8], line: [u8]) {
  require text.size > 0, text[text.size - 1] == '\n', not line.has('\n')

  spec lines = text.parts('\n')
  claim (text + line + "\n").parts('\n') == lines[..lines.size - 1] + [line, []]

  spec start = text[..text.size - 1]
  parts_join(start, '\n', [])
  parts_join(start, '\n', line + "\n")
  parts_join(line, '\n', [])
  prove text == start + ['\n'] + []
  prove text + line + "\n" == start + ['\n'] + (line + ['\n'] + [])
}
