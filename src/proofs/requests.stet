// Lemmas about the size of a request.
part of requests

spec fn ascii_count(bytes: [u8]) -> Int { bytes.count(byte => byte < 128) }

// Mending bad UTF-8 may make a text longer, but it adds no ASCII.
proof fn mending_adds_no_ascii(bytes: [u8]) {
  decreases bytes.size
  claim ascii_count(bytes.utf8_lossy()) <= bytes.size

  if bytes.size > 0 {
    utf8_lossy_step(bytes)
    mending_adds_no_ascii(bytes[utf8_first_size(bytes)..])
  }
}

proof fn request_is_mostly_ascii(text: [u8]) {
  require is_request(text.word_list())
  claim ascii_count(text) >= "FIND ".size + text.word_list()[1].size

  spec start = text.word_start(0)
  spec end = text.word_end(start + 1)
  spec rest = text[end..]
  spec id_start = rest.word_start(0)
  spec id_end = rest.word_end(id_start + 1)
  prove text[start..end] == "FIND"
  prove rest[id_start..id_end] == text.word_list()[1]
}

pub proof fn request_is_longer_than_id(datagram: [u8]) {
  spec words = datagram.utf8_lossy().word_list()

  require is_request(words)

  claim datagram.size >= "FIND ".size + words[1].size

  mending_adds_no_ascii(datagram)
  request_is_mostly_ascii(datagram.utf8_lossy())
}
