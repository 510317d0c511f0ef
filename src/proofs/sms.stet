// Lemmas about what fits in a text message.
part of sms

// Every byte is a character that takes one septet.
pub spec fn is_plain(text: [u8]) -> Bool {
  every byte in text { ' ' <= byte <= 'Z' or 'a' <= byte <= 'z' }
}

proof fn plain_text_is_counted_by_size(text: [u8]) {
  require is_plain(text)
  claim is_utf8(text)
  claim utf8_chars(text) == text.map(byte => Int(byte))
  claim every point in utf8_chars(text) { septets_of(point) == 1 and point < 128 }
  claim utf8_chars(text).sum(point => septets_of(point)) == text.size
  claim utf8_chars(text).sum(point => if point > 0xffff { 2 } else { 1 }) == text.size
}

pub proof fn shorter_ending_fits(start: [u8], ending: [u8], shorter: [u8]) {
  require is_utf8(start), is_plain(ending), is_plain(shorter), shorter.size <= ending.size
  claim if is_one_text(start + ending) { is_one_text(start + shorter) }

  plain_text_is_counted_by_size(ending)
  plain_text_is_counted_by_size(shorter)
}

// A character has at most two bytes for each septet, and three for each unit of UTF-16.
proof fn size_follows_from_room(text: [u8]) {
  require is_utf8(text)
  decreases text.size

  spec points = utf8_chars(text)
  claim text.size <= 3 * points.sum(point => if point > 0xffff { 2 } else { 1 })
  claim if every point in points { septets_of(point) > 0 } {
    text.size <= 2 * points.sum(point => septets_of(point))
  }

  if text.size > 0 { size_follows_from_room(text[utf8_width(text[0])..]) }
}

// Plain characters take a byte each, where the others may take two for the same room.
pub proof fn one_text_is_small(start: [u8], plain: [u8], rest: [u8]) {
  require is_utf8(start), is_plain(plain), is_utf8(rest), is_one_text(start + plain + rest)
  claim (start + plain + rest).size <= 320 - plain.size

  size_follows_from_room(start)
  plain_text_is_counted_by_size(plain)
  size_follows_from_room(rest)
}
