// What fits in a single text message (3GPP TS 23.038). That's 160 septets if every character is in
// the GSM alphabet. One that isn't, such as ê, š or ṱ, brings it down to 70 units of UTF-16.
part proofs/sms

const max_septets = 160
const max_utf16_units = 70

// Returns 0 for a character that isn't in the GSM alphabet.
table septets(char: Char) -> u8 {
  '^' or '{' or '}' or '\\' or '[' or '~' or ']' or '|' or '€' => 2
  ' '..='_' or 'a'..='z'                 => 1
  '£' or '¥' or '¤' or '§' or '¡' or '¿' => 1
  'à' or 'è' or 'é' or 'ì' or 'ò' or 'ù' or 'É' or 'Ç' or 'ñ' or 'Ñ' or 'ß' => 1
  'ä' or 'ö' or 'ü' or 'Ä' or 'Ö' or 'Ü' or 'å' or 'Å' or 'æ' or 'Æ' or 'ø' or 'Ø' => 1
  'Γ' or 'Δ' or 'Θ' or 'Λ' or 'Ξ' or 'Π' or 'Σ' or 'Φ' or 'Ψ' or 'Ω' => 1
  else                                   => 0
}

// The claims are stated in the next five terms, which the code doesn't use.
spec fn septets_of(code_point: Int) -> Int {
  if u32.of(code_point) is some(number) and Char.of(number) is some(char) {
    septets(char)
  } else {
    0
  }
}

pub spec fn is_one_text(message: [u8]) -> Bool {
  points = utf8_chars(message)
  if every point in points { septets_of(point) > 0 } {
    points.sum(point => septets_of(point)) <= 160
  } else {
    points.sum(point => if point > 0xffff { 2 } else { 1 }) <= 70
  }
}

// A detail is added whole, or not at all.
pub spec fn with_detail(message: [u8], detail: [u8]) -> [u8] {
  if is_one_text(message + " " + detail) { message + " " + detail } else { message }
}

pub spec fn with_details(message: [u8], details: [Text]) -> [u8] {
  last = details.last() else return message
  with_detail(with_details(message, details[..details.size - 1]), last)
}

pub spec fn details_left_out(message: [u8], details: [Text]) -> [Text] {
  last = details.last() else return []
  earlier = details[..details.size - 1]
  details_left_out(message, earlier)
    + if is_one_text(with_details(message, earlier) + " " + last) { [] } else { [last] }
}

pub fn fits(message: Str) -> Bool {
  claim result == is_one_text(message)

  chars = message.char_list()
  if chars.all(char => septets(char) > 0) {
    chars.sum(char => Int(septets(char))) <= max_septets
  } else {
    chars.size + chars.count(char => Int(char) > 0xffff) <= max_utf16_units
  }
}

pub fn first_outside_gsm(text: Str) -> Char? { text.chars.first_where(char => septets(char) == 0) }

// Returns the essentials, followed by each detail that there's still room for, and then the details
// that were left out. Nothing is cut.
pub fn compose(essentials: Str, details: [Text]) -> (Text, List<Text>) {
  proved require is_one_text(essentials)
  claim is_one_text(result.0) and result.0.starts_with(essentials)
  claim result.0 == with_details(essentials, details)
  claim result.1 == details_left_out(essentials, details)

  var message: Text = essentials, left_out = List<Text>()
  for detail in details {
    longer = "{message} {detail}"
    if fits(longer) { message = longer } else { left_out.push(detail) }
  }

  (message, left_out)
}
