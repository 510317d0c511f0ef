// What fits in a single text message (3GPP TS 23.038). That's 160 septets if every character is in
// the GSM alphabet. One that isn't, such as ê, š or ṱ, brings it down to 70 units of UTF-16.

const max_septets = 160
const max_utf16_units = 70

// Returns 0 for a character that isn't in the GSM alphabet.
table septets(char: Char) -> u8 {
  '^' or '{' or '}' or '\\' or '[' or '~' or ']' or '|' or '€' => 2
  ' '..='_' or 'a'..='z'                 => 1
  '£' or '¥' or '¤' or '§' or '¡' or '¿' => 1
  'à' or 'è' or 'é' or 'ì' or 'ò' or 'ù' or 'É' or 'Ç' or 'ñ' or 'Ñ' or 'ß' => 1
  'ä' or 'ö' or 'ü' or 'Ä' or 'Ö' or 'Ü' or 'å' or 'Å' or 'æ' or 'Æ' or 'ø' or 'Ø' => 1
  'Γ' or 'Δ' or 'Θ' or 'Λ' or 'Ξ' or 'Π' or 'Σ' or 'Φ' or 'Ψ' or 'Ω' => 1
  else                                   => 0
}

pub fn fits(message: Str) -> Bool {
  chars = message.char_list()
  if chars.all(char => septets(char) > 0) {
    chars.sum(char => Int(septets(char))) <= max_septets
  } else {
    chars.size + chars.count(char => Int(char) > 0xffff) <= max_utf16_units
  }
}

// Returns the essentials, followed by each detail that there's still room for. Nothing is cut.
pub fn compose(essentials: Str, details: [Text]) -> Text {
  require fits(essentials)
  claim fits(result) and result.starts_with(essentials)

  var message: Text = essentials
  for detail in details {
    longer = "{message} {detail}"
    if fits(longer) { message = longer }
  }

  message
}
