fn expect_room_for(count: Size, char: Char) {
  expect fits("{char}".repeat(count)) and not fits("{char}".repeat(count + 1))
}

// The standard's two tables, in order, without their control characters.
const basic = "@£$¥èéùìòÇØøÅåΔ_ΦΓΛΩΠΨΣΘΞÆæßÉ !\"#¤%&'()*+,-./0123456789:;<=>?"
  + "¡ABCDEFGHIJKLMNOPQRSTUVWXYZÄÖÑÜ§¿abcdefghijklmnopqrstuvwxyzäöñüà"

const extension = `^{}\[~]|€`

test "each character takes the room that the standard gives it" {
  for char in basic.chars { expect_room_for(160, char) }
  for char in extension.chars { expect_room_for(80, char) }
  for char in "êëôšṱḓ’`".chars { expect_room_for(70, char) }
  expect_room_for(35, '🏥')
}

test "no other character is taken for one of the GSM alphabet" {
  var count = 0
  for code in 0..=0x10_ffff {
    if Char.of(u32(code)) is some(char) and septets(char) > 0 { count += 1 }
  }

  expect count == basic.char_count() + extension.char_count()
}

test "one character outside the alphabet shrinks the whole message" {
  expect fits("š{"a".repeat(69)}") and not fits("š{"a".repeat(70)}")
}

test "a detail that doesn't fit is left out whole, and later ones still get their turn" {
  essentials = "a".repeat(150)
  expect compose(essentials, ["b".repeat(10), "ê", "cccc", "dddd", "e"])
    == ("{essentials} cccc dddd", ["b".repeat(10), "ê", "e"])
}
