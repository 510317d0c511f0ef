import ./replies { note_text }

fn lost(times: Str, contacts: [Text]) -> Message {
  Message { text: "", times_left_out: times, contacts_left_out: contacts }
}

test "a note has the times and then the contact details, and a message that lost nothing has none" {
  messages = [lost("Leave at 08:00.", ["1 Main Road.", "Tel 1"]), lost("", []), lost("", ["Tel 3"])]
  expect note_text(compose(messages, 1000))
    == "NOTE 1 Leave at 08:00. 1 Main Road. Tel 1\nNOTE 3 Tel 3\n"
}

test "a detail may take the last byte, and is left out whole if it needs one more" {
  (times, whole) = each(("", "1 Vêr Road."), ("Leave at 08:00.", "Leave at 08:00. 1 Vêr Road."))
  messages = [lost(times, ["1 Vêr Road."])]
  room = "NOTE 1 {whole}\n".size
  expect compose(messages, room) == [whole]
  expect compose(messages, room - 1) == [times]
}

test "an address never takes the room of a later option's times" {
  messages = [lost("", ["1 Main Road."]), lost("Leave at 08:00.", [])]
  room = "NOTE 1 1 Main Road.\nNOTE 2 Leave at 08:00.\n".size
  expect compose(messages, room - 1) == ["", "Leave at 08:00."]
}

test "earlier details come first, but one that doesn't fit keeps out no other" {
  messages = [lost("", ["1 Long Mountain Road.", "Tel 1"]), lost("", ["Tel 2"])]
  for lines in [
    "NOTE 1 1 Long Mountain Road. Tel 1\nNOTE 2 Tel 2\n",
    "NOTE 1 1 Long Mountain Road. Tel 1\n",
    "NOTE 1 1 Long Mountain Road.\n",
    "NOTE 1 Tel 1\nNOTE 2 Tel 2\n",
    "NOTE 1 Tel 1\n",
    "",
  ] {
    expect note_text(compose(messages, lines.size)) == lines
  }
}
