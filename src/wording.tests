import ./directory { Label }
import ./helpers { at, clinic, site }
import ./local_time { Minute }

fn trip(departure: Str, arrival: Str, too_late: Str) -> Trip {
  Trip {
    clinic: 0,
    site: 0,
    departure: at(departure).minute,
    arrival: at(arrival).minute,
    too_late: at(too_late).minute,
  }
}

fn morning_message(name: Label, stop: Label? = none) -> Message {
  place = Site { ..site(45, []), stop, address: "12 Main Road" }
  message(
    Clinic { ..clinic(name, [place]), phone: "047 555 0100" },
    trip("2027-01-06T08:00", "2027-01-06T08:45", "2027-01-06T14:00"),
  )
}

test "a short name leaves room for every detail" {
  expect morning_message("Van", stop: "School").text
    == "Van at School: arrive Wed 6 Jan 2027 08:45. Leave at 08:00. Be there before 14:00. "
      + "12 Main Road. Tel 047 555 0100"
}

test "a long name, or one outside the GSM alphabet, pushes out the details" {
  name = "N".repeat(110)
  expect morning_message(name).text == "{name}: arrive Wed 6 Jan 2027 08:45. Leave at 08:00."
  expect morning_message("Tshiṱereke Clinic").text
    == "Tshiṱereke Clinic: arrive Wed 6 Jan 2027 08:45. Leave at 08:00."
}

test "a time on another day says which" {
  overnight = trip("2027-01-05T23:30", "2027-01-06T00:15", "2027-01-07T00:00")
  expect message(clinic("Hill", [site(45, [])]), overnight).text
    == "Hill: arrive Wed 6 Jan 2027 00:15. Leave at 23:30 on Tue. Be there before 00:00 on Thu."
}

test "just the times that were left out are kept for the note" {
  expect morning_message("N".repeat(each(1, 91))).times_left_out == ""
  expect morning_message("N".repeat(each(92, 114))).times_left_out == "Be there before 14:00."
  expect morning_message("N".repeat(each(115, 129))).times_left_out
    == "Leave at 08:00. Be there before 14:00."
}

test "the address and the phone number are each kept for the note only if they were left out" {
  expect morning_message("N".repeat(each(1, 60))).contacts_left_out == []
  expect morning_message("N".repeat(each(61, 77))).contacts_left_out == ["Tel 047 555 0100"]
  expect morning_message("N".repeat(each(78, 129))).contacts_left_out
    == ["12 Main Road.", "Tel 047 555 0100"]
}

test "a note gives the weekday as a message would, and no warning that a message wouldn't" {
  overnight = trip("2027-01-05T23:30", "2027-01-06T00:15", "2027-01-07T00:00")
  longest = clinic("š".repeat(39), [site(45, [])])
  expect message(longest, overnight).times_left_out
    == "Leave at 23:30 on Tue. Be there before 00:00 on Thu."
  expect message(longest, Trip { ..overnight, too_late: none }).times_left_out
    == "Leave at 23:30 on Tue."
}

test "a name that has a sentence in it doesn't keep that out of the note" {
  expect morning_message("Leave at 08:00. ".repeat(8)).times_left_out
    == "Leave at 08:00. Be there before 14:00."
}

test "the longest name that's accepted fits whole with any arrival" (arrival: Minute) {
  place = site(0, [])
  for name in ["N".repeat(129), "š".repeat(39)] {
    expect has_room_for_arrival(clinic(name, []), place)
    expect not has_room_for_arrival(clinic("{name}N", []), place)

    text = message(clinic(name, [place]), Trip {
      clinic: 0,
      site: 0,
      departure: arrival,
      arrival,
      too_late: none,
    }).text

    when = LocalTime { minute: arrival }
    expect text == "{name}: arrive {when.date_in_words()} {when.clock()}."
    expect text.char_count() - name.char_count() <= 31
  }
}
