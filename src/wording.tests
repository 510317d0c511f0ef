import ./directory { Label }
import ./helpers { at, clinic, site }
import ./local_time { Minute }

fn trip(departure: Str, arrival: Str, too_late: Str) -> Trip {
  Trip {
    clinic: 0,
    site: 0,
    departure: at(departure).minute,
    arrival: at(arrival).minute,
    too_late: at(too_late).minute,
  }
}

fn morning_message(name: Label, stop: Label? = none) -> Text {
  place = Site { ..site(45, []), stop, address: "12 Main Road" }
  message(
    Clinic { ..clinic(name, [place]), phone: "047 555 0100" },
    trip("2027-01-06T08:00", "2027-01-06T08:45", "2027-01-06T14:00"),
  )
}

test "a short name leaves room for every detail" {
  expect morning_message("Van", stop: "School")
    == "Van at School: arrive Wed 6 Jan 2027 08:45. Leave at 08:00. Be there before 14:00. "
      + "12 Main Road. Tel 047 555 0100"
}

test "a long name, or one outside the GSM alphabet, pushes out the details" {
  name = "N".repeat(110)
  expect morning_message(name) == "{name}: arrive Wed 6 Jan 2027 08:45. Leave at 08:00."
  expect morning_message("Tshiṱereke Clinic")
    == "Tshiṱereke Clinic: arrive Wed 6 Jan 2027 08:45. Leave at 08:00."
}

test "a time on another day says which" {
  overnight = trip("2027-01-05T23:30", "2027-01-06T00:15", "2027-01-07T00:00")
  expect message(clinic("Hill", [site(45, [])]), overnight)
    == "Hill: arrive Wed 6 Jan 2027 00:15. Leave at 23:30 on Tue. Be there before 00:00 on Thu."
}

test "the longest name that's accepted fits whole with any arrival" (arrival: Minute) {
  place = site(0, [])
  for name in ["N".repeat(129), "š".repeat(39)] {
    expect has_room_for_arrival(clinic(name, []), place)
    expect not has_room_for_arrival(clinic("{name}N", []), place)

    text = message(clinic(name, [place]), Trip {
      clinic: 0,
      site: 0,
      departure: arrival,
      arrival,
      too_late: none,
    })

    when = LocalTime { minute: arrival }
    expect text == "{name}: arrive {when.date_in_words()} {when.clock()}."
    expect text.char_count() - name.char_count() <= 31
  }
}
