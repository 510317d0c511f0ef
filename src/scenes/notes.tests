// What the counselor is told that a message had no room for.
import server/scenarios
import ../demo { demo, demo_until }
import ../main { ask, edit_directory, with_server_on }

with scenarios

// The demo, with an address and a phone number for Tshiṱavha Clinic.
const contact_demo = demo
  .replace(`"Tshiṱavha Clinic",`, `"Tshiṱavha Clinic", "phone": "015 555 0142",`)
  .replace(
    `"ward-12": 15 },`,
    `"ward-12": 15 }, "address": "Stand 418, next to the tribal office",`,
  )

const directions = "Off the R61 at the river bridge, behind Riverside Primary School"

// Times

test "a note gives the warning that a message had no room for" {
  with_server_on(demo, () => {
    expect ask("FIND 3 ward-12 hiv-test 2030-01-09T08:00") == """
      OK 3 3
      Riverside Health Centre: arrive Wed 9 Jan 2030 08:45. Leave at 08:00. Be there before 14:00. 12 Main Road. Tel 047 555 0100
      Mobile Clinic 2 at Hilltop School: arrive Wed 9 Jan 2030 09:00. Leave at 08:40. Be there before 11:00.
      Tshiṱavha Clinic: arrive Thu 10 Jan 2030 08:00. Leave at 07:45.
      NOTE 3 Be there before 16:00.

      """
  })
}

test "a long name can't hide that the door is about to shut" {
  with_server_on(demo.replace("Tshiṱavha Clinic", "Tshiṱavha Community Health Centre"), () => {
    expect ask("FIND 4 ward-12 hiv-test 2030-01-10T15:44") == """
      OK 4 3
      Tshiṱavha Community Health Centre: arrive Thu 10 Jan 2030 15:59.
      Riverside Health Centre: arrive Fri 11 Jan 2030 07:00. Leave at 06:15. Be there before 14:00. 12 Main Road. Tel 047 555 0100
      Mobile Clinic 2 at Hilltop School: arrive Wed 6 Feb 2030 09:00. Leave at 08:40. Be there before 11:00.
      NOTE 1 Leave at 15:44. Be there before 16:00.

      """
  })
}

test "a warning of the directory's end goes in a note if the message has no room" {
  with_server_on(demo_until("2030-01-10T16:00"), () => {
    expect ask("FIND 7 ward-12 hiv-test 2030-01-10T08:00 ride=15") == """
      OK 7 1
      Tshiṱavha Clinic: arrive Thu 10 Jan 2030 08:15. Leave at 08:00.
      NOTE 1 Be there before 16:00.

      """
  })
}

// Addresses and phone numbers

test "a note gives the address and the phone number that a message left out, even when it's stale" {
  with_server_on(contact_demo, () => {
    options = """
      1 3
      Riverside Health Centre: arrive Wed 9 Jan 2030 08:45. Leave at 08:00. Be there before 14:00. 12 Main Road. Tel 047 555 0100
      Mobile Clinic 2 at Hilltop School: arrive Wed 9 Jan 2030 09:00. Leave at 08:40. Be there before 11:00.
      Tshiṱavha Clinic: arrive Thu 10 Jan 2030 08:00. Leave at 07:45.
      NOTE 3 Be there before 16:00. Stand 418, next to the tribal office. Tel 015 555 0142

      """
    expect ask("FIND 1 ward-12 hiv-test 2030-01-09T08:00") == "OK {options}"

    edit_directory("broken")
    expect ask("FIND 1 ward-12 hiv-test 2030-01-09T08:00") == "STALE {options}"
  })
}

test "an option that lost only its address gets a note" {
  with_server_on(demo.replace("12 Main Road", "{directions}, blue gate"), () => {
    expect ask("FIND 2 ward-12 xray 2030-01-09T08:00") == """
      OK 2 1
      Riverside Health Centre: arrive Wed 9 Jan 2030 10:30. Leave at 09:45. Be there before 13:00. Tel 047 555 0100
      NOTE 1 Off the R61 at the river bridge, behind Riverside Primary School, blue gate.

      """
  })
}

test "an option that lost only its phone number gets a note" {
  with_server_on(demo.replace("12 Main Road", directions), () => {
    expect ask("FIND 3 ward-12 xray 2030-01-09T08:00") == """
      OK 3 1
      Riverside Health Centre: arrive Wed 9 Jan 2030 10:30. Leave at 09:45. Be there before 13:00. Off the R61 at the river bridge, behind Riverside Primary School.
      NOTE 1 Tel 047 555 0100

      """
  })
}

test "a note may have all four details, and comes before the HOME line" {
  file = contact_demo
    .replace("Tshiṱavha Clinic", "Tshiṱavha Community Health Centre")
    .replace(`"clinics"`, `"visit_minutes": { "hiv-test": 30 }, "clinics"`)
  with_server_on(file, () => {
    expect ask("FIND 4 ward-12 hiv-test 2030-01-10T08:00 ride=15") == """
      OK 4 1
      Tshiṱavha Community Health Centre: arrive Thu 10 Jan 2030 08:15.
      NOTE 1 Leave at 08:00. Be there before 15:31. Stand 418, next to the tribal office. Tel 015 555 0142
      HOME 1 2030-01-10T09:00

      """
  })
}

test "a mobile clinic's note has the address of the stop that's offered" {
  file = demo
    .replace(`"Mobile Clinic 2",`, `"Mobile Clinic 2", "phone": "082 555 0177",`)
    .replace(`"Hilltop School",`, `"Hilltop School", "address": "Old Mission Road",`)
    .replace(
      `"Valley Store",`,
      `"Valley Store", "address": "Behind the café on the Vêrgenoeg road",`,
    )
  with_server_on(file, () => {
    expect ask("FIND 5 ward-15 hiv-test 2030-01-09T08:00") == """
      OK 5 2
      Riverside Health Centre: arrive Wed 9 Jan 2030 09:10. Leave at 08:00. Be there before 14:00. 12 Main Road. Tel 047 555 0100
      Mobile Clinic 2 at Valley Store: arrive Wed 9 Jan 2030 12:00. Leave at 11:50. Be there before 14:00. Tel 082 555 0177
      NOTE 2 Behind the café on the Vêrgenoeg road.

      """
  })
}
