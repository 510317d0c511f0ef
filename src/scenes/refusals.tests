// Which files the server refuses, and what its log says of them.
import server/scenarios { checkpoint }
import ../demo {
  copy_of_riverside, demo, riverside, taxi_demo, with_closure, with_last_clinic, with_ward_15_taxis,
  xray_option,
}
import ../main { ask, edit_directory, refusal_of, with_server_on }

with scenarios

const both_wards = `"ward-12": 45, "ward-15": 70`
const st_marys = "St Mary’s Mariannhill Community Health Centre"

// The demo with Riverside closed on 9 January, and then a copy of its entry that isn't.
fn with_copy(name: Str, original_areas: Str = both_wards, copy_areas: Str = both_wards) -> Text {
  closed = with_closure(demo, riverside, "2030-01-09T00:00", "2030-01-10T00:00")
  entry = copy_of_riverside(name).replace(both_wards, copy_areas)
  with_last_clinic(closed.replace(both_wards, original_areas), entry)
}

// The demo with both of Mobile Clinic 2's stops at the same hours, and Valley Store's on
// Wednesdays.
fn with_hilltop_on(days: Str) -> Text {
  dates = `"dates": ["2030-01-09", "2030-02-06"]`
  (start, rest) = demo.cut_text(dates)
  end = rest else panic("the demo has a round")
  "{start}{days}{end}"
    .replace(dates, `"days": ["wed"]`)
    .replace(`"opens": "12:00", "closes": "14:00"`, `"opens": "09:00", "closes": "11:00"`)
}

// The demo with Mobile Clinic 2 closed on 9 January, which is Valley Store's only date.
fn with_valley_store_opening(opens: Str) -> Text {
  closed = with_closure(demo, "Mobile Clinic 2", "2030-01-09T00:00", "2030-01-10T00:00")
  (start, rest) = closed.cut_text("Valley Store")
  stop = rest else panic("the demo has a round")
  "{start}Valley Store{stop.replace(`, "2030-02-06"`, "").replace("12:00", opens)}"
}

fn expect_start_is_refused(file: Str, logged: [Text]) {
  log = refusal_of(file)
  for words in logged { expect log.contains(words) }
}

fn expect_edit_is_refused(good: Str, bad: Str, logged: [Text]) {
  with_server_on(good, () => {
    since = checkpoint()
    edit_directory(bad)
    expect ask("FIND 1 ward-12 xray 2030-01-09T08:00").starts_with("STALE 1 1\n")
    for words in logged { expect since.was_logged(words) }
  })
}

// The file's text

test "a file may begin with a byte-order mark" {
  with_server_on("\u{feff}{demo}", () => {
    expect ask("FIND 6 ward-12 xray 2030-01-09T08:00") == "OK 6 1\n{xray_option}\n"
  })
}

// Names

test "a name that's refused for a curly apostrophe says so, at startup and after an edit" {
  file = demo.replace(riverside, st_marys)
  wanted: List<Text> = ["U+2019", "129", "39"]
  expect_start_is_refused(file, wanted)
  expect_edit_is_refused(demo, file, wanted)
}

test "a name that's too long with a curly apostrophe loads with a straight one" {
  name = st_marys.replace("’", "'")
  with_server_on(demo.replace(riverside, name), () => {
    expect ask("FIND 7 ward-12 xray 2030-01-09T08:00").starts_with("OK 7 1\n{name}: arrive")
  })
}

test "the server doesn't start if an area has two entries with the same name" {
  name = each(riverside, "riverside  health centre", "Mobile Clinic 2 at Valley Store")
  log = refusal_of(with_copy(name))
  expect log.contains(name) and (log.contains("ward-12") or log.contains("ward-15"))
  expect name.starts_with("Mobile") or log.contains(riverside)
}

test "an edit that lists a clinic twice makes the answers stale" {
  expect_edit_is_refused(demo, with_copy(riverside), [riverside, "ward-12"])
}

test "entries that share no area may share a name" {
  with_server_on(with_copy(riverside, `"ward-12": 45`, `"ward-15": 70`), () => {
    expect ask("FIND 2 ward-12 xray 2030-01-09T08:00")
      == "OK 2 1\nRiverside Health Centre: arrive Mon 14 Jan 2030 08:00. Leave at 07:15. "
        + "Be there before 13:00. 12 Main Road. Tel 047 555 0100\n"
  })
}

// Rounds

test "the log gives a day on which two stops clash, at startup and after an edit" {
  (days, day) = each((`"dates": ["2025-01-08"]`, "2025-01-08"), (`"days": ["wed"]`, "wed"))
  wanted: List<Text> = ["Mobile Clinic 2", "Hilltop School", "Valley Store", day]
  expect_start_is_refused(with_hilltop_on(days), wanted)
  expect_edit_is_refused(demo, with_hilltop_on(days), wanted)
}

test "a past date on another weekday is no clash" {
  with_server_on(with_hilltop_on(`"dates": ["2025-01-09"]`), () => {
    expect ask("FIND 8 ward-12 xray 2030-01-09T08:00").starts_with("OK 8 1\n")
  })
}

test "a closure doesn't excuse a clash of one minute" {
  expect_start_is_refused(with_valley_store_opening("10:59"), [
    "Mobile Clinic 2", "Hilltop School", "Valley Store", "2030-01-09",
  ])
}

test "a stop may open just as the one before it closes" {
  with_server_on(with_valley_store_opening("11:00"), () => {
    expect ask("FIND 3 ward-12 xray 2030-01-09T08:00") == "OK 3 1\n{xray_option}\n"
  })
}

// Taxis and visits

test "a mistake in the taxis or the visits is logged, at startup and after an edit" {
  (file, wanted) = each(
    (taxi_demo.replace(`"ward-15": [`, `"ward-99": [`), `"taxi_hours": "ward-99" isn't in areas`),
    (with_ward_15_taxis(""), `"taxi_hours": the list for ward-15 is empty`),
    (
      with_ward_15_taxis(`{ "days": ["mon"], "from": "18:00", "until": "06:00" }`),
      `ward-15 from 18:00 until 06:00 has to end after it starts`,
    ),
    (
      taxi_demo.replace(`"xray": 45`, `"xray": 481`),
      `"xray" takes 481 minutes, and has to take 0 to 480`,
    ),
  )
  expect_start_is_refused(file, [wanted])
  expect_edit_is_refused(taxi_demo, file, [wanted])
}
