import ./helpers { at }

fn local(timestamp: Str) -> LocalTime? {
  LocalTime.rounded_up(time.parse(timestamp) else panic("that's a timestamp"))
}

test "a time reads back as it was written" (original: LocalTime) {
  expect LocalTime.read("{original}") == original
}

test "a time that doesn't exist, or has seconds or a zone, is refused" {
  text = each(
    "",
    "2027-01-06",
    "2027-02-29T08:00",
    "2027-01-06T24:01",
    "2027-01-06T8:00",
    "2027-01-06T08:60",
    "2027-01-06T08:00:30",
    "2027-01-06T08:00Z",
    "1969-12-31T23:59",
    "9999-12-31T24:00",
  )
  expect LocalTime.read(text) is none
}

test "24:00 is the start of the next day" {
  expect at("2027-12-31T24:00") == at("2028-01-01T00:00")
}

test "the clock is two hours ahead of UTC in summer and winter, and is rounded up" {
  expect local("2027-01-06T06:00:00Z") == at("2027-01-06T08:00")
  expect local("2027-07-06T22:30:00.001Z") == at("2027-07-07T00:31")
}

test "weekdays agree with the calendar" (date: time.Date) {
  expect Int(weekday_of(date.day_number())) + 1 == date.weekday()
}

expect at("2027-01-06T23:59").date_in_words() == "Wed 6 Jan 2027"
expect at("2028-02-29T00:00").date_in_words() == "Tue 29 Feb 2028"
