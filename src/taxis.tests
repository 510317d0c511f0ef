import ./helpers { at, taxi_hours }
import ./local_time { LocalTime }

fn next_after(hours: List<TaxiHours>?, from: Str) -> Text {
  "{LocalTime { minute: Timetable.of(hours).next_taxi(at(from).minute) }}"
}

expect next_after(none, "2027-01-06T04:00") == "2027-01-06T04:00"

test "entries add up, in any order, and include their start but not their end" {
  hours: List<TaxiHours> = [
    taxi_hours([:wed], "14:00", "17:00"),
    taxi_hours([:wed, :thu], "06:00", "09:00"),
    taxi_hours([:wed], "08:00", "10:00"),
  ]
  expect next_after(hours, each("2027-01-06T04:00", "2027-01-06T06:00")) == "2027-01-06T06:00"
  expect next_after(hours, "2027-01-06T09:59") == "2027-01-06T09:59"
  expect next_after(hours, "2027-01-06T10:00") == "2027-01-06T14:00"
  expect next_after(hours, "2027-01-06T17:00") == "2027-01-07T06:00"
}

test "a taxi that's a whole day away is found, on any day of the week" {
  weekday = each(Weekday.all)
  taxi = at("2027-01-04T23:59").minute + Int(weekday) * minutes_per_day
  expect Timetable.of([taxi_hours([weekday], "23:59", "24:00")]).next_taxi(taxi - minutes_per_day)
    == taxi
}
