// Dates and times as South Africans read them. The whole country is two hours ahead of UTC all
// year, so every day has the same length and a time is just a count of minutes.
import time

pub const minutes_per_day = 24 * 60
const utc_offset_minutes = 2 * 60
const last_day_number = 2_932_896  // 9999-12-31

// Minutes since 1970-01-01 00:00, local time.
pub type Minute = Int where 0 <= it < (last_day_number + 1) * minutes_per_day

// It's written as 2027-01-06T08:30.
pub data LocalTime { minute: Minute }

// It's written as 08:30. The end of the day is 24:00.
pub data ClockTime { minute: MinuteOfDay }

pub type MinuteOfDay = Int where 0 <= it <= minutes_per_day

pub table Weekday | title: Str {
  mon             | "Mon"
  tue             | "Tue"
  wed             | "Wed"
  thu             | "Thu"
  fri             | "Fri"
  sat             | "Sat"
  sun             | "Sun"
}

pub ClockTime is Shown {
  fn text(self) -> Text { "{(@minute / 60).zero_pad(2)}:{(@minute % 60).zero_pad(2)}" }
}

pub ClockTime is FromText {
  misfit = "must be a time such as 08:30"

  fn read(text: Str) -> ClockTime? {
    if text == "24:00" { return ClockTime { minute: minutes_per_day } }
    if text.size != "08:30".size { return none }
    parsed = try time.TimeOfDay.parse(text)
    ClockTime { minute: parsed.hour * 60 + parsed.minute }
  }
}

pub LocalTime is Shown {
  fn text(self) -> Text { "{@date()}T{@clock()}" }
}

pub LocalTime is FromText {
  misfit = "must be a date and time such as 2027-01-06T08:30"

  fn read(text: Str) -> LocalTime? {
    (date_text, clock_text) = text.cut('T')
    date = try time.Date.parse(date_text)
    clock = try ClockTime.read(try clock_text)
    LocalTime { minute: try Minute.of(date.day_number() * minutes_per_day + clock.minute) }
  }
}

// Returns the first whole minute that isn't before `moment`, or none if it's before 1970 or after
// 9999.
pub fn LocalTime.rounded_up(moment: Moment) -> LocalTime? {
  LocalTime { minute: try Minute.of(moment.ms().ceil_div(60_000) + utc_offset_minutes) }
}

pub fn LocalTime.date(self) -> time.Date { time.Date.from_day_number(@minute / minutes_per_day) }

pub fn LocalTime.clock(self) -> ClockTime { ClockTime { minute: @minute % minutes_per_day } }

// Returns the date as "Wed 6 Jan 2027", where the day can't be mistaken for the month.
pub fn LocalTime.date_in_words(self) -> Text {
  date = @date()
  month = time.month_names[date.month - 1].first_bytes(3)
  "{weekday_of(date.day_number()).title} {date.day} {month} {date.year}"
}

// Day 0 was a Thursday.
pub fn weekday_of(day_number: time.DayNumber) -> Weekday {
  Weekday.all[(day_number + 3).floor_mod(7)]
}
