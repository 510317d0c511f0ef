// Dates and times as South Africans read them. The whole country is two hours ahead of UTC all
// year, so every day has the same length and a time is just a count of minutes.
import time

pub const minutes_per_day = 24 * 60
const utc_offset_minutes = 2 * 60
const last_day_number = 2_932_896  // 9999-12-31
pub const last_minute = (last_day_number + 1) * minutes_per_day - 1

// Minutes since 1970-01-01 00:00, local time.
pub type Minute = Int where 0 <= it < (last_day_number + 1) * minutes_per_day

// A ride home may end after the directory does, and so up to two days into the year 10000.
pub type LateMinute = Int where 0 <= it < (last_day_number + 3) * minutes_per_day

// It's written as 2027-01-06T08:30.
pub data LocalTime { minute: Minute }

// It's written as 08:30. The end of the day is 24:00.
pub data ClockTime { minute: MinuteOfDay }

pub type MinuteOfDay = Int where 0 <= it <= minutes_per_day

pub table Weekday | title: Str {
  mon             | "Mon"
  tue             | "Tue"
  wed             | "Wed"
  thu             | "Thu"
  fri             | "Fri"
  sat             | "Sat"
  sun             | "Sun"
}

// The claims are stated in the next seven terms, which the code doesn't use.
spec fn two_digits(number: Int) -> [u8] {
  [u8(48 + number.floor_div(10).floor_mod(10)), u8(48 + number.floor_mod(10))]
}

// How a number of minutes after midnight is written.
pub spec fn clock_spelling(minutes: Int) -> [u8] {
  two_digits(minutes / 60) + ":" + two_digits(minutes % 60)
}

// How a reply writes a time, with midnight as 00:00.
pub spec fn time_spelling(at: Int) -> [u8] {
  time.date_text(time.date_of_epoch_day(at / (24 * 60))) + "T" + clock_spelling(at % (24 * 60))
}

pub spec fn late_time_spelling(at: Int) -> [u8] {
  days_past_9999 = at / (24 * 60) - 2_932_896
  if days_past_9999 <= 0 { return time_spelling(at) }
  "10000-01-" + two_digits(days_past_9999) + "T" + clock_spelling(at % (24 * 60))
}

// Whether a request or the file means `at` by this text. A midnight has two spellings.
pub spec fn spells(text: [u8], at: Int) -> Bool {
  day = at / (24 * 60)
  clock = at % (24 * 60)
  text == time.date_text(time.date_of_epoch_day(day)) + "T" + clock_spelling(clock)
    or clock == 0 and text == time.date_text(time.date_of_epoch_day(day - 1)) + "T24:00"
}

// How a message names the day of the week on which `at` falls.
pub spec fn weekday_spelling(at: Minute) -> [u8] {
  weekday = time.date_of_epoch_day(at / (24 * 60)).weekday()
  "MonTueWedThuFriSatSun".bytes[3 * weekday - 3..3 * weekday]
}

// How a message gives the date on which `at` falls.
pub spec fn date_spelling(at: Minute) -> [u8] {
  date = time.date_of_epoch_day(at / (24 * 60))
  month = "JanFebMarAprMayJunJulAugSepOctNovDec".bytes[3 * date.month - 3..3 * date.month]
  weekday_spelling(at) + " {date.day} " + month + " {date.year}"
}

pub ClockTime is Shown {
  fn text(self) -> Text {
    claim result == clock_spelling(@minute)

    "{(@minute / 60).zero_pad(2)}:{(@minute % 60).zero_pad(2)}"
  }
}

pub ClockTime is FromText {
  misfit = "must be a time such as 08:30"

  fn read(text: Str) -> ClockTime? {
    claim every minute: MinuteOfDay {
      (text == clock_spelling(minute)) == (result is some(clock) and clock.minute == minute)
    }

    if text == "24:00" { return ClockTime { minute: minutes_per_day } }
    if text.size != "08:30".size { return none }
    parsed = try time.TimeOfDay.parse(text)
    ClockTime { minute: parsed.hour * 60 + parsed.minute }
  }
}

pub LocalTime is Shown {
  fn text(self) -> Text {
    claim result == time_spelling(@minute)

    "{@date()}T{@clock()}"
  }
}

// Writes it as a LocalTime would be, though the library's calendar ends with 9999.
pub fn late_time_text(at: LateMinute) -> Text {
  claim result == late_time_spelling(at)
  claim result.size <= 17 and not result.has('\n')

  if Minute.of(at) is some(minute) { return "{LocalTime { minute }}" }
  day = at / minutes_per_day - last_day_number
  "10000-01-{day.zero_pad(2)}T{ClockTime { minute: at % minutes_per_day }}"
}

pub LocalTime is FromText {
  misfit = "must be a date and time such as 2027-01-06T08:30"

  fn read(text: Str) -> LocalTime? {
    claim every minute: Minute {
      spells(text, minute) == (result is some(at) and at.minute == minute)
    }

    (date_text, clock_text) = text.cut('T')
    prove every minute: Minute {
      if spells(text, minute) {
        time.parsed_date(date_text) is not none and clock_text is not none
      }
    } by {
      time.date_text_round_trip(time.date_of_epoch_day(minute / (24 * 60)), date_text)
      time.date_text_round_trip(time.date_of_epoch_day(minute / (24 * 60) - 1), date_text)
    }

    date = try time.Date.parse(date_text)
    clock = try ClockTime.read(try clock_text)
    LocalTime { minute: try Minute.of(date.day_number() * minutes_per_day + clock.minute) }
  }
}

// Returns the first whole minute that isn't before `moment`, or none if it's before 1970 or after
// 9999.
pub fn LocalTime.rounded_up(moment: Moment) -> LocalTime? {
  claim every minute: Minute {
    (0 <= (minute - 2 * 60) * 60_000 - moment.ms() < 60_000)
      == (result is some(local) and local.minute == minute)
  }

  LocalTime { minute: try Minute.of(moment.ms().ceil_div(60_000) + utc_offset_minutes) }
}

pub fn LocalTime.date(self) -> time.Date { time.Date.from_day_number(@minute / minutes_per_day) }

pub fn LocalTime.clock(self) -> ClockTime { ClockTime { minute: @minute % minutes_per_day } }

// Returns the date as "Wed 6 Jan 2027", where the day can't be mistaken for the month.
pub fn LocalTime.date_in_words(self) -> Text {
  claim result == date_spelling(@minute)

  date = @date()
  month = time.month_names[date.month - 1].first_bytes(3)
  "{weekday_of(date.day_number()).title} {date.day} {month} {date.year}"
}

// Day 0 was a Thursday.
pub fn weekday_of(day_number: time.DayNumber) -> Weekday {
  claim Int(result) + 1 == time.Date.from_day_number(day_number).weekday()

  Weekday.all[(day_number + 3).floor_mod(7)]
}
