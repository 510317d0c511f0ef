// What a caller can manage, and the words at the end of a request that say so.
import ./directory { TravelMinutes }
import ./local_time {
  ClockTime, Minute, MinuteOfDay, Weekday, clock_spelling, minutes_per_day, weekday_of,
}

// The caller leaves no earlier than `from`, and is home no later than `until` on the same day.
pub data Hours { from: MinuteOfDay, until: MinuteOfDay }

pub data Limits {
  ride: TravelMinutes? = none,  // the longest ride each way
  days: List<Weekday>? = none,  // when the caller can leave
  hours: Hours? = none,
}

// The claims are stated in the next eight terms, which the code doesn't use.
pub spec fn Limits.allow_leaving(self, departure: Int) -> Bool {
  (@days is not some(days) or days.has(weekday_of(departure.floor_div(24 * 60).floor_mod(7))))
    and (@hours is not some(hours) or departure.floor_mod(24 * 60) >= hours.from)
}

pub spec fn Limits.allow_return(self, departure: Int, home: Int) -> Bool {
  midnight = departure - departure.floor_mod(24 * 60)
  if @hours is some(hours) { return home <= midnight + hours.until }
  @days is none or home <= midnight + 24 * 60
}

// Each word names a limit, and no two name the same one.
pub spec fn name_limits(words: [List<u8>]) -> Bool {
  (every word in words {
    word.starts_with("ride=") or word.starts_with("days=") or word.starts_with("hours=")
  })
    and words.count(word => word.starts_with("ride=")) <= 1
    and words.count(word => word.starts_with("days=")) <= 1
    and words.count(word => word.starts_with("hours=")) <= 1
}

spec fn value_in(words: [List<u8>], prefix: [u8]) -> [u8]? {
  word = words.first_where(word => word.starts_with(prefix)) else return none
  word[prefix.size..]
}

spec fn is_ride(value: [u8]?, ride: TravelMinutes?) -> Bool {
  digits = value else return ride is none
  1 <= digits.size <= 4
    and (every byte in digits { '0' <= byte <= '9' })
    and ride is some(minutes)
    and minutes == value_of_digits(digits, 10)
}

spec fn are_days(value: [u8]?, days: List<Weekday>?) -> Bool {
  list = value else return days is none
  days is some(listed)
    and listed.size == list.parts(',').size
    and every i, day in listed { day.name == list.parts(',')[i] }
}

spec fn are_hours(value: [u8]?, hours: Hours?) -> Bool {
  text = value else return hours is none
  hours is some(span)
    and span.from < span.until
    and text == clock_spelling(span.from) + "-" + clock_spelling(span.until)
}

// The words give just these limits.
pub spec fn give(words: [List<u8>], limits: Limits) -> Bool {
  is_ride(value_in(words, "ride="), limits.ride)
    and are_days(value_in(words, "days="), limits.days)
    and are_hours(value_in(words, "hours="), limits.hours)
}

// Returns `departure` if the caller is free to leave then, and otherwise a later time to try.
pub fn Limits.next_departure(self, departure: Minute) -> Int {
  midnight = departure - departure % minutes_per_day
  if @days is some(days) and not days.has(weekday_of(departure / minutes_per_day)) {
    return midnight + minutes_per_day
  }

  if @hours is some(hours) { max(departure, midnight + hours.from) } else { departure }
}

// When a caller who leaves at `departure` has to be home, if at all.
pub fn Limits.home_by(self, departure: Minute) -> Int? {
  midnight = departure - departure % minutes_per_day
  if @hours is some(hours) { return midnight + hours.until }
  if @days is none { none } else { midnight + minutes_per_day }
}

// The values aren't looked at, since a bad one is the last fault to be reported.
pub fn are_named_once(words: [Str]) -> Bool {
  claim result == name_limits(words.map(word => word.bytes))

  rides = words.count(word => word.starts_with("ride="))
  days = words.count(word => word.starts_with("days="))
  hours = words.count(word => word.starts_with("hours="))
  rides <= 1 and days <= 1 and hours <= 1 and rides + days + hours == words.size
}

// Returns none if a value is bad.
pub fn Limits.read(words: [Str]) -> Limits? {
  spec fields = words.map(word => word.bytes)
  claim if result is some(limits) { give(fields, limits) }
  claim if result is none {
    every limits: Limits { not give(fields, limits) }
  }

  var limits = Limits {}
  if find_value(words, "ride=") is some(value) { limits.ride = try read_ride(value) }
  if find_value(words, "days=") is some(value) { limits.days = try read_days(value) }
  if find_value(words, "hours=") is some(value) { limits.hours = try read_hours(value) }
  limits
}

fn find_value(words: [Str], prefix: Str) -> Str? {
  word = try words.first_where(word => word.starts_with(prefix))
  word.strip_prefix(prefix)
}

fn read_ride(value: Str) -> TravelMinutes? {
  claim every minutes: TravelMinutes { (result == minutes) == is_ride(value.bytes, minutes) }

  if value.size > 4 { return none }
  TravelMinutes.of(try value.to_u64())
}

fn read_days(value: Str) -> List<Weekday>? {
  claim if result is some(days) { are_days(value.bytes, days) }
  claim if result is none {
    every days: List<Weekday> { not are_days(value.bytes, days) }
  }

  var days = List<Weekday>()
  for name in value.split(',') { days.push(try Weekday.from_name(name)) }
  days
}

fn read_hours(value: Str) -> Hours? {
  claim every hours: Hours { (result == hours) == are_hours(value.bytes, hours) }

  (from_text, until_text) = value.cut('-')
  from = try ClockTime.read(from_text)
  until = try ClockTime.read(try until_text)
  if from.minute < until.minute { Hours { from: from.minute, until: until.minute } } else { none }
}
