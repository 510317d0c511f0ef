// Decides when one site can give the services that a caller needs.
import time
import ./local_time {
  ClockTime, LocalTime, Minute, MinuteOfDay, Weekday, minutes_per_day, weekday_of,
}

// Hours for some services. Sessions add up, so a service may be in several.
pub data Session {
  services: List<Text>,
  days: List<Weekday> = [],     // It's held on these every week,
  dates: List<time.Date> = [],  // and also on these, as for a mobile clinic's round.
  opens: ClockTime,
  closes: ClockTime,
  queue_cutoff: ClockTime? = none,  // From this time on, nobody may join the queue.
}

// It closes the services that it lists, or all of them if it has no list.
pub data Closure { from: LocalTime, until: LocalTime, services: List<Text>? = none }

pub data PowerCut { from: LocalTime, until: LocalTime }

// All that decides what a site can do.
pub data Schedule {
  sessions: [Session],
  closures: [Closure] = [],
  power_cuts: [PowerCut] = [],
  needs_power: [Text] = [],  // the services that a power cut stops
}

// The first minute of the day at which a new arrival is turned away.
fn Session.admits_until(self) -> MinuteOfDay {
  if @queue_cutoff is some(cutoff) { min(cutoff.minute, @closes.minute) } else { @closes.minute }
}

fn Session.is_held_on(self, day_number: time.DayNumber) -> Bool {
  @days.has(weekday_of(day_number)) or @dates.any(date => date.day_number() == day_number)
}

pub fn Session.overlaps(self, other: Session) -> Bool {
  if @closes.minute <= other.opens.minute or other.closes.minute <= @opens.minute { return false }
  @days.any(day => other.days.has(day))
    or @dates.any(date => other.is_held_on(date.day_number()))
    or other.dates.any(date => @is_held_on(date.day_number()))
}

fn Session.admits(self, service: Str, at: Minute) -> Bool {
  @opens.minute <= at % minutes_per_day < @admits_until()
    and @is_held_on(at / minutes_per_day)
    and @services.has(service)
}

fn Closure.stops(self, service: Str, at: Minute) -> Bool {
  @from.minute <= at < @until.minute and (@services is not some(listed) or listed.has(service))
}

fn Schedule.lacks_power_for(self, service: Str, at: Minute) -> Bool {
  @needs_power.has(service) and @power_cuts.any(cut => cut.from.minute <= at < cut.until.minute)
}

fn Schedule.provides(self, service: Str, at: Minute) -> Bool {
  @sessions.any(session => session.admits(service, at))
    and not @closures.any(closure => closure.stops(service, at))
    and not @lacks_power_for(service, at)
}

pub fn Schedule.provides_all(self, services: [Text], at: Minute) -> Bool {
  services.all(service => @provides(service, at))
}

// Returns the next minute at which anything starts or ends, which is midnight at the latest.
fn Schedule.next_change(self, at: Minute) -> Int {
  midnight = at - at % minutes_per_day
  var next = midnight + minutes_per_day
  for session in @sessions {
    next = next_edge(at, midnight + session.opens.minute, midnight + session.admits_until(), next)
  }

  for closure in @closures {
    next = next_edge(at, closure.from.minute, closure.until.minute, next)
  }

  for cut in @power_cuts {
    next = next_edge(at, cut.from.minute, cut.until.minute, next)
  }

  next
}

// Returns the first of `from` and `until` that's after `at`, or `limit` if that's sooner.
fn next_edge(at: Int, from: Int, until: Int, limit: Int) -> Int {
  if from > at { min(from, limit) } else if until > at { min(until, limit) } else { limit }
}

// Returns the first minute in from..until at which `provides_all` is `wanted`.
pub fn Schedule.find_minute(
  self,
  services: [Text],
  from: Int,
  until: Minute,
  wanted: Bool,
) -> Minute? {
  require from >= 0

  var at = from
  while at < until {
    if @provides_all(services, at) == wanted { return at }
    at = @next_change(at)
  }

  none
}
