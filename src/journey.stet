// Decides when a caller can get to one site, have the whole visit and get home again.
import ./directory { TravelMinutes }
import ./limits { Limits }
import ./local_time { Minute, last_minute, minutes_per_day }
import ./schedule { Schedule }
import ./taxis { TaxiHours, Timetable, has_taxi, is_next_taxi }

const max_wait_minutes = 360  // for a taxi home

// Each step of a search goes through its whole schedule, so it takes a few days of that at a time.
const piece_minutes = 3 * minutes_per_day

pub data Journey {
  timetable: read Timetable,
  limits: read Limits,
  travel: TravelMinutes,
  visit: Minute,  // how long it lasts
}

// The claims are stated in the next five terms, which the code doesn't use.
pub spec fn can_get_home(
  taxis: List<TaxiHours>?,
  limits: Limits,
  departure: Int,
  visit_end: Int,
  travel: Int,
) -> Bool {
  any start in visit_end..=visit_end + 360 {
    has_taxi(taxis, start) and limits.allow_return(departure, start + travel)
  }
}

pub spec fn Journey.has_ride_home(self, departure: Int, arrival: Int) -> Bool {
  can_get_home(@timetable.hours, @limits, departure, arrival + @visit, @travel)
}

pub spec fn Journey.has_rides(self, arrival: Int) -> Bool {
  departure = arrival - @travel
  has_taxi(@timetable.hours, departure)
    and @limits.allow_leaving(departure)
    and @has_ride_home(departure, arrival)
}

pub spec fn Journey.works(self, schedule: Schedule, services: [Text], arrival: Minute) -> Bool {
  @has_rides(arrival) and schedule.fits_visit(services, @visit, arrival)
}

// Any arrival from this one until `end` would do, and one just then wouldn't, unless it's
// `horizon`.
pub spec fn Journey.is_window(
  self,
  schedule: Schedule,
  services: [Text],
  arrival: Minute,
  end: Minute,
  horizon: Int,
) -> Bool {
  departure = arrival - @travel
  arrival < end <= horizon
    and (every at in arrival..end {
      schedule.fits_visit(services, @visit, at) and @has_ride_home(departure, at)
    })
    and (end == horizon
      or not (schedule.fits_visit(services, @visit, end) and @has_ride_home(departure, end)))
}

// Returns the first arrival in from..until that works, and the first after it that would be too
// late. That's a day later or `arrivals_end` at the latest.
pub fn Journey.first_window(
  self,
  schedule: Schedule,
  services: [Text],
  from: Minute,
  until: Minute,
  arrivals_end: Minute,
) -> (Minute, Minute)? {
  proved require @travel <= from, until <= arrivals_end
  proved require arrivals_end + @visit - 1 <= last_minute
  claim every skipped in from..(result?.0 else until) { not @works(schedule, services, skipped) }
  claim if result is some((arrival, end)) {
    from <= arrival < until
      and @works(schedule, services, arrival)
      and @is_window(schedule, services, arrival, end, min(arrival + 24 * 60, arrivals_end))
  }

  claim never panics
  claim terminates

  // How far past its last arrival a search has to know the schedule.
  overhang = max(@visit - 1, 0)
  whole = schedule.excerpt(from, min(until + minutes_per_day, arrivals_end) + overhang)
  var at: Int = from
  while at < until {
    invariant at >= from
    invariant every skipped in from..min(at, until) { not @works(schedule, services, skipped) }

    piece_end = min(at + piece_minutes, until)
    known_end = min(piece_end + minutes_per_day, arrivals_end)
    piece = whole.schedule().excerpt(at, known_end + overhang)
    prove every arrival in at..known_end {
      piece.schedule().fits_visit(services, @visit, arrival)
        == schedule.fits_visit(services, @visit, arrival)
    }

    at = @first_arrival(piece.schedule(), services, at, piece_end)
    if at < piece_end {
      horizon = min(at + minutes_per_day, arrivals_end)
      turned_away = piece.schedule().end_of_arrivals(services, @visit, at, horizon)
      return (at, @first_stranded(at - @travel, at, turned_away))
    }
  }

  none
}

// The rides, the door and the visit each say how far ahead to skip, until all three agree. If they
// don't before `until`, this returns the next time to try.
fn Journey.first_arrival(
  self,
  schedule: Schedule,
  services: [Text],
  from: Minute,
  until: Minute,
) -> Int {
  proved require @travel <= from <= until, until + @visit - 1 <= last_minute
  claim result >= from
  claim every skipped in from..min(result, until) { not @works(schedule, services, skipped) }
  claim if result < until { @works(schedule, services, result) }

  // It skips past `until` only for want of a ride, or for a stop that would cut those visits short.
  claim (every skipped in until..result { not @has_rides(skipped) })
    or result < until + @visit and not schedule.is_available(services, result - 1, :visit)

  claim never panics
  claim terminates

  var at: Int = from
  while at < until {
    // No skip passes over an arrival that works.
    invariant every skipped in from..min(at, until) { not @works(schedule, services, skipped) }

    var next = @next_to_try(at)
    if next == at {
      next = schedule.find_minute(services, at, until, wanted: true) else until
    }

    if next == at {
      stop =
        schedule.find_minute(services, at, at + @visit, wanted: false, stage: :visit) else return at
      next = stop + 1  // Any visit that began sooner would be cut short there too.
    }

    at = next
  }

  at
}

// Returns `arrival` if the caller has both rides for it, and otherwise a later time to try.
fn Journey.next_to_try(self, arrival: Minute) -> Int {
  proved require arrival >= @travel
  claim result >= arrival
  claim if result == arrival { @has_rides(arrival) }
  claim every skipped in arrival..result { not @has_rides(skipped) }

  departure = arrival - @travel
  ride_out = max(@timetable.next_taxi(departure), @limits.next_departure(departure))
  if ride_out > departure { return ride_out + @travel }

  // Leaving later on the same day wouldn't get the caller home any sooner.
  ride_home = @timetable.next_taxi(arrival + @visit)
  if @limits.home_by(departure) is some(deadline) and ride_home + @travel > deadline {
    return arrival - departure % minutes_per_day + minutes_per_day
  }

  max(arrival, ride_home - max_wait_minutes - @visit)
}

// If there's no taxi home within a day, this is just some time that's too late.
pub fn Journey.home_time(self, arrival: Minute) -> Int {
  claim is_next_taxi(@timetable.hours, arrival + @visit, result - @travel, arrival + @visit + 361)

  @timetable.next_taxi(arrival + @visit) + @travel
}

// Returns the first arrival in from..until from which the caller couldn't get home, or not within
// the hours of `departure`'s day. If there's none, it returns `until`.
fn Journey.first_stranded(self, departure: Minute, from: Minute, until: Minute) -> Minute {
  proved require from <= until
  claim from <= result <= until
  claim every arrival in from..result { @has_ride_home(departure, arrival) }
  claim result == until or not @has_ride_home(departure, result)

  home_by = @limits.home_by(departure)
  if @timetable.hours is none and home_by is none { return until }

  for arrival in from..until {
    home = @home_time(arrival)
    if home > arrival + @visit + max_wait_minutes + @travel { return arrival }
    if home_by is some(deadline) and home > deadline { return arrival }
  }

  until
}
