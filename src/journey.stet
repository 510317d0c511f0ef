// Decides when a caller can get to one site and home again, whatever the site's own hours are.
import ./directory { TravelMinutes }
import ./limits { Limits }
import ./local_time { Minute, minutes_per_day }
import ./taxis { Timetable }

const max_wait_minutes = 360  // for a taxi home

pub data Journey {
  timetable: read Timetable,
  limits: read Limits,
  travel: TravelMinutes,
  visit: Size,
}

// Returns `arrival` if the caller could arrive then and get home, and otherwise a later time to
// try.
pub fn Journey.next_to_try(self, arrival: Minute) -> Int {
  require arrival >= @travel

  departure = arrival - @travel
  ride_out = max(@timetable.next_taxi(departure), @limits.next_departure(departure))
  if ride_out > departure { return ride_out + @travel }

  // Leaving later on the same day wouldn't get the caller home any sooner.
  if @limits.home_by(departure) is some(deadline) and @home_time(arrival) > deadline {
    return arrival - departure % minutes_per_day + minutes_per_day
  }

  ride_home = @timetable.next_taxi(arrival + @visit)
  max(arrival, ride_home - max_wait_minutes - @visit)
}

// If there's no taxi home within a day, this is just some time that's too late.
pub fn Journey.home_time(self, arrival: Minute) -> Int {
  @timetable.next_taxi(arrival + @visit) + @travel
}

// Returns the first arrival in from..until from which the caller couldn't get home, or not within
// the hours of `departure`'s day. If there's none, it returns `until`.
pub fn Journey.first_stranded(self, departure: Minute, from: Minute, until: Minute) -> Minute {
  home_by = @limits.home_by(departure)
  if @timetable.hours is none and home_by is none { return until }

  for arrival in from..until {
    home = @home_time(arrival)
    if home > arrival + @visit + max_wait_minutes + @travel { return arrival }
    if home_by is some(deadline) and home > deadline { return arrival }
  }

  until
}
