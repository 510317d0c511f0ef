// Decides when a caller can get to one site and home again, whatever the site's own hours are.
import ./directory { TravelMinutes }
import ./local_time { Minute }
import ./taxis { Timetable }

const max_wait_minutes = 360  // for a taxi home

pub data Journey { timetable: read Timetable, travel: TravelMinutes, visit: Size }

// Returns `arrival` if the caller could arrive then and get home, and otherwise a later time to
// try.
pub fn Journey.next_to_try(self, arrival: Minute) -> Int {
  require arrival >= @travel

  departure = arrival - @travel
  ride_out = @timetable.next_taxi(departure)
  if ride_out > departure { return ride_out + @travel }

  ride_home = @timetable.next_taxi(arrival + @visit)
  max(arrival, ride_home - max_wait_minutes - @visit)
}

// If there's no taxi home within a day, this is just some time that's too late.
pub fn Journey.home_time(self, arrival: Minute) -> Int {
  @timetable.next_taxi(arrival + @visit) + @travel
}

// Returns the first arrival in from..until that the caller couldn't get home from, or else `until`.
pub fn Journey.first_stranded(self, from: Minute, until: Minute) -> Minute {
  if @timetable.hours is none { return until }

  for arrival in from..until {
    if @timetable.next_taxi(arrival + @visit) > arrival + @visit + max_wait_minutes {
      return arrival
    }
  }

  until
}
