// Chooses the few trips that get a caller seen soonest.
import ./directory { Clinic, Directory, Site }
import ./local_time { Minute, minutes_per_day }

pub const max_trips = 3

// Five weeks is the longest gap between monthly visits, such as on each first Tuesday.
const search_minutes = 35 * minutes_per_day

pub data Query { area: Text, services: List<Text>, earliest_departure: Minute }

pub data Trip {
  clinic: Size,  // a position in the directory's clinics
  site: Size,    // a position in that clinic's sites
  departure: Minute,
  arrival: Minute,
  too_late: Minute?,  // when one of the services next stops, if that's within a day
}

// The sooner arrival is better, and then the shorter ride.
fn Trip.rank(self) -> (Int, Int) { (@arrival, @arrival - @departure) }

// Returns the best trip to each of the best clinics, in order.
pub fn best_trips(directory: Directory, query: Query) -> List<Trip> {
  var trips = List<Trip>()
  for clinic in 0..directory.clinics.size {
    if best_trip_to_clinic(directory, query, clinic) is some(trip) { trips.push(trip) }
  }

  trips.sort_by(trip => trip.rank())
  trips.truncate(max_trips)
  trips
}

fn best_trip_to_clinic(directory: Directory, query: Query, clinic: Size) -> Trip? {
  var best: Trip? = none
  for site in 0..directory.clinics[clinic].sites.size {
    trip = first_trip_to_site(directory, query, clinic, site) else continue
    if best is some(earlier) and earlier.rank() <= trip.rank() { continue }
    best = trip
  }

  best
}

// A caller who would arrive before the services start is told to leave later.
fn first_trip_to_site(directory: Directory, query: Query, clinic: Size, site: Size) -> Trip? {
  place = directory.clinics[clinic].sites[site]
  travel = try place.travel_minutes.get(query.area)
  schedule = directory.schedule_at(directory.clinics[clinic], place)
  known_until = directory.valid_until.minute
  search_end = min(query.earliest_departure + search_minutes, known_until)
  arrival = try schedule.find_minute(
    query.services,
    query.earliest_departure + travel,
    search_end,
    wanted: true,
  )
  too_late = schedule.find_minute(
    query.services,
    arrival,
    min(arrival + minutes_per_day, known_until),
    wanted: false,
  )
  Trip { clinic, site, departure: arrival - travel, arrival, too_late }
}
