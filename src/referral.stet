// Chooses the few trips that get a caller seen soonest.
import ./checks { has_known_block }
import ./directory { Clinic, Directory, Site }
import ./journey { Journey, can_get_home }
import ./limits { Limits }
import ./local_time { LateMinute, LocalTime, Minute, minutes_per_day }
import ./namesakes { compared_name }
import ./schedule { PowerCut, Schedule, is_closed, is_cut }
import ./sessions { Stage, is_in_session }
import ./taxis { Timetable, has_taxi }

part proofs/referral

pub const max_trips = 3

// Five weeks is the longest gap between monthly visits, such as on each first Tuesday. They're
// counted from the soonest arrival, so a caller who can't reach one visit is told of the next.
const search_minutes = 35 * minutes_per_day

pub data Query {
  area: Text,
  services: List<Text>,
  earliest_departure: Minute,
  limits: Limits = Limits {},
}

pub data Trip {
  clinic: Size,  // a position in the directory's clinics
  site: Size,    // a position in that clinic's sites
  departure: Minute,
  arrival: Minute,
  too_late: Minute?,         // the first later arrival that wouldn't do, if that's within a day
  home: LateMinute? = none,  // when the caller gets back, unless the visit takes no time
}

// The claims are stated in the next twelve terms, which the code doesn't use.
spec fn can_help(
  directory: Directory,
  clinic: Clinic,
  site: Site,
  services: [Text],
  at: Minute,
  stage: Stage,
) -> Bool {
  every service in services {
    is_in_session(site.sessions.items, service, at, stage)
      and not is_closed(clinic.closures, service, at)
      and (not site.needs_power.has(service)
        or site.power_block is some(block)
          and directory.power_cuts.get(block) is some(cuts)
          and not is_cut(cuts, at))
  }
}

spec fn visit_length(directory: Directory, query: Query) -> Int {
  query.services.sum(service => directory.visit_minutes.get(service) else 0)
}

// Someone who arrived then would be let in, and nothing would cut the visit short.
spec fn can_finish(
  directory: Directory,
  query: Query,
  clinic: Clinic,
  site: Site,
  arrival: Minute,
) -> Bool {
  can_help(directory, clinic, site, query.services, arrival, :arrival)
    and every at in arrival..arrival + visit_length(directory, query) {
      at < directory.valid_until.minute
        and can_help(directory, clinic, site, query.services, at, :visit)
    }
}

// The same, and they could get home within the hours of the day of `departure`.
spec fn can_finish_and_return(
  directory: Directory,
  query: Query,
  clinic: Clinic,
  site: Site,
  departure: Int,
  arrival: Minute,
) -> Bool {
  taxis = directory.taxi_hours.get(query.area)
  visit_end = arrival + visit_length(directory, query)
  can_finish(directory, query, clinic, site, arrival)
    and site.travel_minutes.get(query.area) is some(travel)
    and can_get_home(taxis, query.limits, departure, visit_end, travel)
}

// The caller could leave, be at this site at `arrival`, have the whole visit and get home, all
// within their limits.
spec fn keeps_rules(
  directory: Directory,
  query: Query,
  clinic: Clinic,
  site: Site,
  arrival: Minute,
) -> Bool {
  site.travel_minutes.get(query.area) is some(travel)
    and query.earliest_departure <= arrival - travel
    and (query.limits.ride is not some(longest) or travel <= longest)
    and query.limits.allow_leaving(arrival - travel)
    and has_taxi(directory.taxi_hours.get(query.area), arrival - travel)
    and can_finish_and_return(directory, query, clinic, site, arrival - travel, arrival)
}

// Such a trip also leaves within five weeks, and arrives while the schedules are known.
spec fn is_possible(
  directory: Directory,
  query: Query,
  clinic: Clinic,
  site: Site,
  arrival: Minute,
) -> Bool {
  site.travel_minutes.get(query.area) is some(travel)
    and arrival - travel < query.earliest_departure + 35 * 24 * 60
    and arrival < directory.valid_until.minute
    and keeps_rules(directory, query, clinic, site, arrival)
}

// Any arrival from the trip's until `too_late` would do, and one just then wouldn't. It's none only
// if that goes on for a day. No arrival will do once the schedules aren't known.
spec fn is_warned_in_time(
  directory: Directory,
  query: Query,
  clinic: Clinic,
  site: Site,
  trip: Trip,
) -> Bool {
  a_day_later = trip.arrival + 24 * 60
  (every at in trip.arrival..(trip.too_late else a_day_later) {
    at < directory.valid_until.minute
      and can_finish_and_return(directory, query, clinic, site, trip.departure, at)
  })
    and (trip.too_late is not some(end)
      or trip.arrival < end < a_day_later
        and (end == directory.valid_until.minute
          or not can_finish_and_return(directory, query, clinic, site, trip.departure, end)))
}

// The caller comes home by the first taxi after the visit, on a ride as long as the one out.
spec fn has_right_home_time(directory: Directory, query: Query, trip: Trip) -> Bool {
  visit = visit_length(directory, query)
  home = trip.home else return visit == 0
  taxis = directory.taxi_hours.get(query.area)
  start = home - (trip.arrival - trip.departure)
  visit > 0
    and start >= trip.arrival + visit
    and has_taxi(taxis, start)
    and every at in trip.arrival + visit..start { not has_taxi(taxis, at) }
}

// All that the trip tells the caller is true.
spec fn is_sound(directory: Directory, query: Query, trip: Trip) -> Bool {
  opaque
  clinic = directory.clinics.get(trip.clinic) else return false
  site = clinic.sites.get(trip.site) else return false
  is_possible(directory, query, clinic, site, trip.arrival)
    and site.travel_minutes.get(query.area) is some(travel)
    and trip.departure + travel == trip.arrival
    and is_warned_in_time(directory, query, clinic, site, trip)
    and has_right_home_time(directory, query, trip)
}

spec fn can_help_by(directory: Directory, query: Query, clinic: Clinic, deadline: Int) -> Bool {
  any site in clinic.sites {
    any arrival: Minute {
      arrival <= deadline and is_possible(directory, query, clinic, site, arrival)
    }
  }
}

// No trip that keeps the rules arrives before `end`. This knows of no search's limits.
pub spec fn is_hopeless_before(directory: Directory, query: Query, end: Int) -> Bool {
  every clinic in directory.clinics {
    every site in clinic.sites {
      every at: Minute {
        at >= end or not keeps_rules(directory, query, clinic, site, at)
      }
    }
  }
}

// Up to three sound trips, soonest first, and each to a different clinic. A clinic that could help
// is offered at its soonest, unless three others are at least as soon.
pub spec fn are_best(directory: Directory, query: Query, trips: [Trip]) -> Bool {
  trips.size <= 3
    and (every trip in trips { is_sound(directory, query, trip) })
    and (every i in 1..trips.size { trips[i - 1].arrival <= trips[i].arrival })
    and trips.all_distinct(trip => trip.clinic)
    and every index, clinic in directory.clinics {
      every deadline: Minute {
        if can_help_by(directory, query, clinic, deadline) {
          (any trip in trips { trip.clinic == index and trip.arrival <= deadline })
            or (trips.size == 3 and every trip in trips { trip.arrival <= deadline })
        }
      }
    }
}

// Two callers from one area who are given the same name are sent to the same entry, whatever they
// need and whenever they ask.
pub proof fn one_name_is_one_entry(
  directory: Directory,
  query: Query,
  trip: Trip,
  other_query: Query,
  other_trip: Trip,
) {
  require is_sound(directory, query, trip), is_sound(directory, other_query, other_trip)
  require query.area == other_query.area

  spec one = directory.clinics[trip.clinic]
  spec other = directory.clinics[other_trip.clinic]
  claim trip.clinic == other_trip.clinic
    or compared_name(one, one.sites[trip.site])
      != compared_name(other, other.sites[other_trip.site])
}

// Nobody is turned out by a closure partway through, left waiting over six hours for a taxi, or
// told that they'll be home later than they have to be.
pub proof fn nobody_is_let_down(directory: Directory, query: Query, trip: Trip, home: LateMinute) {
  require is_sound(directory, query, trip), trip.home == home

  spec ride = trip.arrival - trip.departure
  spec visit_end = trip.arrival + visit_length(directory, query)
  spec midnight = trip.departure / (24 * 60) * (24 * 60)
  claim every closure in directory.clinics[trip.clinic].closures {
    if closure.services is none and closure.from.minute < closure.until.minute {
      visit_end <= closure.from.minute or closure.until.minute <= trip.arrival
    }
  }

  claim visit_end + ride <= home <= visit_end + 6 * 60 + ride
  claim if query.limits.days is not none { home <= midnight + 24 * 60 }
  claim if query.limits.hours is some(hours) {
    midnight + hours.from <= trip.departure and home <= midnight + hours.until
  }

  spec clinic = directory.clinics[trip.clinic]
  prove every closure in clinic.closures {
    first = max(trip.arrival, closure.from.minute)
    if closure.services is none and first < min(visit_end, closure.until.minute) {
      is_closed(clinic.closures, query.services[0], first)
    }
  }
}

// A caller who's under a day late never finds a service stopped, or the schedules unknown, without
// having been told to come sooner.
pub proof fn nobody_is_turned_away_unwarned(
  directory: Directory,
  query: Query,
  trip: Trip,
  late: Minute,
) {
  require is_sound(directory, query, trip), trip.arrival <= late < trip.arrival + 24 * 60

  spec clinic = directory.clinics[trip.clinic]
  spec is_let_in = late < directory.valid_until.minute
    and can_help(directory, clinic, clinic.sites[trip.site], query.services, late, :arrival)
  claim is_let_in or trip.too_late is some(end) and end <= late
  claim if trip.too_late is some(end) { end <= directory.valid_until.minute }
}

// The sooner arrival is better, and then the shorter ride.
fn Trip.rank(self) -> (Int, Int) { (@arrival, @arrival - @departure) }

// Returns the best trip to each of the best clinics, in order.
pub fn best_trips(directory: Directory, query: Query) -> List<Trip> {
  // Each step of a search looks for every service, and all the other counselors wait meanwhile.
  proved require query.services.size <= 20
  claim are_best(directory, query, result)

  // Nobody finds the gate locked, whatever the sessions say.
  claim every trip in result {
    every closure in directory.clinics[trip.clinic].closures {
      if closure.services is none and query.services.size > 0 {
        trip.arrival < closure.from.minute or trip.arrival >= closure.until.minute
      }
    }
  } by {
    sound_trips_avoid_closures(directory, query, result)
  }

  timetable = Timetable.of(directory.taxi_hours.get(query.area))
  var trips = List<Trip>()
  for clinic in 0..directory.clinics.size {
    invariant every trip in trips { trip.clinic < clinic and is_sound(directory, query, trip) }
    invariant trips.all_distinct(trip => trip.clinic)
    invariant every index in 0..clinic {
      every deadline: Minute {
        if can_help_by(directory, query, directory.clinics[index], deadline) {
          any trip in trips { trip.clinic == index and trip.arrival <= deadline }
        }
      }
    }

    if best_trip_to_clinic(directory, query, timetable, clinic) is some(trip) { trips.push(trip) }
  }

  keep_best(trips)
}

// Every arrival before this has been tried. A site's own search may go further, by its ride.
pub fn search_horizon(directory: Directory, query: Query) -> LocalTime {
  LocalTime { minute: min(query.earliest_departure + search_minutes, directory.valid_until.minute) }
}

fn keep_best(trips: [Trip]) -> List<Trip> {
  claim result.size <= max_trips
  claim every kept in result { trips.has(kept) }
  claim if trips.all_distinct(trip => trip.clinic) { result.all_distinct(trip => trip.clinic) }
  claim every i in 1..result.size { result[i - 1].arrival <= result[i].arrival }
  claim every trip in trips {
    result.has(trip)
      or (result.size == max_trips and every kept in result { kept.arrival <= trip.arrival })
  }

  var best = trips.sorted_by(trip => trip.rank())
  best.truncate(max_trips)
  best
}

fn best_trip_to_clinic(
  directory: Directory,
  query: Query,
  timetable: Timetable,
  clinic: Size,
) -> Trip? {
  proved require identical(timetable.hours, directory.taxi_hours.get(query.area))
  require clinic < directory.clinics.size
  claim if result is some(trip) { trip.clinic == clinic and is_sound(directory, query, trip) }
  claim every deadline: Minute {
    if can_help_by(directory, query, directory.clinics[clinic], deadline) {
      result is some(trip) and trip.arrival <= deadline
    }
  }

  var best: Trip? = none
  for site in 0..directory.clinics[clinic].sites.size {
    trip = first_trip_to_site(directory, query, timetable, clinic, site) else continue
    if best is some(earlier) and earlier.rank() <= trip.rank() { continue }
    best = trip
  }

  best
}

// A caller who would arrive before the services start is told to leave later.
fn first_trip_to_site(
  directory: Directory,
  query: Query,
  timetable: Timetable,
  clinic: Size,
  site: Size,
) -> Trip? {
  proved require identical(timetable.hours, directory.taxi_hours.get(query.area))
  require clinic < directory.clinics.size and site < directory.clinics[clinic].sites.size
  claim if result is some(trip) { trip.clinic == clinic and is_sound(directory, query, trip) }
  claim every arrival: Minute {
    if is_possible(
      directory,
      query,
      directory.clinics[clinic],
      directory.clinics[clinic].sites[site],
      arrival,
    ) {
      result is some(trip) and trip.arrival <= arrival
    }
  }

  place = directory.clinics[clinic].sites[site]
  travel = try place.travel_minutes.get(query.area)
  if query.limits.ride is some(longest) and travel > longest { return none }

  visit = visit_minutes(directory, query)
  known_until = directory.valid_until.minute
  soonest = query.earliest_departure + travel

  // A visit that began then, or later, would run on to a time when the schedules aren't known.
  arrivals_end = known_until - max(visit - 1, 0)
  if soonest >= arrivals_end { return none }

  search_end = min(soonest + search_minutes, arrivals_end)
  journey = Journey { timetable, limits: query.limits, travel, visit }
  schedule = schedule_at(directory, clinic, site)
  prove every at: Minute {
    can_finish(directory, query, directory.clinics[clinic], place, at)
      == (schedule.fits_visit(query.services, visit, at) and (visit == 0 or at < arrivals_end))
  }

  (arrival, end) =
    try journey.first_window(schedule, query.services, soonest, search_end, arrivals_end)
  too_late: Minute? = if end < arrival + minutes_per_day { end } else { none }
  home: LateMinute? = if visit > 0 { journey.home_time(arrival) } else { none }
  Trip { clinic, site, departure: arrival - travel, arrival, too_late, home }
}

fn schedule_at(directory: Directory, clinic: Size, site: Size) -> Schedule {
  require clinic < directory.clinics.size and site < directory.clinics[clinic].sites.size

  place = directory.clinics[clinic].sites[site]
  Schedule {
    sessions: place.sessions,
    closures: directory.clinics[clinic].closures,
    power_cuts: power_cuts_at(directory, place),
    needs_power: place.needs_power,
  }
}

fn power_cuts_at(directory: Directory, site: Site) -> [PowerCut] {
  proved require has_known_block(site, directory.power_cuts)
  claim never panics

  block = site.power_block else return []
  directory.power_cuts.get(block) else panic("a Directory has no unknown block")
}

fn visit_minutes(directory: Directory, query: Query) -> Int {
  claim result == visit_length(directory, query) and result >= 0
  claim never panics

  var total = 0
  for done, service in query.services {
    invariant 0 <= total <= 480 * done

    total += directory.visit_minutes.get(service) else 0
  }

  total
}
