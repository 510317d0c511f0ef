// Words a trip for the caller.
import ./directory { Clinic }
import ./local_time { LocalTime }
import ./referral { Trip }

pub fn message(clinic: Clinic, trip: Trip) -> Text {
  arrival = LocalTime { minute: trip.arrival }
  place = if clinic.sites[trip.site].stop is some(stop) { " at {stop}" } else { "" }
  "{clinic.name}{place}: arrive {arrival.date_in_words()} {arrival.clock()}."
}
