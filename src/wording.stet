// Words a trip as one text message. It never names a service, since others may see the phone.
import ./directory { Clinic, Site }
import ./local_time { LocalTime, minutes_per_day, weekday_of }
import ./referral { Trip }
import ./sms

// Sat 10 Jan 1970. No date takes more room than one with two digits in its day.
const longest_arrival = LocalTime { minute: 9 * minutes_per_day }

// The part of a message that's never shortened. A mobile clinic can't be found without its stop.
fn essentials(clinic: Clinic, site: Site, arrival: LocalTime) -> Text {
  place = if site.stop is some(stop) { " at {stop}" } else { "" }
  "{clinic.name}{place}: arrive {arrival.date_in_words()} {arrival.clock()}."
}

// Whether the names leave room for any date and time.
pub fn has_room_for_arrival(clinic: Clinic, site: Site) -> Bool {
  sms.fits(essentials(clinic, site, longest_arrival))
}

// Returns the most useful first.
fn details(clinic: Clinic, site: Site, trip: Trip) -> List<Text> {
  arrival = LocalTime { minute: trip.arrival }
  var sentences: List<Text> = [
    "Leave at {time_near(arrival, LocalTime { minute: trip.departure })}.",
  ]
  if trip.too_late is some(minute) {
    sentences.push("Be there before {time_near(arrival, LocalTime { minute })}.")
  }

  if site.address is some(address) { sentences.push("{address}.") }
  if clinic.phone is some(phone) { sentences.push("Tel {phone}") }
  sentences
}

// Names the weekday too, if it isn't the day of the arrival.
fn time_near(arrival: LocalTime, other: LocalTime) -> Text {
  if other.date() == arrival.date() { return "{other.clock()}" }
  "{other.clock()} on {weekday_of(other.date().day_number()).title}"
}

pub fn message(clinic: Clinic, trip: Trip) -> Text {
  spec when = LocalTime { minute: trip.arrival }
  claim sms.is_one_text(result)
  claim match clinic.sites[trip.site].stop {
    some(stop) =>
      result.starts_with("{clinic.name} at {stop}: arrive {when.date_in_words()} {when.clock()}.")
    none => result.starts_with("{clinic.name}: arrive {when.date_in_words()} {when.clock()}.")
  }

  site = clinic.sites[trip.site]
  sms.compose(
    essentials(clinic, site, LocalTime { minute: trip.arrival }),
    details(clinic, site, trip),
  )
}
