// Words a trip as one text message. It never adds a service's name, since others may see the phone.
// The operator's labels are sent as they're written, even if one of them has such a name in it.
import ./directory { Clinic, Label, Site }
import ./local_time {
  LocalTime, Minute, clock_spelling, date_spelling, minutes_per_day, weekday_of, weekday_spelling,
}
import ./referral { Trip }
import ./sizes
import ./sms

part proofs/wording

pub data Message {
  text: Text,  // for the caller's phone
  // What it had no room for, for the counselor to read aloud.
  times_left_out: Text,
  contacts_left_out: List<Text>,  // the address, and then the phone number
}

// Sat 10 Jan 1970. No date takes more room than one with two digits in its day.
const longest_arrival = LocalTime { minute: 9 * minutes_per_day }

// The claims are stated in the next ten terms, which the code doesn't use.
pub spec fn place_spelling(name: Str, stop: Label?) -> [u8] {
  if stop is some(place) { name.bytes + " at " + place } else { name.bytes }
}

spec fn arrival_spelling(at: Minute) -> [u8] {
  ": arrive " + date_spelling(at) + " " + clock_spelling(at % (24 * 60)) + "."
}

// What every message begins with.
pub spec fn opening(name: Str, stop: Label?, arrival: Minute) -> [u8] {
  place_spelling(name, stop) + arrival_spelling(arrival)
}

pub spec fn always_fits(name: Str, stop: Label?) -> Bool {
  every arrival: Minute { sms.is_one_text(opening(name, stop, arrival)) }
}

spec fn nearby_spelling(arrival: Minute, other: Minute) -> [u8] {
  clock = clock_spelling(other % (24 * 60))
  if other / (24 * 60) == arrival / (24 * 60) { return clock }
  clock + " on " + weekday_spelling(other)
}

pub spec fn leave_spelling(trip: Trip) -> [u8] {
  "Leave at " + nearby_spelling(trip.arrival, trip.departure) + "."
}

pub spec fn warning_spelling(trip: Trip, too_late: Minute) -> [u8] {
  "Be there before " + nearby_spelling(trip.arrival, too_late) + "."
}

// The whole message, which is made of nothing but these four labels and the trip's three times.
pub spec fn full_spelling(
  name: Str,
  stop: Label?,
  address: Label?,
  phone: Label?,
  trip: Trip,
) -> [u8] {
  var text = opening(name, stop, trip.arrival)
  text = sms.with_detail(text, leave_spelling(trip))
  if trip.too_late is some(end) { text = sms.with_detail(text, warning_spelling(trip, end)) }
  if address is some(street) { text = sms.with_detail(text, street.bytes + ".") }
  if phone is some(number) { text = sms.with_detail(text, "Tel " + number) }
  text
}

// Those of the two sentences that the message had no room for. It's empty if there are none.
pub spec fn times_spelling(name: Str, stop: Label?, trip: Trip) -> [u8] {
  start = opening(name, stop, trip.arrival)
  leave = leave_spelling(trip)
  is_leave_sent = sms.is_one_text(start + " " + leave)
  if trip.too_late is some(end) {
    warning = warning_spelling(trip, end)
    if not sms.is_one_text(sms.with_detail(start, leave) + " " + warning) {
      return if is_leave_sent { warning } else { leave + " " + warning }
    }
  }

  if is_leave_sent { [] } else { leave }
}

// Those of the address and the phone number that the message had no room for.
pub spec fn contacts_spelling(
  name: Str,
  stop: Label?,
  address: Label?,
  phone: Label?,
  trip: Trip,
) -> [List<u8>] {
  with_times = full_spelling(name, stop, none, none, trip)
  with_address = full_spelling(name, stop, address, none, trip)
  var left_out: [List<u8>] = []
  if address is some(street) and not sms.is_one_text(with_times + " " + street + ".") {
    left_out = left_out + [street.bytes + "."]
  }

  if phone is some(number) and not sms.is_one_text(with_address + " Tel " + number) {
    left_out = left_out + ["Tel " + number.bytes]
  }

  left_out
}

// What a message calls the site. A mobile clinic can't be found without its stop.
pub fn place_name(clinic: Clinic, site: Site) -> Text {
  claim result == place_spelling(clinic.name, site.stop)

  if site.stop is some(stop) { "{clinic.name} at {stop}" } else { clinic.name }
}

// The part of a message that's never shortened.
fn essentials(clinic: Clinic, site: Site, arrival: LocalTime) -> Text {
  claim result == opening(clinic.name, site.stop, arrival.minute)

  "{place_name(clinic, site)}: arrive {arrival.date_in_words()} {arrival.clock()}."
}

// Whether the names leave room for any date and time.
pub fn has_room_for_arrival(clinic: Clinic, site: Site) -> Bool {
  claim result == always_fits(clinic.name, site.stop) by {
    longest_arrival_settles_it(clinic.name, site.stop)
  }

  sms.fits(essentials(clinic, site, longest_arrival))
}

fn time_details(trip: Trip) -> List<Text> {
  arrival = LocalTime { minute: trip.arrival }
  var sentences: List<Text> = [
    "Leave at {time_near(arrival, LocalTime { minute: trip.departure })}.",
  ]
  if trip.too_late is some(minute) {
    sentences.push("Be there before {time_near(arrival, LocalTime { minute })}.")
  }

  sentences
}

fn contact_details(clinic: Clinic, site: Site) -> List<Text> {
  var sentences = List<Text>()
  if site.address is some(address) { sentences.push("{address}.") }
  if clinic.phone is some(phone) { sentences.push("Tel {phone}") }
  sentences
}

// Names the weekday too, if it isn't the day of the arrival.
fn time_near(arrival: LocalTime, other: LocalTime) -> Text {
  claim result == nearby_spelling(arrival.minute, other.minute)

  if other.date() == arrival.date() { return "{other.clock()}" }
  "{other.clock()} on {weekday_of(other.date().day_number()).title}"
}

pub fn message(clinic: Clinic, trip: Trip) -> Message {
  proved require trip.site < clinic.sites.size
  spec place = clinic.sites[trip.site]
  proved require always_fits(clinic.name, place.stop)
  claim sms.is_one_text(result.text)
  claim result.text.bytes.starts_with(opening(clinic.name, place.stop, trip.arrival))
  claim result.text == full_spelling(clinic.name, place.stop, place.address, clinic.phone, trip)
  claim result.times_left_out == times_spelling(clinic.name, place.stop, trip)
  claim result.contacts_left_out.map(detail => detail.bytes)
    == contacts_spelling(clinic.name, place.stop, place.address, clinic.phone, trip)

  site = clinic.sites[trip.site]
  start = essentials(clinic, site, LocalTime { minute: trip.arrival })
  (with_times, times_left_out) = sms.compose(start, time_details(trip))
  (text, contacts_left_out) = sms.compose(with_times, contact_details(clinic, site))
  Message { text, times_left_out: times_left_out.join(" "), contacts_left_out }
}

// A message says nothing of a clinic's sessions, closures or equipment, and so names none of their
// services. It isn't given the query at all.
pub proof fn only_labels_are_told(one: Clinic, other: Clinic, trip: Trip) {
  require trip.site < one.sites.size, trip.site < other.sites.size

  spec here = one.sites[trip.site]
  spec there = other.sites[trip.site]

  require one.name == other.name, one.phone == other.phone
  require here.stop == there.stop, here.address == there.address
  require always_fits(one.name, here.stop)

  claim message(one, trip) == message(other, trip)
}
