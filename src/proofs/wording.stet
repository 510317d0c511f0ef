// Lemmas about the wording of a message.
part of wording

proof fn arrival_is_short_and_plain(at: Minute) {
  claim sms.is_plain(arrival_spelling(at))
  claim 30 <= arrival_spelling(at).size <= 31
}

proof fn longest_arrival_settles_it(name: Str, stop: Label?) {
  claim sms.is_one_text(opening(name, stop, longest_arrival.minute)) == always_fits(name, stop)

  spec place = place_spelling(name, stop)
  spec longest = arrival_spelling(longest_arrival.minute)
  prove longest.size == 31
  arrival_is_short_and_plain(longest_arrival.minute)
  prove every at: Minute {
    if sms.is_one_text(place + longest) { sms.is_one_text(place + arrival_spelling(at)) }
  } by {
    arrival_is_short_and_plain(at)
    sms.shorter_ending_fits(place, longest, arrival_spelling(at))
  }
}

pub proof fn message_is_small(name: Str, stop: Label?, arrival: Minute, text: Str) {
  require sms.is_one_text(text), text.bytes.starts_with(opening(name, stop, arrival))
  claim text.size <= sizes.max_message_size

  spec rest = text.bytes[opening(name, stop, arrival).size..]
  arrival_is_short_and_plain(arrival)
  sms.one_text_is_small(place_spelling(name, stop), arrival_spelling(arrival), rest)
}

proof fn label_is_one_line(label: Label) { claim not label.has('\n') }

proof fn nearby_is_one_line(arrival: Minute, other: Minute) {
  claim not nearby_spelling(arrival, other).has('\n')
}

pub proof fn message_is_one_line(
  name: Label,
  stop: Label?,
  address: Label?,
  phone: Label?,
  trip: Trip,
) {
  claim not full_spelling(name, stop, address, phone, trip).has('\n')

  label_is_one_line(name)
  if stop is some(label) { label_is_one_line(label) }
  if address is some(label) { label_is_one_line(label) }
  if phone is some(label) { label_is_one_line(label) }
}

pub proof fn times_are_one_short_line(name: Str, stop: Label?, trip: Trip) {
  claim not times_spelling(name, stop, trip).has('\n')
  claim times_spelling(name, stop, trip).size <= sizes.max_times_size

  nearby_is_one_line(trip.arrival, trip.departure)
}

pub proof fn contacts_are_one_line(
  name: Str,
  stop: Label?,
  address: Label?,
  phone: Label?,
  trip: Trip,
) {
  spec contacts = contacts_spelling(name, stop, address, phone, trip)
  claim contacts.size <= 2
  claim every detail in contacts { detail.size > 0 and not detail.has('\n') }

  if address is some(label) { label_is_one_line(label) }
  if phone is some(label) { label_is_one_line(label) }
}

pub proof fn no_contact_is_lost(
  name: Str,
  stop: Label?,
  address: Label?,
  phone: Label?,
  trip: Trip,
) {
  spec text = full_spelling(name, stop, address, phone, trip)
  spec contacts = contacts_spelling(name, stop, address, phone, trip)
  claim if address is some(street) {
    text.contains(street.bytes + ".") or contacts.has(street.bytes + ".")
  }

  claim if phone is some(number) {
    text.contains("Tel " + number.bytes) or contacts.has("Tel " + number.bytes)
  }
}

pub proof fn no_time_is_lost(name: Str, stop: Label?, address: Label?, phone: Label?, trip: Trip) {
  spec text = full_spelling(name, stop, address, phone, trip)
  spec note = times_spelling(name, stop, trip)
  spec leave = leave_spelling(trip)
  claim text.contains(leave) or note.starts_with(leave)
  claim if trip.too_late is some(end) {
    text.contains(warning_spelling(trip, end)) or note.ends_with(warning_spelling(trip, end))
  }
}
