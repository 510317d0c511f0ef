// Lemmas about the wording of a message.
part of wording

proof fn arrival_is_short_and_plain(at: Minute) {
  claim sms.is_plain(arrival_spelling(at))
  claim arrival_spelling(at).size <= 31
}

proof fn longest_arrival_settles_it(name: Str, stop: Label?) {
  claim sms.is_one_text(opening(name, stop, longest_arrival.minute)) == always_fits(name, stop)

  spec place = place_spelling(name, stop)
  spec longest = arrival_spelling(longest_arrival.minute)
  prove longest.size == 31
  arrival_is_short_and_plain(longest_arrival.minute)
  prove every at: Minute {
    if sms.is_one_text(place + longest) { sms.is_one_text(place + arrival_spelling(at)) }
  } by {
    arrival_is_short_and_plain(at)
    sms.shorter_ending_fits(place, longest, arrival_spelling(at))
  }
}
