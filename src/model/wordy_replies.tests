// Replies in worlds with long addresses and phone numbers.
import random { Rng }
import ./compare { expect_hard_cases }
import ./draw { draw_optional_label, draw_world, one_in }
import ./world { World, is_time, service_names }

// Draws a world whose addresses are directions, so that a reply often can't hold them all.
fn draw_wordy_world(seed: u32) -> World {
  var world = draw_world(seed), rng = random.new(seed +% 2)
  if one_in(edit rng, 2) {
    for service in service_names { world.visit_minutes[service] = 1 }
  }

  for edit provider in world.providers {
    provider.phone = draw_optional_label(edit rng, 150)
    for edit place in provider.places { place.address = draw_optional_label(edit rng, 600) }
  }

  if one_in(edit rng, 3) { world.stretch_address(reply_size: 1200 + rng.below(2)) }
  world
}

// Lengthens the first option's address, until a reply with every detail would be about this size.
fn World.stretch_address(edit self, reply_size: Int) {
  visits = @best_visits()
  best = visits.first() else return
  spare = reply_size - @reply_with(visits, visits.map(visit => @left_out(visit))).size
  edit place = @providers[best.provider].places[best.place]
  if spare > 0 and edit place.address is some(address) { address.add("a".repeat(spare)) }
}

// Returns each hard case of addresses and phone numbers, and whether it's in this world's reply.
fn World.contact_cases(self) -> List<(Text, Bool)> {
  visits = @best_visits()
  notes = @notes(visits)
  given = List.filled_by(visits.size, i => @left_out(visits[i]).map(detail => notes[i].has(detail)))
  in_order = given.flat_map(each => each)
  first_dropped = in_order.find(false) else in_order.size
  [
    ("a note with all four details", notes.any(note => note.size == 4)),
    ("a note with no times", notes.any(note => note != [] and not note.any(is_time))),
    ("a later stop's note", given.size > 0 and visits[0].place > 0 and given[0].has(true)),
    (
      "three notes that are complete",
      notes.count(note => note != []) == 3 and not in_order.has(false),
    ),
    ("a note that has no room at all", given.any(each => each != [] and not each.has(true))),
    ("a detail after one that has no room", in_order[first_dropped..].has(true)),
    ("no room, with HOME lines", in_order.has(false) and @visit_length() > 0),
    ("a reply that's just full", @reply_with(visits, notes).size == 1200),
    ("one byte too many", @reply_with(visits, visits.map(visit => @left_out(visit))).size == 1201),
  ]
}

test "the wordy worlds meet each of their hard cases five times, and the server gets those right" {
  set_time_limit(120s)
  expect_hard_cases(400, draw_wordy_world, World.contact_cases)
}
