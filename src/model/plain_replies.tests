// Replies in worlds where an open door is all that a trip takes.
import ./compare { expect_hard_cases, expect_models_reply }
import ./draw { draw_world }
import ./world { World, day, week }

// Returns each hard case, and whether it's in this world's reply.
fn World.hard_cases(self) -> List<(Text, Bool)> {
  visits = @best_visits()
  start = @request.departure()
  kept = visits.map(visit => @details(visit).map(detail => @message(visit).contains(detail)))
  [
    ("a later stop of a round", visits.any(visit => visit.place > 0)),
    ("a second week", visits.any(visit => visit.arrival >= start + week)),
    (
      "the last minute of five weeks",
      visits.any(visit => visit.arrival - visit.travel == start + 5 * week - 1),
    ),
    ("a minute past five weeks", visits != @best_visits(search: 5 * week + 1)),
    ("no deadline", visits.any(visit => visit.stops_at is none)),
    ("a warning of the directory's end", visits.any(visit => visit.stops_at == @end)),
    ("a night's ride", visits.any(visit => visit.travel > visit.arrival % day)),
    ("a tie", visits.size > 1 and visits[0].arrival == visits[1].arrival),
    ("no schedule", start >= @end),
    ("nothing before the directory ends", visits == [] and start < @end < start + 5 * week),
    ("nothing in five weeks", visits == [] and start + 5 * week < @end),
    ("nothing, for a past departure", visits == [] and @request.asked < start < @end - 5 * week),
    ("nothing before a midnight", visits == [] and start < @end and @searched_until() % day == 0),
    ("every detail", kept.has([true, true, true, true])),
    ("no detail", kept.has([false, false, false, false])),
    ("a detail after one that's dropped", kept.any(each => not each[0] and each.has(true))),
    ("a note with both sentences", visits.any(visit => @times_left_out(visit).size == 2)),
    (
      "a note with just a warning",
      visits.any(visit => visit.stops_at is not none and @times_left_out(visit).size == 1),
    ),
    (
      "a note with no warning",
      visits.any(visit => visit.stops_at is none and @times_left_out(visit) != []),
    ),
    ("several notes", visits.count(visit => @times_left_out(visit) != []) > 1),
    ("a message of 280 bytes", visits.any(visit => @message(visit).size >= 280)),
  ]
}

test "every reply in a plain world is the one that the model gives" (seed: u32) {
  set_time_limit(120s)
  expect_models_reply(draw_world(seed))
}

test "the plain worlds meet each of their hard cases five times, and the server gets those right" {
  set_time_limit(120s)
  expect_hard_cases(300, draw_world, World.hard_cases)
}
