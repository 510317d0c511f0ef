// Replies in worlds with taxi hours, visit lengths and limits.
import random { Rng }
import ./compare { expect_hard_cases, expect_models_reply }
import ./draw { draw_time, draw_world, one_in }
import ./world { Hours, Period, Provider, Taxis, Visit, World, area_names, day, service_names }

fn draw_weekdays(edit rng: Rng) -> List<Int> {
  if one_in(edit rng, 2) { return [0, 1, 2, 3, 4, 5, 6] }
  List.filled_by(1 + rng.below(6), _ => rng.below(7))
}

fn draw_part_of_day(edit rng: Rng) -> Period {
  from = draw_time(edit rng, 0, day - 1)
  Period { from, until: draw_time(edit rng, from + 1, day) }
}

// Its two sessions touch at midnight, and the first is short and may have a queue cutoff.
fn Provider.open_at_night(edit self, edit rng: Rng) {
  opens = day - 1 - rng.below(180)
  evening = Hours {
    services: ["nurse", "xray", "dentist"],
    weekdays: [0, 1, 2, 3, 4, 5, 6],
    dates: [],
    opens,
    cutoff: draw_time(edit rng, opens + 1, day),
    closes: day,
  }

  closes = draw_time(edit rng, 180, day)
  @places.truncate(1)
  for edit place in @places {
    place.hours = [evening, Hours { ..evening, opens: 0, cutoff: closes, closes }]
  }
}

// Draws a world in which a trip takes more than an open door.
fn draw_strict_world(seed: u32) -> World {
  var world = draw_world(seed), rng = random.new(seed +% 1)
  world.providers.truncate(4)
  if one_in(edit rng, 3) and edit world.providers.first() is some(provider) {
    provider.open_at_night(edit rng)
    world.request.asked = world.request.departure() / day * day + 20 * 60
  }

  for service in service_names {
    if one_in(edit rng, 5) { continue }
    world.visit_minutes[service] = match rng.below(8) {
      0 => 480
      1 | 2 => rng.below(60)
      else => draw_time(edit rng, 0, 181)
    }
  }

  for area in area_names {
    if one_in(edit rng, 3) { continue }
    world.taxis[area] = List.filled_by(1 + rng.below(4), _ => Taxis {
      weekdays: draw_weekdays(edit rng),
      hours: draw_part_of_day(edit rng),
    })
  }

  if one_in(edit rng, 4) { world.request.ride = draw_time(edit rng, 0, 181) }
  if one_in(edit rng, 3) { world.request.weekdays = draw_weekdays(edit rng) }
  if one_in(edit rng, 3) { world.request.hours = draw_part_of_day(edit rng) }
  if one_in(edit rng, 3) { world.tighten(edit rng) }
  world
}

// Moves the ride's limit and the directory's end, or else the taxi home, to within a minute of
// ruling out the best trip.
fn World.tighten(edit self, edit rng: Rng) {
  visits = @best_visits()
  best = visits.first() else return
  visit_end = best.arrival + @visit_length() + rng.below(3) - 1
  if one_in(edit rng, 3) {
    @request.ride = best.travel
    @end = visit_end
    return
  }

  starts = [best.arrival - best.travel, visit_end + 360]
  @taxis[area_names[@request.area]] = starts.map(start => Taxis {
    weekdays: [start / day % 7],
    hours: Period { from: start % day, until: start % day + 1 },
  })
}

// Returns each hard case of taxis, visits and limits, and whether it's in this world's reply.
fn World.strict_cases(self) -> List<(Text, Bool)> {
  visits = @best_visits()
  length = @visit_length()
  waits = visits.map(visit => visit.home - visit.travel - length - visit.arrival)
  [
    ("a wait for the taxi home", waits.any(wait => 0 < wait < 360)),
    ("a wait of just six hours", waits.has(360)),
    ("a visit over midnight", visits.any(visit => visit.arrival % day + length > day)),
    ("home after the directory ends", visits.any(visit => visit.home > @end)),
    (
      "a visit past the queue cutoff",
      visits.any(visit => length > 0 and not @is_open_to(visit, visit.arrival + length - 1)),
    ),
    (
      "a warning while the door is open",
      visits.any(visit => visit.stops_at is some(stop) and @is_open_to(visit, stop)),
    ),
    ("the first taxi out", visits.any(visit => not @has_taxi(visit.arrival - visit.travel - 1))),
    (
      "the first minute that the caller is free",
      visits.any(visit => not @request.can_leave(visit.arrival - visit.travel - 1)),
    ),
    (
      "a trip within days and hours",
      visits != [] and @request.weekdays is not none and @request.hours is not none,
    ),
    ("a ride of just the limit", visits.any(visit => @request.ride == visit.travel)),
  ]
}

fn World.is_open_to(self, visit: Visit, minute: Int) -> Bool {
  provider = @providers[visit.provider]
  @can_give_all(provider, provider.places[visit.place], minute, is_inside: false)
}

test "every reply in a strict world is the one that the model gives" (seed: u32) {
  set_time_limit(120s)
  expect_models_reply(draw_strict_world(seed))
}

test "the strict worlds meet each of their hard cases five times, and the server gets those right" {
  set_time_limit(120s)
  expect_hard_cases(400, draw_strict_world, World.strict_cases)
}
