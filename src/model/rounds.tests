// Which mobile clinics' rounds are refused, and what the log says.
import random { Rng }
import ../directory
import ./draw { draw_place, draw_services, draw_time, draw_world }
import ./json { json_of }
import ./world { Hours, Place, Provider, World, day, day_names, iso_date }

// Draws a world of one mobile clinic, whose stops' hours often touch or just overlap.
fn draw_round_world(seed: u32) -> World {
  var world = draw_world(seed), rng = random.new(seed +% 3)
  places = List.filled_by(2 + rng.below(4), index => Place {
    ..draw_place(edit rng, world.request.departure(), 0, 1),
    stop: "Stop {index}",
    hours: List.filled_by(rng.below(4), _ => draw_stop_hours(edit rng)),
  })

  World { ..world, providers: [Provider { name: "Van", phone: none, places, shut: [] }] }
}

fn draw_stop_hours(edit rng: Rng) -> Hours {
  opens = draw_time(edit rng, 0, day - 1)
  closes = draw_time(edit rng, opens + 1, min(opens + 361, day))
  weekdays = List.filled_by(rng.below(3), _ => rng.below(7))
  dates = List.filled_by(rng.below(3) + Int(weekdays.is_empty()), _ => rng.below(14))
  cutoff = draw_time(edit rng, opens + 1, closes)
  Hours { services: draw_services(edit rng, 1), weekdays, dates, opens, cutoff, closes }
}

fn Place.is_staffed(self, minute: Int) -> Bool {
  @hours.any(hours => hours.opens <= minute % day < hours.closes and hours.are_on(minute / day))
}

fn Place.clashes_on(self, other: Place, date: Int) -> Bool {
  for minute in date * day..(date + 1) * day {
    if @is_staffed(minute) and other.is_staffed(minute) { return true }
  }

  false
}

// Returns the first stop that clashes with an earlier one, after the first of those. A round's
// dates are all in the first two weeks.
fn Provider.first_clash(self) -> (Int, Int)? {
  for later, place in @places {
    for earlier, other in @places[..later] {
      for date in 0..14 {
        if place.clashes_on(other, date) { return (earlier, later) }
      }
    }
  }

  none
}

// Returns the ways to say when two stops clash. A date won't do if they clash every week, as they
// do if it happens in the third, since taking that date out wouldn't mend the file.
fn Place.clash_days(self, other: Place) -> List<Text> {
  var weekdays = List<Text>(), dates = List<Text>()
  for date in 0..21 {
    if not @clashes_on(other, date) { continue }
    if date < 14 {
      dates.push("on {iso_date(date)}")
    } else {
      weekdays.push("every {day_names[date % 7].lower_ascii()}")
    }
  }

  if weekdays.is_empty() { dates } else { weekdays }
}

test "a round is refused just when it's at two stops in one minute, and the log says where and when" {
  set_time_limit(120s)
  var refused = 0, weekly = 0
  for seed in 0..600 {
    world = draw_round_world(u32(seed))
    van = world.providers[0]
    clash = van.first_clash()
    _ = directory.parse(json_of(world)) catch mistake {
      (earlier, later) = clash else panic("a good round was refused")
      start = "\"Van\": it can't be at \"Stop {earlier}\" and \"Stop {later}\" at the same time"
      days = van.places[earlier].clash_days(van.places[later])
      expect days.map(when => "{start}, as it is {when}").has("{mistake}")
      refused += 1
      weekly += Int(days[0].starts_with("every"))
      continue
    }

    expect clash is none
  }

  expect 150 <= refused <= 450 and 50 <= weekly <= refused - 50
}
