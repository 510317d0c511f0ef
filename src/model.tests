// Compares the whole path, from the directory's JSON to the reply, with a model that tries every
// minute. The model shares no code with the server.
import random { Rng }
import ./directory
import ./helpers { at }
import ./live { Edition }
import ./protocol

// Times are minutes from the start of Monday 4 January 2027. The world lasts for three days.
const day = 1440
const end = 3 * day
const day_names = ["Mon", "Tue", "Wed", "Thu"]
const service_names = ["nurse", "xray"]

data Period { from: Int, until: Int }
data Hours { service: Text, day: Int, is_weekly: Bool, opens: Int, cutoff: Int, closes: Int }
data Shut { period: Period, service: Text? }
data Place { travel: Int, hours: List<Hours>, shut: List<Shut>, block: Int, needs_power: Text }
data World { places: List<Place>, cuts: List<List<Period>> }

fn World.can_give(self, place: Place, service: Str, minute: Int) -> Bool {
  for shut in place.shut {
    if (shut.service else service) == service and shut.period.holds(minute) { return false }
  }

  if place.needs_power == service and @cuts[place.block].any(cut => cut.holds(minute)) {
    return false
  }

  place.hours.any(
    hours => hours.service == service
      and hours.day * day + hours.opens <= minute < hours.day * day + hours.cutoff
  )
}

fn Period.holds(self, minute: Int) -> Bool { @from <= minute < @until }

fn World.expected_reply(self, services: [Text], departure: Int) -> Text {
  var options = List<(Int, Int, Text)>()
  for i, place in @places {
    var arrival = departure + place.travel
    while arrival < end and not services.all(each => @can_give(place, each, arrival)) {
      arrival += 1
    }

    if arrival >= end { continue }

    var stop = arrival
    while stop < end and services.all(each => @can_give(place, each, stop)) { stop += 1 }

    date = "{day_names[arrival / day]} {4 + arrival / day} Jan 2027"
    var text = "C{i}: arrive {date} {clock(arrival % day)}. Leave at {near(arrival, arrival - place.travel)}."
    if stop < end and stop - arrival < day { text.add(" Be there before {near(arrival, stop)}.") }
    options.push((arrival, place.travel, "{text}\n"))
  }

  lines = options.sorted().first_items(3).map(option => option.2)
  "OK 1 {lines.size}\n{lines.join("")}"
}

fn clock(minute: Int) -> Text { "{(minute / 60).zero_pad(2)}:{(minute % 60).zero_pad(2)}" }

fn near(arrival: Int, minute: Int) -> Text {
  clock(minute % day)
    + if minute / day == arrival / day { "" } else { " on {day_names[minute / day]}" }
}

fn timestamp(minute: Int) -> Text { "2027-01-0{4 + minute / day}T{clock(minute % day)}" }

fn Period.json_fields(self) -> Text {
  "\"from\": \"{timestamp(@from)}\", \"until\": \"{timestamp(@until)}\""
}

fn Hours.json(self) -> Text {
  held = if @is_weekly {
    "\"days\": [\"{day_names[@day].lower_ascii()}\"]"
  } else {
    "\"dates\": [\"2027-01-0{4 + @day}\"]"
  }

  cutoff = if @cutoff < @closes { "\"queue_cutoff\": \"{clock(@cutoff)}\"," } else { "" }
  """
    \{ "services": ["{@service}"], {held}, {cutoff}
      "opens": "{clock(@opens)}", "closes": "{clock(@closes)}" }
    """
}

fn Shut.json(self) -> Text {
  services = if @service is some(service) { ", \"services\": [\"{service}\"]" } else { "" }
  "\{ {@period.json_fields()}{services} }"
}

fn Place.json(self, name: Str) -> Text {
  """
    \{ "name": "{name}", "closures": [{@shut.map(shut => shut.json()).join(",")}], "sites": [\{
      "travel_minutes": \{ "river": {@travel} },
      "power_block": "b{@block}", "needs_power": ["{@needs_power}"],
      "sessions": [{@hours.map(hours => hours.json()).join(",")}] }] }
    """
}

fn World.json(self) -> Text {
  blocks = @cuts.map(cuts => cuts.map(cut => "\{ {cut.json_fields()} }").join(","))
  clinics = List.filled_by(@places.size, i => @places[i].json("C{i}"))
  """
    \{ "valid_until": "{timestamp(end)}", "areas": ["river"], "services": ["nurse", "xray"],
      "power_cuts": \{ "b0": [{blocks[0]}], "b1": [{blocks[1]}] }, "clinics": [{clinics.join(",")}] }
    """
}

// Times fall on or next to every third hour, so that they often tie or just miss each other.
fn draw_time(edit rng: Rng, from: Int, to: Int) -> Int {
  (from + rng.below((to - from) / 180 + 2) * 180 + rng.below(3) - 1).clamp(from, to)
}

fn draw_period(edit rng: Rng) -> Period {
  from = draw_time(edit rng, 0, end - 1)
  Period { from, until: draw_time(edit rng, from + 1, min(from + day, end)) }
}

fn draw_service(edit rng: Rng) -> Text { service_names[rng.below(2)] }

fn draw_hours(edit rng: Rng) -> Hours {
  opens = draw_time(edit rng, 0, day / 2)
  closes = draw_time(edit rng, opens + 1, day)
  cutoff = if rng.below(2) == 0 { closes } else { draw_time(edit rng, opens + 1, closes) }
  Hours {
    service: draw_service(edit rng),
    day: rng.below(3),
    is_weekly: rng.below(2) == 0,
    opens,
    cutoff,
    closes,
  }
}

fn draw_place(edit rng: Rng) -> Place {
  Place {
    travel: draw_time(edit rng, 0, 180),
    hours: List.filled_by(rng.below(12), _ => draw_hours(edit rng)),
    shut: List.filled_by(rng.below(3), _ => Shut {
      period: draw_period(edit rng),
      service: if rng.below(2) == 0 { none } else { draw_service(edit rng) },
    }),
    block: rng.below(2),
    needs_power: draw_service(edit rng),
  }
}

test "every reply is the one that the model gives" (seed: u32) {
  var rng = random.new(seed)
  world = World {
    places: List.filled_by(rng.below(7), _ => draw_place(edit rng)),
    cuts: List.filled_by(2, _ => List.filled_by(rng.below(4), _ => draw_period(edit rng))),
  }

  edition = Edition { directory: Frozen.of(directory.parse(world.json())) }
  now = draw_time(edit rng, 0, day)
  asked = draw_time(edit rng, 0, 2 * day)
  services = List.filled_by(1 + rng.below(2), _ => draw_service(edit rng))
  request = "FIND 1 river {services.join(",")} {timestamp(asked)}".pad_end(400)
  expect protocol.answer(edition, at(timestamp(now)), request)
    == world.expected_reply(services, max(asked, now))
}
