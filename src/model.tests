// Compares the whole path, from the directory's JSON to the reply, with a model that tries every
// minute. The model shares no code with the server.
import random { Rng }
import ./directory
import ./helpers { at }
import ./live { Edition }
import ./protocol

// Times are minutes from the start of Monday 27 December 2027, so a world spans a new year and a
// leap day.
const day = 1440
const week = 7 * day
const day_names = ["Mon", "Tue", "Wed", "Thu", "Fri", "Sat", "Sun"]
const area_names = ["river", "coast"]
const service_names = ["nurse", "xray", "dentist"]

data Month { year: Int, number: Int, name: Text, days: Int }

const months: List<Month> = [
  Month { year: 2027, number: 12, name: "Dec", days: 31 },
  Month { year: 2028, number: 1, name: "Jan", days: 31 },
  Month { year: 2028, number: 2, name: "Feb", days: 29 },
  Month { year: 2028, number: 3, name: "Mar", days: 31 },
  Month { year: 2028, number: 4, name: "Apr", days: 30 },
]

data Period { from: Int, until: Int }

data Hours {
  services: List<Text>,
  weekdays: List<Int>,
  dates: List<Int>,  // days from the start
  opens: Int,
  cutoff: Int,
  closes: Int,
}

data Shut { period: Period, services: List<Text>? }

data Place {
  stop: Text?,
  travel: List<Int?>,  // from each area
  hours: List<Hours>,
  block: Int?,
  needs_power: List<Text>,
}

data Provider { name: Text, places: List<Place>, shut: List<Shut> }
data Request { area: Int, services: List<Text>, asked: Int, now: Int }
data World { providers: List<Provider>, cuts: List<List<Period>>, end: Int, request: Request }
data Visit { provider: Int, place: Int, travel: Int, arrival: Int, stops_at: Int? }

fn Period.holds(self, minute: Int) -> Bool { @from <= minute < @until }

fn Hours.are_on(self, date: Int) -> Bool { @weekdays.has(date % 7) or @dates.has(date) }

fn Request.departure(self) -> Int { max(@asked, @now) }

fn World.can_give(self, provider: Provider, place: Place, service: Str, minute: Int) -> Bool {
  if not place.hours.any(
    hours => hours.opens <= minute % day < hours.cutoff
      and hours.are_on(minute / day)
      and hours.services.has(service)
  ) {
    return false
  }

  for shut in provider.shut {
    if shut.period.holds(minute) and (shut.services?.has(service) else true) { return false }
  }

  block = place.block else return true
  not (place.needs_power.has(service) and @cuts[block].any(cut => cut.holds(minute)))
}

fn World.can_give_all(self, provider: Provider, place: Place, minute: Int) -> Bool {
  for service in @request.services {
    if not @can_give(provider, place, service, minute) { return false }
  }

  true
}

fn World.first_visit(self, provider_index: Int, place_index: Int, search: Int) -> Visit? {
  provider = @providers[provider_index]
  place = provider.places[place_index]
  travel = try place.travel[@request.area]
  start = @request.departure() + travel
  limit = min(@request.departure() + search, @end)
  for date in start / day..=limit / day {
    // Skipping the days that lack a service keeps the test quick.
    if @request.services.any(
      service => not place.hours.any(hours => hours.are_on(date) and hours.services.has(service))
    ) {
      continue
    }

    for arrival in max(start, date * day)..min(limit, (date + 1) * day) {
      if not @can_give_all(provider, place, arrival) { continue }

      var stop = arrival
      horizon = min(arrival + day, @end)
      while stop < horizon and @can_give_all(provider, place, stop) { stop += 1 }
      stops_at: Int? = if stop < horizon { stop } else { none }
      return Visit { provider: provider_index, place: place_index, travel, arrival, stops_at }
    }
  }

  none
}

// Ranks the visits to every stop together, and takes each clinic's first.
fn World.best_visits(self, search: Int = 5 * week) -> List<Visit> {
  var visits = List<Visit>()
  for i, provider in @providers {
    for j in 0..provider.places.size {
      if @first_visit(i, j, search) is some(visit) { visits.push(visit) }
    }
  }

  var best = List<Visit>()
  for visit in visits.sorted_by(visit => (visit.arrival, visit.travel, visit.provider)) {
    if best.size < 3 and not best.any(other => other.provider == visit.provider) {
      best.push(visit)
    }
  }

  best
}

fn World.message(self, visit: Visit) -> Text {
  provider = @providers[visit.provider]
  place = provider.places[visit.place]
  arrival = visit.arrival
  (month, number) = calendar(arrival / day)
  var text = provider.name + if place.stop is some(stop) { " at {stop}" } else { "" }
  text.add(": arrive {day_names[arrival / day % 7]} {number} {month.name} {month.year}")
  text.add(" {clock(arrival % day)}. Leave at {near(arrival, arrival - visit.travel)}.")
  if visit.stops_at is some(stop) { text.add(" Be there before {near(arrival, stop)}.") }
  text
}

fn World.expected_reply(self) -> Text {
  if @request.departure() >= @end { return "ERROR 1 no-schedule\n" }
  lines = @best_visits().map(visit => "{@message(visit)}\n")
  "OK 1 {lines.size}\n{lines.join("")}"
}

// Returns the month, and the day of it.
fn calendar(date: Int) -> (Month, Int) {
  var number = 27 + date
  for month in months {
    if number <= month.days { return (month, number) }
    number -= month.days
  }

  panic("a world ends before May")
}

fn clock(minute: Int) -> Text { "{(minute / 60).zero_pad(2)}:{(minute % 60).zero_pad(2)}" }

fn near(arrival: Int, minute: Int) -> Text {
  clock(minute % day)
    + if minute / day == arrival / day { "" } else { " on {day_names[minute / day % 7]}" }
}

fn iso_date(date: Int) -> Text {
  (month, number) = calendar(date)
  "{month.year}-{month.number.zero_pad(2)}-{number.zero_pad(2)}"
}

fn timestamp(minute: Int) -> Text { "{iso_date(minute / day)}T{clock(minute % day)}" }

fn json_list(texts: [Text]) -> Text { "[{texts.map(text => "\"{text}\"").join(",")}]" }

// Returns a field and a comma, or nothing.
fn json_field(name: Str, value: Text?) -> Text {
  if value is some(text) { "\"{name}\": \"{text}\"," } else { "" }
}

fn Period.json_fields(self) -> Text {
  "\"from\": \"{timestamp(@from)}\", \"until\": \"{timestamp(@until)}\""
}

fn Hours.json(self) -> Text {
  cutoff: Text? = if @cutoff < @closes { clock(@cutoff) } else { none }
  """
    \{ "services": {json_list(@services)}, "dates": {json_list(@dates.map(iso_date))},
      "days": {json_list(@weekdays.map(weekday => day_names[weekday].lower_ascii()))},
      {json_field("queue_cutoff", cutoff)} "opens": "{clock(@opens)}", "closes": "{clock(@closes)}" }
    """
}

fn Shut.json(self) -> Text {
  services = if @services is some(listed) { ", \"services\": {json_list(listed)}" } else { "" }
  "\{ {@period.json_fields()}{services} }"
}

fn Place.json(self) -> Text {
  var travel = List<Text>()
  for area, minutes in @travel {
    if minutes is some(known) { travel.push("\"{area_names[area]}\": {known}") }
  }

  """
    \{ {json_field("stop", @stop)} "travel_minutes": \{ {travel.join(",")} },
      {json_field("power_block", @block.map(block => "b{block}"))}
      "needs_power": {json_list(@needs_power)},
      "sessions": [{@hours.map(hours => hours.json()).join(",")}] }
    """
}

fn Provider.json(self) -> Text {
  """
    \{ "name": "{@name}", "closures": [{@shut.map(shut => shut.json()).join(",")}],
      "sites": [{@places.map(place => place.json()).join(",")}] }
    """
}

fn World.json(self) -> Text {
  blocks = @cuts.map(cuts => cuts.map(cut => "\{ {cut.json_fields()} }").join(","))
  """
    \{ "valid_until": "{timestamp(@end)}",
      "areas": ["river", "coast"], "services": ["nurse", "xray", "dentist"],
      "power_cuts": \{ "b0": [{blocks[0]}], "b1": [{blocks[1]}] },
      "clinics": [{@providers.map(provider => provider.json()).join(",")}] }
    """
}

fn one_in(edit rng: Rng, count: Int) -> Bool { rng.below(count) == 0 }

// Times fall on or next to every third hour, so that they often tie or just miss each other.
fn draw_time(edit rng: Rng, from: Int, to: Int) -> Int {
  ((from / 180 + rng.below((to - from) / 180 + 2)) * 180 + rng.below(3) - 1).clamp(from, to)
}

// Most periods are in the first days of the search, where they make a difference. Some last until
// about its last minute.
fn draw_period(edit rng: Rng, departure: Int) -> Period {
  from = draw_time(edit rng, max(departure - day, 0), departure + 2 * day)
  match rng.below(8) {
    0 => Period { from: 0, until: departure + 5 * week + rng.below(3) - 1 }
    1 => Period { from, until: draw_time(edit rng, from + 1, from + 6 * week) }
    else => Period { from, until: draw_time(edit rng, from + 1, from + day) }
  }
}

fn draw_services(edit rng: Rng, most: Int) -> List<Text> {
  List.filled_by(1 + rng.below(most), _ => service_names[rng.below(3)])
}

// The hours are all within `part` of the day.
fn draw_hours(edit rng: Rng, departure: Int, part: Period) -> Hours {
  is_all_day = one_in(edit rng, 3)
  opens = if is_all_day { part.from } else { draw_time(edit rng, part.from, part.until - 1) }
  closes = if is_all_day { part.until } else { draw_time(edit rng, opens + 1, part.until) }
  cutoff = if one_in(edit rng, 3) { draw_time(edit rng, opens + 1, closes) } else { closes }
  weekdays = match rng.below(4) {
    0 => List.filled_by(7, weekday => weekday)
    1 => List.filled_by(1 + rng.below(3), _ => rng.below(7))
    else => []
  }

  dates = List.filled_by(
    rng.below(3) + Int(weekdays.is_empty()),
    _ => departure / day + rng.below(if one_in(edit rng, 2) { 3 } else { 38 }),
  )
  Hours { services: draw_services(edit rng, 5), weekdays, dates, opens, cutoff, closes }
}

fn draw_travel(edit rng: Rng) -> Int? {
  match rng.below(8) {
    0 => none
    1 => draw_time(edit rng, 0, day)
    else => draw_time(edit rng, 0, 180)
  }
}

// Each stop on a round has its own part of the day, so that a clinic is never at two at once.
fn draw_place(edit rng: Rng, departure: Int, index: Int, count: Int) -> Place {
  part = Period { from: index * day / count, until: (index + 1) * day / count }
  block: Int? = if one_in(edit rng, 4) { none } else { rng.below(2) }
  Place {
    stop: if count > 1 or one_in(edit rng, 4) { "S{index}" } else { none },
    travel: List.filled_by(2, _ => draw_travel(edit rng)),
    hours: List.filled_by(rng.below(6), _ => draw_hours(edit rng, departure, part)),
    block,
    needs_power: if block is none { [] } else { draw_services(edit rng, 2) },
  }
}

fn draw_provider(edit rng: Rng, departure: Int, index: Int) -> Provider {
  count = if one_in(edit rng, 2) { 1 } else { rng.below(4) }
  Provider {
    name: "C{index}",
    places: List.filled_by(count, place => draw_place(edit rng, departure, place, count)),
    shut: List.filled_by(rng.below(3), _ => Shut {
      period: draw_period(edit rng, departure),
      services: if one_in(edit rng, 2) { none } else { draw_services(edit rng, 2) },
    }),
  }
}

fn draw_world(seed: u32) -> World {
  var rng = random.new(seed)
  now = draw_time(edit rng, day, 9 * week)
  request = Request {
    area: rng.below(2),
    services: draw_services(edit rng, 3),
    asked: draw_time(edit rng, now - day, now + 2 * day),
    now,
  }

  departure = request.departure()
  known_for = if one_in(edit rng, 4) { 3 * day } else { 8 * week }
  World {
    providers: List.filled_by(rng.below(8), index => draw_provider(edit rng, departure, index)),
    cuts: List.filled_by(
      2,
      _ => List.filled_by(rng.below(4), _ => draw_period(edit rng, departure)),
    ),
    end: draw_time(edit rng, departure + known_for / (2 * week) * week, departure + known_for),
    request,
  }
}

fn World.expect_models_reply(self) {
  edition = Edition { directory: Frozen.of(directory.parse(@json())) }
  fields = "{area_names[@request.area]} {@request.services.join(",")} {timestamp(@request.asked)}"
  datagram = "FIND 1 {fields}".pad_end(400)
  expect protocol.answer(edition, at(timestamp(@request.now)), datagram) == @expected_reply()
}

test "every reply is the one that the model gives" (seed: u32) {
  set_time_limit(120s)
  draw_world(seed).expect_models_reply()
}

// Returns the names of the hard cases that are in this world's reply.
fn World.hard_cases(self) -> List<Text> {
  visits = @best_visits()
  start = @request.departure()
  cases = [
    ("a later stop of a round", visits.any(visit => visit.place > 0)),
    ("a second week", visits.any(visit => visit.arrival >= start + week)),
    ("the last minute of five weeks", visits.any(visit => visit.arrival == start + 5 * week - 1)),
    ("a minute past five weeks", visits != @best_visits(search: 5 * week + 1)),
    ("no deadline", visits.any(visit => visit.stops_at is none)),
    ("a night's ride", visits.any(visit => visit.travel > visit.arrival % day)),
    ("a tie", visits.size > 1 and visits[0].arrival == visits[1].arrival),
    ("no schedule", start >= @end),
  ]
  cases.filter(case => case.1).map(case => case.0)
}

test "the drawn worlds meet every hard case, and the server gets those right too" {
  set_time_limit(120s)
  var met = Set<Text>()
  for seed in 0..300 {
    world = draw_world(u32(seed))
    world.expect_models_reply()
    met.extend(world.hard_cases())
  }

  expect met.keys().sorted() == [
    "a later stop of a round",
    "a minute past five weeks",
    "a night's ride",
    "a second week",
    "a tie",
    "no deadline",
    "no schedule",
    "the last minute of five weeks",
  ]
}
