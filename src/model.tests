// Compares the whole path, from the directory's JSON to the reply, with a model that tries every
// minute. The model shares no code with the server.
import random { Rng }
import ./directory
import ./helpers { at }
import ./live { Edition }
import ./mistakes { Mistake }
import ./protocol

// Times are minutes from the start of Monday 27 December 2027, so a world spans a new year and a
// leap day.
const day = 1440
const week = 7 * day
const day_names = ["Mon", "Tue", "Wed", "Thu", "Fri", "Sat", "Sun"]
const area_names = ["river", "coast"]
const service_names = ["nurse", "xray", "dentist"]

// Labels are drawn from these. The first take one septet each, with one byte or two, and the second
// take two septets. The rest aren't in the GSM alphabet, and the last takes two units of UTF-16.
const one_septet = "aN7-@_éÑΩ"
const two_septets = "€[~"
const not_gsm = "êṱ’🏥"

data Month { year: Int, number: Int, name: Text, days: Int }

const months: List<Month> = [
  Month { year: 2027, number: 12, name: "Dec", days: 31 },
  Month { year: 2028, number: 1, name: "Jan", days: 31 },
  Month { year: 2028, number: 2, name: "Feb", days: 29 },
  Month { year: 2028, number: 3, name: "Mar", days: 31 },
  Month { year: 2028, number: 4, name: "Apr", days: 30 },
]

data Period { from: Int, until: Int }

data Hours {
  services: List<Text>,
  weekdays: List<Int>,
  dates: List<Int>,  // days from the start
  opens: Int,
  cutoff: Int,
  closes: Int,
}

data Taxis { weekdays: List<Int>, hours: Period }
data Shut { period: Period, services: List<Text>? }

data Place {
  stop: Text?,
  address: Text?,
  travel: List<Int?>,  // from each area
  hours: List<Hours>,
  block: Int?,
  needs_power: List<Text>,
}

data Provider { name: Text, phone: Text?, places: List<Place>, shut: List<Shut> }

data Request {
  area: Int,
  services: List<Text>,
  asked: Int,
  now: Int,
  ride: Int? = none,
  weekdays: List<Int>? = none,
  hours: Period? = none,
}

data World {
  providers: List<Provider>,
  cuts: List<List<Period>>,
  taxis: Map<Text, List<Taxis>>,
  visit_minutes: Map<Text, Int>,
  end: Int,
  is_stale: Bool,
  request: Request,
}

data Visit { provider: Int, place: Int, travel: Int, arrival: Int, stops_at: Int?, home: Int }

fn Period.holds(self, minute: Int) -> Bool { @from <= minute < @until }

fn Hours.are_on(self, date: Int) -> Bool { @weekdays.has(date % 7) or @dates.has(date) }

fn Request.departure(self) -> Int { max(@asked, @now) }

// Returns the first time to leave and the last to be home on that date, if the caller has any.
fn Request.free_time(self, date: Int) -> Period? {
  if @weekdays is none and @hours is none { return none }
  hours = @hours else Period { from: 0, until: day }
  Period { from: date * day + hours.from, until: date * day + hours.until }
}

fn Request.can_leave(self, minute: Int) -> Bool {
  free = @free_time(minute / day) else return true
  minute >= free.from and (@weekdays?.has(minute / day % 7) else true)
}

fn Request.limit_words(self) -> List<Text> {
  optional: List<Text?> = [
    @ride.map(minutes => "ride={minutes}"),
    @weekdays.map(days => "days={days.map(weekday => day_names[weekday].lower_ascii()).join(",")}"),
    @hours.map(hours => "hours={clock(hours.from)}-{clock(hours.until)}"),
  ]
  optional.filter_map(word => word)
}

// The queue cutoff means nothing to someone who is inside.
fn World.can_give(
  self,
  provider: Provider,
  place: Place,
  service: Str,
  minute: Int,
  is_inside: Bool,
) -> Bool {
  if not place.hours.any(
    hours => hours.opens <= minute % day < (if is_inside { hours.closes } else { hours.cutoff })
      and hours.are_on(minute / day)
      and hours.services.has(service)
  ) {
    return false
  }

  for shut in provider.shut {
    if shut.period.holds(minute) and (shut.services?.has(service) else true) { return false }
  }

  block = place.block else return true
  not (place.needs_power.has(service) and @cuts[block].any(cut => cut.holds(minute)))
}

fn World.can_give_all(
  self,
  provider: Provider,
  place: Place,
  minute: Int,
  is_inside: Bool,
) -> Bool {
  for service in @request.services {
    if not @can_give(provider, place, service, minute, is_inside) { return false }
  }

  true
}

fn World.visit_length(self) -> Int {
  @visit_minutes
    .filter_map((service, minutes) => if @request.services.has(service) { minutes } else { none })
    .sum()
}

fn World.can_finish(self, provider: Provider, place: Place, arrival: Int) -> Bool {
  if not @can_give_all(provider, place, arrival, is_inside: false) { return false }

  // A visit that fails mostly does so at its end, so going backward keeps the test quick.
  for minute in reverse arrival..arrival + @visit_length() {
    if minute >= @end or not @can_give_all(provider, place, minute, is_inside: true) {
      return false
    }
  }

  true
}

fn World.has_taxi(self, minute: Int) -> Bool {
  entries = @taxis.get(area_names[@request.area]) else return true
  entries.any(taxis => taxis.hours.holds(minute % day) and taxis.weekdays.has(minute / day % 7))
}

// `date` is the day of leaving.
fn World.home_time(self, date: Int, travel: Int, arrival: Int) -> Int? {
  visit_end = arrival + @visit_length()
  for start in visit_end..=visit_end + 360 {
    if not @has_taxi(start) { continue }
    if @request.free_time(date) is some(free) and start + travel > free.until { return none }
    return start + travel
  }

  none
}

fn World.first_visit(self, provider_index: Int, place_index: Int, search: Int) -> Visit? {
  provider = @providers[provider_index]
  place = provider.places[place_index]
  travel = try place.travel[@request.area]
  if @request.ride is some(longest) and travel > longest { return none }
  start = @request.departure() + travel
  limit = min(start + search, @end)
  for date in start / day..=limit / day {
    // Skipping the days that lack a service keeps the test quick.
    if @request.services.any(
      service => not place.hours.any(hours => hours.are_on(date) and hours.services.has(service))
    ) {
      continue
    }

    for arrival in max(start, date * day)..min(limit, (date + 1) * day) {
      leaving = arrival - travel
      if not (@has_taxi(leaving) and @request.can_leave(leaving)) { continue }
      if not @can_give_all(provider, place, arrival, is_inside: false) { continue }
      home = @home_time(leaving / day, travel, arrival) else continue
      if not @can_finish(provider, place, arrival) { continue }

      var stop = arrival
      horizon = arrival + day
      while stop < horizon
          and stop < @end
          and @can_finish(provider, place, stop)
          and @home_time(leaving / day, travel, stop) is not none {
        stop += 1
      }

      stops_at: Int? = if stop < horizon { stop } else { none }
      return Visit { provider: provider_index, place: place_index, travel, arrival, stops_at, home }
    }
  }

  none
}

// Ranks the visits to every stop together, and takes each clinic's first.
fn World.best_visits(self, search: Int = 5 * week) -> List<Visit> {
  var visits = List<Visit>()
  for i, provider in @providers {
    for j in 0..provider.places.size {
      if @first_visit(i, j, search) is some(visit) { visits.push(visit) }
    }
  }

  var best = List<Visit>()
  for visit in visits.sorted_by(visit => (visit.arrival, visit.travel, visit.provider)) {
    if best.size < 3 and not best.any(other => other.provider == visit.provider) {
      best.push(visit)
    }
  }

  best
}

fn fits(text: Str) -> Bool {
  var septets = 0, units = 0, is_gsm = true
  for char in text.chars {
    septets += if two_septets.contains("{char}") { 2 } else { 1 }
    units += if char == '🏥' { 2 } else { 1 }
    if not_gsm.contains("{char}") { is_gsm = false }
  }

  if is_gsm { septets <= 160 } else { units <= 70 }
}

fn title(name: Str, place: Place) -> Text {
  if place.stop is some(stop) { "{name} at {stop}" } else { name }
}

fn leaves_room(name: Str, places: [Place]) -> Bool {
  places.all(place => fits("{title(name, place)}: arrive Wed 29 Dec 2027 08:00."))
}

fn World.details(self, visit: Visit) -> List<Text> {
  provider = @providers[visit.provider]
  optional: List<Text?> = [
    "Leave at {near(visit.arrival, visit.arrival - visit.travel)}.",
    visit.stops_at.map(stop => "Be there before {near(visit.arrival, stop)}."),
    provider.places[visit.place].address.map(address => "{address}."),
    provider.phone.map(phone => "Tel {phone}"),
  ]
  optional.filter_map(detail => detail)
}

// Returns the message, and the details that it left out.
fn World.wording(self, visit: Visit) -> (Text, List<Text>) {
  provider = @providers[visit.provider]
  date = visit.arrival / day
  (month, number) = calendar(date)
  var text = title(provider.name, provider.places[visit.place])
  text.add(": arrive {day_names[date % 7]} {number} {month.name} {month.year}")
  text.add(" {clock(visit.arrival % day)}.")
  var left_out = List<Text>()
  for detail in @details(visit) {
    if fits("{text} {detail}") { text.add(" {detail}") } else { left_out.push(detail) }
  }

  (text, left_out)
}

fn World.message(self, visit: Visit) -> Text { @wording(visit).0 }

fn World.left_out(self, visit: Visit) -> List<Text> { @wording(visit).1 }

// No label that's drawn begins like this.
fn is_time(detail: Str) -> Bool {
  detail.starts_with("Leave at") or detail.starts_with("Be there before")
}

fn World.times_left_out(self, visit: Visit) -> List<Text> { @left_out(visit).filter(is_time) }

// Tries each address and phone number in the whole reply, and takes it back if that's too large.
fn World.notes(self, visits: [Visit]) -> List<List<Text>> {
  var notes = visits.map(visit => @times_left_out(visit))
  for i, visit in visits {
    for detail in @left_out(visit).filter(detail => not is_time(detail)) {
      notes[i].push(detail)
      if @reply_with(visits, notes).size > 1200 { _ = notes[i].pop() }
    }
  }

  notes
}

fn World.expected_reply(self) -> Text {
  if @request.departure() >= @end { return "ERROR 123456789 no-schedule\n" }
  visits = @best_visits()
  @reply_with(visits, @notes(visits))
}

fn World.reply_with(self, visits: [Visit], notes: [List<Text>]) -> Text {
  var reply = "{if @is_stale { "STALE" } else { "OK" }} 123456789 {visits.size}\n"
  for visit in visits { reply.add("{@message(visit)}\n") }
  for i, note in notes {
    if note.size > 0 { reply.add("NOTE {i + 1} {note.join(" ")}\n") }
  }

  for i, visit in visits {
    if @visit_length() > 0 { reply.add("HOME {i + 1} {timestamp(visit.home)}\n") }
  }

  if visits.is_empty() { reply.add("SEARCHED {timestamp(@searched_until())}\n") }
  reply
}

fn World.searched_until(self) -> Int { min(@end, @request.departure() + 35 * day) }

// Returns the month, and the day of it.
fn calendar(date: Int) -> (Month, Int) {
  var number = 27 + date
  for month in months {
    if number <= month.days { return (month, number) }
    number -= month.days
  }

  panic("a world ends before May")
}

fn clock(minute: Int) -> Text { "{(minute / 60).zero_pad(2)}:{(minute % 60).zero_pad(2)}" }

fn near(arrival: Int, minute: Int) -> Text {
  clock(minute % day)
    + if minute / day == arrival / day { "" } else { " on {day_names[minute / day % 7]}" }
}

fn iso_date(date: Int) -> Text {
  (month, number) = calendar(date)
  "{month.year}-{month.number.zero_pad(2)}-{number.zero_pad(2)}"
}

fn timestamp(minute: Int) -> Text { "{iso_date(minute / day)}T{clock(minute % day)}" }

fn json_list(texts: [Text]) -> Text { "[{texts.map(text => "\"{text}\"").join(",")}]" }

// Returns a field and a comma, or nothing.
fn json_field(name: Str, value: Text?) -> Text {
  if value is some(text) { "\"{name}\": \"{text}\"," } else { "" }
}

fn Period.json_fields(self) -> Text {
  "\"from\": \"{timestamp(@from)}\", \"until\": \"{timestamp(@until)}\""
}

fn Hours.json(self) -> Text {
  cutoff: Text? = if @cutoff < @closes { clock(@cutoff) } else { none }
  """
    \{ "services": {json_list(@services)}, "dates": {json_list(@dates.map(iso_date))},
      "days": {json_list(@weekdays.map(weekday => day_names[weekday].lower_ascii()))},
      {json_field("queue_cutoff", cutoff)} "opens": "{clock(@opens)}", "closes": "{clock(@closes)}" }
    """
}

fn Taxis.json(self) -> Text {
  """
    \{ "days": {json_list(@weekdays.map(weekday => day_names[weekday].lower_ascii()))},
      "from": "{clock(@hours.from)}", "until": "{clock(@hours.until)}" }
    """
}

fn Shut.json(self) -> Text {
  services = if @services is some(listed) { ", \"services\": {json_list(listed)}" } else { "" }
  "\{ {@period.json_fields()}{services} }"
}

fn Place.json(self) -> Text {
  var travel = List<Text>()
  for area, minutes in @travel {
    if minutes is some(known) { travel.push("\"{area_names[area]}\": {known}") }
  }

  """
    \{ {json_field("stop", @stop)} {json_field("address", @address)}
      "travel_minutes": \{ {travel.join(",")} },
      {json_field("power_block", @block.map(block => "b{block}"))}
      "needs_power": {json_list(@needs_power)},
      "sessions": [{@hours.map(hours => hours.json()).join(",")}] }
    """
}

fn Provider.json(self) -> Text {
  """
    \{ "name": "{@name}", {json_field("phone", @phone)}
      "closures": [{@shut.map(shut => shut.json()).join(",")}],
      "sites": [{@places.map(place => place.json()).join(",")}] }
    """
}

fn World.json(self) -> Text {
  blocks = @cuts.map(cuts => cuts.map(cut => "\{ {cut.json_fields()} }").join(","))
  taxis =
    @taxis.map((area, entries) => "\"{area}\": [{entries.map(entry => entry.json()).join(",")}]")
  visits = @visit_minutes.map((service, minutes) => "\"{service}\": {minutes}")
  """
    \{ "valid_until": "{timestamp(@end)}",
      "areas": ["river", "coast"], "services": ["nurse", "xray", "dentist"],
      "power_cuts": \{ "b0": [{blocks[0]}], "b1": [{blocks[1]}] },
      "taxi_hours": \{ {taxis.join(",")} }, "visit_minutes": \{ {visits.join(",")} },
      "clinics": [{@providers.map(provider => provider.json()).join(",")}] }
    """
}

fn one_in(edit rng: Rng, count: Int) -> Bool { rng.below(count) == 0 }

// Times fall on or next to every third hour, so that they often tie or just miss each other.
fn draw_time(edit rng: Rng, from: Int, to: Int) -> Int {
  ((from / 180 + rng.below((to - from) / 180 + 2)) * 180 + rng.below(3) - 1).clamp(from, to)
}

// Periods start in the first days of the search, where they make a difference.
fn draw_period(edit rng: Rng, departure: Int) -> Period {
  from = draw_time(edit rng, max(departure - day, 0), departure + 2 * day)
  longest = if one_in(edit rng, 6) { 6 * week } else { day }
  Period { from, until: draw_time(edit rng, from + 1, from + longest) }
}

fn draw_services(edit rng: Rng, most: Int) -> List<Text> {
  List.filled_by(1 + rng.below(most), _ => service_names[rng.below(3)])
}

// The hours are all within `part` of the day.
fn draw_hours(edit rng: Rng, departure: Int, part: Period) -> Hours {
  is_all_day = one_in(edit rng, 3)
  opens = if is_all_day { part.from } else { draw_time(edit rng, part.from, part.until - 1) }
  closes = if is_all_day { part.until } else { draw_time(edit rng, opens + 1, part.until) }
  cutoff = if one_in(edit rng, 3) { draw_time(edit rng, opens + 1, closes) } else { closes }
  weekdays = match rng.below(4) {
    0 => List.filled_by(7, weekday => weekday)
    1 => List.filled_by(1 + rng.below(3), _ => rng.below(7))
    else => []
  }

  dates = List.filled_by(
    rng.below(3) + Int(weekdays.is_empty()),
    _ => departure / day + rng.below(if one_in(edit rng, 2) { 3 } else { 38 }),
  )
  Hours { services: draw_services(edit rng, 5), weekdays, dates, opens, cutoff, closes }
}

fn draw_travel(edit rng: Rng) -> Int? {
  match rng.below(8) {
    0 => none
    1 => draw_time(edit rng, 0, day)
    else => draw_time(edit rng, 0, 180)
  }
}

// Most labels are in the GSM alphabet. One that's all é is as large in bytes as a label can be.
fn draw_label(edit rng: Rng, length: Int) -> Text {
  alphabet = match rng.below(6) {
    0 => not_gsm + one_septet
    1 => "é"
    2 => two_septets + one_septet
    else => one_septet
  }

  chars = alphabet.char_list()
  List.filled_by(length, _ => "{chars[rng.below(chars.size)]}").join("")
}

fn draw_optional_label(edit rng: Rng, longest: Int) -> Text? {
  if one_in(edit rng, 3) { return none }
  length = 1 + rng.below(longest)
  draw_label(edit rng, length)
}

// A name that's too long is cut down, so many are the longest that their stops allow.
fn draw_name(edit rng: Rng, index: Int, places: [Place]) -> Text {
  length = rng.below(if one_in(edit rng, 2) { 20 } else { 170 })
  var name = "C{index}{draw_label(edit rng, length)}"
  while not leaves_room(name, places) { _ = name.pop() }
  name
}

// Each stop on a round has its own part of the day, so that a clinic is never at two at once.
fn draw_place(edit rng: Rng, departure: Int, index: Int, count: Int) -> Place {
  part = Period { from: index * day / count, until: (index + 1) * day / count }
  block: Int? = if one_in(edit rng, 4) { none } else { rng.below(2) }
  Place {
    stop: if count > 1 or one_in(edit rng, 4) { "S{index}{draw_label(edit rng, 3)}" } else { none },
    address: draw_optional_label(edit rng, 60),
    travel: List.filled_by(2, _ => draw_travel(edit rng)),
    hours: List.filled_by(rng.below(6), _ => draw_hours(edit rng, departure, part)),
    block,
    needs_power: if block is none { [] } else { draw_services(edit rng, 2) },
  }
}

fn draw_provider(edit rng: Rng, request: Request, index: Int) -> Provider {
  departure = request.departure()
  count = if one_in(edit rng, 2) { 1 } else { rng.below(4) }
  places = List.filled_by(count, place => draw_place(edit rng, departure, place, count))
  var provider = Provider {
    name: draw_name(edit rng, index, places),
    phone: draw_optional_label(edit rng, 12),
    places,
    shut: List.filled_by(rng.below(3), _ => Shut {
      period: draw_period(edit rng, departure),
      services: if one_in(edit rng, 2) { none } else { draw_services(edit rng, 2) },
    }),
  }

  if one_in(edit rng, 8) { provider.reopen_at_limit(edit rng, request) }
  provider
}

// Makes it a clinic that's open day and night, but closed until about the search's last minute.
fn Provider.reopen_at_limit(edit self, edit rng: Rng, request: Request) {
  @places.truncate(1)
  for edit place in @places {
    place.hours = [
      Hours {
        services: ["nurse", "xray", "dentist"],
        weekdays: [0, 1, 2, 3, 4, 5, 6],
        dates: [],
        opens: 0,
        cutoff: day,
        closes: day,
      },
    ]
  }

  travel = @places.first()?.travel[request.area] else 0
  until = request.departure() + travel + 5 * week + rng.below(3) - 1
  @shut.push(Shut { period: Period { from: 0, until }, services: none })
}

fn draw_end(edit rng: Rng, departure: Int) -> Int {
  match rng.below(16) {
    0 => departure + rng.below(3) - 1
    1..=4 => draw_time(edit rng, departure, departure + 3 * day)
    5 | 6 => (departure / day + 1) * day  // It ends tonight.
    else => draw_time(edit rng, departure + 4 * week, departure + 8 * week)
  }
}

fn draw_world(seed: u32) -> World {
  var rng = random.new(seed)
  now = draw_time(edit rng, day, 9 * week)
  request = Request {
    area: rng.below(2),
    services: draw_services(edit rng, 3),
    asked: draw_time(edit rng, now - day, now + 2 * day),
    now,
  }

  departure = request.departure()
  World {
    providers: List.filled_by(rng.below(8), index => draw_provider(edit rng, request, index)),
    cuts: List.filled_by(
      2,
      _ => List.filled_by(rng.below(4), _ => draw_period(edit rng, departure)),
    ),
    taxis: Map(),
    visit_minutes: Map(),
    end: draw_end(edit rng, departure),
    is_stale: one_in(edit rng, 4),
    request,
  }
}

fn draw_weekdays(edit rng: Rng) -> List<Int> {
  if one_in(edit rng, 2) { return [0, 1, 2, 3, 4, 5, 6] }
  List.filled_by(1 + rng.below(6), _ => rng.below(7))
}

fn draw_part_of_day(edit rng: Rng) -> Period {
  from = draw_time(edit rng, 0, day - 1)
  Period { from, until: draw_time(edit rng, from + 1, day) }
}

// Its two sessions touch at midnight, and the first is short and may have a queue cutoff.
fn Provider.open_at_night(edit self, edit rng: Rng) {
  opens = day - 1 - rng.below(180)
  evening = Hours {
    services: ["nurse", "xray", "dentist"],
    weekdays: [0, 1, 2, 3, 4, 5, 6],
    dates: [],
    opens,
    cutoff: draw_time(edit rng, opens + 1, day),
    closes: day,
  }

  closes = draw_time(edit rng, 180, day)
  @places.truncate(1)
  for edit place in @places {
    place.hours = [evening, Hours { ..evening, opens: 0, cutoff: closes, closes }]
  }
}

// Draws a world in which a trip takes more than an open door.
fn draw_strict_world(seed: u32) -> World {
  var world = draw_world(seed), rng = random.new(seed +% 1)
  world.providers.truncate(4)
  if one_in(edit rng, 3) and edit world.providers.first() is some(provider) {
    provider.open_at_night(edit rng)
    world.request.asked = world.request.departure() / day * day + 20 * 60
  }

  for service in service_names {
    if one_in(edit rng, 5) { continue }
    world.visit_minutes[service] = match rng.below(8) {
      0 => 480
      1 | 2 => rng.below(60)
      else => draw_time(edit rng, 0, 181)
    }
  }

  for area in area_names {
    if one_in(edit rng, 3) { continue }
    world.taxis[area] = List.filled_by(1 + rng.below(4), _ => Taxis {
      weekdays: draw_weekdays(edit rng),
      hours: draw_part_of_day(edit rng),
    })
  }

  if one_in(edit rng, 4) { world.request.ride = draw_time(edit rng, 0, 181) }
  if one_in(edit rng, 3) { world.request.weekdays = draw_weekdays(edit rng) }
  if one_in(edit rng, 3) { world.request.hours = draw_part_of_day(edit rng) }
  if one_in(edit rng, 3) { world.tighten(edit rng) }
  world
}

// Moves the ride's limit and the directory's end, or else the taxi home, to within a minute of
// ruling out the best trip.
fn World.tighten(edit self, edit rng: Rng) {
  visits = @best_visits()
  best = visits.first() else return
  visit_end = best.arrival + @visit_length() + rng.below(3) - 1
  if one_in(edit rng, 3) {
    @request.ride = best.travel
    @end = visit_end
    return
  }

  starts = [best.arrival - best.travel, visit_end + 360]
  @taxis[area_names[@request.area]] = starts.map(start => Taxis {
    weekdays: [start / day % 7],
    hours: Period { from: start % day, until: start % day + 1 },
  })
}

fn World.expect_models_reply(self) {
  edition = Edition { directory: Frozen.of(directory.parse(@json())), is_stale: @is_stale }
  fields = "{area_names[@request.area]} {@request.services.join(",")} {timestamp(@request.asked)}"
  datagram = "FIND 123456789 {fields} {@request.limit_words().join(" ")}".pad_end(400)
  reply = protocol.answer(edition, at(timestamp(@request.now)), datagram) else ""
  expect reply == @expected_reply()
  expect reply.size <= 3 * datagram.size

  // A longer search finds nobody who could have seen the caller before the time that was given.
  if reply.cut_text("SEARCHED ").1 is some(searched) {
    for visit in @best_visits(search: 6 * week) {
      expect timestamp(visit.arrival) >= searched.trim()
    }
  }
}

test "every reply is the one that the model gives" (seed: u32) {
  set_time_limit(120s)
  draw_world(seed).expect_models_reply()
}

test "so is every reply in a strict world" (seed: u32) {
  set_time_limit(120s)
  draw_strict_world(seed).expect_models_reply()
}

test "a name is refused as soon as the model has no room for it" (seed: u32) {
  var world = draw_world(seed)
  index = world.providers.find_where(provider => provider.places.size > 0) else return
  edit provider = world.providers[index]
  while leaves_room(provider.name + "a", provider.places) { provider.name.add("a") }
  expect directory.parse(world.json()) succeeds

  world.providers[index].name.add("a")
  expect directory.parse(world.json()) fails Mistake { problem: :name_too_long(_), .. }
}

// The code points of `not_gsm`, in its order.
const code_points = ["U+00EA", "U+1E71", "U+2019", "U+1F3E5"]

test "a name's refusal gives the first character that lowers its limit, if it has one" (seed: u32) {
  var world = draw_world(seed), rng = random.new(seed)
  index = world.providers.find_where(provider => provider.places.size > 0) else return
  edit provider = world.providers[index]
  while leaves_room(provider.name, provider.places) {
    provider.name.add(draw_label(edit rng, 1) + "a".repeat(rng.below(150)))
  }

  place = provider.places.first_where(place => not leaves_room(provider.name, [place]))
    else panic("some site has no room")
  first = title(provider.name, place)
    .char_list()
    .filter_map(char => not_gsm.char_list().find(char))
    .first()
  _ = directory.parse(world.json()) catch mistake {
    log = "{mistake}"
    expect log.count("U+") == Int(first is not none)
    expect log.contains("from 129 characters to 39") == (first is not none)
    if first is some(i) {
      expect log.contains("\"{not_gsm.char_list()[i]}\" ({code_points[i]})")
    }

    return
  }

  panic("the name was accepted")
}

// Some of these are the same but for spaces, capitals or where the stop begins. The others differ
// in a way that counts, such as a capital that isn't A to Z, or a no-break space.
const alike_names = ["Zé", " z é", "ZÉ", "Z\u{a0}é", "Zé.", "Zé at A", "zéATa", "Zé at B"]
const alike_stops = ["A", "a ", "B"]

// Draws a world of a few clinics, whose names are often alike.
fn draw_alike_world(seed: u32) -> World {
  var world = draw_world(seed), rng = random.new(seed)
  world.providers.truncate(4)
  for edit provider in world.providers {
    provider.name = alike_names[rng.below(alike_names.size)]
    for edit place in provider.places {
      if place.stop is not none { place.stop = alike_stops[rng.below(alike_stops.size)] }
      if one_in(edit rng, 2) { place.travel[rng.below(2)] = none }
    }
  }

  world
}

fn squashed(text: Str) -> List<Int> {
  text.char_list()
    .filter(char => char != ' ')
    .map(char => Int(char) + if char is 'A'..='Z' { 32 } else { 0 })
}

// Returns the names that the area's callers may be given for this entry.
fn Provider.names_in(self, area: Int) -> List<List<Int>> {
  @places
    .filter(place => place.travel[area] is not none)
    .map(place => squashed(title(@name, place)))
}

// Returns the names of each two entries that an area's callers couldn't tell apart, and that area.
fn World.namesakes(self) -> List<(Text, Text, Text)> {
  var found = List<(Text, Text, Text)>()
  for area, code in area_names {
    for i, one in @providers {
      for other in @providers[..i] {
        if one.names_in(area).any(name => other.names_in(area).has(name)) {
          found.push((one.name, other.name, code))
        }
      }
    }
  }

  found
}

test "a directory is refused just when an area has two entries by one name, and the log says which" {
  set_time_limit(120s)
  var refused = 0
  for seed in 0..600 {
    world = draw_alike_world(u32(seed))
    namesakes = world.namesakes()
    _ = directory.parse(world.json()) catch mistake {
      log = "{mistake}"
      expect namesakes.any(
        ((one, other, area)) => log.contains(one) and log.contains(other) and log.contains(area)
      )
      refused += 1
      continue
    }

    expect namesakes == []
  }

  expect refused >= 50
}

// Draws a world of one mobile clinic, whose stops' hours often touch or just overlap.
fn draw_round_world(seed: u32) -> World {
  var world = draw_world(seed), rng = random.new(seed +% 3)
  places = List.filled_by(2 + rng.below(4), index => Place {
    ..draw_place(edit rng, world.request.departure(), 0, 1),
    stop: "Stop {index}",
    hours: List.filled_by(rng.below(4), _ => draw_stop_hours(edit rng)),
  })

  World { ..world, providers: [Provider { name: "Van", phone: none, places, shut: [] }] }
}

fn draw_stop_hours(edit rng: Rng) -> Hours {
  opens = draw_time(edit rng, 0, day - 1)
  closes = draw_time(edit rng, opens + 1, min(opens + 361, day))
  weekdays = List.filled_by(rng.below(3), _ => rng.below(7))
  dates = List.filled_by(rng.below(3) + Int(weekdays.is_empty()), _ => rng.below(14))
  cutoff = draw_time(edit rng, opens + 1, closes)
  Hours { services: draw_services(edit rng, 1), weekdays, dates, opens, cutoff, closes }
}

fn Place.is_staffed(self, minute: Int) -> Bool {
  @hours.any(hours => hours.opens <= minute % day < hours.closes and hours.are_on(minute / day))
}

fn Place.clashes_on(self, other: Place, date: Int) -> Bool {
  for minute in date * day..(date + 1) * day {
    if @is_staffed(minute) and other.is_staffed(minute) { return true }
  }

  false
}

// Returns the first stop that clashes with an earlier one, after the first of those. A round's
// dates are all in the first two weeks.
fn Provider.first_clash(self) -> (Int, Int)? {
  for later, place in @places {
    for earlier, other in @places[..later] {
      for date in 0..14 {
        if place.clashes_on(other, date) { return (earlier, later) }
      }
    }
  }

  none
}

// Returns the ways to say when two stops clash. A date won't do if they clash every week, as they
// do if it happens in the third, since taking that date out wouldn't mend the file.
fn Place.clash_days(self, other: Place) -> List<Text> {
  var weekdays = List<Text>(), dates = List<Text>()
  for date in 0..21 {
    if not @clashes_on(other, date) { continue }
    if date < 14 {
      dates.push("on {iso_date(date)}")
    } else {
      weekdays.push("every {day_names[date % 7].lower_ascii()}")
    }
  }

  if weekdays.is_empty() { dates } else { weekdays }
}

test "a round is refused just when it's at two stops in one minute, and the log says where and when" {
  set_time_limit(120s)
  var refused = 0, weekly = 0
  for seed in 0..600 {
    world = draw_round_world(u32(seed))
    van = world.providers[0]
    clash = van.first_clash()
    _ = directory.parse(world.json()) catch mistake {
      (earlier, later) = clash else panic("a good round was refused")
      start = "\"Van\": it can't be at \"Stop {earlier}\" and \"Stop {later}\" at the same time"
      days = van.places[earlier].clash_days(van.places[later])
      expect days.map(when => "{start}, as it is {when}").has("{mistake}")
      refused += 1
      weekly += Int(days[0].starts_with("every"))
      continue
    }

    expect clash is none
  }

  expect 150 <= refused <= 450 and 50 <= weekly <= refused - 50
}

// Returns each hard case, and whether it's in this world's reply.
fn World.hard_cases(self) -> List<(Text, Bool)> {
  visits = @best_visits()
  start = @request.departure()
  kept = visits.map(visit => @details(visit).map(detail => @message(visit).contains(detail)))
  [
    ("a later stop of a round", visits.any(visit => visit.place > 0)),
    ("a second week", visits.any(visit => visit.arrival >= start + week)),
    (
      "the last minute of five weeks",
      visits.any(visit => visit.arrival - visit.travel == start + 5 * week - 1),
    ),
    ("a minute past five weeks", visits != @best_visits(search: 5 * week + 1)),
    ("no deadline", visits.any(visit => visit.stops_at is none)),
    ("a warning of the directory's end", visits.any(visit => visit.stops_at == @end)),
    ("a night's ride", visits.any(visit => visit.travel > visit.arrival % day)),
    ("a tie", visits.size > 1 and visits[0].arrival == visits[1].arrival),
    ("no schedule", start >= @end),
    ("nothing before the directory ends", visits == [] and start < @end < start + 5 * week),
    ("nothing in five weeks", visits == [] and start + 5 * week < @end),
    ("nothing, for a past departure", visits == [] and @request.asked < start < @end - 5 * week),
    ("nothing before a midnight", visits == [] and start < @end and @searched_until() % day == 0),
    ("every detail", kept.has([true, true, true, true])),
    ("no detail", kept.has([false, false, false, false])),
    ("a detail after one that's dropped", kept.any(each => not each[0] and each.has(true))),
    ("a note with both sentences", visits.any(visit => @times_left_out(visit).size == 2)),
    (
      "a note with just a warning",
      visits.any(visit => visit.stops_at is not none and @times_left_out(visit).size == 1),
    ),
    (
      "a note with no warning",
      visits.any(visit => visit.stops_at is none and @times_left_out(visit) != []),
    ),
    ("several notes", visits.count(visit => @times_left_out(visit) != []) > 1),
    ("a message of 280 bytes", visits.any(visit => @message(visit).size >= 280)),
  ]
}

test "the drawn worlds meet each hard case five times, and the server gets those right too" {
  set_time_limit(120s)
  var counts = Map<Text, Int>()
  for seed in 0..300 {
    world = draw_world(u32(seed))
    world.expect_models_reply()
    for (name, is_met) in world.hard_cases() { counts.get_or_insert(name, 0) += Int(is_met) }
  }

  expect counts.filter_map((name, count) => if count < 5 { name } else { none }) == []
}

// Returns each hard case of taxis, visits and limits, and whether it's in this world's reply.
fn World.strict_cases(self) -> List<(Text, Bool)> {
  visits = @best_visits()
  length = @visit_length()
  waits = visits.map(visit => visit.home - visit.travel - length - visit.arrival)
  [
    ("a wait for the taxi home", waits.any(wait => 0 < wait < 360)),
    ("a wait of just six hours", waits.has(360)),
    ("a visit over midnight", visits.any(visit => visit.arrival % day + length > day)),
    ("home after the directory ends", visits.any(visit => visit.home > @end)),
    (
      "a visit past the queue cutoff",
      visits.any(visit => length > 0 and not @is_open_to(visit, visit.arrival + length - 1)),
    ),
    (
      "a warning while the door is open",
      visits.any(visit => visit.stops_at is some(stop) and @is_open_to(visit, stop)),
    ),
    ("the first taxi out", visits.any(visit => not @has_taxi(visit.arrival - visit.travel - 1))),
    (
      "the first minute that the caller is free",
      visits.any(visit => not @request.can_leave(visit.arrival - visit.travel - 1)),
    ),
    (
      "a trip within days and hours",
      visits != [] and @request.weekdays is not none and @request.hours is not none,
    ),
    ("a ride of just the limit", visits.any(visit => @request.ride == visit.travel)),
  ]
}

fn World.is_open_to(self, visit: Visit, minute: Int) -> Bool {
  provider = @providers[visit.provider]
  @can_give_all(provider, provider.places[visit.place], minute, is_inside: false)
}

test "the strict worlds meet each of their hard cases five times, and the server gets those right" {
  set_time_limit(120s)
  var counts = Map<Text, Int>()
  for seed in 0..400 {
    world = draw_strict_world(u32(seed))
    world.expect_models_reply()
    for (name, is_met) in world.strict_cases() { counts.get_or_insert(name, 0) += Int(is_met) }
  }

  expect counts.filter_map((name, count) => if count < 5 { name } else { none }) == []
}

// Draws a world whose addresses are directions, so that a reply often can't hold them all.
fn draw_wordy_world(seed: u32) -> World {
  var world = draw_world(seed), rng = random.new(seed +% 2)
  if one_in(edit rng, 2) {
    for service in service_names { world.visit_minutes[service] = 1 }
  }

  for edit provider in world.providers {
    provider.phone = draw_optional_label(edit rng, 150)
    for edit place in provider.places { place.address = draw_optional_label(edit rng, 600) }
  }

  if one_in(edit rng, 3) { world.stretch_address(reply_size: 1200 + rng.below(2)) }
  world
}

// Lengthens the first option's address, until a reply with every detail would be about this size.
fn World.stretch_address(edit self, reply_size: Int) {
  visits = @best_visits()
  best = visits.first() else return
  spare = reply_size - @reply_with(visits, visits.map(visit => @left_out(visit))).size
  edit place = @providers[best.provider].places[best.place]
  if spare > 0 and edit place.address is some(address) { address.add("a".repeat(spare)) }
}

// Returns each hard case of addresses and phone numbers, and whether it's in this world's reply.
fn World.contact_cases(self) -> List<(Text, Bool)> {
  visits = @best_visits()
  notes = @notes(visits)
  given = List.filled_by(visits.size, i => @left_out(visits[i]).map(detail => notes[i].has(detail)))
  in_order = given.flat_map(each => each)
  first_dropped = in_order.find(false) else in_order.size
  [
    ("a note with all four details", notes.any(note => note.size == 4)),
    ("a note with no times", notes.any(note => note != [] and not note.any(is_time))),
    ("a later stop's note", given.size > 0 and visits[0].place > 0 and given[0].has(true)),
    (
      "three notes that are complete",
      notes.count(note => note != []) == 3 and not in_order.has(false),
    ),
    ("a note that has no room at all", given.any(each => each != [] and not each.has(true))),
    ("a detail after one that has no room", in_order[first_dropped..].has(true)),
    ("no room, with HOME lines", in_order.has(false) and @visit_length() > 0),
    ("a reply that's just full", @reply_with(visits, notes).size == 1200),
    ("one byte too many", @reply_with(visits, visits.map(visit => @left_out(visit))).size == 1201),
  ]
}

test "the wordy worlds meet each of their hard cases five times, and the server gets those right" {
  set_time_limit(120s)
  var counts = Map<Text, Int>()
  for seed in 0..400 {
    world = draw_wordy_world(u32(seed))
    world.expect_models_reply()
    for (name, is_met) in world.contact_cases() { counts.get_or_insert(name, 0) += Int(is_met) }
  }

  expect counts.filter_map((name, count) => if count < 5 { name } else { none }) == []
}
