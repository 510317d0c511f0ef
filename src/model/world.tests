// A slow model of the server, which tries every minute. It shares no code with the server, so it
// imports nothing.

// Times are minutes from the start of Monday 27 December 2027, so a world spans a new year and a
// leap day.
pub const day = 1440

pub const week = 7 * day
pub const day_names = ["Mon", "Tue", "Wed", "Thu", "Fri", "Sat", "Sun"]
pub const area_names = ["river", "coast"]
pub const service_names = ["nurse", "xray", "dentist"]

// Labels are drawn from these. The first take one septet each, with one byte or two, and the second
// take two septets. The rest aren't in the GSM alphabet, and the last takes two units of UTF-16.
pub const one_septet = "aN7-@_éÑΩ"

pub const two_septets = "€[~"
pub const not_gsm = "êṱ’🏥"

pub data Month { year: Int, number: Int, name: Text, days: Int }

const months: List<Month> = [
  Month { year: 2027, number: 12, name: "Dec", days: 31 },
  Month { year: 2028, number: 1, name: "Jan", days: 31 },
  Month { year: 2028, number: 2, name: "Feb", days: 29 },
  Month { year: 2028, number: 3, name: "Mar", days: 31 },
  Month { year: 2028, number: 4, name: "Apr", days: 30 },
]

pub data Period { from: Int, until: Int }

pub data Hours {
  services: List<Text>,
  weekdays: List<Int>,
  dates: List<Int>,  // days from the start
  opens: Int,
  cutoff: Int,
  closes: Int,
}

pub data Taxis { weekdays: List<Int>, hours: Period }

pub data Shut { period: Period, services: List<Text>? }

pub data Place {
  stop: Text?,
  address: Text?,
  travel: List<Int?>,  // from each area
  hours: List<Hours>,
  block: Int?,
  needs_power: List<Text>,
}

pub data Provider { name: Text, phone: Text?, places: List<Place>, shut: List<Shut> }

pub data Request {
  area: Int,
  services: List<Text>,
  asked: Int,
  now: Int,
  ride: Int? = none,
  weekdays: List<Int>? = none,
  hours: Period? = none,
}

pub data World {
  providers: List<Provider>,
  cuts: List<List<Period>>,
  taxis: Map<Text, List<Taxis>>,
  visit_minutes: Map<Text, Int>,
  end: Int,
  is_stale: Bool,
  request: Request,
}

pub data Visit { provider: Int, place: Int, travel: Int, arrival: Int, stops_at: Int?, home: Int }

fn Period.holds(self, minute: Int) -> Bool { @from <= minute < @until }

pub fn Hours.are_on(self, date: Int) -> Bool { @weekdays.has(date % 7) or @dates.has(date) }

pub fn Request.departure(self) -> Int { max(@asked, @now) }

// Returns the first time to leave and the last to be home on that date, if the caller has any.
fn Request.free_time(self, date: Int) -> Period? {
  if @weekdays is none and @hours is none { return none }
  hours = @hours else Period { from: 0, until: day }
  Period { from: date * day + hours.from, until: date * day + hours.until }
}

pub fn Request.can_leave(self, minute: Int) -> Bool {
  free = @free_time(minute / day) else return true
  minute >= free.from and (@weekdays?.has(minute / day % 7) else true)
}

pub fn Request.limit_words(self) -> List<Text> {
  optional: List<Text?> = [
    @ride.map(minutes => "ride={minutes}"),
    @weekdays.map(days => "days={days.map(weekday => day_names[weekday].lower_ascii()).join(",")}"),
    @hours.map(hours => "hours={clock(hours.from)}-{clock(hours.until)}"),
  ]
  optional.filter_map(word => word)
}

// The queue cutoff means nothing to someone who is inside.
fn World.can_give(
  self,
  provider: Provider,
  place: Place,
  service: Str,
  minute: Int,
  is_inside: Bool,
) -> Bool {
  if not place.hours.any(
    hours => hours.opens <= minute % day < (if is_inside { hours.closes } else { hours.cutoff })
      and hours.are_on(minute / day)
      and hours.services.has(service)
  ) {
    return false
  }

  for shut in provider.shut {
    if shut.period.holds(minute) and (shut.services?.has(service) else true) { return false }
  }

  block = place.block else return true
  not (place.needs_power.has(service) and @cuts[block].any(cut => cut.holds(minute)))
}

pub fn World.can_give_all(
  self,
  provider: Provider,
  place: Place,
  minute: Int,
  is_inside: Bool,
) -> Bool {
  for service in @request.services {
    if not @can_give(provider, place, service, minute, is_inside) { return false }
  }

  true
}

pub fn World.visit_length(self) -> Int {
  @visit_minutes
    .filter_map((service, minutes) => if @request.services.has(service) { minutes } else { none })
    .sum()
}

fn World.can_finish(self, provider: Provider, place: Place, arrival: Int) -> Bool {
  if not @can_give_all(provider, place, arrival, is_inside: false) { return false }

  // A visit that fails mostly does so at its end, so going backward keeps the test quick.
  for minute in reverse arrival..arrival + @visit_length() {
    if minute >= @end or not @can_give_all(provider, place, minute, is_inside: true) {
      return false
    }
  }

  true
}

pub fn World.has_taxi(self, minute: Int) -> Bool {
  entries = @taxis.get(area_names[@request.area]) else return true
  entries.any(taxis => taxis.hours.holds(minute % day) and taxis.weekdays.has(minute / day % 7))
}

// `date` is the day of leaving.
fn World.home_time(self, date: Int, travel: Int, arrival: Int) -> Int? {
  visit_end = arrival + @visit_length()
  for start in visit_end..=visit_end + 360 {
    if not @has_taxi(start) { continue }
    if @request.free_time(date) is some(free) and start + travel > free.until { return none }
    return start + travel
  }

  none
}

fn World.first_visit(self, provider_index: Int, place_index: Int, search: Int) -> Visit? {
  provider = @providers[provider_index]
  place = provider.places[place_index]
  travel = try place.travel[@request.area]
  if @request.ride is some(longest) and travel > longest { return none }
  start = @request.departure() + travel
  limit = min(start + search, @end)
  for date in start / day..=limit / day {
    // Skipping the days that lack a service keeps the test quick.
    if @request.services.any(
      service => not place.hours.any(hours => hours.are_on(date) and hours.services.has(service))
    ) {
      continue
    }

    for arrival in max(start, date * day)..min(limit, (date + 1) * day) {
      leaving = arrival - travel
      if not (@has_taxi(leaving) and @request.can_leave(leaving)) { continue }
      if not @can_give_all(provider, place, arrival, is_inside: false) { continue }
      home = @home_time(leaving / day, travel, arrival) else continue
      if not @can_finish(provider, place, arrival) { continue }

      var stop = arrival
      horizon = arrival + day
      while stop < horizon
          and stop < @end
          and @can_finish(provider, place, stop)
          and @home_time(leaving / day, travel, stop) is not none {
        stop += 1
      }

      stops_at: Int? = if stop < horizon { stop } else { none }
      return Visit { provider: provider_index, place: place_index, travel, arrival, stops_at, home }
    }
  }

  none
}

// Ranks the visits to every stop together, and takes each clinic's first.
pub fn World.best_visits(self, search: Int = 5 * week) -> List<Visit> {
  var visits = List<Visit>()
  for i, provider in @providers {
    for j in 0..provider.places.size {
      if @first_visit(i, j, search) is some(visit) { visits.push(visit) }
    }
  }

  var best = List<Visit>()
  for visit in visits.sorted_by(visit => (visit.arrival, visit.travel, visit.provider)) {
    if best.size < 3 and not best.any(other => other.provider == visit.provider) {
      best.push(visit)
    }
  }

  best
}

fn fits(text: Str) -> Bool {
  var septets = 0, units = 0, is_gsm = true
  for char in text.chars {
    septets += if two_septets.contains("{char}") { 2 } else { 1 }
    units += if char == '🏥' { 2 } else { 1 }
    if not_gsm.contains("{char}") { is_gsm = false }
  }

  if is_gsm { septets <= 160 } else { units <= 70 }
}

pub fn title(name: Str, place: Place) -> Text {
  if place.stop is some(stop) { "{name} at {stop}" } else { name }
}

pub fn leaves_room(name: Str, places: [Place]) -> Bool {
  places.all(place => fits("{title(name, place)}: arrive Wed 29 Dec 2027 08:00."))
}

pub fn World.details(self, visit: Visit) -> List<Text> {
  provider = @providers[visit.provider]
  optional: List<Text?> = [
    "Leave at {near(visit.arrival, visit.arrival - visit.travel)}.",
    visit.stops_at.map(stop => "Be there before {near(visit.arrival, stop)}."),
    provider.places[visit.place].address.map(address => "{address}."),
    provider.phone.map(phone => "Tel {phone}"),
  ]
  optional.filter_map(detail => detail)
}

// Returns the message, and the details that it left out.
fn World.wording(self, visit: Visit) -> (Text, List<Text>) {
  provider = @providers[visit.provider]
  date = visit.arrival / day
  (month, number) = calendar(date)
  var text = title(provider.name, provider.places[visit.place])
  text.add(": arrive {day_names[date % 7]} {number} {month.name} {month.year}")
  text.add(" {clock(visit.arrival % day)}.")
  var left_out = List<Text>()
  for detail in @details(visit) {
    if fits("{text} {detail}") { text.add(" {detail}") } else { left_out.push(detail) }
  }

  (text, left_out)
}

pub fn World.message(self, visit: Visit) -> Text { @wording(visit).0 }

pub fn World.left_out(self, visit: Visit) -> List<Text> { @wording(visit).1 }

// No label that's drawn begins like this.
pub fn is_time(detail: Str) -> Bool {
  detail.starts_with("Leave at") or detail.starts_with("Be there before")
}

pub fn World.times_left_out(self, visit: Visit) -> List<Text> { @left_out(visit).filter(is_time) }

// Tries each address and phone number in the whole reply, and takes it back if that's too large.
pub fn World.notes(self, visits: [Visit]) -> List<List<Text>> {
  var notes = visits.map(visit => @times_left_out(visit))
  for i, visit in visits {
    for detail in @left_out(visit).filter(detail => not is_time(detail)) {
      notes[i].push(detail)
      if @reply_with(visits, notes).size > 1200 { _ = notes[i].pop() }
    }
  }

  notes
}

pub fn World.expected_reply(self) -> Text {
  if @request.departure() >= @end { return "ERROR 123456789 no-schedule\n" }
  visits = @best_visits()
  @reply_with(visits, @notes(visits))
}

pub fn World.reply_with(self, visits: [Visit], notes: [List<Text>]) -> Text {
  var reply = "{if @is_stale { "STALE" } else { "OK" }} 123456789 {visits.size}\n"
  for visit in visits { reply.add("{@message(visit)}\n") }
  for i, note in notes {
    if note.size > 0 { reply.add("NOTE {i + 1} {note.join(" ")}\n") }
  }

  for i, visit in visits {
    if @visit_length() > 0 { reply.add("HOME {i + 1} {timestamp(visit.home)}\n") }
  }

  if visits.is_empty() { reply.add("SEARCHED {timestamp(@searched_until())}\n") }
  reply
}

pub fn World.searched_until(self) -> Int { min(@end, @request.departure() + 35 * day) }

// Returns the month, and the day of it.
fn calendar(date: Int) -> (Month, Int) {
  var number = 27 + date
  for month in months {
    if number <= month.days { return (month, number) }
    number -= month.days
  }

  panic("a world ends before May")
}

pub fn clock(minute: Int) -> Text { "{(minute / 60).zero_pad(2)}:{(minute % 60).zero_pad(2)}" }

fn near(arrival: Int, minute: Int) -> Text {
  clock(minute % day)
    + if minute / day == arrival / day { "" } else { " on {day_names[minute / day % 7]}" }
}

pub fn iso_date(date: Int) -> Text {
  (month, number) = calendar(date)
  "{month.year}-{month.number.zero_pad(2)}-{number.zero_pad(2)}"
}

pub fn timestamp(minute: Int) -> Text { "{iso_date(minute / day)}T{clock(minute % day)}" }
