// Draws a plain world, with no taxi hours, visit lengths or limits. The other kinds start from one.
import random { Rng }
import ./world {
  Hours, Period, Place, Provider, Request, Shut, World, day, leaves_room, not_gsm, one_septet,
  service_names, two_septets, week,
}

pub fn one_in(edit rng: Rng, count: Int) -> Bool { rng.below(count) == 0 }

// Times fall on or next to every third hour, so that they often tie or just miss each other.
pub fn draw_time(edit rng: Rng, from: Int, to: Int) -> Int {
  ((from / 180 + rng.below((to - from) / 180 + 2)) * 180 + rng.below(3) - 1).clamp(from, to)
}

// Periods start in the first days of the search, where they make a difference.
fn draw_period(edit rng: Rng, departure: Int) -> Period {
  from = draw_time(edit rng, max(departure - day, 0), departure + 2 * day)
  longest = if one_in(edit rng, 6) { 6 * week } else { day }
  Period { from, until: draw_time(edit rng, from + 1, from + longest) }
}

pub fn draw_services(edit rng: Rng, most: Int) -> List<Text> {
  List.filled_by(1 + rng.below(most), _ => service_names[rng.below(3)])
}

// The hours are all within `part` of the day.
fn draw_hours(edit rng: Rng, departure: Int, part: Period) -> Hours {
  is_all_day = one_in(edit rng, 3)
  opens = if is_all_day { part.from } else { draw_time(edit rng, part.from, part.until - 1) }
  closes = if is_all_day { part.until } else { draw_time(edit rng, opens + 1, part.until) }
  cutoff = if one_in(edit rng, 3) { draw_time(edit rng, opens + 1, closes) } else { closes }
  weekdays = match rng.below(4) {
    0 => List.filled_by(7, weekday => weekday)
    1 => List.filled_by(1 + rng.below(3), _ => rng.below(7))
    else => []
  }

  dates = List.filled_by(
    rng.below(3) + Int(weekdays.is_empty()),
    _ => departure / day + rng.below(if one_in(edit rng, 2) { 3 } else { 38 }),
  )
  Hours { services: draw_services(edit rng, 5), weekdays, dates, opens, cutoff, closes }
}

fn draw_travel(edit rng: Rng) -> Int? {
  match rng.below(8) {
    0 => none
    1 => draw_time(edit rng, 0, day)
    else => draw_time(edit rng, 0, 180)
  }
}

// Most labels are in the GSM alphabet. One that's all é is as large in bytes as a label can be.
pub fn draw_label(edit rng: Rng, length: Int) -> Text {
  alphabet = match rng.below(6) {
    0 => not_gsm + one_septet
    1 => "é"
    2 => two_septets + one_septet
    else => one_septet
  }

  chars = alphabet.char_list()
  List.filled_by(length, _ => "{chars[rng.below(chars.size)]}").join("")
}

pub fn draw_optional_label(edit rng: Rng, longest: Int) -> Text? {
  if one_in(edit rng, 3) { return none }
  length = 1 + rng.below(longest)
  draw_label(edit rng, length)
}

// A name that's too long is cut down, so many are the longest that their stops allow.
fn draw_name(edit rng: Rng, index: Int, places: [Place]) -> Text {
  length = rng.below(if one_in(edit rng, 2) { 20 } else { 170 })
  var name = "C{index}{draw_label(edit rng, length)}"
  while not leaves_room(name, places) { _ = name.pop() }
  name
}

// Each stop on a round has its own part of the day, so that a clinic is never at two at once.
pub fn draw_place(edit rng: Rng, departure: Int, index: Int, count: Int) -> Place {
  part = Period { from: index * day / count, until: (index + 1) * day / count }
  block: Int? = if one_in(edit rng, 4) { none } else { rng.below(2) }
  Place {
    stop: if count > 1 or one_in(edit rng, 4) { "S{index}{draw_label(edit rng, 3)}" } else { none },
    address: draw_optional_label(edit rng, 60),
    travel: List.filled_by(2, _ => draw_travel(edit rng)),
    hours: List.filled_by(rng.below(6), _ => draw_hours(edit rng, departure, part)),
    block,
    needs_power: if block is none { [] } else { draw_services(edit rng, 2) },
  }
}

fn draw_provider(edit rng: Rng, request: Request, index: Int) -> Provider {
  departure = request.departure()
  count = if one_in(edit rng, 2) { 1 } else { rng.below(4) }
  places = List.filled_by(count, place => draw_place(edit rng, departure, place, count))
  var provider = Provider {
    name: draw_name(edit rng, index, places),
    phone: draw_optional_label(edit rng, 12),
    places,
    shut: List.filled_by(rng.below(3), _ => Shut {
      period: draw_period(edit rng, departure),
      services: if one_in(edit rng, 2) { none } else { draw_services(edit rng, 2) },
    }),
  }

  if one_in(edit rng, 8) { provider.reopen_at_limit(edit rng, request) }
  provider
}

// Makes it a clinic that's open day and night, but closed until about the search's last minute.
fn Provider.reopen_at_limit(edit self, edit rng: Rng, request: Request) {
  @places.truncate(1)
  for edit place in @places {
    place.hours = [
      Hours {
        services: ["nurse", "xray", "dentist"],
        weekdays: [0, 1, 2, 3, 4, 5, 6],
        dates: [],
        opens: 0,
        cutoff: day,
        closes: day,
      },
    ]
  }

  travel = @places.first()?.travel[request.area] else 0
  until = request.departure() + travel + 5 * week + rng.below(3) - 1
  @shut.push(Shut { period: Period { from: 0, until }, services: none })
}

fn draw_end(edit rng: Rng, departure: Int) -> Int {
  match rng.below(16) {
    0 => departure + rng.below(3) - 1
    1..=4 => draw_time(edit rng, departure, departure + 3 * day)
    5 | 6 => (departure / day + 1) * day  // It ends tonight.
    else => draw_time(edit rng, departure + 4 * week, departure + 8 * week)
  }
}

pub fn draw_world(seed: u32) -> World {
  var rng = random.new(seed)
  now = draw_time(edit rng, day, 9 * week)
  request = Request {
    area: rng.below(2),
    services: draw_services(edit rng, 3),
    asked: draw_time(edit rng, now - day, now + 2 * day),
    now,
  }

  departure = request.departure()
  World {
    providers: List.filled_by(rng.below(8), index => draw_provider(edit rng, request, index)),
    cuts: List.filled_by(
      2,
      _ => List.filled_by(rng.below(4), _ => draw_period(edit rng, departure)),
    ),
    taxis: Map(),
    visit_minutes: Map(),
    end: draw_end(edit rng, departure),
    is_stale: one_in(edit rng, 4),
    request,
  }
}
