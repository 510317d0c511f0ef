// Writes a world as the directory's file. Like the model, it shares no code with the server.
import ./world {
  Hours, Period, Place, Provider, Shut, Taxis, World, area_names, clock, day_names, iso_date,
  timestamp,
}

fn json_list(texts: [Text]) -> Text { "[{texts.map(text => "\"{text}\"").join(",")}]" }

// Returns a field and a comma, or nothing.
fn json_field(name: Str, value: Text?) -> Text {
  if value is some(text) { "\"{name}\": \"{text}\"," } else { "" }
}

fn Period.json_fields(self) -> Text {
  "\"from\": \"{timestamp(@from)}\", \"until\": \"{timestamp(@until)}\""
}

fn Hours.json(self) -> Text {
  cutoff: Text? = if @cutoff < @closes { clock(@cutoff) } else { none }
  """
    \{ "services": {json_list(@services)}, "dates": {json_list(@dates.map(iso_date))},
      "days": {json_list(@weekdays.map(weekday => day_names[weekday].lower_ascii()))},
      {json_field("queue_cutoff", cutoff)} "opens": "{clock(@opens)}", "closes": "{clock(@closes)}" }
    """
}

fn Taxis.json(self) -> Text {
  """
    \{ "days": {json_list(@weekdays.map(weekday => day_names[weekday].lower_ascii()))},
      "from": "{clock(@hours.from)}", "until": "{clock(@hours.until)}" }
    """
}

fn Shut.json(self) -> Text {
  services = if @services is some(listed) { ", \"services\": {json_list(listed)}" } else { "" }
  "\{ {@period.json_fields()}{services} }"
}

fn Place.json(self) -> Text {
  var travel = List<Text>()
  for area, minutes in @travel {
    if minutes is some(known) { travel.push("\"{area_names[area]}\": {known}") }
  }

  """
    \{ {json_field("stop", @stop)} {json_field("address", @address)}
      "travel_minutes": \{ {travel.join(",")} },
      {json_field("power_block", @block.map(block => "b{block}"))}
      "needs_power": {json_list(@needs_power)},
      "sessions": [{@hours.map(hours => hours.json()).join(",")}] }
    """
}

fn Provider.json(self) -> Text {
  """
    \{ "name": "{@name}", {json_field("phone", @phone)}
      "closures": [{@shut.map(shut => shut.json()).join(",")}],
      "sites": [{@places.map(place => place.json()).join(",")}] }
    """
}

pub fn json_of(world: World) -> Text {
  blocks = world.cuts.map(cuts => cuts.map(cut => "\{ {cut.json_fields()} }").join(","))
  taxis = world.taxis.map(
    (area, entries) => "\"{area}\": [{entries.map(entry => entry.json()).join(",")}]"
  )
  visits = world.visit_minutes.map((service, minutes) => "\"{service}\": {minutes}")
  """
    \{ "valid_until": "{timestamp(world.end)}",
      "areas": ["river", "coast"], "services": ["nurse", "xray", "dentist"],
      "power_cuts": \{ "b0": [{blocks[0]}], "b1": [{blocks[1]}] },
      "taxi_hours": \{ {taxis.join(",")} }, "visit_minutes": \{ {visits.join(",")} },
      "clinics": [{world.providers.map(provider => provider.json()).join(",")}] }
    """
}
