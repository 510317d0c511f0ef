// Which names are refused, for being too long or too alike.
import random
import ../directory
import ../mistakes { Mistake }
import ./draw { draw_label, draw_world, one_in }
import ./json { json_of }
import ./world { Provider, World, area_names, leaves_room, not_gsm, title }

// The code points of `not_gsm`, in its order.
const code_points = ["U+00EA", "U+1E71", "U+2019", "U+1F3E5"]

// Some of these are the same but for spaces, capitals or where the stop begins. The others differ
// in a way that counts, such as a capital that isn't A to Z, or a no-break space.
const alike_names = ["Zé", " z é", "ZÉ", "Z\u{a0}é", "Zé.", "Zé at A", "zéATa", "Zé at B"]

const alike_stops = ["A", "a ", "B"]

// Draws a world of a few clinics, whose names are often alike.
fn draw_alike_world(seed: u32) -> World {
  var world = draw_world(seed), rng = random.new(seed)
  world.providers.truncate(4)
  for edit provider in world.providers {
    provider.name = alike_names[rng.below(alike_names.size)]
    for edit place in provider.places {
      if place.stop is not none { place.stop = alike_stops[rng.below(alike_stops.size)] }
      if one_in(edit rng, 2) { place.travel[rng.below(2)] = none }
    }
  }

  world
}

fn squashed(text: Str) -> List<Int> {
  text.char_list()
    .filter(char => char != ' ')
    .map(char => Int(char) + if char is 'A'..='Z' { 32 } else { 0 })
}

// Returns the names that the area's callers may be given for this entry.
fn Provider.names_in(self, area: Int) -> List<List<Int>> {
  @places
    .filter(place => place.travel[area] is not none)
    .map(place => squashed(title(@name, place)))
}

// Returns the names of each two entries that an area's callers couldn't tell apart, and that area.
fn World.namesakes(self) -> List<(Text, Text, Text)> {
  var found = List<(Text, Text, Text)>()
  for area, code in area_names {
    for i, one in @providers {
      for other in @providers[..i] {
        if one.names_in(area).any(name => other.names_in(area).has(name)) {
          found.push((one.name, other.name, code))
        }
      }
    }
  }

  found
}

test "a name is refused as soon as the model has no room for it" (seed: u32) {
  var world = draw_world(seed)
  index = world.providers.find_where(provider => provider.places.size > 0) else return
  edit provider = world.providers[index]
  while leaves_room(provider.name + "a", provider.places) { provider.name.add("a") }
  expect directory.parse(json_of(world)) succeeds

  world.providers[index].name.add("a")
  expect directory.parse(json_of(world)) fails Mistake { problem: :name_too_long(_), .. }
}

test "a name's refusal gives the first character that lowers its limit, if it has one" (seed: u32) {
  var world = draw_world(seed), rng = random.new(seed)
  index = world.providers.find_where(provider => provider.places.size > 0) else return
  edit provider = world.providers[index]
  while leaves_room(provider.name, provider.places) {
    provider.name.add(draw_label(edit rng, 1) + "a".repeat(rng.below(150)))
  }

  place = provider.places.first_where(place => not leaves_room(provider.name, [place]))
    else panic("some site has no room")
  first = title(provider.name, place)
    .char_list()
    .filter_map(char => not_gsm.char_list().find(char))
    .first()
  _ = directory.parse(json_of(world)) catch mistake {
    log = "{mistake}"
    expect log.count("U+") == Int(first is not none)
    expect log.contains("from 129 characters to 39") == (first is not none)
    if first is some(i) {
      expect log.contains("\"{not_gsm.char_list()[i]}\" ({code_points[i]})")
    }

    return
  }

  panic("the name was accepted")
}

test "a directory is refused just when an area has two entries by one name, and the log says which" {
  set_time_limit(120s)
  var refused = 0
  for seed in 0..600 {
    world = draw_alike_world(u32(seed))
    namesakes = world.namesakes()
    _ = directory.parse(json_of(world)) catch mistake {
      log = "{mistake}"
      expect namesakes.any(
        ((one, other, area)) => log.contains(one) and log.contains(other) and log.contains(area)
      )
      refused += 1
      continue
    }

    expect namesakes == []
  }

  expect refused >= 50
}
