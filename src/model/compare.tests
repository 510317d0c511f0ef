// Compares the whole path, from the directory's JSON to the reply, with the model in world.tests.
import ../directory
import ../helpers { at }
import ../live { Edition }
import ../protocol
import ./json { json_of }
import ./world { World, area_names, timestamp, week }

pub fn expect_models_reply(world: World) {
  edition = Edition {
    directory: Frozen.of(directory.parse(json_of(world))),
    is_stale: world.is_stale,
  }

  fields = "{area_names[world.request.area]} {world.request.services.join(",")} {timestamp(world.request.asked)}"
  datagram = "FIND 123456789 {fields} {world.request.limit_words().join(" ")}".pad_end(400)
  reply = protocol.answer(edition, at(timestamp(world.request.now)), datagram) else ""
  expect reply == world.expected_reply()
  expect reply.size <= 3 * datagram.size

  // A longer search finds nobody who could have seen the caller before the time that was given.
  if reply.cut_text("SEARCHED ").1 is some(searched) {
    for visit in world.best_visits(search: 6 * week) {
      expect timestamp(visit.arrival) >= searched.trim()
    }
  }
}

// Compares the replies in `count` worlds, and expects each hard case in at least five of them.
pub fn expect_hard_cases(
  count: Int,
  draw: fn(u32) -> World,
  cases_in: fn(World) -> List<(Text, Bool)>,
) {
  var counts = Map<Text, Int>()
  for seed in 0..count {
    world = draw(u32(seed))
    expect_models_reply(world)
    for (name, is_met) in cases_in(world) { counts.get_or_insert(name, 0) += Int(is_met) }
  }

  expect counts.filter_map((name, times) => if times < 5 { name } else { none }) == []
}
