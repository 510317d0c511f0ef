// When taxis run in one area.
import ./local_time { ClockTime, Weekday, last_minute, minutes_per_day, weekday_of }

const minutes_per_week = 7 * minutes_per_day

// A timetable runs a day into the next week, so that it can look a day ahead from any minute.
const timetable_days = 8
const timetable_minutes = timetable_days * minutes_per_day

// Entries add up, so they may overlap.
pub data TaxiHours { days: List<Weekday>, from: ClockTime, until: ClockTime }

// The claims are stated in the next term, which the code doesn't use.
pub spec fn has_taxi(hours: List<TaxiHours>?, at: Int) -> Bool {
  entries = hours else return true
  any entry in entries {
    entry.days.has(weekday_of(at.floor_div(24 * 60).floor_mod(7)))
      and entry.from.minute <= at.floor_mod(24 * 60) < entry.until.minute
  }
}

// Finds the next taxi in one step, however many entries the area has.
pub type Timetable {
  pub readonly hours: List<TaxiHours>?,  // none if there are taxis at every hour
  next_taxis: List<u16>,                 // for each minute from the start of day 0
}
  claim @hours is none
    or @next_taxis.size == timetable_minutes and every at, next in @next_taxis {
      next <= timetable_minutes and is_next_taxi(@hours, at, next, timetable_minutes)
    }

// No taxi starts in from..next, and one does at `next` unless that's `limit` or later.
pub spec fn is_next_taxi(hours: List<TaxiHours>?, from: Int, next: Int, limit: Int) -> Bool {
  from <= next
    and (every at in from..next { not has_taxi(hours, at) })
    and (next >= limit or has_taxi(hours, next))
}

pub fn Timetable.of(take hours: List<TaxiHours>?) -> Timetable {
  claim identical(result.hours, old hours)

  entries = hours else return Timetable { hours: none, next_taxis: [] }
  is_running = running_minutes(entries)
  var next_taxis = List.filled(timetable_minutes, u16(0)), next = timetable_minutes
  for at in reverse 0..timetable_minutes {
    invariant next <= timetable_minutes and is_next_taxi(entries, at, next, timetable_minutes)
    invariant every later in at..timetable_minutes {
      next_taxis[later] <= timetable_minutes
        and is_next_taxi(entries, later, next_taxis[later], timetable_minutes)
    }

    if is_running[at] { next = at }
    next_taxis[at] = u16(next)
  }

  Timetable { hours: entries, next_taxis }
}

fn running_minutes(entries: List<TaxiHours>) -> List<Bool> {
  claim result.size == timetable_minutes
  claim every at, is_running in result { is_running == has_taxi(entries, at) }

  var is_running = List.filled(timetable_minutes, false)
  for entry in entries {
    for day in 0..timetable_days {
      if not entry.days.has(weekday_of(day)) { continue }
      midnight = day * minutes_per_day
      for at in midnight + entry.from.minute..midnight + entry.until.minute {
        is_running[at] = true
      }
    }
  }

  is_running
}

// Returns the first minute from `from` on at which a ride can start. If that's over a day away, it
// may return an earlier minute that's over a day away too.
pub fn Timetable.next_taxi(self, from: Int) -> Int {
  proved require 0 <= from <= 2 * last_minute
  claim is_next_taxi(@hours, from, result, from + minutes_per_day + 1)
  claim result <= from + timetable_minutes

  if @hours is none { return from }
  in_week = from % minutes_per_week

  // Every week is like the first.
  prove every at in from..=from + timetable_minutes {
    has_taxi(@hours, at) == has_taxi(@hours, at - (from - in_week))
  }

  from - in_week + Int(@next_taxis[in_week])
}
