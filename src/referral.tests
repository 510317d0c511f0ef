import time
import ./directory { Draft, Label, TravelMinutes }
import ./helpers { at, clinic, clock, directory_of, draft_of, session, site, taxi_hours, visit }
import ./local_time { LocalTime, MinuteOfDay, Weekday }
import ./schedule { Closure, PowerCut }
import ./sessions { Session }

fn daily(name: Label, travel: TravelMinutes, opens: Str = "07:00") -> Clinic {
  clinic(name, [site(travel, [session(["nurse"], Weekday.all, opens, "16:00")])])
}

fn nurse_trips(directory: Directory, departure: Str, area: Str = "river") -> List<Trip> {
  best_trips(directory, Query {
    area,
    services: ["nurse"],
    earliest_departure: at(departure).minute,
  })
}

fn offers(directory: Directory, departure: Str) -> List<Text> {
  nurse_trips(directory, departure)
    .map(trip => "{directory.clinics[trip.clinic].name} {LocalTime { minute: trip.arrival }}")
}

test "a clinic that's open now, but not when the caller would arrive, is offered for later" {
  directory = directory_of([daily("Hill", 45)])
  expect offers(directory, "2027-01-06T15:14") == ["Hill 2027-01-06T15:59"]
  expect nurse_trips(directory, "2027-01-06T15:15") == [
    Trip {
      clinic: 0,
      site: 0,
      departure: at("2027-01-07T06:15").minute,
      arrival: at("2027-01-07T07:00").minute,
      too_late: at("2027-01-07T16:00").minute,
    },
  ]
}

test "the three soonest arrivals are offered, and the shorter ride wins a tie" {
  directory = directory_of([
    daily("Late", 5, opens: "09:00"),
    daily("Far", 50),
    daily("Near", 20),
    daily("Farthest", 90),
  ])
  expect offers(directory, "2027-01-06T06:00")
    == ["Near 2027-01-06T07:00", "Far 2027-01-06T07:00", "Farthest 2027-01-06T07:30"]
}

test "a clinic isn't offered to an area that it has no travel time for" {
  expect nurse_trips(directory_of([daily("Hill", 45)]), "2027-01-06T08:00", area: "coast") == []
}

test "nothing is offered for a time that the directory doesn't cover" {
  directory = directory_of([daily("Hill", 45)])
  expect offers(directory, "2027-02-28T15:00") == ["Hill 2027-02-28T15:45"]
  expect offers(directory, each("2027-02-28T15:15", "9999-12-31T23:59")) == []
}

test "a closed clinic gives way to one that's farther" {
  closure = Closure { from: at("2027-01-06T08:10"), until: at("2027-01-08T00:00") }
  directory = directory_of([Clinic { ..daily("Near", 10), closures: [closure] }, daily("Far", 60)])
  expect offers(directory, "2027-01-06T08:00") == ["Far 2027-01-06T09:00", "Near 2027-01-08T07:00"]
}

test "the search covers five weeks of departures" {
  for (reopens, count) in [("2027-02-10T08:09", 1), ("2027-02-10T08:10", 0)] {
    closures: List<Closure> = [Closure { from: at("2027-01-01T00:00"), until: at(reopens) }]
    directory = directory_of([Clinic { ..daily("Hill", 10), closures }])
    expect offers(directory, "2027-01-06T08:00").size == count
  }
}

test "old sessions hide none that's still to come, whatever the order of their dates" {
  past = visit("2026-12-30", "07:00", "16:00")
  today = visit("2027-01-06", "07:00", "16:00")
  current = each(
    Session { ..today, dates: past.dates + today.dates },
    Session { ..today, dates: today.dates + past.dates },
    Session { ..past, days: [:wed] },
  )
  directory = directory_of([
    clinic("Gone", [site(5, [past, past, past])]),
    clinic("Hill", [site(10, [past, current, past])]),
  ])
  expect offers(directory, "2027-01-06T15:49") == ["Hill 2027-01-06T15:59"]
}

test "a power cut delays only the clinics in its block" {
  var draft = draft_of([daily("Dark", 10), daily("Lit", 20)])
  for i, block in ["block-1", "block-2"] {
    draft.clinics[i].sites[0].power_block = block
    draft.clinics[i].sites[0].needs_power = ["nurse"]
  }

  draft.power_cuts["block-1"] = [
    PowerCut { from: at("2027-01-06T08:00"), until: at("2027-01-06T10:30") },
  ]
  draft.power_cuts["block-2"] = []
  directory = Directory.of(draft)
  expect offers(directory, "2027-01-06T08:00") == ["Lit 2027-01-06T08:20", "Dark 2027-01-06T10:30"]
  expect nurse_trips(directory, "2027-01-06T07:00")[0].too_late == at("2027-01-06T08:00").minute
}

test "a mobile clinic is offered once, at the first stop where the caller can catch it" {
  school = Site {
    ..site(10, [visit("2027-01-06", "08:00", "10:00"), visit("2027-02-03", "08:00", "10:00")]),
    stop: "School",
  }

  store = Site { ..site(40, [visit("2027-01-06", "11:00", "13:00")]), stop: "Store" }
  directory = directory_of([clinic("Van", [school, store])])
  expect offers(directory, "2027-01-06T09:49") == ["Van 2027-01-06T09:59"]
  expect offers(directory, "2027-01-06T09:50") == ["Van 2027-01-06T11:00"]
  expect nurse_trips(directory, "2027-01-06T09:50")[0].site == 1
  expect offers(directory, "2027-01-06T12:20") == ["Van 2027-02-03T08:00"]
}

test "a caller who just misses a monthly visit is told of the next, five weeks later" {
  first_tuesdays = [visit("2027-03-02", "09:00", "11:00"), visit("2027-04-06", "09:00", "11:00")]
  draft = draft_of([clinic("Van", [site(150, first_tuesdays)])])
  directory = Directory.of(Draft { ..draft, valid_until: at("2028-01-01T00:00") })
  expect offers(directory, "2027-03-02T08:29") == ["Van 2027-03-02T10:59"]
  expect offers(directory, "2027-03-02T08:30") == ["Van 2027-04-06T09:00"]
}

test "a clinic that comes every month is offered, whenever and however far away the caller is" (
  weekday: Weekday,
  travel: TravelMinutes,
  clock: MinuteOfDay,
) {
  // It comes on the first such weekday of each month.
  new_year = at("2027-01-01T00:00").date().day_number()
  dates = List
    .filled_by(365, day => time.Date.from_day_number(new_year + day))
    .filter(date => date.day <= 7 and date.weekday() == Int(weekday) + 1)
  monthly = Session { ..session(["nurse"], [], "09:00", "11:00"), dates }
  draft = draft_of([clinic("Van", [site(travel, [monthly])])])
  directory = Directory.of(Draft { ..draft, valid_until: at("2028-01-01T00:00") })
  for day in new_year..new_year + 180 {
    expect offers(directory, "{LocalTime { minute: day * minutes_per_day + clock }}").size == 1
  }
}

// A directory of one clinic, which is ten minutes away.
fn draft_with_visit(minutes: Int, sessions: [Session]) -> Draft {
  Draft {
    ..draft_of([clinic("Hill", [site(10, sessions)])]),
    visit_minutes: Map.of_pairs([("nurse", minutes)]),
  }
}

// Returns the arrival, and then the first one that would be too late, if there is one.
fn arrivals(draft: Draft, departure: Str) -> List<Text> {
  trip = nurse_trips(Directory.of(draft), departure).first() else return []
  times: List<Minute?> = [trip.arrival, trip.too_late]
  times.filter_map(known => known.map(minute => "{LocalTime { minute }}"))
}

test "a visit has to end by closing time, but may go on past the queue cutoff" {
  morning = Session { ..session(["nurse"], [:wed], "08:00", "12:00"), queue_cutoff: clock("11:00") }
  short = draft_with_visit(30, [morning])
  expect arrivals(short, "2027-01-06T10:49") == ["2027-01-06T10:59", "2027-01-06T11:00"]

  long = draft_with_visit(90, [morning])
  expect arrivals(long, "2027-01-06T10:20") == ["2027-01-06T10:30", "2027-01-06T10:31"]
  expect arrivals(long, "2027-01-06T10:21") == ["2027-01-13T08:00", "2027-01-13T10:31"]
  expect arrivals(draft_with_visit(241, [morning]), "2027-01-06T07:00") == []
}

test "a visit may span sessions that touch, and not a gap of one minute" {
  evening = session(["nurse"], [:wed], "22:00", "24:00")
  touching = draft_with_visit(300, [evening, session(["nurse"], [:thu], "00:00", "04:00")])
  expect arrivals(touching, "2027-01-06T08:00") == ["2027-01-06T22:00", "2027-01-06T23:01"]

  apart = draft_with_visit(300, [evening, session(["nurse"], [:thu], "00:01", "04:00")])
  expect arrivals(apart, "2027-01-06T08:00") == []
}

test "a visit has to end by the time that the directory does" {
  draft = draft_with_visit(60, [session(["nurse"], Weekday.all, "00:00", "24:00")])
  expect arrivals(draft, "2027-02-28T22:50") == ["2027-02-28T23:00", "2027-02-28T23:01"]
  expect arrivals(draft, "2027-02-28T22:51") == []
}

test "a clinic that never closes has a warning if the directory ends in less than a day" {
  draft = draft_with_visit(each(0, 1), [session(["nurse"], Weekday.all, "00:00", "24:00")])
  expect arrivals(draft, "2027-02-27T23:50") == ["2027-02-28T00:00"]
  expect arrivals(draft, "2027-02-27T23:51") == ["2027-02-28T00:01", "2027-03-01T00:00"]
  expect arrivals(draft, "2027-02-28T23:49") == ["2027-02-28T23:59", "2027-03-01T00:00"]
}

test "the ride out starts within the taxi hours, and nobody arrives early to wait" {
  var draft = draft_with_visit(0, [session(["nurse"], [:wed], "08:00", "12:00")])
  afternoon = taxi_hours([:wed], "12:00", "13:00")
  draft.taxi_hours["river"] = [taxi_hours([:wed], "06:00", "07:51"), afternoon]
  expect arrivals(draft, "2027-01-06T04:00") == ["2027-01-06T08:00", "2027-01-06T12:00"]

  draft.taxi_hours["river"] = [taxi_hours([:wed], "06:00", "07:50"), afternoon]
  expect arrivals(draft, "2027-01-06T04:00") == []
}

test "the wait for a taxi home may be six hours, and no more" {
  minutes = each(0, 30)
  var draft = draft_with_visit(minutes, [session(["nurse"], [:wed], "08:00", "12:00")])
  morning = taxi_hours([:wed], "07:00", "08:00")
  draft.taxi_hours["river"] = [
    morning,
    taxi_hours([:wed], "14:{(minutes + 9).zero_pad(2)}", "15:00"),
  ]
  expect arrivals(draft, "2027-01-06T04:00").first() == "2027-01-06T08:09"

  draft.taxi_hours["river"] = [morning, taxi_hours([:wed], "14:{minutes + 10}", "15:00")]
  expect arrivals(draft, "2027-01-06T04:00") == []
}

test "the last taxi home makes the warning earlier, and another area's taxis don't" {
  var draft = draft_with_visit(30, [session(["nurse"], [:wed], "08:00", "16:00")])
  draft.taxi_hours["coast"] = [taxi_hours([:wed], "09:00", "10:00")]
  expect arrivals(draft, "2027-01-06T04:00") == ["2027-01-06T08:00", "2027-01-06T15:31"]

  draft.taxi_hours["river"] = [taxi_hours([:wed], "06:00", "12:00")]
  expect arrivals(draft, "2027-01-06T04:00") == ["2027-01-06T08:00", "2027-01-06T11:30"]
}
