import ./helpers { at, clock, session }
import ./sessions { Session }

fn weekly_sessions() -> SessionList {
  SessionList.of([
    Session {
      ..session(["nurse", "xray"], [:mon, :tue, :wed, :thu, :fri], "07:00", "16:00"),
      queue_cutoff: clock("14:00"),
    },
    session(["dentist"], [:tue], "12:00", "18:00"),
  ])
}

// The first time in January, from `from` on, when all the services are available.
fn Schedule.opening(self, services: [Text], from: Str) -> Text {
  found = @find_minute(services, at(from).minute, at("2027-02-01T00:00").minute, wanted: true)
  if found is some(minute) { "{LocalTime { minute }}" } else { "never" }
}

test "a service is available from opening time until just before the queue cutoff" {
  sessions = weekly_sessions()
  schedule = Schedule { sessions }
  expect schedule.opening(["nurse"], "2027-01-04T06:59") == "2027-01-04T07:00"
  expect schedule.opening(["nurse"], "2027-01-04T13:59") == "2027-01-04T13:59"
  expect schedule.opening(["nurse"], "2027-01-04T14:00") == "2027-01-05T07:00"
  expect schedule.opening(["nurse"], "2027-01-08T15:00") == "2027-01-11T07:00"
}

test "a visit may go on past the queue cutoff, until closing time" {
  sessions = weekly_sessions()
  from = at("2027-01-04T13:59").minute
  end = Schedule { sessions }.find_minute(
    ["nurse"],
    from,
    from + minutes_per_day,
    wanted: false,
    stage: :visit,
  )
  expect end == at("2027-01-04T16:00").minute
}

test "without a cutoff, a session admits people until it closes" {
  sessions = weekly_sessions()
  schedule = Schedule { sessions }
  expect schedule.opening(["dentist"], "2027-01-05T17:59") == "2027-01-05T17:59"
  expect schedule.opening(["dentist"], "2027-01-05T18:00") == "2027-01-12T12:00"
}

test "several services have to be available at the same time" {
  sessions = weekly_sessions()
  schedule = Schedule { sessions }
  expect schedule.opening(["nurse", "dentist"], "2027-01-04T08:00") == "2027-01-05T12:00"
  expect schedule.opening(["nurse", "dentist"], "2027-01-05T14:00") == "2027-01-12T12:00"
  expect schedule.opening(["nurse", "optician"], "2027-01-04T08:00") == "never"
}

test "sessions that meet at midnight leave no gap" {
  sessions = SessionList.of([
    session(["nurse"], [:mon], "19:00", "24:00"),
    session(["nurse"], [:tue], "00:00", "07:00"),
  ])
  from = at("2027-01-04T19:00").minute
  end = Schedule { sessions }.find_minute(["nurse"], from, from + minutes_per_day, wanted: false)
  expect end == at("2027-01-05T07:00").minute
}

test "a closure overrides regular hours, even if closures overlap or are out of order" {
  sessions = weekly_sessions()
  closures = [
    Closure { from: at("2027-01-05T08:00"), until: at("2027-01-06T10:30") },
    Closure { from: at("2027-01-04T09:00"), until: at("2027-01-05T09:00") },
  ]
  schedule = Schedule { sessions, closures }
  expect schedule.opening(["nurse"], "2027-01-04T08:59") == "2027-01-04T08:59"
  expect schedule.opening(["nurse"], "2027-01-04T09:00") == "2027-01-06T10:30"
  expect schedule.opening(["dentist"], "2027-01-04T09:00") == "2027-01-12T12:00"
}

test "a closure of one service leaves the others open" {
  sessions = weekly_sessions()
  closures = [
    Closure { from: at("2027-01-04T00:00"), until: at("2027-01-05T20:00"), services: ["xray"] },
  ]
  schedule = Schedule { sessions, closures }
  expect schedule.opening(["nurse"], "2027-01-04T08:00") == "2027-01-04T08:00"
  expect schedule.opening(["nurse", "xray"], "2027-01-04T08:00") == "2027-01-06T07:00"
}

test "a power cut stops only the services that need power" {
  sessions = weekly_sessions()
  power_cuts = [PowerCut { from: at("2027-01-04T10:00"), until: at("2027-01-04T12:30") }]
  needs_power: List<Text> = ["xray"]
  schedule = Schedule { sessions, power_cuts, needs_power }
  expect schedule.opening(["xray"], "2027-01-04T09:59") == "2027-01-04T09:59"
  expect schedule.opening(["nurse", "xray"], "2027-01-04T10:00") == "2027-01-04T12:30"
  expect schedule.opening(["nurse"], "2027-01-04T10:00") == "2027-01-04T10:00"
}
