// Decides when one site can give the services that a caller needs.
import time
import ./local_time {
  ClockTime, LocalTime, Minute, MinuteOfDay, Weekday, last_minute, minutes_per_day, weekday_of,
}

// Hours for some services. Sessions add up, so a service may be in several.
pub data Session {
  services: List<Text>,
  days: List<Weekday> = [],     // It's held on these every week,
  dates: List<time.Date> = [],  // and also on these, as for a mobile clinic's round.
  opens: ClockTime,
  closes: ClockTime,
  queue_cutoff: ClockTime? = none,  // From this time on, nobody may join the queue.
}

// It closes the services that it lists, or all of them if it has no list.
pub data Closure { from: LocalTime, until: LocalTime, services: List<Text>? = none }

pub data PowerCut { from: LocalTime, until: LocalTime }

// All that decides what a site can do.
pub data Schedule {
  sessions: [Session],
  closures: [Closure] = [],
  power_cuts: [PowerCut] = [],
  needs_power: [Text] = [],  // the services that a power cut stops
  last_days: [Int] = [],     // If these are given, a search skips the sessions that are over.
}

// A queue cutoff turns away a new arrival, but doesn't end a visit that has begun.
pub type Stage = arrival | visit

// The claims are stated in the next five terms, which the code doesn't use.
pub spec fn is_in_session(sessions: [Session], service: Str, at: Minute, stage: Stage) -> Bool {
  day = at / minutes_per_day
  clock = at % minutes_per_day
  any session in sessions {
    session.services.has(service)
      and (session.days.has(weekday_of(day))
        or any date in session.dates { date.day_number() == day })
      and session.opens.minute <= clock < session.closes.minute
      and (stage == :visit or session.queue_cutoff is not some(cutoff) or clock < cutoff.minute)
  }
}

pub spec fn is_closed(closures: [Closure], service: Str, at: Minute) -> Bool {
  any closure in closures {
    closure.from.minute <= at < closure.until.minute
      and (closure.services is not some(listed) or listed.has(service))
  }
}

pub spec fn is_cut(cuts: [PowerCut], at: Minute) -> Bool {
  any cut in cuts { cut.from.minute <= at < cut.until.minute }
}

pub spec fn Schedule.is_available(self, services: [Text], at: Minute, stage: Stage) -> Bool {
  every service in services {
    is_in_session(@sessions, service, at, stage)
      and not is_closed(@closures, service, at)
      and not (@needs_power.has(service) and is_cut(@power_cuts, at))
  }
}

// Someone who arrived then would be let in, and the services would go on for `visit` minutes.
pub spec fn Schedule.fits_visit(self, services: [Text], visit: Int, arrival: Minute) -> Bool {
  @is_available(services, arrival, :arrival) and every at: Minute {
    if arrival <= at < arrival + visit { @is_available(services, at, :visit) }
  }
}

// The first minute of the day that's too late for this stage.
fn Session.serves_until(self, stage: Stage) -> MinuteOfDay {
  if stage == :visit { return @closes.minute }
  if @queue_cutoff is some(cutoff) { min(cutoff.minute, @closes.minute) } else { @closes.minute }
}

fn Session.is_held_on(self, day_number: time.DayNumber) -> Bool {
  @days.has(weekday_of(day_number)) or @dates.any(date => date.day_number() == day_number)
}

fn Session.serves(self, service: Str, at: Minute, stage: Stage) -> Bool {
  @opens.minute <= at % minutes_per_day < @serves_until(stage)
    and @is_held_on(at / minutes_per_day)
    and @services.has(service)
}

fn Closure.stops(self, service: Str, at: Minute) -> Bool {
  @from.minute <= at < @until.minute and (@services is not some(listed) or listed.has(service))
}

fn Schedule.lacks_power_for(self, service: Str, at: Minute) -> Bool {
  @needs_power.has(service) and @power_cuts.any(cut => cut.from.minute <= at < cut.until.minute)
}

fn Schedule.provides(self, service: Str, at: Minute, stage: Stage) -> Bool {
  @sessions.any(session => session.serves(service, at, stage))
    and not @closures.any(closure => closure.stops(service, at))
    and not @lacks_power_for(service, at)
}

fn Schedule.provides_all(self, services: [Text], at: Minute, stage: Stage) -> Bool {
  claim result == @is_available(services, at, stage)

  services.all(service => @provides(service, at, stage))
}

spec fn has_no_edge(from: Int, until: Int, start: Int, end: Int) -> Bool {
  not (start < from < end) and not (start < until < end)
}

// Nothing starts or stops after `start` and before `end`, which are on the same day.
spec fn Schedule.is_steady(self, start: Minute, end: Int, stage: Stage) -> Bool {
  midnight = start - start % minutes_per_day
  (every session in @sessions {
    has_no_edge(midnight + session.opens.minute, midnight + session.serves_until(stage), start, end)
  })
    and (every closure in @closures {
      has_no_edge(closure.from.minute, closure.until.minute, start, end)
    })
    and (every cut in @power_cuts { has_no_edge(cut.from.minute, cut.until.minute, start, end) })
}

// Returns the next minute at which anything starts or ends, which is midnight at the latest.
fn Schedule.next_change(self, at: Minute, stage: Stage) -> Int {
  claim at < result <= at - at % minutes_per_day + minutes_per_day
  claim @is_steady(at, result, stage)

  midnight = at - at % minutes_per_day
  var next = midnight + minutes_per_day
  for session in @sessions {
    next =
      next_edge(at, midnight + session.opens.minute, midnight + session.serves_until(stage), next)
  }

  for closure in @closures {
    next = next_edge(at, closure.from.minute, closure.until.minute, next)
  }

  for cut in @power_cuts {
    next = next_edge(at, cut.from.minute, cut.until.minute, next)
  }

  next
}

// Returns the first of `from` and `until` that's after `at`, or `limit` if that's sooner.
fn next_edge(at: Int, from: Int, until: Int, limit: Int) -> Int {
  var next = limit
  if from > at { next = min(next, from) }
  if until > at { next = min(next, until) }
  next
}

spec fn Session.is_over_after(self, day: Int) -> Bool {
  day >= last_minute / minutes_per_day
    or @days.size == 0 and every date in @dates { date.day_number() <= day }
}

pub spec fn are_last_days(last_days: [Int], sessions: [Session]) -> Bool {
  last_days.size <= sessions.size and every i, day in last_days { sessions[i].is_over_after(day) }
}

// Reading a session's dates is a trip to memory, which adds up over years of old sessions. This
// list is much quicker to go through.
pub fn last_days_of(sessions: [Session]) -> List<Int> {
  claim are_last_days(result, sessions)

  sessions.map(session => session.last_day())
}

fn Session.last_day(self) -> Int {
  claim @is_over_after(result)

  if @days.size > 0 { return last_minute / minutes_per_day }
  var last = 0
  for date in @dates { last = max(last, date.day_number()) }
  last
}

// Leaves out the dates that aren't in from..until, and any session that then has no days.
fn sessions_within(
  sessions: [Session],
  last_days: [Int],
  from: Int,
  until: Minute,
) -> List<Session> {
  require from >= 0
  proved require are_last_days(last_days, sessions)
  claim every at in from..until {
    every service: Text {
      every stage: Stage {
        is_in_session(result, service, at, stage) == is_in_session(sessions, service, at, stage)
      }
    }
  }

  (first_day, last_day) = (from / minutes_per_day, until / minutes_per_day)
  var kept = List<Session>()
  for done, session in sessions {
    invariant every at in from..until {
      every service: Text {
        every stage: Stage {
          is_in_session(kept, service, at, stage)
            == is_in_session(sessions[..done], service, at, stage)
        }
      }
    }

    if last_days.get(done) is some(day) and day < first_day { continue }
    dates = session.dates.filter(date => first_day <= date.day_number() <= last_day)
    if session.days.size > 0 or dates.size > 0 { kept.push(Session { ..session, dates }) }
  }

  kept
}

// The part of a schedule that one search can meet. Each step of a search goes through all of its
// schedule, which may otherwise have years of entries that don't matter.
pub data Excerpt {
  sessions: List<Session>,
  closures: List<Closure>,
  power_cuts: List<PowerCut>,
  needs_power: [Text],
}

pub fn Excerpt.schedule(self) -> Schedule {
  Schedule {
    sessions: @sessions,
    closures: @closures,
    power_cuts: @power_cuts,
    needs_power: @needs_power,
  }
}

pub fn Schedule.excerpt(self, from: Int, until: Minute) -> Excerpt {
  require from >= 0
  proved require are_last_days(@last_days, @sessions)

  // Leaving the rest out changes no answer.
  claim every at in from..until {
    every services: List<Text> {
      every stage: Stage {
        result.schedule().is_available(services, at, stage) == @is_available(services, at, stage)
      }
    }
  }

  Excerpt {
    sessions: sessions_within(@sessions, @last_days, from, until),
    closures: @closures.filter(
      closure => closure.from.minute < until and from < closure.until.minute
    ),
    power_cuts: @power_cuts.filter(cut => cut.from.minute < until and from < cut.until.minute),
    needs_power: @needs_power,
  }
}

// Returns the first minute in from..until at which `provides_all` is `wanted`.
pub fn Schedule.find_minute(
  self,
  services: [Text],
  from: Int,
  until: Minute,
  wanted: Bool,
  stage: Stage = :arrival,
) -> Minute? {
  require from >= 0
  claim if result is some(found) {
    from <= found < until and @is_available(services, found, stage) == wanted
  }

  claim every skipped in from..(result else until) {
    @is_available(services, skipped, stage) != wanted
  }

  var at = from
  while at < until {
    // Nothing changes between two stops of this loop, so it has ruled out every earlier minute.
    invariant every skipped in from..min(at, until) {
      @is_available(services, skipped, stage) != wanted
    }

    if @provides_all(services, at, stage) == wanted { return at }
    at = @next_change(at, stage)
  }

  none
}

// Given an arrival that leaves time for the visit, returns the next that doesn't or is turned away,
// or `until` if that's sooner.
pub fn Schedule.end_of_arrivals(
  self,
  services: [Text],
  visit: Minute,
  arrival: Minute,
  until: Minute,
) -> Minute {
  proved require arrival < until, until + visit - 1 <= last_minute
  proved require @fits_visit(services, visit, arrival)
  claim arrival < result <= until
  claim every at in arrival..result { @fits_visit(services, visit, at) }
  claim result == until or not @fits_visit(services, visit, result)

  end = @find_minute(services, arrival, until, wanted: false) else until
  if visit == 0 { return end }
  stop = @find_minute(services, arrival + visit, end + visit - 1, wanted: false, stage: :visit)
    else return end
  stop - visit + 1
}
