// Decides when one site can give the services that a caller needs.
import ./local_time { LocalTime, Minute, last_minute, minutes_per_day }
import ./sessions { SessionList, Stage, is_in_session }

// It closes the services that it lists, or all of them if it has no list.
pub data Closure { from: LocalTime, until: LocalTime, services: List<Text>? = none }

pub data PowerCut { from: LocalTime, until: LocalTime }

// All that decides what a site can do.
pub data Schedule {
  sessions: read SessionList,
  closures: [Closure] = [],
  power_cuts: [PowerCut] = [],
  needs_power: [Text] = [],  // the services that a power cut stops
}

// The claims are stated in the next four terms, which the code doesn't use.
pub spec fn is_closed(closures: [Closure], service: Str, at: Minute) -> Bool {
  any closure in closures {
    closure.from.minute <= at < closure.until.minute
      and (closure.services is not some(listed) or listed.has(service))
  }
}

pub spec fn is_cut(cuts: [PowerCut], at: Minute) -> Bool {
  any cut in cuts { cut.from.minute <= at < cut.until.minute }
}

pub spec fn Schedule.is_available(self, services: [Text], at: Minute, stage: Stage) -> Bool {
  every service in services {
    is_in_session(@sessions.items, service, at, stage)
      and not is_closed(@closures, service, at)
      and not (@needs_power.has(service) and is_cut(@power_cuts, at))
  }
}

// Someone who arrived then would be let in, and the services would go on for `visit` minutes.
pub spec fn Schedule.fits_visit(self, services: [Text], visit: Int, arrival: Minute) -> Bool {
  @is_available(services, arrival, :arrival) and every at: Minute {
    if arrival <= at < arrival + visit { @is_available(services, at, :visit) }
  }
}

fn Closure.stops(self, service: Str, at: Minute) -> Bool {
  @from.minute <= at < @until.minute and (@services is not some(listed) or listed.has(service))
}

fn Schedule.lacks_power_for(self, service: Str, at: Minute) -> Bool {
  @needs_power.has(service) and @power_cuts.any(cut => cut.from.minute <= at < cut.until.minute)
}

fn Schedule.provides(self, service: Str, at: Minute, stage: Stage) -> Bool {
  @sessions.items.any(session => session.serves(service, at, stage))
    and not @closures.any(closure => closure.stops(service, at))
    and not @lacks_power_for(service, at)
}

fn Schedule.provides_all(self, services: [Text], at: Minute, stage: Stage) -> Bool {
  claim result == @is_available(services, at, stage)

  services.all(service => @provides(service, at, stage))
}

spec fn has_no_edge(from: Int, until: Int, start: Int, end: Int) -> Bool {
  not (start < from < end) and not (start < until < end)
}

// Nothing starts or stops after `start` and before `end`, which are on the same day.
spec fn Schedule.is_steady(self, start: Minute, end: Int, stage: Stage) -> Bool {
  midnight = start - start % minutes_per_day
  (every session in @sessions.items {
    has_no_edge(midnight + session.opens.minute, midnight + session.serves_until(stage), start, end)
  })
    and (every closure in @closures {
      has_no_edge(closure.from.minute, closure.until.minute, start, end)
    })
    and (every cut in @power_cuts { has_no_edge(cut.from.minute, cut.until.minute, start, end) })
}

// Returns the next minute at which anything starts or ends, which is midnight at the latest.
fn Schedule.next_change(self, at: Minute, stage: Stage) -> Int {
  claim at < result <= at - at % minutes_per_day + minutes_per_day
  claim @is_steady(at, result, stage)

  midnight = at - at % minutes_per_day
  var next = midnight + minutes_per_day
  for session in @sessions.items {
    next =
      next_edge(at, midnight + session.opens.minute, midnight + session.serves_until(stage), next)
  }

  for closure in @closures {
    next = next_edge(at, closure.from.minute, closure.until.minute, next)
  }

  for cut in @power_cuts {
    next = next_edge(at, cut.from.minute, cut.until.minute, next)
  }

  next
}

// Returns the first of `from` and `until` that's after `at`, or `limit` if that's sooner.
fn next_edge(at: Int, from: Int, until: Int, limit: Int) -> Int {
  var next = limit
  if from > at { next = min(next, from) }
  if until > at { next = min(next, until) }
  next
}

// The part of a schedule that one search can meet. Each step of a search goes through all of its
// schedule, which may otherwise have years of entries that don't matter.
pub data Excerpt {
  sessions: SessionList,
  closures: List<Closure>,
  power_cuts: List<PowerCut>,
  needs_power: [Text],
}

pub fn Excerpt.schedule(self) -> Schedule {
  Schedule {
    sessions: @sessions,
    closures: @closures,
    power_cuts: @power_cuts,
    needs_power: @needs_power,
  }
}

pub fn Schedule.excerpt(self, from: Int, until: Minute) -> Excerpt {
  require from >= 0

  // Leaving the rest out changes no answer.
  claim every at in from..until {
    every services: List<Text> {
      every stage: Stage {
        result.schedule().is_available(services, at, stage) == @is_available(services, at, stage)
      }
    }
  }

  Excerpt {
    sessions: @sessions.within(from, until),
    closures: @closures.filter(
      closure => closure.from.minute < until and from < closure.until.minute
    ),
    power_cuts: @power_cuts.filter(cut => cut.from.minute < until and from < cut.until.minute),
    needs_power: @needs_power,
  }
}

// Returns the first minute in from..until at which `provides_all` is `wanted`.
pub fn Schedule.find_minute(
  self,
  services: [Text],
  from: Int,
  until: Minute,
  wanted: Bool,
  stage: Stage = :arrival,
) -> Minute? {
  require from >= 0
  claim if result is some(found) {
    from <= found < until and @is_available(services, found, stage) == wanted
  }

  claim every skipped in from..(result else until) {
    @is_available(services, skipped, stage) != wanted
  }

  var at = from
  while at < until {
    // Nothing changes between two stops of this loop, so it has ruled out every earlier minute.
    invariant every skipped in from..min(at, until) {
      @is_available(services, skipped, stage) != wanted
    }

    if @provides_all(services, at, stage) == wanted { return at }
    at = @next_change(at, stage)
  }

  none
}

// Given an arrival that leaves time for the visit, returns the next that doesn't or is turned away,
// or `until` if that's sooner.
pub fn Schedule.end_of_arrivals(
  self,
  services: [Text],
  visit: Minute,
  arrival: Minute,
  until: Minute,
) -> Minute {
  proved require arrival < until, until + visit - 1 <= last_minute
  proved require @fits_visit(services, visit, arrival)
  claim arrival < result <= until
  claim every at in arrival..result { @fits_visit(services, visit, at) }
  claim result == until or not @fits_visit(services, visit, result)

  end = @find_minute(services, arrival, until, wanted: false) else until
  if visit == 0 { return end }
  stop = @find_minute(services, arrival + visit, end + visit - 1, wanted: false, stage: :visit)
    else return end
  stop - visit + 1
}
