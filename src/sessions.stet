// A site's regular hours, before any closure or power cut.
import time
import ./local_time {
  ClockTime, Minute, MinuteOfDay, Weekday, last_minute, minutes_per_day, weekday_of,
}

// Hours for some services. Sessions add up, so a service may be in several.
pub data Session {
  services: List<Text>,
  days: List<Weekday> = [],     // It's held on these every week,
  dates: List<time.Date> = [],  // and also on these, as for a mobile clinic's round.
  opens: ClockTime,
  closes: ClockTime,
  queue_cutoff: ClockTime? = none,  // From this time on, nobody may join the queue.
}

// A site's sessions, which the file gives as a plain list. It may have years of them that are over.
pub type SessionList {
  pub readonly items: List<Session>,
  // No item is held after its day in here. Skipping old sessions by this list is several times
  // quicker than looking at each one.
  last_days: List<Int>,
}
  claim @last_days.size == @items.size
    and every i, day in @last_days { @items[i].is_over_after(day) }

// A queue cutoff turns away a new arrival, but doesn't end a visit that has begun.
pub type Stage = arrival | visit

// The claims are stated in the next two terms, which the code doesn't use.
pub spec fn is_in_session(sessions: [Session], service: Str, at: Minute, stage: Stage) -> Bool {
  day = at / minutes_per_day
  clock = at % minutes_per_day
  any session in sessions {
    session.services.has(service)
      and (session.days.has(weekday_of(day))
        or any date in session.dates { date.day_number() == day })
      and session.opens.minute <= clock < session.closes.minute
      and (stage == :visit or session.queue_cutoff is not some(cutoff) or clock < cutoff.minute)
  }
}

spec fn Session.is_over_after(self, day: Int) -> Bool {
  day >= last_minute / minutes_per_day
    or @days.size == 0 and every date in @dates { date.day_number() <= day }
}

// The first minute of the day that's too late for this stage.
pub fn Session.serves_until(self, stage: Stage) -> MinuteOfDay {
  if stage == :visit { return @closes.minute }
  if @queue_cutoff is some(cutoff) { min(cutoff.minute, @closes.minute) } else { @closes.minute }
}

fn Session.is_held_on(self, day_number: time.DayNumber) -> Bool {
  @days.has(weekday_of(day_number)) or @dates.any(date => date.day_number() == day_number)
}

pub fn Session.serves(self, service: Str, at: Minute, stage: Stage) -> Bool {
  @opens.minute <= at % minutes_per_day < @serves_until(stage)
    and @is_held_on(at / minutes_per_day)
    and @services.has(service)
}

fn Session.last_day(self) -> Int {
  claim @is_over_after(result)

  if @days.size > 0 { return last_minute / minutes_per_day }
  var last = 0
  for date in @dates { last = max(last, date.day_number()) }
  last
}

pub fn SessionList.of(take items: List<Session>) -> SessionList {
  claim identical(result.items, old items)

  last_days = items.map(session => session.last_day())
  SessionList { items, last_days }
}

pub SessionList is StandIn {
  As = List<Session>

  fn stand_in(self) -> List<Session> { @items }

  fn from_stand_in(take items: List<Session>) -> SessionList? {
    claim result is some(sessions) and identical(sessions.items, old items)

    SessionList.of(items)
  }
}

// Leaves out the dates that aren't in from..until, and any session that then has no days.
pub fn SessionList.within(self, from: Int, until: Minute) -> SessionList {
  require from >= 0
  claim every at in from..until {
    every service: Text {
      every stage: Stage {
        is_in_session(result.items, service, at, stage) == is_in_session(@items, service, at, stage)
      }
    }
  }

  (first_day, last_day) = (from / minutes_per_day, until / minutes_per_day)
  var kept = List<Session>(), last_days = List<Int>()
  for done, session in @items {
    invariant every at in from..until {
      every service: Text {
        every stage: Stage {
          is_in_session(kept, service, at, stage)
            == is_in_session(@items[..done], service, at, stage)
        }
      }
    }

    if @last_days[done] < first_day { continue }
    dates = session.dates.filter(date => first_day <= date.day_number() <= last_day)
    if session.days.size > 0 or dates.size > 0 {
      kept.push(Session { ..session, dates })
      last_days.push(@last_days[done])
    }
  }

  SessionList { items: kept, last_days }
}
