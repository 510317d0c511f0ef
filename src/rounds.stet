// Checks that a mobile clinic's round never has it at two stops at once.
import bitset { BitSet }
import time
import ./directory { Site }
import ./local_time { Weekday, weekday_of }
import ./mistakes { Problem }
import ./sessions { Session }

// When two stops clash.
pub type Day = weekly(Weekday) | once(time.Date)

pub Day is Shown {
  fn text(self) -> LogLine {
    match self {
      :weekly(weekday) => "every {weekday.name}"
      :once(date) => "on {date}"
    }
  }
}

// When the clinic is at one of its stops. Each set has the minutes of the day that are taken.
// Adding or looking up a session takes one step for each of its days, however many others there
// are.
type Calendar {
  weekly: Map<Weekday, BitSet> = Map(),
  dated: Map<time.Date, BitSet> = Map(),
  dated_by_weekday: Map<Weekday, BitSet> = Map(),  // all of `dated`, folded into one week
}
  claim every date: time.Date {
    every minute: Int {
      if has_minute(@dated.get(date), minute) {
        has_minute(@dated_by_weekday.get(weekday_of(date.day_number())), minute)
      }
    }
  }

// The claims are stated in the next eleven terms, which the code doesn't use.
pub spec fn is_at_one_stop_at_a_time(sites: [Site]) -> Bool {
  every i, site in sites {
    every j in 0..i {
      every date: time.Date { not clash_on(sites[j], site, date) }
    }
  }
}

spec fn clash_on(one: Site, other: Site, date: time.Date) -> Bool {
  any minute: Int {
    is_there(one.sessions.items, date, minute) and is_there(other.sessions.items, date, minute)
  }
}

spec fn is_there(sessions: [Session], date: time.Date, minute: Int) -> Bool {
  any session in sessions { is_held(session, date, minute) }
}

spec fn is_held(session: Session, date: time.Date, minute: Int) -> Bool {
  (session.days.has(weekday_of(date.day_number())) or session.dates.has(date))
    and is_open(session, minute)
}

spec fn is_open(session: Session, minute: Int) -> Bool {
  session.opens.minute <= minute < session.closes.minute
}

spec fn has_minute(minutes: BitSet?, minute: Int) -> Bool {
  minutes is some(set) and set.has(minute)
}

spec fn overlaps(minutes: BitSet?, session: Session) -> Bool {
  any minute: Int { has_minute(minutes, minute) and is_open(session, minute) }
}

spec fn Calendar.has(self, date: time.Date, minute: Int) -> Bool {
  has_minute(@dated.get(date), minute)
    or has_minute(@weekly.get(weekday_of(date.day_number())), minute)
}

spec fn Calendar.is_free_of_weekly_clash(self, session: Session) -> Bool {
  every weekday in session.days { not overlaps(@weekly.get(weekday), session) }
}

spec fn Calendar.is_free_of_dated_clash(self, session: Session) -> Bool {
  (every date in session.dates {
    not overlaps(@dated.get(date), session)
      and not overlaps(@weekly.get(weekday_of(date.day_number())), session)
  })
    and every date: time.Date {
      not (session.days.has(weekday_of(date.day_number())) and overlaps(@dated.get(date), session))
    }
}

spec fn Day.covers(self, date: time.Date) -> Bool {
  match self {
    :weekly(weekday) => weekday_of(date.day_number()) == weekday
    :once(only) => date == only
  }
}

// If a mobile clinic is listed in two places at once, callers to one of them would find nobody.
pub fn check_round(sites: [Site]) {
  claim if succeeds { is_at_one_stop_at_a_time(sites) }

  // The keeper is never sent looking for a clash that isn't there.
  claim if fails :two_places_at_once(first, second, day) {
    any i, site in sites {
      any j in 0..i {
        sites[j].stop == first
          and site.stop == second
          and every date: time.Date { clash_on(sites[j], site, date) or not day.covers(date) }
      }
    }
  }

  var stops = List<Text>()
  for site in sites { stops.push(site.stop else fail Problem.unnamed_stop) }

  // A round may have years of dates, so stops are compared in pairs only to name a clash.
  var so_far = Calendar.of([])
  for i, site in sites {
    if so_far.find_clash(site.sessions.items) is not none {
      here = Calendar.of(site.sessions.items)
      for j, earlier in sites[..i] {
        if here.find_clash(earlier.sessions.items) is some(day) {
          fail Problem.two_places_at_once(stops[j], stops[i], day)
        }
      }
    }

    so_far.add(site.sessions.items)
  }
}

fn Calendar.of(sessions: [Session]) -> Calendar {
  claim every date: time.Date {
    every minute: Int { result.has(date, minute) == is_there(sessions, date, minute) }
  }

  var calendar = Calendar {}
  calendar.add(sessions)
  calendar
}

fn Calendar.add(edit self, sessions: [Session]) {
  claim every date: time.Date {
    every minute: Int {
      @has(date, minute) == ((old self).has(date, minute) or is_there(sessions, date, minute))
    }
  }

  for session in sessions { @add_session(session) }
}

fn Calendar.add_session(edit self, session: Session) {
  claim every date: time.Date {
    every minute: Int {
      @has(date, minute) == ((old self).has(date, minute) or is_held(session, date, minute))
    }
  }

  for done, weekday in session.days {
    invariant every day: Weekday {
      every minute: Int {
        has_minute(@weekly.get(day), minute)
          == (has_minute((old self).weekly.get(day), minute)
            or session.days[..done].has(day) and is_open(session, minute))
      }
    }

    take_hours(edit @weekly, weekday, session)
  }

  for done, date in session.dates {
    invariant every day: time.Date {
      every minute: Int {
        has_minute(@dated.get(day), minute)
          == (has_minute((old self).dated.get(day), minute)
            or session.dates[..done].has(day) and is_open(session, minute))
      }
    }

    take_hours(edit @dated_by_weekday, weekday_of(date.day_number()), session)
    take_hours(edit @dated, date, session)
  }
}

// Returns a day on which one of the sessions needs a minute that's taken. A weekly clash comes
// first, since no change of dates would mend it.
fn Calendar.find_clash(self, sessions: [Session]) -> Day? {
  claim every date: time.Date {
    clashes = any minute: Int { @has(date, minute) and is_there(sessions, date, minute) }
    if result is some(day) { clashes or not day.covers(date) } else { not clashes }
  }

  for done, session in sessions {
    invariant every earlier in sessions[..done] { @is_free_of_weekly_clash(earlier) }

    if @find_weekly_clash(session) is some(weekday) { return :weekly(weekday) }
  }

  for done, session in sessions {
    invariant every earlier in sessions[..done] { @is_free_of_dated_clash(earlier) }

    if @find_dated_clash(session) is some(date) { return :once(date) }
  }

  none
}

fn Calendar.find_weekly_clash(self, session: Session) -> Weekday? {
  claim if result is some(weekday) {
    session.days.has(weekday) and overlaps(@weekly.get(weekday), session)
  }

  claim if result is none { @is_free_of_weekly_clash(session) }

  for weekday in session.days {
    if is_taken(@weekly, weekday, session) { return weekday }
  }

  none
}

fn Calendar.find_dated_clash(self, session: Session) -> time.Date? {
  claim if result is some(date) {
    any minute: Int { @has(date, minute) and is_held(session, date, minute) }
  }

  claim if result is none { @is_free_of_dated_clash(session) }

  for done, date in session.dates {
    invariant every earlier in session.dates[..done] {
      not overlaps(@dated.get(earlier), session)
        and not overlaps(@weekly.get(weekday_of(earlier.day_number())), session)
    }

    weekday = weekday_of(date.day_number())
    if is_taken(@dated, date, session) or is_taken(@weekly, weekday, session) { return date }
  }

  for done, weekday in session.days {
    invariant every date: time.Date {
      not (session.days[..done].has(weekday_of(date.day_number()))
        and overlaps(@dated.get(date), session))
    }

    // The dates are gone through only if one of them is sure to clash.
    if not is_taken(@dated_by_weekday, weekday, session) { continue }
    for date, _ in @dated {
      invariant every seen: time.Date {
        _rest.has(seen)
          or not (weekday_of(seen.day_number()) == weekday and overlaps(@dated.get(seen), session))
      }

      if weekday_of(date.day_number()) == weekday and is_taken(@dated, date, session) {
        return date
      }
    }
  }

  none
}

fn take_hours<D: Key + Plain>(edit days: Map<D, BitSet>, day: D, session: Session) {
  claim every other: D {
    every minute: Int {
      has_minute(days.get(other), minute)
        == (has_minute((old days).get(other), minute) or other == day and is_open(session, minute))
    }
  }

  add_hours(edit days.get_or_insert(day, BitSet.new()), session)
}

fn add_hours(edit minutes: BitSet, session: Session) {
  claim every minute: Int {
    minutes.has(minute) == ((old minutes).has(minute) or is_open(session, minute))
  }

  _ = minutes.add_range(session.opens.minute, session.closes.minute)
}

// Whether any minute of the session's hours is taken on that day.
fn is_taken<D: Key + Plain>(days: Map<D, BitSet>, day: D, session: Session) -> Bool {
  claim result == overlaps(days.get(day), session)

  minutes = days.get(day) else return false
  minutes.first_from(session.opens.minute) is some(minute) and minute < session.closes.minute
}
