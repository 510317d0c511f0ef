// When a mobile clinic is at one of its stops. Adding or looking up a session takes one step for
// each of its days, however many other sessions there are.
import bitset { BitSet }
import time
import ./local_time { Weekday, weekday_of }
import ./schedule { Session }

pub type Day = weekly(Weekday) | once(time.Date)

pub Day is Shown {
  fn text(self) -> LogLine {
    match self {
      :weekly(weekday) => "every {weekday.name}"
      :once(date) => "on {date}"
    }
  }
}

// Each set has the minutes of the day that are taken.
pub type Calendar {
  weekly: Map<Weekday, BitSet> = Map(),
  dated: Map<time.Date, BitSet> = Map(),
  dated_by_weekday: Map<Weekday, BitSet> = Map(),  // all of `dated`, folded into one week
}

pub fn Calendar.of(sessions: [Session]) -> Calendar {
  var calendar = Calendar {}
  calendar.add(sessions)
  calendar
}

pub fn Calendar.add(edit self, sessions: [Session]) {
  for session in sessions {
    for weekday in session.days { take_hours(edit @weekly, weekday, session) }
    for date in session.dates {
      take_hours(edit @dated, date, session)
      take_hours(edit @dated_by_weekday, weekday_of(date.day_number()), session)
    }
  }
}

// Returns a day on which one of the sessions needs a minute that's taken. A weekly clash comes
// first, since no change of dates would mend it.
pub fn Calendar.find_clash(self, sessions: [Session]) -> Day? {
  for session in sessions {
    for weekday in session.days {
      if is_taken(@weekly, weekday, session) { return :weekly(weekday) }
    }
  }

  for session in sessions {
    if @find_dated_clash(session) is some(date) { return :once(date) }
  }

  none
}

fn Calendar.find_dated_clash(self, session: Session) -> time.Date? {
  for date in session.dates {
    weekday = weekday_of(date.day_number())
    if is_taken(@dated, date, session) or is_taken(@weekly, weekday, session) { return date }
  }

  for weekday in session.days {
    // The dates are gone through only if one of them is sure to clash.
    if not is_taken(@dated_by_weekday, weekday, session) { continue }
    for date, _ in @dated {
      if weekday_of(date.day_number()) == weekday and is_taken(@dated, date, session) {
        return date
      }
    }
  }

  none
}

fn take_hours<D: Key + Plain>(edit days: Map<D, BitSet>, day: D, session: Session) {
  _ = days.get_or_insert(day, BitSet.new()).add_range(session.opens.minute, session.closes.minute)
}

// Whether any minute of the session's hours is taken on that day.
fn is_taken<D: Key + Plain>(days: Map<D, BitSet>, day: D, session: Session) -> Bool {
  minutes = days.get(day) else return false
  minutes.first_from(session.opens.minute) is some(minute) and minute < session.closes.minute
}
