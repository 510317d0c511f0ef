// When a mobile clinic is at one of its stops. Adding or looking up a session takes one step for
// each of its days, however many other sessions there are.
import bitset { BitSet }
import time
import ./local_time { Weekday, weekday_of }
import ./schedule { Session }

// Each set has the minutes of the day that are taken.
pub type Calendar {
  weekly: Map<Weekday, BitSet> = Map(),
  dated: Map<time.Date, BitSet> = Map(),
  dated_by_weekday: Map<Weekday, BitSet> = Map(),  // all of `dated`, folded into one week
}

pub fn Calendar.of(sessions: [Session]) -> Calendar {
  var calendar = Calendar {}
  calendar.add(sessions)
  calendar
}

pub fn Calendar.add(edit self, sessions: [Session]) {
  for session in sessions {
    for weekday in session.days { take_hours(edit @weekly, weekday, session) }
    for date in session.dates {
      take_hours(edit @dated, date, session)
      take_hours(edit @dated_by_weekday, weekday_of(date.day_number()), session)
    }
  }
}

// Whether any of the sessions needs a minute that's taken.
pub fn Calendar.clashes_with(self, sessions: [Session]) -> Bool {
  for session in sessions {
    for weekday in session.days {
      if is_taken(@weekly, weekday, session) or is_taken(@dated_by_weekday, weekday, session) {
        return true
      }
    }

    for date in session.dates {
      weekday = weekday_of(date.day_number())
      if is_taken(@dated, date, session) or is_taken(@weekly, weekday, session) { return true }
    }
  }

  false
}

fn take_hours<D: Key + Plain>(edit days: Map<D, BitSet>, day: D, session: Session) {
  _ = days.get_or_insert(day, BitSet.new()).add_range(session.opens.minute, session.closes.minute)
}

// Whether any minute of the session's hours is taken on that day.
fn is_taken<D: Key + Plain>(days: Map<D, BitSet>, day: D, session: Session) -> Bool {
  minutes = days.get(day) else return false
  minutes.first_from(session.opens.minute) is some(minute) and minute < session.closes.minute
}
