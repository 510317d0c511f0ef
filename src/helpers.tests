// Short ways for tests to write times and sessions. 2027-01-04 is a Monday.
import ./local_time { ClockTime, LocalTime, Weekday }
import ./schedule { Session }

pub fn at(text: Str) -> LocalTime { LocalTime.read(text) else panic("that's a date and time") }

pub fn clock(text: Str) -> ClockTime { ClockTime.read(text) else panic("that's a time") }

pub fn session(services: [Text], days: [Weekday], opens: Str, closes: Str) -> Session {
  Session { services, days, opens: clock(opens), closes: clock(closes) }
}
