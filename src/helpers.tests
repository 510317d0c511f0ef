// Short ways for tests to write times and clinics. 2027-01-04 is a Monday.
import time
import ./directory { Clinic, Directory, Draft, Label, Site, TravelMinutes }
import ./local_time { ClockTime, LocalTime, Weekday }
import ./sessions { Session, SessionList }
import ./taxis { TaxiHours }

pub fn at(text: Str) -> LocalTime { LocalTime.read(text) else panic("that's a date and time") }

pub fn clock(text: Str) -> ClockTime { ClockTime.read(text) else panic("that's a time") }

pub fn session(services: [Text], days: [Weekday], opens: Str, closes: Str) -> Session {
  Session { services, days, opens: clock(opens), closes: clock(closes) }
}

pub fn visit(date: Str, opens: Str, closes: Str) -> Session {
  Session {
    ..session(["nurse"], [], opens, closes),
    dates: [time.Date.parse(date) else panic("that's a date")],
  }
}

pub fn taxi_hours(days: [Weekday], from: Str, until: Str) -> TaxiHours {
  TaxiHours { days, from: clock(from), until: clock(until) }
}

// A site that's this far from the area "river".
pub fn site(travel: TravelMinutes, sessions: [Session]) -> Site {
  Site {
    travel_minutes: Map.of_pairs([("river", travel)]),
    sessions: SessionList.of(sessions),
    needs_power: [],
  }
}

pub fn clinic(name: Label, sites: [Site]) -> Clinic { Clinic { name, sites } }

pub fn directory_of(clinics: [Clinic]) -> Directory { Directory.of(draft_of(clinics)) }

pub fn draft_of(clinics: [Clinic]) -> Draft {
  Draft {
    valid_until: at("2027-03-01T00:00"),
    areas: Set.of(["river", "coast"]),
    services: Set.of(["nurse", "xray", "dentist"]),
    clinics,
  }
}
