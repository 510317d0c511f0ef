// The operator's file: the clinics, their schedules, and how long it takes to reach them.
import json { Json }
import ./local_time { LocalTime }
import ./schedule { Closure, Schedule, Session }

// A name for consoles to use, such as "hiv-test".
pub type Code = Text where is_code(it), "must be 1 to 64 lower-case letters, digits or hyphens"

// Words for a caller to read.
pub type Label = Text where is_label(it), "must be one line that isn't blank"

pub type TravelMinutes = Int where 0 <= it <= 24 * 60

// A place where a clinic sees people. It's offered only to the areas in `travel_minutes`.
pub data Site { travel_minutes: Map<Text, TravelMinutes>, sessions: List<Session> }

pub data Clinic {
  name: Label,
  sites: List<Site>,
  closures: List<Closure> = [],  // These apply at all of its sites.
}

pub data Directory is Json {
  valid_until: LocalTime,  // The schedules aren't known from this time on.
  areas: Set<Code>,
  services: Set<Code>,
  clinics: List<Clinic>,
}

// What's wrong with a file that has the right shape.
pub data Mistake { clinic: Text, problem: Problem }

pub type Problem =
  | unknown_area(Text)
  | unknown_service(Text)
  | no_services
  | no_days
  | hours_out_of_order
  | ends_before_start(LocalTime)

pub Mistake is Shown {
  fn text(self) -> LogLine {
    match @problem {
      :unknown_area(area) => "{@clinic}: {area} isn't in areas"
      :unknown_service(service) => "{@clinic}: {service} isn't in services"
      :no_services => "{@clinic}: a list of services is empty"
      :no_days => "{@clinic}: a session has no days"
      :hours_out_of_order => "{@clinic}: a session needs opens < queue_cutoff <= closes"
      :ends_before_start(from) => "{@clinic}: the period from {from} has to end after it starts"
    }
  }
}

fn is_code(text: Str) -> Bool {
  1 <= text.size <= 64 and text.bytes.all(byte => byte is 'a'..='z' | '0'..='9' | '-')
}

fn is_label(text: Str) -> Bool {
  not text.is_blank() and not text.char_list().any(char => char.is_unsafe_to_print())
}

// Refuses a name that it doesn't know, since ignoring a misspelled one would change the answers.
pub fn parse(file: [u8]) -> Directory {
  directory = json.decode_strict<Directory>(file)
  for clinic in directory.clinics {
    directory.check_clinic(clinic) catch problem { fail Mistake { clinic: clinic.name, problem } }
  }

  directory
}

fn Directory.check_clinic(self, clinic: Clinic) {
  for site in clinic.sites {
    for area, _ in site.travel_minutes {
      if not @areas.has(area) { fail Problem.unknown_area(area) }
    }

    for session in site.sessions { @check_session(session) }
  }

  for closure in clinic.closures {
    check_period(closure.from, closure.until)
    if closure.services is some(services) {
      @check_services(services)
      if services.is_empty() { fail Problem.no_services }
    }
  }
}

fn Directory.check_session(self, session: Session) {
  @check_services(session.services)
  if session.services.is_empty() { fail Problem.no_services }
  if session.days.is_empty() { fail Problem.no_days }
  cutoff = session.queue_cutoff else session.closes
  if not (session.opens.minute < cutoff.minute <= session.closes.minute) {
    fail Problem.hours_out_of_order
  }
}

fn Directory.check_services(self, services: [Text]) {
  for service in services {
    if not @services.has(service) { fail Problem.unknown_service(service) }
  }
}

fn check_period(from: LocalTime, until: LocalTime) {
  if until.minute <= from.minute { fail Problem.ends_before_start(from) }
}

pub fn Clinic.schedule_at(self, site: Site) -> Schedule {
  Schedule { sessions: site.sessions, closures: @closures }
}
