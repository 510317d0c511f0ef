// The operator's file: the clinics, their schedules, and how long it takes to reach them.
import json { Json }
import ./local_time { LocalTime }
import ./mistakes { Mistake, Problem }
import ./namesakes { check_names, has_no_namesakes }
import ./rounds { check_round, is_at_one_stop_at_a_time }
import ./schedule { Closure, PowerCut, Schedule }
import ./sessions { Session, SessionList }
import ./sms
import ./taxis { TaxiHours }
import ./wording

// A name for consoles to use, such as "hiv-test".
pub type Code = Text where is_code(it), "must be 1 to 64 lower-case letters, digits or hyphens"

// Words for a caller to read.
pub type Label = Text where is_label(it), "must be one line that isn't blank"

pub type TravelMinutes = Int where 0 <= it <= 24 * 60

pub const max_visit_minutes = 480

// A place where a clinic sees people. It's offered only to the areas in `travel_minutes`.
pub data Site {
  stop: Label? = none,  // the name of a mobile clinic's stop
  address: Label? = none,
  travel_minutes: Map<Text, TravelMinutes>,
  sessions: SessionList,
  // The services that a power cut stops. It has no default, so that it can't be forgotten.
  needs_power: List<Text>,
  power_block: Text? = none,
}

pub data Clinic {
  name: Label,
  phone: Label? = none,
  sites: List<Site>,             // A mobile clinic has one for each stop on its round.
  closures: List<Closure> = [],  // These apply at all of its sites.
}

// What the file says, before it's checked for mistakes.
pub data Draft is Json {
  valid_until: LocalTime,  // The schedules aren't known from this time on.
  areas: Set<Code>,
  services: Set<Code>,
  power_cuts: Map<Text, List<PowerCut>> = Map(),   // for each load-shedding block
  taxi_hours: Map<Text, List<TaxiHours>> = Map(),  // An area that isn't listed always has taxis.
  visit_minutes: Map<Text, Int> = Map(),           // A service that isn't listed takes 0.
  clinics: List<Clinic>,
}

// A draft that has passed its checks. Only `Directory.of` can make one.
pub type Directory {
  pub readonly valid_until: LocalTime,
  pub readonly areas: Set<Code>,
  pub readonly services: Set<Code>,
  pub readonly power_cuts: Map<Text, List<PowerCut>>,
  pub readonly taxi_hours: Map<Text, List<TaxiHours>>,
  pub readonly visit_minutes: Map<Text, Int>,
  pub readonly clinics: List<Clinic>,
}
  claim every clinic in @clinics { is_usable(clinic, @power_cuts) }
  claim every clinic in @clinics { is_at_one_stop_at_a_time(clinic.sites) }
  claim has_no_namesakes(@clinics)
  claim every _, minutes in @visit_minutes { 0 <= minutes <= 480 }

// No name will have to be cut, and no power cut can be missed for want of a block.
pub spec fn is_usable(clinic: Clinic, power_cuts: Map<Text, List<PowerCut>>) -> Bool {
  every site in clinic.sites {
    wording.always_fits(clinic.name, site.stop) and has_known_block(site, power_cuts)
  }
}

pub spec fn has_known_block(site: Site, power_cuts: Map<Text, List<PowerCut>>) -> Bool {
  if site.power_block is some(block) { power_cuts.has(block) } else { site.needs_power.is_empty() }
}

fn is_code(text: Str) -> Bool {
  1 <= text.size <= 64 and text.bytes.all(byte => byte is 'a'..='z' | '0'..='9' | '-')
}

fn is_label(text: Str) -> Bool {
  not text.is_blank() and not text.char_list().any(char => char.is_unsafe_to_print())
}

pub fn parse(file: [u8]) -> Directory { Directory.of(json.decode_strict<Draft>(file)) }

// Refuses a name that it doesn't know, since ignoring a misspelled one would change the answers.
pub fn Directory.of(take draft: Draft) -> Directory {
  // No closure, power cut, session, taxi or visit is lost on the way.
  claim if succeeds {
    identical(result.clinics, old draft.clinics)
      and identical(result.power_cuts, old draft.power_cuts)
      and identical(result.taxi_hours, old draft.taxi_hours)
      and identical(result.visit_minutes, old draft.visit_minutes)
      and result.valid_until == old draft.valid_until
      and result.areas == old draft.areas
      and result.services == old draft.services
  }

  for clinic in draft.clinics {
    draft.check_clinic(clinic) catch problem { fail Mistake { subject: clinic.name, problem } }
  }

  check_names(draft.clinics)

  for block, cuts in draft.power_cuts {
    for cut in cuts {
      check_period(cut.from, cut.until) catch problem { fail Mistake { subject: block, problem } }
    }
  }

  for area, entries in draft.taxi_hours {
    draft.check_taxi_hours(area, entries) catch problem {
      fail Mistake { subject: "taxi_hours", problem }
    }
  }

  for service, minutes in draft.visit_minutes {
    draft.check_visit(service, minutes) catch problem {
      fail Mistake { subject: "visit_minutes", problem }
    }
  }

  Draft { valid_until, areas, services, power_cuts, taxi_hours, visit_minutes, clinics } =
    take draft
  Directory { valid_until, areas, services, power_cuts, taxi_hours, visit_minutes, clinics }
}

fn Draft.check_clinic(self, clinic: Clinic) {
  claim if succeeds {
    is_usable(clinic, @power_cuts) and is_at_one_stop_at_a_time(clinic.sites)
  }

  for site in clinic.sites {
    @check_site(site)
    if not wording.has_room_for_arrival(clinic, site) {
      fail Problem.name_too_long(sms.first_outside_gsm(wording.place_name(clinic, site)))
    }
  }

  if clinic.sites.size > 1 { check_round(clinic.sites) }

  for closure in clinic.closures {
    check_period(closure.from, closure.until)
    if closure.services is some(services) {
      @check_services(services)
      if services.is_empty() { fail Problem.no_services }
    }
  }
}

fn Draft.check_site(self, site: Site) {
  for area, _ in site.travel_minutes {
    if not @areas.has(area) { fail Problem.unknown_area(area) }
  }

  for session in site.sessions.items { @check_session(session) }

  @check_services(site.needs_power)
  match site.power_block {
    some(block) => if not @power_cuts.has(block) { fail Problem.unknown_block(block) }
    none => if not site.needs_power.is_empty() { fail Problem.no_block }
  }
}

fn Draft.check_session(self, session: Session) {
  @check_services(session.services)
  if session.services.is_empty() { fail Problem.no_services }
  if session.days.is_empty() and session.dates.is_empty() { fail Problem.no_days }
  cutoff = session.queue_cutoff else session.closes
  if not (session.opens.minute < cutoff.minute <= session.closes.minute) {
    fail Problem.hours_out_of_order
  }
}

fn Draft.check_taxi_hours(self, area: Str, entries: [TaxiHours]) {
  if not @areas.has(area) { fail Problem.unknown_area(area) }
  if entries.is_empty() { fail Problem.no_taxi_entries(area) }
  for entry in entries {
    if entry.days.is_empty() { fail Problem.no_taxi_days(area) }
    if entry.until.minute <= entry.from.minute {
      fail Problem.taxi_hours_out_of_order(area, entry.from, entry.until)
    }
  }
}

// A type could hold the range, but the JSON reader's error wouldn't say which service broke it.
fn Draft.check_visit(self, service: Str, minutes: Int) {
  if not @services.has(service) { fail Problem.unknown_service(service) }
  if not (0 <= minutes <= max_visit_minutes) { fail Problem.visit_out_of_range(service, minutes) }
}

fn Draft.check_services(self, services: [Text]) {
  for service in services {
    if not @services.has(service) { fail Problem.unknown_service(service) }
  }
}

fn check_period(from: LocalTime, until: LocalTime) {
  if until.minute <= from.minute { fail Problem.ends_before_start(from) }
}

pub fn Directory.schedule_at(self, clinic: Size, site: Size) -> Schedule {
  require clinic < @clinics.size and site < @clinics[clinic].sites.size

  place = @clinics[clinic].sites[site]
  Schedule {
    sessions: place.sessions,
    closures: @clinics[clinic].closures,
    power_cuts: @power_cuts_at(place),
    needs_power: place.needs_power,
  }
}

fn Directory.power_cuts_at(self, site: Site) -> [PowerCut] {
  proved require has_known_block(site, @power_cuts)
  claim never panics

  block = site.power_block else return []
  @power_cuts.get(block) else panic("a Directory has no unknown block")
}
