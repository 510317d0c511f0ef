// The operator's file: the clinics, their schedules, and how long it takes to reach them.
import json { Json }
import ./local_time { ClockTime, LocalTime }
import ./rounds { Day, check_round, is_at_one_stop_at_a_time }
import ./schedule { Closure, PowerCut, Schedule }
import ./sessions { Session, SessionList }
import ./sms
import ./taxis { TaxiHours }
import ./wording

// A name for consoles to use, such as "hiv-test".
pub type Code = Text where is_code(it), "must be 1 to 64 lower-case letters, digits or hyphens"

// Words for a caller to read.
pub type Label = Text where is_label(it), "must be one line that isn't blank"

pub type TravelMinutes = Int where 0 <= it <= 24 * 60

const max_visit_minutes = 480

// A place where a clinic sees people. It's offered only to the areas in `travel_minutes`.
pub data Site {
  stop: Label? = none,  // the name of a mobile clinic's stop
  address: Label? = none,
  travel_minutes: Map<Text, TravelMinutes>,
  sessions: SessionList,
  // The services that a power cut stops. It has no default, so that it can't be forgotten.
  needs_power: List<Text>,
  power_block: Text? = none,
}

pub data Clinic {
  name: Label,
  phone: Label? = none,
  sites: List<Site>,             // A mobile clinic has one for each stop on its round.
  closures: List<Closure> = [],  // These apply at all of its sites.
}

// What the file says, before it's checked for mistakes.
pub data Draft is Json {
  valid_until: LocalTime,  // The schedules aren't known from this time on.
  areas: Set<Code>,
  services: Set<Code>,
  power_cuts: Map<Text, List<PowerCut>> = Map(),   // for each load-shedding block
  taxi_hours: Map<Text, List<TaxiHours>> = Map(),  // An area that isn't listed always has taxis.
  visit_minutes: Map<Text, Int> = Map(),           // A service that isn't listed takes 0.
  clinics: List<Clinic>,
}

// A draft that has passed its checks. Only `Directory.of` can make one.
pub type Directory {
  pub readonly valid_until: LocalTime,
  pub readonly areas: Set<Code>,
  pub readonly services: Set<Code>,
  pub readonly power_cuts: Map<Text, List<PowerCut>>,
  pub readonly taxi_hours: Map<Text, List<TaxiHours>>,
  pub readonly visit_minutes: Map<Text, Int>,
  pub readonly clinics: List<Clinic>,
}
  claim every clinic in @clinics { is_usable(clinic, @power_cuts) }
  claim every clinic in @clinics { is_at_one_stop_at_a_time(clinic.sites) }
  claim has_no_namesakes(@clinics)
  claim every _, minutes in @visit_minutes { 0 <= minutes <= 480 }

// No name will have to be cut, and no power cut can be missed for want of a block.
pub spec fn is_usable(clinic: Clinic, power_cuts: Map<Text, List<PowerCut>>) -> Bool {
  every site in clinic.sites {
    wording.always_fits(clinic.name, site.stop) and has_known_block(site, power_cuts)
  }
}

pub spec fn has_known_block(site: Site, power_cuts: Map<Text, List<PowerCut>>) -> Bool {
  if site.power_block is some(block) { power_cuts.has(block) } else { site.needs_power.is_empty() }
}

// What a message calls the site, without its spaces, and with A to Z as a to z.
pub spec fn compared_name(clinic: Clinic, site: Site) -> [u8] {
  wording.place_spelling(clinic.name, site.stop).replace(" ", "").lower_ascii()
}

spec fn goes_by(clinic: Clinic, name: [u8], area: Str) -> Bool {
  any site in clinic.sites {
    compared_name(clinic, site) == name and site.travel_minutes.has(area)
  }
}

// A closure covers only its own entry, so in each area, a name has to mean just one.
pub spec fn has_no_namesakes(clinics: [Clinic]) -> Bool {
  every i, clinic in clinics {
    every site in clinic.sites {
      every area, _ in site.travel_minutes {
        every j, other in clinics {
          i == j or not goes_by(other, compared_name(clinic, site), area)
        }
      }
    }
  }
}

// What's wrong with a file that has the right shape. The subject is a clinic, a block or a field.
pub data Mistake { subject: Text, problem: Problem }

pub type Problem =
  | unknown_area(Text)
  | unknown_service(Text)
  | unknown_block(Text)
  | no_block
  | no_services
  | no_days
  | name_too_long(first_outside_gsm: Char?)
  | unnamed_stop
  | two_places_at_once(Text, Text, Day)
  | namesake(place: Text, area: Text, other_clinic: Text)
  | hours_out_of_order
  | ends_before_start(LocalTime)
  | no_taxi_entries(area: Text)
  | no_taxi_days(area: Text)
  | taxi_hours_out_of_order(area: Text, from: ClockTime, until: ClockTime)
  | visit_out_of_range(service: Text, minutes: Int)

pub Mistake is Shown {
  fn text(self) -> LogLine { "{@subject}: {@problem}" }
}

pub Problem is Shown {
  fn text(self) -> LogLine {
    match self {
      :unknown_area(area) => "{area} isn't in areas"
      :unknown_service(service) => "{service} isn't in services"
      :unknown_block(block) => "{block} isn't in power_cuts"
      :no_block => "a site with services that need power has no power_block"
      :no_services => "a list of services is empty"
      :no_days => "a session has no days or dates"
      :name_too_long(first_outside_gsm) => too_long_text(first_outside_gsm)
      :unnamed_stop => "a clinic with several sites needs a stop name for each"
      :two_places_at_once(first, second, day) =>
        "it can't be at {first} and {second} at the same time, as it is {day}"
      :namesake(place, area, other) =>
        "{area} has two entries that are called {place}: this one, and the earlier {other}"
      :hours_out_of_order => "a session needs opens < queue_cutoff <= closes"
      :ends_before_start(from) => "the period from {from} has to end after it starts"
      :no_taxi_entries(area) => "the list for {area} is empty"
      :no_taxi_days(area) => "an entry for {area} has no days"
      :taxi_hours_out_of_order(area, from, until) =>
        "the entry for {area} from {from} until {until} has to end after it starts"
      :visit_out_of_range(service, minutes) =>
        "{service} takes {minutes} minutes, and has to take 0 to {max_visit_minutes}"
    }
  }
}

// A character such as a curly apostrophe is hard to spot, and may even be invisible.
fn too_long_text(first_outside_gsm: Char?) -> LogLine {
  reason: LogLine = "its name and stop leave no room in a text message for the date and time"
  char = first_outside_gsm else return reason
  culprit: LogLine = "{char} (U+{Int(char).hex(4).upper_ascii()})"
  "{reason}: {culprit} isn't in the GSM alphabet, which lowers the limit from 129 characters to 39"
}

fn is_code(text: Str) -> Bool {
  1 <= text.size <= 64 and text.bytes.all(byte => byte is 'a'..='z' | '0'..='9' | '-')
}

fn is_label(text: Str) -> Bool {
  not text.is_blank() and not text.char_list().any(char => char.is_unsafe_to_print())
}

pub fn parse(file: [u8]) -> Directory { Directory.of(json.decode_strict<Draft>(file)) }

// Refuses a name that it doesn't know, since ignoring a misspelled one would change the answers.
pub fn Directory.of(take draft: Draft) -> Directory {
  // No closure, power cut, session, taxi or visit is lost on the way.
  claim if succeeds {
    identical(result.clinics, old draft.clinics)
      and identical(result.power_cuts, old draft.power_cuts)
      and identical(result.taxi_hours, old draft.taxi_hours)
      and identical(result.visit_minutes, old draft.visit_minutes)
      and result.valid_until == old draft.valid_until
      and result.areas == old draft.areas
      and result.services == old draft.services
  }

  for clinic in draft.clinics {
    draft.check_clinic(clinic) catch problem { fail Mistake { subject: clinic.name, problem } }
  }

  check_names(draft.clinics)

  for block, cuts in draft.power_cuts {
    for cut in cuts {
      check_period(cut.from, cut.until) catch problem { fail Mistake { subject: block, problem } }
    }
  }

  for area, entries in draft.taxi_hours {
    draft.check_taxi_hours(area, entries) catch problem {
      fail Mistake { subject: "taxi_hours", problem }
    }
  }

  for service, minutes in draft.visit_minutes {
    draft.check_visit(service, minutes) catch problem {
      fail Mistake { subject: "visit_minutes", problem }
    }
  }

  Draft { valid_until, areas, services, power_cuts, taxi_hours, visit_minutes, clinics } =
    take draft
  Directory { valid_until, areas, services, power_cuts, taxi_hours, visit_minutes, clinics }
}

fn Draft.check_clinic(self, clinic: Clinic) {
  claim if succeeds {
    is_usable(clinic, @power_cuts) and is_at_one_stop_at_a_time(clinic.sites)
  }

  for site in clinic.sites {
    @check_site(site)
    if not wording.has_room_for_arrival(clinic, site) {
      fail Problem.name_too_long(sms.first_outside_gsm(wording.place_name(clinic, site)))
    }
  }

  if clinic.sites.size > 1 { check_round(clinic.sites) }

  for closure in clinic.closures {
    check_period(closure.from, closure.until)
    if closure.services is some(services) {
      @check_services(services)
      if services.is_empty() { fail Problem.no_services }
    }
  }
}

fn name_key(clinic: Clinic, site: Site) -> Text {
  claim result == compared_name(clinic, site)

  wording.place_name(clinic, site).replace(" ", "").lower_ascii()
}

// A position in the clinics, and one in that clinic's sites.
data Listing { clinic: Size, site: Size }

spec fn is_called(clinics: [Clinic], listing: Listing, name: [u8]) -> Bool {
  clinic = clinics.get(listing.clinic) else return false
  clinic.sites.get(listing.site) is some(site) and compared_name(clinic, site) == name
}

spec fn serves(clinics: [Clinic], listing: Listing, area: Str) -> Bool {
  clinic = clinics.get(listing.clinic) else return false
  clinic.sites.get(listing.site) is some(site) and site.travel_minutes.has(area)
}

spec fn are_apart(clinics: [Clinic], listings: [Listing]) -> Bool {
  every one in listings {
    every other in listings {
      every area: Text {
        one.clinic == other.clinic
          or not (serves(clinics, one, area) and serves(clinics, other, area))
      }
    }
  }
}

fn check_names(clinics: [Clinic]) {
  claim succeeds == has_no_namesakes(clinics)

  // Most names are used once, and looking at every site's areas would nearly double a load's time.
  for _, listings in listings_by_name(clinics) {
    if listings.size > 1 { check_areas_are_apart(clinics, listings) }
  }
}

fn listings_by_name(clinics: [Clinic]) -> Map<Text, List<Listing>> {
  claim every name, listings in result {
    every listing in listings { is_called(clinics, listing, name) }
  }

  claim every i, clinic in clinics {
    every j, site in clinic.sites {
      any name, listings in result {
        name == compared_name(clinic, site) and listings.has(Listing { clinic: i, site: j })
      }
    }
  }

  var by_name = Map<Text, List<Listing>>()
  for i, clinic in clinics {
    for j, site in clinic.sites {
      by_name.get_or_insert(name_key(clinic, site), []).push(Listing { clinic: i, site: j })
    }
  }

  by_name
}

// Two sites of one entry may share an area, since its closures cover both.
fn check_areas_are_apart(clinics: [Clinic], listings: [Listing]) {
  claim succeeds == are_apart(clinics, listings)

  var served_by = Map<Text, Size>()
  for done, listing in listings {
    invariant every earlier in listings[..done] {
      every area: Text {
        if serves(clinics, earlier, area) { served_by.get(area) == earlier.clinic }
      }
    }

    invariant every area, entry in served_by {
      any earlier in listings { earlier.clinic == entry and serves(clinics, earlier, area) }
    }

    clinic = clinics[listing.clinic]
    site = clinic.sites[listing.site]
    for area, _ in site.travel_minutes {
      first = served_by.get_or_insert(area, listing.clinic)
      if first != listing.clinic {
        fail Mistake {
          subject: clinic.name,
          problem: :namesake(wording.place_name(clinic, site), area, clinics[first].name),
        }
      }
    }
  }
}

fn Draft.check_site(self, site: Site) {
  for area, _ in site.travel_minutes {
    if not @areas.has(area) { fail Problem.unknown_area(area) }
  }

  for session in site.sessions.items { @check_session(session) }

  @check_services(site.needs_power)
  match site.power_block {
    some(block) => if not @power_cuts.has(block) { fail Problem.unknown_block(block) }
    none => if not site.needs_power.is_empty() { fail Problem.no_block }
  }
}

fn Draft.check_session(self, session: Session) {
  @check_services(session.services)
  if session.services.is_empty() { fail Problem.no_services }
  if session.days.is_empty() and session.dates.is_empty() { fail Problem.no_days }
  cutoff = session.queue_cutoff else session.closes
  if not (session.opens.minute < cutoff.minute <= session.closes.minute) {
    fail Problem.hours_out_of_order
  }
}

fn Draft.check_taxi_hours(self, area: Str, entries: [TaxiHours]) {
  if not @areas.has(area) { fail Problem.unknown_area(area) }
  if entries.is_empty() { fail Problem.no_taxi_entries(area) }
  for entry in entries {
    if entry.days.is_empty() { fail Problem.no_taxi_days(area) }
    if entry.until.minute <= entry.from.minute {
      fail Problem.taxi_hours_out_of_order(area, entry.from, entry.until)
    }
  }
}

// A type could hold the range, but the JSON reader's error wouldn't say which service broke it.
fn Draft.check_visit(self, service: Str, minutes: Int) {
  if not @services.has(service) { fail Problem.unknown_service(service) }
  if not (0 <= minutes <= max_visit_minutes) { fail Problem.visit_out_of_range(service, minutes) }
}

fn Draft.check_services(self, services: [Text]) {
  for service in services {
    if not @services.has(service) { fail Problem.unknown_service(service) }
  }
}

fn check_period(from: LocalTime, until: LocalTime) {
  if until.minute <= from.minute { fail Problem.ends_before_start(from) }
}

pub fn Directory.schedule_at(self, clinic: Size, site: Size) -> Schedule {
  require clinic < @clinics.size and site < @clinics[clinic].sites.size

  place = @clinics[clinic].sites[site]
  Schedule {
    sessions: place.sessions,
    closures: @clinics[clinic].closures,
    power_cuts: @power_cuts_at(place),
    needs_power: place.needs_power,
  }
}

fn Directory.power_cuts_at(self, site: Site) -> [PowerCut] {
  proved require has_known_block(site, @power_cuts)
  claim never panics

  block = site.power_block else return []
  @power_cuts.get(block) else panic("a Directory has no unknown block")
}
