// The operator's file: the clinics, their schedules, and how long it takes to reach them.
import json { Json }
import ./checks { check_draft, is_usable }
import ./local_time { LocalTime }
import ./namesakes { has_no_namesakes }
import ./rounds { is_at_one_stop_at_a_time }
import ./schedule { Closure, PowerCut }
import ./sessions { SessionList }
import ./taxis { TaxiHours }

// A name for consoles to use, such as "hiv-test".
pub type Code = Text where is_code(it), "must be 1 to 64 lower-case letters, digits or hyphens"

// Words for a caller to read.
pub type Label = Text where is_label(it), "must be one line that isn't blank"

pub type TravelMinutes = Int where 0 <= it <= 24 * 60

// A place where a clinic sees people. It's offered only to the areas in `travel_minutes`.
pub data Site {
  stop: Label? = none,  // the name of a mobile clinic's stop
  address: Label? = none,
  travel_minutes: Map<Text, TravelMinutes>,
  sessions: SessionList,
  // The services that a power cut stops. It has no default, so that it can't be forgotten.
  needs_power: List<Text>,
  power_block: Text? = none,
}

pub data Clinic {
  name: Label,
  phone: Label? = none,
  sites: List<Site>,             // A mobile clinic has one for each stop on its round.
  closures: List<Closure> = [],  // These apply at all of its sites.
}

// What the file says, before it's checked for mistakes.
pub data Draft is Json {
  valid_until: LocalTime,  // The schedules aren't known from this time on.
  areas: Set<Code>,
  services: Set<Code>,
  power_cuts: Map<Text, List<PowerCut>> = Map(),   // for each load-shedding block
  taxi_hours: Map<Text, List<TaxiHours>> = Map(),  // An area that isn't listed always has taxis.
  visit_minutes: Map<Text, Int> = Map(),           // A service that isn't listed takes 0.
  clinics: List<Clinic>,
}

// A draft that has passed its checks. Only `Directory.of` can make one.
pub type Directory {
  pub readonly valid_until: LocalTime,
  pub readonly areas: Set<Code>,
  pub readonly services: Set<Code>,
  pub readonly power_cuts: Map<Text, List<PowerCut>>,
  pub readonly taxi_hours: Map<Text, List<TaxiHours>>,
  pub readonly visit_minutes: Map<Text, Int>,
  pub readonly clinics: List<Clinic>,
}
  claim every clinic in @clinics { is_usable(clinic, @power_cuts) }
  claim every clinic in @clinics { is_at_one_stop_at_a_time(clinic.sites) }
  claim has_no_namesakes(@clinics)
  claim every _, minutes in @visit_minutes { 0 <= minutes <= 480 }

fn is_code(text: Str) -> Bool {
  1 <= text.size <= 64 and text.bytes.all(byte => byte is 'a'..='z' | '0'..='9' | '-')
}

fn is_label(text: Str) -> Bool {
  not text.is_blank() and not text.char_list().any(char => char.is_unsafe_to_print())
}

pub fn parse(file: [u8]) -> Directory { Directory.of(json.decode_strict<Draft>(file)) }

// Fails with the draft's first mistake.
pub fn Directory.of(take draft: Draft) -> Directory {
  // No closure, power cut, session, taxi or visit is lost on the way.
  claim if succeeds {
    identical(result.clinics, old draft.clinics)
      and identical(result.power_cuts, old draft.power_cuts)
      and identical(result.taxi_hours, old draft.taxi_hours)
      and identical(result.visit_minutes, old draft.visit_minutes)
      and result.valid_until == old draft.valid_until
      and result.areas == old draft.areas
      and result.services == old draft.services
  }

  check_draft(draft)
  Draft { valid_until, areas, services, power_cuts, taxi_hours, visit_minutes, clinics } =
    take draft
  Directory { valid_until, areas, services, power_cuts, taxi_hours, visit_minutes, clinics }
}
