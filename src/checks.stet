// Finds the first mistake in a file that has the right shape. A name that it doesn't know is one,
// since ignoring a misspelled name would change the answers.
import ./directory { Clinic, Draft, Site }
import ./local_time { LocalTime }
import ./mistakes { Mistake, Problem }
import ./namesakes { check_names, has_no_namesakes }
import ./rounds { check_round, is_at_one_stop_at_a_time }
import ./schedule { PowerCut }
import ./sessions { Session }
import ./sms
import ./taxis { TaxiHours }
import ./wording

pub const max_visit_minutes = 480

// The claims are stated in the next two terms, which the code doesn't use.

// No name will have to be cut, and no power cut can be missed for want of a block.
pub spec fn is_usable(clinic: Clinic, power_cuts: Map<Text, List<PowerCut>>) -> Bool {
  every site in clinic.sites {
    wording.always_fits(clinic.name, site.stop) and has_known_block(site, power_cuts)
  }
}

pub spec fn has_known_block(site: Site, power_cuts: Map<Text, List<PowerCut>>) -> Bool {
  if site.power_block is some(block) { power_cuts.has(block) } else { site.needs_power.is_empty() }
}

pub fn check_draft(draft: Draft) {
  claim if succeeds {
    (every clinic in draft.clinics { is_usable(clinic, draft.power_cuts) })
      and (every clinic in draft.clinics { is_at_one_stop_at_a_time(clinic.sites) })
      and has_no_namesakes(draft.clinics)
      and every _, minutes in draft.visit_minutes { 0 <= minutes <= 480 }
  }

  for clinic in draft.clinics {
    check_clinic(draft, clinic) catch problem { fail Mistake { subject: clinic.name, problem } }
  }

  check_names(draft.clinics)

  for block, cuts in draft.power_cuts {
    for cut in cuts {
      check_period(cut.from, cut.until) catch problem { fail Mistake { subject: block, problem } }
    }
  }

  for area, entries in draft.taxi_hours {
    check_taxi_hours(draft, area, entries) catch problem {
      fail Mistake { subject: "taxi_hours", problem }
    }
  }

  for service, minutes in draft.visit_minutes {
    check_visit(draft, service, minutes) catch problem {
      fail Mistake { subject: "visit_minutes", problem }
    }
  }
}

fn check_clinic(draft: Draft, clinic: Clinic) {
  claim if succeeds {
    is_usable(clinic, draft.power_cuts) and is_at_one_stop_at_a_time(clinic.sites)
  }

  for site in clinic.sites {
    check_site(draft, site)
    if not wording.has_room_for_arrival(clinic, site) {
      fail Problem.name_too_long(sms.first_outside_gsm(wording.place_name(clinic, site)))
    }
  }

  if clinic.sites.size > 1 { check_round(clinic.sites) }

  for closure in clinic.closures {
    check_period(closure.from, closure.until)
    if closure.services is some(services) {
      check_services(draft, services)
      if services.is_empty() { fail Problem.no_services }
    }
  }
}

fn check_site(draft: Draft, site: Site) {
  for area, _ in site.travel_minutes {
    if not draft.areas.has(area) { fail Problem.unknown_area(area) }
  }

  for session in site.sessions.items { check_session(draft, session) }

  check_services(draft, site.needs_power)
  match site.power_block {
    some(block) => if not draft.power_cuts.has(block) { fail Problem.unknown_block(block) }
    none => if not site.needs_power.is_empty() { fail Problem.no_block }
  }
}

fn check_session(draft: Draft, session: Session) {
  check_services(draft, session.services)
  if session.services.is_empty() { fail Problem.no_services }
  if session.days.is_empty() and session.dates.is_empty() { fail Problem.no_days }
  cutoff = session.queue_cutoff else session.closes
  if not (session.opens.minute < cutoff.minute <= session.closes.minute) {
    fail Problem.hours_out_of_order
  }
}

fn check_taxi_hours(draft: Draft, area: Str, entries: [TaxiHours]) {
  if not draft.areas.has(area) { fail Problem.unknown_area(area) }
  if entries.is_empty() { fail Problem.no_taxi_entries(area) }
  for entry in entries {
    if entry.days.is_empty() { fail Problem.no_taxi_days(area) }
    if entry.until.minute <= entry.from.minute {
      fail Problem.taxi_hours_out_of_order(area, entry.from, entry.until)
    }
  }
}

// A type could hold the range, but the JSON reader's error wouldn't say which service broke it.
fn check_visit(draft: Draft, service: Str, minutes: Int) {
  if not draft.services.has(service) { fail Problem.unknown_service(service) }
  if not (0 <= minutes <= max_visit_minutes) { fail Problem.visit_out_of_range(service, minutes) }
}

fn check_services(draft: Draft, services: [Text]) {
  for service in services {
    if not draft.services.has(service) { fail Problem.unknown_service(service) }
  }
}

fn check_period(from: LocalTime, until: LocalTime) {
  if until.minute <= from.minute { fail Problem.ends_before_start(from) }
}
