// Checks that no area's callers could be sent to two entries in `clinics` by the same name.
import ./directory { Clinic, Site }
import ./mistakes { Mistake }
import ./wording

// A position in the clinics, and one in that clinic's sites.
data Listing { clinic: Size, site: Size }

// The claims are stated in the next six terms, which the code doesn't use.

// What a message calls the site, without its spaces, and with A to Z as a to z.
pub spec fn compared_name(clinic: Clinic, site: Site) -> [u8] {
  wording.place_spelling(clinic.name, site.stop).replace(" ", "").lower_ascii()
}

spec fn goes_by(clinic: Clinic, name: [u8], area: Str) -> Bool {
  any site in clinic.sites {
    compared_name(clinic, site) == name and site.travel_minutes.has(area)
  }
}

// A closure covers only its own entry, so in each area, a name has to mean just one.
pub spec fn has_no_namesakes(clinics: [Clinic]) -> Bool {
  every i, clinic in clinics {
    every site in clinic.sites {
      every area, _ in site.travel_minutes {
        every j, other in clinics {
          i == j or not goes_by(other, compared_name(clinic, site), area)
        }
      }
    }
  }
}

spec fn is_called(clinics: [Clinic], listing: Listing, name: [u8]) -> Bool {
  clinic = clinics.get(listing.clinic) else return false
  clinic.sites.get(listing.site) is some(site) and compared_name(clinic, site) == name
}

spec fn serves(clinics: [Clinic], listing: Listing, area: Str) -> Bool {
  clinic = clinics.get(listing.clinic) else return false
  clinic.sites.get(listing.site) is some(site) and site.travel_minutes.has(area)
}

spec fn are_apart(clinics: [Clinic], listings: [Listing]) -> Bool {
  every one in listings {
    every other in listings {
      every area: Text {
        one.clinic == other.clinic
          or not (serves(clinics, one, area) and serves(clinics, other, area))
      }
    }
  }
}

pub fn check_names(clinics: [Clinic]) {
  claim succeeds == has_no_namesakes(clinics)

  // Most names are used once, and looking at every site's areas would nearly double a load's time.
  for _, listings in listings_by_name(clinics) {
    if listings.size > 1 { check_areas_are_apart(clinics, listings) }
  }
}

fn name_key(clinic: Clinic, site: Site) -> Text {
  claim result == compared_name(clinic, site)

  wording.place_name(clinic, site).replace(" ", "").lower_ascii()
}

fn listings_by_name(clinics: [Clinic]) -> Map<Text, List<Listing>> {
  claim every name, listings in result {
    every listing in listings { is_called(clinics, listing, name) }
  }

  claim every i, clinic in clinics {
    every j, site in clinic.sites {
      any name, listings in result {
        name == compared_name(clinic, site) and listings.has(Listing { clinic: i, site: j })
      }
    }
  }

  var by_name = Map<Text, List<Listing>>()
  for i, clinic in clinics {
    for j, site in clinic.sites {
      by_name.get_or_insert(name_key(clinic, site), []).push(Listing { clinic: i, site: j })
    }
  }

  by_name
}

// Two sites of one entry may share an area, since its closures cover both.
fn check_areas_are_apart(clinics: [Clinic], listings: [Listing]) {
  claim succeeds == are_apart(clinics, listings)

  var served_by = Map<Text, Size>()
  for done, listing in listings {
    invariant every earlier in listings[..done] {
      every area: Text {
        if serves(clinics, earlier, area) { served_by.get(area) == earlier.clinic }
      }
    }

    invariant every area, entry in served_by {
      any earlier in listings { earlier.clinic == entry and serves(clinics, earlier, area) }
    }

    clinic = clinics[listing.clinic]
    site = clinic.sites[listing.site]
    for area, _ in site.travel_minutes {
      first = served_by.get_or_insert(area, listing.clinic)
      if first != listing.clinic {
        fail Mistake {
          subject: clinic.name,
          problem: :namesake(wording.place_name(clinic, site), area, clinics[first].name),
        }
      }
    }
  }
}
