import ./helpers { session, site, visit }
import ./sessions { SessionList }

test "a mobile clinic's stops have names, and it's only at one of them at a time" {
  wednesday = visit("2027-01-06", "08:00", "10:00")
  weekly = session(["nurse"], [:wed], "09:59", "12:00")
  school = Site { ..site(10, [each(wednesday, weekly)]), stop: "School" }
  store = Site { ..site(10, [each(wednesday, weekly)]), stop: "Store" }
  expect check_round([school, store]) fails :two_places_at_once("School", "Store", _)
  expect check_round([school, site(10, [])]) fails :unnamed_stop

  later = each(visit("2027-01-06", "12:00", "14:00"), visit("2027-01-07", "08:00", "12:00"))
  check_round([school, Site { ..store, sessions: SessionList.of([later]) }])
}
