// Lemmas about sound trips.
part of referral

proof fn sound_trips_avoid_closures(directory: Directory, query: Query, trips: [Trip]) {
  require every trip in trips { is_sound(directory, query, trip) }
  claim every trip in trips {
    trip.clinic < directory.clinics.size
      and (query.services.size == 0
        or not is_closed(directory.clinics[trip.clinic].closures, query.services[0], trip.arrival))
  }
}

pub proof fn no_trips_means_no_help(directory: Directory, query: Query, trips: [Trip]) {
  require are_best(directory, query, trips), trips.size == 0
  claim is_hopeless_before(directory, query, search_horizon(directory, query).minute)
}
