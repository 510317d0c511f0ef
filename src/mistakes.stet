// What can be wrong with a file that has the right shape, and how the log words it.
import ./checks { max_visit_minutes }
import ./local_time { ClockTime, LocalTime }
import ./rounds { Day }

// The subject is a clinic, a block or a field.
pub data Mistake { subject: Text, problem: Problem }

pub type Problem =
  | unknown_area(Text)
  | unknown_service(Text)
  | unknown_block(Text)
  | no_block
  | no_services
  | no_days
  | name_too_long(first_outside_gsm: Char?)
  | unnamed_stop
  | two_places_at_once(Text, Text, Day)
  | namesake(place: Text, area: Text, other_clinic: Text)
  | hours_out_of_order
  | ends_before_start(LocalTime)
  | no_taxi_entries(area: Text)
  | no_taxi_days(area: Text)
  | taxi_hours_out_of_order(area: Text, from: ClockTime, until: ClockTime)
  | visit_out_of_range(service: Text, minutes: Int)

pub Mistake is Shown {
  fn text(self) -> LogLine { "{@subject}: {@problem}" }
}

pub Problem is Shown {
  fn text(self) -> LogLine {
    match self {
      :unknown_area(area) => "{area} isn't in areas"
      :unknown_service(service) => "{service} isn't in services"
      :unknown_block(block) => "{block} isn't in power_cuts"
      :no_block => "a site with services that need power has no power_block"
      :no_services => "a list of services is empty"
      :no_days => "a session has no days or dates"
      :name_too_long(first_outside_gsm) => too_long_text(first_outside_gsm)
      :unnamed_stop => "a clinic with several sites needs a stop name for each"
      :two_places_at_once(first, second, day) =>
        "it can't be at {first} and {second} at the same time, as it is {day}"
      :namesake(place, area, other) =>
        "{area} has two entries that are called {place}: this one, and the earlier {other}"
      :hours_out_of_order => "a session needs opens < queue_cutoff <= closes"
      :ends_before_start(from) => "the period from {from} has to end after it starts"
      :no_taxi_entries(area) => "the list for {area} is empty"
      :no_taxi_days(area) => "an entry for {area} has no days"
      :taxi_hours_out_of_order(area, from, until) =>
        "the entry for {area} from {from} until {until} has to end after it starts"
      :visit_out_of_range(service, minutes) =>
        "{service} takes {minutes} minutes, and has to take 0 to {max_visit_minutes}"
    }
  }
}

// A character such as a curly apostrophe is hard to spot, and may even be invisible.
fn too_long_text(first_outside_gsm: Char?) -> LogLine {
  reason: LogLine = "its name and stop leave no room in a text message for the date and time"
  char = first_outside_gsm else return reason
  culprit: LogLine = "{char} (U+{Int(char).hex(4).upper_ascii()})"
  "{reason}: {culprit} isn't in the GSM alphabet, which lowers the limit from 129 characters to 39"
}
