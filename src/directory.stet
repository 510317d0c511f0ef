// The operator's file: the clinics, and how long it takes to reach them.
import json { Json }

// A name for consoles to use, such as "hiv-test".
pub type Code = Text where is_code(it), "must be 1 to 64 lower-case letters, digits or hyphens"

// Words for a caller to read.
pub type Label = Text where is_label(it), "must be one line that isn't blank"

pub type TravelMinutes = Int where 0 <= it <= 24 * 60

// A place where a clinic sees people. It's offered only to the areas in `travel_minutes`.
pub data Site { travel_minutes: Map<Text, TravelMinutes> }

pub data Clinic { name: Label, sites: List<Site> }

pub data Directory is Json { areas: Set<Code>, clinics: List<Clinic> }

// What's wrong with a file that has the right shape.
pub data Mistake { clinic: Text, problem: Problem }

pub type Problem = unknown_area(Text)

pub Mistake is Shown {
  fn text(self) -> LogLine {
    match @problem {
      :unknown_area(area) => "{@clinic}: {area} isn't in areas"
    }
  }
}

fn is_code(text: Str) -> Bool {
  1 <= text.size <= 64 and text.bytes.all(byte => byte is 'a'..='z' | '0'..='9' | '-')
}

fn is_label(text: Str) -> Bool {
  not text.is_blank() and not text.char_list().any(char => char.is_unsafe_to_print())
}

// Refuses a name that it doesn't know, since ignoring a misspelled one would change the answers.
pub fn parse(file: [u8]) -> Directory {
  directory = json.decode_strict<Directory>(file)
  for clinic in directory.clinics {
    directory.check_clinic(clinic) catch problem { fail Mistake { clinic: clinic.name, problem } }
  }

  directory
}

fn Directory.check_clinic(self, clinic: Clinic) {
  for site in clinic.sites {
    for area, _ in site.travel_minutes {
      if not @areas.has(area) { fail Problem.unknown_area(area) }
    }
  }
}
