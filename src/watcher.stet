// Remembers what the checks on the operator's file have found since it was last loaded.
//
// `settings.on_reload` doesn't load a file that's empty, as a failed export leaves it, one that's
// rewritten at every check, or an edit that keeps the file's size and time. Any of those may be
// hiding a closure, so these checks go by the contents, which are none if they can't be read.
import io

// An edit is normally loaded within two checks.
const max_checks_behind = 5

pub type Watcher {
  pub readonly loaded: List<u8>,
  pub readonly checks_behind: Int = 0,  // how many checks in a row have found other contents
  last_stat: io.Stat? = none,           // the file, as the latest check found it
  tried: List<u8>? = none,              // the last contents to be overdue
}

// How the directory that's in use compares with the file. It's out of date if the file is empty, or
// if an edit is overdue.
pub type Standing = up_to_date | awaiting_load | out_of_date

pub fn Watcher.of(take loaded: List<u8>) -> Watcher { Watcher { loaded } }

fn Watcher.is_overdue(self) -> Bool { @checks_behind == max_checks_behind }

// Counts one check.
pub fn Watcher.compare(edit self, file: io.Stat?, contents: List<u8>?) -> Standing {
  if contents == @loaded {
    (@checks_behind, @tried) = (0, none)
    return :up_to_date
  }

  @checks_behind = min(@checks_behind, max_checks_behind - 1) + 1
  if file?.size == 0 or @is_overdue() { :out_of_date } else { :awaiting_load }
}

// Call it after each `compare`. It returns true once for each new version that's overdue, since
// `on_reload` may leave a minute between its tries at a file that was broken.
pub fn Watcher.should_reload(edit self, file: io.Stat?, take contents: List<u8>?) -> Bool {
  is_being_written = file != @last_stat
  @last_stat = file
  if is_being_written or not @is_overdue() { return false }

  has_something_to_load = contents is some(bytes) and not bytes.is_empty()
  is_new = has_something_to_load and contents != @tried
  @tried = contents
  is_new
}
