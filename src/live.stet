// The directory that requests are answered from, which follows the operator's file.
import io
import settings
import tasks
import ./directory { Directory }

const check_interval = 1s

// An edit is normally loaded within two checks.
const max_checks_behind = 5

// A request takes the whole edition at once, so it never sees half of an edit.
pub data Edition {
  directory: Frozen<Directory>,
  is_stale: Bool = false,      // The file has changed since, and couldn't be loaded.
  last_stat: io.Stat? = none,  // the file, as the latest check found it
  checks_behind: Int = 0,      // how many checks in a row have found other contents in it
  // The last such contents to be overdue. They don't need trying again at each check.
  tried: Frozen<List<u8>> = Frozen.of([]),
  contents: Frozen<List<u8>> = Frozen.of([]),
}

pub shared port Live = Edition { current, replace_with, mark_stale, note_check }

pub fn Edition.current(self) -> Edition { self }

pub fn Edition.replace_with(edit self, take loaded: Edition) { self = loaded }

pub fn Edition.mark_stale(edit self) { @is_stale = true }

// `on_reload` doesn't call `load` for a file that's empty, as a failed export leaves it, for one
// that's rewritten at every check, or for an edit that keeps the file's size and time. Any of those
// may be hiding a closure, so this goes by the contents, which are none if they can't be read.
// Returns true if they're overdue and should be loaded now. It does so once for each new version,
// since `on_reload` may leave a minute between its tries at a file that was broken.
pub fn Edition.note_check(edit self, file: io.Stat?, take contents: List<u8>?) -> Bool {
  // Only a load, or the return of the very bytes that were loaded, can make it fresh again.
  claim if old @is_stale and not @is_stale { old contents == @contents.value }

  // Whatever the file's size and time, other contents can't go unmarked for long.
  claim if old contents != @contents.value {
    @checks_behind == min(old @checks_behind + 1, 5) and (@is_stale or @checks_behind < 5)
  }

  claim never panics  // That would end the server.

  is_being_written = file != @last_stat
  @last_stat = file
  if contents == @contents.value {
    (@is_stale, @checks_behind, @tried) = (false, 0, Frozen.of([]))
    return false
  }

  @checks_behind = min(@checks_behind, max_checks_behind - 1) + 1
  is_overdue = @checks_behind == max_checks_behind
  if file?.size == 0 or is_overdue { @is_stale = true }
  if not is_overdue or is_being_written { return false }

  found = contents else []
  if found == @tried.value { return false }
  @tried = Frozen.of(found)
  not @tried.value.is_empty()  // A file that's empty or can't be read has nothing to load.
}

pub fn load(file: Path) -> Edition {
  contents = io.read(file)
  loaded = directory.parse(contents) catch e { fail settings.invalid("--directory", "{e}") }
  Edition { directory: Frozen.of(loaded), contents: Frozen.of(contents) }
}

// Runs until it's canceled. `on_reload` always begins by reading the file, so starting it again
// takes up an edit that it missed.
pub fn follow(file: Path) {
  while not tasks.is_canceled() {
    tasks.cancel_when(() => reload_on_change(file), () => wait_for_missed_edit(file))
  }
}

fn wait_for_missed_edit(file: Path) {
  while tasks.sleep(check_interval) is :woke {
    // `on_reload` reports a file that can't be read. A read of a pipe might never end.
    stat = io.stat(file) catch _ { none }
    contents: List<u8>? = if stat?.kind == :file {
      io.read(file) catch _ { none }
    } else {
      none
    }

    if Live.note_check(stat, contents) { return }
  }
}

fn reload_on_change(file: Path) {
  settings.on_reload(
    [file],
    check_interval,
    _ => load(file) catch e {
      Live.mark_stale()
      fail e
    },
    loaded => Live.replace_with(loaded),
  )
}
