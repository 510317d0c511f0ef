// The directory that requests are answered from, which follows the operator's file.
import io
import settings
import tasks
import ./directory { Directory }

const check_interval = 1s

// An edit is normally loaded within two checks.
const max_checks_behind = 5

// A request takes the whole edition at once, so it never sees half of an edit.
pub data Edition {
  directory: Frozen<Directory>,
  is_stale: Bool = false,   // The file has changed since, and couldn't be loaded.
  source: io.Stat? = none,  // the file, as it was just before it was read
  checks_behind: Int = 0,   // how many checks have found it changed since then
}

pub shared port Live = Edition { current, replace_with, mark_stale, note_check }

pub fn Edition.current(self) -> Edition { self }

pub fn Edition.replace_with(edit self, take loaded: Edition) { self = loaded }

pub fn Edition.mark_stale(edit self) { @is_stale = true }

// `on_reload` doesn't call `load` for a file that's empty, as a failed export leaves it, or for one
// that's rewritten at every check. Either may be hiding a closure.
pub fn Edition.note_check(edit self, file: io.Stat?) {
  claim if old @is_stale { @is_stale }  // Only a load can make it fresh again.
  claim never panics                    // That would end the server.

  if file != @source and @checks_behind < max_checks_behind { @checks_behind += 1 }
  if file?.size == 0 or @checks_behind >= max_checks_behind { @is_stale = true }
}

pub fn load(file: Path) -> Edition {
  source = io.stat(file)
  contents = io.read(file)
  loaded = directory.parse(contents) catch e { fail settings.invalid("--directory", "{e}") }
  Edition { directory: Frozen.of(loaded), source }
}

// Runs until it's canceled.
pub fn follow(file: Path) {
  tasks.cancel_when(() => reload_on_change(file), () => watch_for_missed_edits(file))
}

fn watch_for_missed_edits(file: Path) {
  while tasks.sleep(check_interval) is :woke {
    stat = io.stat(file) catch _ { continue }  // `on_reload` reports a file that can't be read.
    Live.note_check(stat)
  }
}

fn reload_on_change(file: Path) {
  settings.on_reload(
    [file],
    check_interval,
    _ => load(file) catch e {
      Live.mark_stale()
      fail e
    },
    loaded => Live.replace_with(loaded),
  )
}
