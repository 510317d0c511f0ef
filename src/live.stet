// The directory that requests are answered from, which follows the operator's file.
import io
import settings
import tasks
import ./directory { Directory }
import ./watcher { Watcher }

const check_interval = 1s

// A request takes the whole edition at once, so it never sees half of an edit.
pub data Edition {
  directory: Frozen<Directory>,
  // The file may have an edit that the directory lacks. It's broken, empty or missing, or it has
  // differed for five checks, as even a good file does if it's rewritten too often to be loaded.
  is_stale: Bool = false,
}

// A load replaces both at once. A panic in one of the port's methods would end the server.
pub type State { edition: Edition, watcher: Watcher }

pub shared port Live = State { current, replace_with, mark_stale, update_staleness, should_reload }

pub fn State.current(self) -> Edition { @edition }

pub fn State.replace_with(edit self, take loaded: State) { self = loaded }

pub fn State.mark_stale(edit self) { @edition.is_stale = true }

pub fn State.update_staleness(edit self, file: io.Stat?, contents: List<u8>?) {
  // Only a load, or the return of the very bytes that were loaded, can make it fresh again.
  claim if old @edition.is_stale and not @edition.is_stale { contents == @watcher.loaded }

  // Whatever the file's size and time, other contents can't go unmarked for long.
  claim if contents != @watcher.loaded {
    @watcher.checks_behind == min(old @watcher.checks_behind + 1, 5)
      and (@edition.is_stale or @watcher.checks_behind < 5)
  }

  claim never panics

  match @watcher.compare(file, contents) {
    :up_to_date => @edition.is_stale = false
    :awaiting_load => {}
    :out_of_date => @edition.is_stale = true
  }
}

pub fn State.should_reload(edit self, file: io.Stat?, take contents: List<u8>?) -> Bool {
  // Deciding on a reload changes neither the answers nor the count of checks.
  claim identical(@edition, old @edition)
  claim @watcher.checks_behind == old @watcher.checks_behind
  claim never panics

  @watcher.should_reload(file, contents)
}

pub fn load(file: Path) -> State {
  contents = io.read(file)
  loaded = directory.parse(contents) catch e { fail settings.invalid("--directory", "{e}") }
  State { edition: Edition { directory: Frozen.of(loaded) }, watcher: Watcher.of(contents) }
}

// Runs until it's canceled. `on_reload` always begins by reading the file, so starting it again
// takes up an edit that it missed.
pub fn follow(file: Path) {
  while not tasks.is_canceled() {
    tasks.cancel_when(() => reload_on_change(file), () => wait_for_missed_edit(file))
  }
}

fn wait_for_missed_edit(file: Path) {
  while tasks.sleep(check_interval) is :woke {
    // `on_reload` reports a file that can't be read. A read of a pipe might never end.
    stat = io.stat(file) catch _ { none }
    contents: List<u8>? = if stat?.kind == :file {
      io.read(file) catch _ { none }
    } else {
      none
    }

    Live.update_staleness(stat, contents)
    if Live.should_reload(stat, contents) { return }
  }
}

fn reload_on_change(file: Path) {
  settings.on_reload(
    [file],
    check_interval,
    _ => load(file) catch e {
      Live.mark_stale()
      fail e
    },
    loaded => Live.replace_with(loaded),
  )
}
