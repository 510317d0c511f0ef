// The directory that requests are answered from, which follows the operator's file.
import io
import settings
import tasks
import ./directory { Directory }

const check_interval = 1s

// A request takes the whole edition at once, so it never sees half of an edit.
pub data Edition {
  directory: Frozen<Directory>,
  is_stale: Bool = false,  // The file has changed since, and couldn't be loaded.
}

pub shared port Live = Edition { current, replace_directory, mark_stale }

pub fn Edition.current(self) -> Edition { self }

pub fn Edition.replace_directory(edit self, take loaded: Frozen<Directory>) {
  self = Edition { directory: loaded }
}

pub fn Edition.mark_stale(edit self) { @is_stale = true }

pub fn load(file: Path) -> Frozen<Directory> {
  contents = io.read(file)
  Frozen.of(directory.parse(contents) catch e { fail settings.invalid("--directory", "{e}") })
}

// Runs until it's canceled.
pub fn follow(file: Path) {
  tasks.cancel_when(() => reload_on_change(file), () => mark_stale_when_empty(file))
}

// `on_reload` refuses an empty file, such as a failed export leaves, without calling `load`.
fn mark_stale_when_empty(file: Path) {
  while tasks.sleep(check_interval) is :woke {
    stat = io.stat(file) catch _ { continue }  // `on_reload` reports a file that can't be read.
    if stat?.size == 0 { Live.mark_stale() }
  }
}

fn reload_on_change(file: Path) {
  settings.on_reload(
    [file],
    check_interval,
    _ => load(file) catch e {
      Live.mark_stale()
      fail e
    },
    loaded => Live.replace_directory(loaded),
  )
}
