// These tests follow a file on a fake disk, where an edit can keep the file's size and time.
import system { FakeDisk }
import ./demo { demo, riverside, with_closure }
import ./helpers { at }
import ./protocol

shared type NoHangups {}

NoHangups is Reload {
  fn wait(self, _seen: Int) -> Reload.wait { :timed_out }
}

with Reload = NoHangups {}, Fs, Disk, FileInfo, FileControl = FakeDisk.new()

const file: Path = "clinics.json"

// The versions are all the same size, and differ in the day on which the clinic is closed.
fn version(day: Int) -> Text {
  """
    \{ "valid_until": "2027-03-01T00:00", "areas": [], "services": [], "clinics": [\{
      "name": "Hill Clinic", "sites": [],
      "closures": [\{ "from": "2027-01-0{day}T00:00", "until": "2027-01-0{day}T24:00" }] }] }
    """
}

// Rewrites the file in place and keeps its time, as `cp -p` does from a build with fixed times.
fn write_keeping_time(contents: Str) { Fs.files["clinics.json"] = copy contents.bytes }

fn closed_day(edition: Edition) -> Int { edition.directory.clinics[0].closures[0].from.date().day }

test "a closure is taken up even if the edit keeps the file's size and time" {
  write_keeping_time(version(1))
  with Live = load(file) {
    tasks.cancel_when(
      () => {
        _ = tasks.sleep(5s)
        before = io.stat(file)
        write_keeping_time(version(2))
        expect io.stat(file) == before

        _ = tasks.sleep(8s)
        expect (closed_day(Live.current()), Live.current().is_stale) == (2, false)
      },
      () => follow(file),
    )
  }
}

fn reply_to(request: Str) -> Text {
  protocol.answer(Live.current(), at("2027-01-06T08:00"), request.pad_end(400)) else ""
}

test "a correction that keeps the size and time is taken up, after over a minute of being broken" {
  closed = with_closure(demo, riverside, "2030-01-09T00:00", "2030-01-10T00:00")
  request = "FIND 4 ward-12 xray 2030-01-09T08:00"
  write_keeping_time(demo)
  with Live = load(file) {
    tasks.cancel_when(
      () => {
        _ = tasks.sleep(5s)
        io.save(file, closed.replace(`"until": "2030-01-10`, `"untli": "2030-01-10`))
        _ = tasks.sleep(70s)
        expect reply_to(request).starts_with("STALE 4 1\nRiverside Health Centre: arrive Wed 9 Jan")

        write_keeping_time(closed)
        _ = tasks.sleep(10s)
        expect reply_to(request)
          == "OK 4 1\nRiverside Health Centre: arrive Mon 14 Jan 2030 08:00. Leave at 07:15. "
            + "Be there before 13:00. 12 Main Road. Tel 047 555 0100\n"
      },
      () => follow(file),
    )
  }
}

type Day = Int where 1 <= it <= 3
type Tenths = Int where 0 <= it <= 100
type Contents = good(Day) | misspelled | empty | missing
type Way = in_place | keeping_time | by_rename

// A long pause is 15 times the length, so that a broken file's retries get up to a minute apart.
data Edit { contents: Contents, way: Way, pause: Tenths = 0, is_pause_long: Bool = false }

fn Edit.make(self) {
  text: Text = match @contents {
    :good(day) => version(day)
    :misspelled => version(1).replace("until", "untli")
    :empty => ""
    :missing => {
      if io.exists(file) { io.remove(file) }
      return
    }
  }

  match @way {
    :in_place => Fs.write_file("clinics.json", text)
    :keeping_time => write_keeping_time(text)
    :by_rename => io.save(file, text)
  }
}

fn is_loaded(edition: Edition, contents: Contents) -> Bool {
  contents is :good(day) and closed_day(edition) == day
}

fn expect_settled_on(contents: Contents) {
  expect Live.current().is_stale == (contents is not :good(_))
  expect Live.current().is_stale or is_loaded(Live.current(), contents)
}

test "however the file is edited, answers soon come from it, or are stale if it's broken" (
  edits: List<Edit>,
) {
  write_keeping_time(version(1))
  with Live = load(file) {
    tasks.cancel_when(
      () => {
        for change in edits.first_items(8) {
          change.make()
          pause = 100ms * change.pause * (if change.is_pause_long { 15 } else { 1 })
          _ = tasks.sleep(pause)
          if pause >= 6s {
            expect Live.current().is_stale or is_loaded(Live.current(), change.contents)
          }

          if pause >= 10s { expect_settled_on(change.contents) }
        }

        for pause in [10s, 60s] {
          _ = tasks.sleep(pause)
          expect_settled_on(edits.first_items(8).last()?.contents else :good(1))
        }
      },
      () => follow(file),
    )
  }
}

test "whatever broke the file, and for however long, any correction is in use within ten seconds" {
  contents: Contents = each(:misspelled, :empty, :missing)
  fault = Edit { contents, way: each(Way.all) }
  (broken_for, correction_way) = (each(500ms, 4500ms, 20s, 70s, 200s), each(Way.all))
  write_keeping_time(version(1))
  with Live = load(file) {
    tasks.cancel_when(
      () => {
        _ = tasks.sleep(5s)
        for day in 2..=3 {
          fault.make()
          _ = tasks.sleep(broken_for)
          Edit { ..fault, contents: :good(day), way: correction_way }.make()
          _ = tasks.sleep(10s)
          expect_settled_on(:good(day))
        }
      },
      () => follow(file),
    )
  }
}
