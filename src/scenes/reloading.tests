// When the running server takes up an edit to its file, and when its answers are stale.
import tasks
import server/scenarios { checkpoint, reload_config, wait, write_file }
import ../demo { demo, with_closure }
import ../main { ask, edit_directory, sample, with_server, with_server_on }

with scenarios

const closed_sample = with_closure(sample, "Hill Clinic", "2027-01-06T08:30", "2027-01-06T11:00")
const before_closure = "Hill Clinic: arrive Wed 6 Jan 2027 08:45."
const after_closure = "Hill Clinic: arrive Wed 6 Jan 2027 11:00."

test "a closure that's added to the file takes effect within seconds" {
  with_server(() => {
    edit_directory(closed_sample)
    expect ask("FIND 1 river nurse now").starts_with("OK 1 1\n{after_closure}")
  })
}

test "consoles that ask during a reload each get their own whole answer" {
  with_server(() => {
    replies = simulate(only: [], () => tasks.map_index(4, i => {
      if i == 1 { reload_config([("clinics.json", closed_sample)]) }
      ask("FIND {i} river nurse now", console: "console-{i}")
    }))

    for i, reply in replies {
      expect [before_closure, after_closure].any(option => reply.starts_with("OK {i} 1\n{option}"))
    }

    expect ask("FIND 1 river nurse now").starts_with("OK 1 1\n{after_closure}")
  })
}

test "a run of edits that all get loaded never makes an answer stale" {
  with_server(() => {
    for turn in 0..10 {
      write_file("clinics.json", closed_sample + " ".repeat(turn))
      for _ in 0..6 {
        wait(500ms)
        expect ask("FIND 1 river nurse now").starts_with("OK 1 1\n")
      }
    }

    wait(1m)
    expect ask("FIND 1 river nurse now").starts_with("OK 1 1\n{after_closure}")
  })
}

test "answers are marked as stale while the file is broken, empty or missing" {
  with_server(() => {
    edit_directory(each(some(closed_sample.replace("until", "untill")), some(""), none))
    expect ask("FIND 1 river nurse now").starts_with("STALE 1 1\n{before_closure}")

    edit_directory(some(each(closed_sample, sample)), after: 0s)
    expect ask("FIND 1 river nurse now").starts_with("OK 1 1\n")
  })
}

test "answers are marked as stale while the file is rewritten too often to be loaded" {
  with_server(() => {
    wait(5s)
    for turn in 0..each(12, 40) {
      write_file("clinics.json", closed_sample + " ".repeat(turn))
      wait(500ms)
    }

    expect ask("FIND 1 river nurse now").starts_with("STALE 1 1\n{before_closure}")

    wait(3s)
    expect ask("FIND 1 river nurse now").starts_with("OK 1 1\n{after_closure}")
  })
}

test "no part of a broken edit is used, and an error doesn't say that the directory is stale" {
  with_server_on(demo, () => {
    with_ward_20 = demo.replace(`"areas": [`, `"areas": ["ward-20", `)
    edit_directory(with_ward_20.replace(`"phone"`, `"phon"`))
    wait(7s)
    expect ask("FIND 4 ward-12 xray 2030-01-09T08:00").starts_with("STALE 4 1\n")
    expect ask("FIND 4 ward-20 xray 2030-01-09T08:00") == "ERROR 4 unknown-area\n"

    edit_directory(with_ward_20, after: 0s)
    expect ask("FIND 4 ward-20 xray 2030-01-09T08:00") == "OK 4 0\nSEARCHED 2030-02-13T08:00\n"
  })
}

test "a file that stays broken is soon tried at most twice a minute" {
  with_server(() => {
    edit_directory(closed_sample.replace("until", "untill"))
    wait(2m)
    since = checkpoint()
    wait(2m)
    expect 1 <= since.log_lines().count(line => line.contains("untill")) <= 4
  })
}
