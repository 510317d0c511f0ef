// These tests run the real main on a simulated network and clock. They cover starting, stopping and
// the socket. Those in scenes/ use the same helpers.
import time
import server/scenarios {
  checkpoint, count_writes_containing, move_clock, run_command, send_sigterm, udp_connect_to,
  remove_file, wait, write_file, write_bytes,
}
import ./demo { demo, xray_option }

with scenarios

pub const sample = `
  {
    "valid_until": "2027-03-01T00:00",
    "areas": ["river"],
    "services": ["nurse"],
    "clinics": [{
      "name": "Hill Clinic",
      "sites": [{
        "travel_minutes": { "river": 45 },
        "needs_power": [],
        "sessions": [{ "services": ["nurse"], "days": ["wed"], "opens": "07:00", "closes": "16:00" }]
      }]
    }]
  }
  `

// The scenario starts just before 08:00 on Wednesday 6 January, local time.
pub fn with_server(scenario: fn()) { with_server_on(sample, scenario) }

pub fn with_server_on(file: Str, scenario: fn()) {
  start = time.parse("2027-01-06T05:59:01Z") else panic("that's a timestamp")
  scenarios.run(
    main,
    settings: ["--listen", "127.0.0.1:8090", "--directory", "clinics.json"],
    files: [("clinics.json", file)],
    () => {
      move_clock(start - Clock.now())
      scenario()
    },
  )
}

// Sends a padded datagram, and returns the one that answers it, or nothing.
pub fn ask(request: Str, console: Str = "console") -> Text {
  udp_connect_to(console, 8090)
  write_bytes(console, request.pad_end(sizes.min_request_size), 1s).bytes().utf8_lossy()
}

// Starts the server on a file that it has to refuse, and returns its log.
pub fn refusal_of(file: Str) -> Text {
  var log = ""
  scenarios.run(main, autostart: false, files: [("bad.json", file)], () => {
    refused = run_command("--listen 127.0.0.1:8090 --directory bad.json")
    expect refused.exit_code == 2
    log = refused.stderr
  })

  log
}

// Rewrites the file, or removes it for none, and gives the server time to notice. By default,
// that's after the server's first look at the file, which reads it whether or not it has changed.
pub fn edit_directory(contents: Text?, after: Duration = 5s) {
  wait(after)
  match contents {
    some(text) => write_file("clinics.json", text)
    none => remove_file("clinics.json")
  }

  wait(3s)
}

test "the server doesn't start with a bad directory, and says what's wrong" {
  scenarios.run(
    main,
    autostart: false,
    files: [("bad.json", sample.replace(`"river":`, `"rivr":`))],
    () => {
      refused = run_command("--listen 127.0.0.1:8090 --directory bad.json")
      expect refused.exit_code == 2
      expect refused.stderr.contains(`"Hill Clinic": "rivr" isn't in areas`)
      expect run_command("--listen 127.0.0.1:8090 --directory missing.json").exit_code == 2
    },
  )
}

test "the server doesn't start without a good --listen, and names that option" {
  scenarios.run(main, autostart: false, files: [("clinics.json", demo)], () => {
    refused = run_command("{each("", "--listen nonsense ")}--directory clinics.json")
    expect refused.exit_code == 2 and refused.stderr.contains("--listen")
  })
}

test "the server stops when it's told to" {
  with_server(() => {
    since = checkpoint()
    send_sigterm()
    expect since.exit_codes() == [0]
  })
}

test "a console is told when the caller can arrive, by the server's clock" {
  with_server(() => {
    expect ask("FIND 7 river nurse now")
      == "OK 7 1\nHill Clinic: arrive Wed 6 Jan 2027 08:45. Leave at 08:00. Be there before 16:00.\n"
    move_clock(8h)
    expect ask("FIND 8 river nurse now")
      == "OK 8 1\nHill Clinic: arrive Wed 13 Jan 2027 07:00. Leave at 06:15. Be there before 16:00.\n"
  })
}

test "a datagram that isn't a request gets no reply, and the server carries on" {
  with_server(() => {
    expect ask("ERROR 8 unknown-area\n") == ""
    expect ask("FIND 9 {"x".repeat(sizes.max_request_size)}") == ""
    expect ask("FIND 10 coast nurse now") == "ERROR 10 unknown-area\n"
  })
}

test "a request's words may be separated by tabs, but FIND has to be in capitals" {
  with_server_on(demo, () => {
    request = "FIND\t5\tward-12\txray\t2030-01-09T08:00"
    expect ask(request) == "OK 5 1\n{xray_option}\n"
    expect ask(request.replace("FIND", "find")) == ""
  })
}

test "a request may have 1,200 bytes, and no more" {
  with_server(() => {
    expect ask("FIND 1 river nurse".pad_end(1197) + "now").starts_with("OK 1 1\n")
    expect ask("FIND 2 river nurse now".pad_end(1201)) == ""
  })
}

test "a request that isn't padded gets only a short error" {
  with_server(() => {
    udp_connect_to("console", 8090)
    request = "FIND 1 river nurse now".pad_end(each(0, 399))
    expect write_bytes("console", request, 1s).bytes().utf8_lossy() == "ERROR 1 too-short\n"
  })
}

test "nothing that a caller asked for is logged or saved" {
  with_server(() => {
    since = checkpoint()
    expect ask("FIND 1 river nurse now").starts_with("OK")
    expect ask("FIND 2 river nurse now Thandi").starts_with("ERROR")
    expect since.log_lines() == [] and since.output() == ""
    expect count_writes_containing("nurse") == 0
  })
}
