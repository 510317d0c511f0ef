// These tests run the real main on a simulated network and clock.
import server/scenarios { checkpoint, run_command, send_sigterm, udp_connect_to, write_bytes }

with scenarios

const sample = `
  {
    "valid_until": "2027-03-01T00:00",
    "areas": ["river"],
    "services": ["nurse"],
    "clinics": [{
      "name": "Hill Clinic",
      "sites": [{
        "travel_minutes": { "river": 45 },
        "sessions": [{ "services": ["nurse"], "days": ["wed"], "opens": "07:00", "closes": "16:00" }]
      }]
    }]
  }
  `

fn with_server(scenario: fn()) {
  scenarios.run(
    main,
    settings: ["--listen", "127.0.0.1:8090", "--directory", "clinics.json"],
    files: [("clinics.json", sample)],
    scenario,
  )
}

// Sends a datagram, and returns the one that answers it, or nothing.
fn ask(request: Str, console: Str = "console") -> Text {
  udp_connect_to(console, 8090)
  write_bytes(console, request, 1s).bytes().utf8_lossy()
}

test "a console is told of the clinics for its area" {
  with_server(() => {
    expect ask("FIND 7 river") == "OK 7 1\nHill Clinic\n"
    expect ask("FIND 8 coast") == "ERROR 8 unknown-area\n"
  })
}

test "a datagram that isn't a request gets no reply" {
  with_server(() => {
    expect ask("ERROR 8 unknown-area\n") == ""
    expect ask("FIND thandi river") == ""
  })
}

test "the server doesn't start with a bad directory, and says what's wrong" {
  scenarios.run(
    main,
    autostart: false,
    files: [("bad.json", sample.replace(`"river":`, `"rivr":`))],
    () => {
      refused = run_command("--listen 127.0.0.1:8090 --directory bad.json")
      expect refused.exit_code == 2
      expect refused.stderr.contains("rivr isn't in areas")
      expect run_command("--listen 127.0.0.1:8090 --directory missing.json").exit_code == 2
    },
  )
}

test "the server stops when it's told to" {
  with_server(() => {
    since = checkpoint()
    send_sigterm()
    expect since.exit_codes() == [0]
  })
}
