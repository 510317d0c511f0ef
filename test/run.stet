// Checks the built server on a real socket, with a directory the size of the whole country's. It
// runs in an empty folder, with the program's path in PROGRAM and a free port in PORT.
import exec
import io
import net
import settings
import tasks
import time

const area_count = 4_500
const clinic_count = 5_000
const block_count = 200
const areas_per_clinic = 50
const every_day = `"days":["mon","tue","wed","thu","fri","sat","sun"]`

// Writing the directory

// Each item of the last four lists is already JSON.
data DirectoryFile {
  valid_until: Text = "2091-01-01T00:00",
  services: List<Text>,
  areas: List<Text>,
  power_cuts: List<Text> = [],
  taxi_hours: List<Text> = [],
  visit_minutes: List<Text> = [],
  clinics: List<Text>,
}

fn json_texts(texts: [Text]) -> Text { "[{texts.map(text => "\"{text}\"").join(",")}]" }

fn save(file: DirectoryFile) {
  io.save(
    "clinics.json",
    """
      \{"valid_until":"{file.valid_until}",
      "services":{json_texts(file.services)},"areas":{json_texts(file.areas)},
      "power_cuts":\{{file.power_cuts.join(",")}},"taxi_hours":\{{file.taxi_hours.join(",")}},
      "visit_minutes":\{{file.visit_minutes.join(",")}},"clinics":[{file.clinics.join(",")}]}
      """,
  )
}

fn clock(minute: Int) -> Text { "{(minute / 60).zero_pad(2)}:{(minute % 60).zero_pad(2)}" }

// Three cuts a day, through January 2090.
fn block_json(block: Int) -> Text {
  cuts = List.filled_by(31 * 3, i => {
    date = "2090-01-{(1 + i / 3).zero_pad(2)}"
    hour = i % 3 * 8 + block % 3 * 2
    "\{\"from\":\"{date}T{hour.zero_pad(2)}:00\",\"until\":\"{date}T{(hour + 2).zero_pad(2)}:30\"}"
  })

  "\"block-{block}\":[{cuts.join(",")}]"
}

// Running the server, and asking it

fn launch(program: Str, port: net.Port) -> exec.Child {
  command =
    exec.any_program(program, ["--listen", "127.0.0.1:{port}", "--directory", "clinics.json"])
  :started(server) = exec.start(command, exec.Start { output: :pipe, error: :inherit })
    else panic("the server didn't start")
  server
}

// Returns once the server has loaded clinics.json.
fn start_server(program: Str, port: net.Port) -> exec.Child {
  server = launch(program, port)
  if Exec.stream(server, :output)?.next() is none { panic("the server didn't start") }
  server
}

fn stop_server(server: exec.Child) {
  if exec.stop(server, :term, 10s) is not :exited(0) { panic("the server didn't stop cleanly") }
}

fn connect(port: net.Port) -> net.Socket {
  :ok(socket) = Udp.connect("127.0.0.1", port) else panic("there's no socket")
  socket
}

fn reply_to(socket: net.Socket, request: Str) -> Text {
  if Udp.write(socket, request.pad_end(400)) is not :sent { panic("the request wasn't sent") }
  var reply = List<u8>()
  received = tasks.limit_waits(30s, () => Udp.receive(socket, edit reply, 65_536))
  if received is not :ok(_, _) { panic("there was no reply") }
  reply.utf8_lossy()
}

// It's for a departure at 08:00 on Monday 2 January 2090.
fn request_for(id: Int, area: Str, services: Str, limits: Str = "") -> Text {
  "FIND {id} {area} {services} 2090-01-02T08:00 {limits}"
}

fn ask(socket: net.Socket, id: Int, area: Str, services: Str, limits: Str = "") -> Text {
  reply_to(socket, request_for(id, area, services, limits))
}

fn check_reply(reply: Str, start: Str) {
  if not reply.starts_with(start) { panic("expected {start}, but got {reply}") }
}

// Waits for a reload, by asking for at least `least`, and until the reply is one that's wanted.
fn ask_until(
  socket: net.Socket,
  request: Str,
  limit: Duration = 30s,
  longest_wait: Duration = 30s,
  least: Duration = 0s,
  is_wanted: fn(Str) -> Bool,
) {
  start = Clock.monotonic()
  loop {
    asked = Clock.monotonic()
    reply = reply_to(socket, request)
    if Clock.monotonic() - asked >= longest_wait { panic("a counselor waited for a load") }
    if asked - start >= limit { panic("after {limit}, the reply to {request} was {reply}") }
    if is_wanted(reply) and asked - start >= least { return }
    _ = tasks.sleep(50ms)
  }
}

fn wait_for_area(socket: net.Socket, area: Str) {
  ask_until(socket, request_for(7, area, "xray"), reply => not reply.starts_with("ERROR"))
}

fn timed(label: Str, work: fn()) {
  start = Clock.monotonic()
  work()
  Console.print("{label}: {Clock.monotonic() - start}")
}

// Waits until the directory with this area is loaded. Returns the best of many tries, which a busy
// machine hardly changes.
fn fruitless_search_time(
  socket: net.Socket,
  area: Str,
  services: Str,
  limits: Str = "",
) -> Duration {
  wait_for_area(socket, area)
  var best = 30s
  for _ in 0..30 {
    start = Clock.monotonic()
    check_reply(ask(socket, 8, area, services, limits), "OK 8 0\n")
    best = min(best, Clock.monotonic() - start)
  }

  best
}

// The whole country's directory

// Every clinic can be reached from "everywhere", and none has its dentist on a day with X-rays.
fn clinic_json(clinic: Int, closures: Str) -> Text {
  travel =
    List.filled_by(areas_per_clinic, i => "\"area-{(clinic + i) % area_count}\":{10 + 3 * i}")
  """
    \{"name":"Clinic {clinic}","closures":[{closures}],"sites":[\{
      "travel_minutes":\{"everywhere":{10 + clinic % 600},{travel.join(",")}},
      "power_block":"block-{clinic % block_count}","needs_power":["xray"],"sessions":[
      \{"services":["nurse","xray"],"days":["mon","tue","wed","thu"],
        "opens":"07:00","queue_cutoff":"14:00","closes":"16:00"},
      \{"services":["nurse","dentist"],"days":["fri"],"opens":"08:00","closes":"12:00"}]}]}
    """
}

fn save_national_directory(closures: Str) {
  save(DirectoryFile {
    services: ["nurse", "xray", "dentist"],
    areas: ["everywhere"] + List.filled_by(area_count, i => "area-{i}"),
    power_cuts: List.filled_by(block_count, block_json),
    clinics: List.filled_by(clinic_count, i => clinic_json(i, closures)),
  })
}

fn check_many_consoles_are_answered(port: net.Port) {
  timed("40 consoles, 25 requests each", () => {
    _ = tasks.map_index(40, console => {
      socket = connect(port)
      for turn in 0..25 {
        id = 1_000 + console * 25 + turn
        check_reply(
          ask(socket, id, "area-{id}", "nurse"),
          "OK {id} 3\nClinic {id}: arrive Mon 2 Jan 2090 08:10.",
        )
      }
    })
  })
}

fn check_fruitless_searches_end(socket: net.Socket) {
  timed("a fruitless search of one area", () => {
    check_reply(ask(socket, 1, "area-99", "xray,dentist"), "OK 1 0\n")
  })

  timed("a fruitless search of every clinic", () => {
    check_reply(
      ask(socket, 2, "everywhere", "{"nurse,".repeat(18)}xray,dentist"),
      "OK 2 0\nSEARCHED 2090-02-06T08:00\n",
    )
  })
}

fn check_closure_is_taken_up(socket: net.Socket) {
  save_national_directory(closures: `{"from":"2090-01-02T00:00","until":"2090-01-03T00:00"}`)
  timed("taking up a closure", () => {
    ask_until(socket, request_for(3, "area-99", "nurse"), reply => not reply.contains("Mon 2 Jan"))
  })

  check_reply(ask(socket, 4, "area-99", "nurse"), "OK 4 3\nClinic 99: arrive Tue 3 Jan 2090 07:00.")
}

// Reading a pipe would wait for a writer, and that mustn't stop the check on the file.
fn check_pipe_makes_answers_stale(socket: net.Socket) {
  :started(mkfifo) = exec.start(exec.any_program("mkfifo", ["pipe"]), exec.Start {})
    else panic("mkfifo didn't start")
  _ = Exec.wait(mkfifo)
  io.rename("pipe", "clinics.json")
  ask_until(socket, request_for(5, "area-99", "nurse"), reply => not reply.starts_with("OK"))
  check_reply(ask(socket, 6, "area-99", "nurse"), "STALE 6 3\n")
  io.remove("clinics.json")
}

// Searches that could be slow

// What an operator may leave in the file once it's over.
type History = nothing | power_cuts | closures | dates | sessions

// Returns ten years of a daily entry, all before 2090, each followed by a comma.
fn past(entry: fn(time.Date) -> Text) -> Text {
  List.filled_by(3650, day => "{entry(time.Date.from_day_number(40_000 + day))},").join("")
}

fn period_json(date: time.Date) -> Text {
  "\{\"from\":\"{date}T10:00\",\"until\":\"{date}T12:00\"}"
}

fn visit_json(date: time.Date) -> Text {
  "\{\"services\":[\"xray\"],\"dates\":[\"{date}\"],\"opens\":\"08:00\",\"closes\":\"12:00\"}"
}

// Its one area is named after the history, so that a reply shows when it's loaded.
fn save_directory_with(history: History) {
  area = history.name.replace("_", "-")
  cuts = if history == :power_cuts { past(period_json) } else { "" }
  closures = if history == :closures { past(period_json) } else { "" }
  dates = if history == :dates { past(date => "\"{date}\"") } else { "" }
  sessions = if history == :sessions { past(visit_json) } else { "" }
  fields = """
    "closures":[{closures.trim_suffix(",")}],"sites":[\{
      "travel_minutes":\{"{area}":10},"power_block":"block-0","needs_power":["xray"],"sessions":[
      {sessions}
      \{"services":["xray"],"dates":[{dates}"2090-01-02"],"opens":"00:00","closes":"24:00"},
      \{"services":["dentist"],"days":["fri"],"opens":"08:00","closes":"12:00"}]}]
    """
  save(DirectoryFile {
    services: ["xray", "dentist"],
    areas: [area],
    power_cuts: [block_json(0).replace("[", "[{cuts}")],
    clinics: List.filled_by(30, i => "\{\"name\":\"Clinic {i}\",{fields}}"),
  })
}

// One slow search holds up every console, so a search mustn't slow down as the file gets older.
fn check_history_is_cheap(socket: net.Socket) {
  times = History.all.map(history => {
    save_directory_with(history)
    (history, fruitless_search_time(socket, history.name.replace("_", "-"), "xray,dentist"))
  })

  Console.print("a fruitless search after ten years of: {times}")
  if times.any(((_, taken)) => taken > times[0].1 * 10) { panic("the past slows a search down") }
}

fn taxi_json(from: Int, until: Int) -> Text {
  "\{{every_day},\"from\":\"{clock(from)}\",\"until\":\"{clock(until)}\"}"
}

// The 100 clinics never close, but their power is never on for long enough for an X-ray. One area
// has a taxi every other minute, and the other has none after the early morning.
fn save_strict_directory() {
  clinics = List.filled_by(100, i => """
    \{"name":"Clinic {i}","sites":[\{"travel_minutes":\{"busy":{10 + i},"remote":{10 + i}},
      "power_block":"block-0","needs_power":["xray"],
      "sessions":[\{"services":["nurse","xray"],{every_day},"opens":"00:00","closes":"24:00"}]}]}
    """)
  busy = List.filled_by(720, i => taxi_json(2 * i, 2 * i + 1))
  save(DirectoryFile {
    valid_until: "2090-02-01T00:00",
    services: ["nurse", "xray"],
    areas: ["busy", "remote"],
    power_cuts: [block_json(0)],
    taxi_hours: ["\"busy\":[{busy.join(",")}]", "\"remote\":[{taxi_json(360, 420)}]"],
    visit_minutes: [`"nurse":60`, `"xray":480`],
    clinics,
  })
}

fn check_strict_searches_are_quick(socket: net.Socket) {
  save_strict_directory()
  times = [
    fruitless_search_time(socket, "busy", "xray"),
    fruitless_search_time(socket, "busy", "nurse,xray", "ride=1440 hours=00:00-24:00"),
    fruitless_search_time(socket, "busy", "nurse", "days=mon,wed,fri hours=08:00-09:00"),
    fruitless_search_time(socket, "remote", "nurse"),
  ]
  Console.print("fruitless searches with taxis, visits and limits: {times}")
  if times.any(taken => taken >= 100ms) { panic("a search of 100 clinics is too slow") }
}

// The directory doesn't limit an address. This one has a megabyte, and the phone number still fits.
fn check_huge_address_is_left_out(socket: net.Socket) {
  clinic = """
    \{"name":"Tshiṱavha Clinic","phone":"015 555 0142","sites":[\{
      "address":"{"Turn left. ".repeat(100_000)}","travel_minutes":\{"wordy":15},"needs_power":[],
      "sessions":[\{"services":["xray"],{every_day},"opens":"08:00","closes":"16:00"}]}]}
    """
  save(DirectoryFile { services: ["xray"], areas: ["wordy"], clinics: [clinic] })
  wait_for_area(socket, "wordy")
  timed("a reply for a huge address", () => {
    check_reply(
      ask(socket, 9, "wordy", "xray"),
      "OK 9 1\nTshiṱavha Clinic: arrive Mon 2 Jan 2090 08:15. Leave at 08:00.\n"
        + "NOTE 1 Be there before 16:00. Tel 015 555 0142\n",
    )
  })
}

// The 1,500 clinics offer the same 380 services, and none offers the 381st.
fn check_long_lists_are_answered(socket: net.Socket) {
  services = List.filled_by(381, i => i.to_radix(36, 2))
  offered = json_texts(services[..380])
  clinics = List.filled_by(1_500, i => """
    \{"name":"Clinic {i}","sites":[\{"travel_minutes":\{"stocked":30},"needs_power":[],"sessions":[
      \{"services":{offered},{every_day},"opens":"08:00","closes":"16:00"}]}]}
    """)
  save(DirectoryFile { services: ["xray"] + services, areas: ["stocked"], clinics })
  wait_for_area(socket, "stocked")
  check_reply(ask(socket, 10, "stocked", services.join(",")), "ERROR 10 bad-request\n")
  timed("a fruitless search for 20 of 380 services", () => {
    check_reply(ask(socket, 11, "stocked", services.last_items(20).join(",")), "OK 11 0\n")
  })
}

// Loads that could be slow

// Each clinic has areas of its own, so they may share names. Returns the best of a few tries.
fn load_time(program: Str, port: net.Port, name_count: Int) -> Duration {
  areas = List.filled_by(clinic_count * 10, i => "area-{i}")
  clinics = List.filled_by(clinic_count, i => {
    travel = areas[i * 10..(i + 1) * 10].map(area => "\"{area}\":10").join(",")
    """
      \{"name":"Clinic {i % name_count}",
      "sites":[\{"travel_minutes":\{{travel}},"needs_power":[],"sessions":[]}]}
      """
  })

  save(DirectoryFile { services: [], areas, clinics })
  var best = 30s
  for _ in 0..5 {
    start = Clock.monotonic()
    server = start_server(program, port)
    best = min(best, Clock.monotonic() - start)
    stop_server(server)
  }

  best
}

fn check_shared_names_are_cheap(program: Str, port: net.Port) {
  (different, same) = (load_time(program, port, clinic_count), load_time(program, port, 1))
  Console.print("loading clinics with different names: {different}, and with one name: {same}")
  if same > different * 5 { panic("shared names slow a load down") }
}

// Each of 500 mobile clinics goes round 20 stops on the weekdays of 2085 and 2086, whose calendars
// are those of 2029 and 2030. A stop has a session for each of 8 services.
fn rounds_file() -> DirectoryFile {
  first = time.Date.of(2085, 1, 1) else panic("that's a date")
  days = List
    .filled_by(730, i => time.Date.from_day_number(first.day_number() + i))
    .filter(date => date.weekday() <= 5)
  services = List.filled_by(8, i => "s{i}")
  sessions = List.filled_by(20, stop => {
    dates = days.chunks(20).filter_map(turn => turn.get(stop).map(date => "\"{date}\"")).join(", ")
    hours = `"opens":"09:00","closes":"14:00"`
    services.map(service => "\{\"services\":[\"{service}\"],\"dates\":[{dates}],{hours}}").join(",")
  })

  clinics = List.filled_by(500, i => {
    sites = List.filled_by(20, stop => """
      \{"stop":"Stop {stop}","travel_minutes":\{"w{i}":30},"needs_power":[],
        "sessions":[{sessions[stop]}]}
      """)
    "\{\"name\":\"Mobile {i}\",\"sites\":[{sites.join(",")}]}"
  })

  DirectoryFile {
    valid_until: "2087-01-01T00:00",
    services,
    areas: List.filled_by(500, i => "w{i}"),
    clinics,
  }
}

fn DirectoryFile.close(edit self, clinic: Int, until: Str) {
  closure = "\{\"from\":\"2086-01-09T00:00\",\"until\":\"{until}\"}"
  @clinics[clinic] = @clinics[clinic].replace(`"sites"`, "\"closures\":[{closure}],\"sites\"")
}

// Mobile 1's reply has to be the wanted one within ten seconds, and no request may take three.
fn keep_asking(socket: net.Socket, wanted: Str, least: Duration = 0s) {
  request = "FIND 1 w1 s1 2086-01-09T08:00"
  ask_until(socket, request, limit: 10s, longest_wait: 3s, least: least, reply => reply == wanted)
}

fn check_rounds_silence_nobody(program: Str, port: net.Port) {
  var file = rounds_file()
  save(file)
  start = Clock.monotonic()
  server = start_server(program, port)
  socket = connect(port)
  times = "2086 09:00. Leave at 08:30. Be there before 14:00.\n"
  keep_asking(socket, "OK 1 1\nMobile 1 at Stop 7: arrive Wed 9 Jan {times}")
  taken = Clock.monotonic() - start
  Console.print("a first reply from 500 mobile clinics: {taken}")
  if taken >= 3s { panic("mobile rounds slow the start down") }

  next_stop = "Mobile 1 at Stop 8: arrive Thu 10 Jan {times}"
  file.close(clinic: 1, until: "2086-01-10T00:00")
  save(file)
  keep_asking(socket, "OK 1 1\n{next_stop}")

  // A broken file is tried again and again.
  file.close(clinic: 499, until: "2086-01-09T00:00")
  save(file)
  keep_asking(socket, "STALE 1 1\n{next_stop}", least: 7s)
  stop_server(server)
}

// Which of a round's stops are held every week. The others have dates.
type Weekly = no_stop | first_stop | every_stop

// One mobile clinic, with this many stops, sessions at each stop, and days in each session.
data Round { stops: Int, sessions: Int, days: Int, weekly: Weekly }

// A weekly stop has a minute of the week to itself, and the first is on Sunday. Any other has whole
// days to itself, from Monday to Saturday.
fn Round.session_json(self, stop: Int, session: Int) -> Text {
  if @weekly == :every_stop or @weekly == :first_stop and stop == 0 {
    day = ["sun", "mon", "tue", "wed", "thu", "fri", "sat"][stop % 7]
    return """
      \{"services":["xray"],"days":[{List.filled(@days, "\"{day}\"").join(",")}],
        "opens":"{clock(stop / 7)}","closes":"{clock(stop / 7 + 1)}"}
      """
  }

  dates = List.filled_by(@days, i => {
    count = (stop * @sessions + session) * @days + i
    "\"{time.Date.from_day_number(4 + count / 6 * 7 + count % 6)}\""
  })

  "\{\"services\":[\"xray\"],\"dates\":[{dates.join(",")}],\"opens\":\"00:00\",\"closes\":\"24:00\"}"
}

// The clash is as hard to find as it can be: one more stop has the very last session too.
fn Round.save(self, has_clash: Bool) {
  var stops = List.filled_by(
    @stops,
    stop => List.filled_by(@sessions, session => @session_json(stop, session)).join(","),
  )
  if has_clash { stops.push(@session_json(@stops - 1, @sessions - 1)) }
  sites = List.filled_by(stops.size, i => """
    \{"stop":"Stop {i}","travel_minutes":\{},"needs_power":[],"sessions":[{stops[i]}]}
    """)
  van = "\{\"name\":\"Van\",\"sites\":[{sites.join(",")}]}"
  save(DirectoryFile { services: ["xray"], areas: [], clinics: [van] })
}

// Returns whether clinics.json was loaded, or none if the server hadn't decided in three seconds.
fn is_loaded_in_time(program: Str, port: net.Port) -> Bool? {
  server = launch(program, port)
  is_listening = tasks.limit_waits(
    3s,
    () => Exec.stream(server, :output)?.next() is not none,
  ) catch _ {
    return none
  }

  if is_listening {
    stop_server(server)
  } else if Exec.wait(server) is not :exited(2) {
    panic("the server didn't refuse the file cleanly")
  }

  is_listening
}

// No file here is half the size of the 500 mobile clinics', but any check that goes through the
// pairs of its stops, sessions or days takes far too long.
fn check_any_round_is_cheap(program: Str, port: net.Port) {
  var wrong = List<(Round, Bool)>()
  for (stops, sessions, days) in [
    (2, 1, 100_000),
    (2, 50_000, 1),
    (10_000, 10, 1),
    (100, 30, 100),
  ] {
    for weekly in Weekly.all {
      round = Round { stops, sessions, days, weekly }
      for has_clash in [false, true] {
        round.save(has_clash)
        if is_loaded_in_time(program, port) != (not has_clash) { wrong.push((round, has_clash)) }
      }
    }
  }

  if wrong != [] {
    panic("{wrong.size} rounds weren't rightly loaded or refused in time: {wrong}")
  }
}

fn main() {
  program = Env.get("PROGRAM") else panic("PROGRAM isn't set")
  port = settings.port("PORT") else panic("PORT isn't set")

  // These share a server, and the first four share its directory.
  save_national_directory(closures: "")
  server = start_server(program, port)
  socket = connect(port)
  check_many_consoles_are_answered(port)
  check_fruitless_searches_end(socket)
  check_closure_is_taken_up(socket)
  check_pipe_makes_answers_stale(socket)
  check_history_is_cheap(socket)
  check_strict_searches_are_quick(socket)
  check_huge_address_is_left_out(socket)
  check_long_lists_are_answered(socket)
  stop_server(server)

  check_shared_names_are_cheap(program, port)
  check_any_round_is_cheap(program, port)
  check_rounds_silence_nobody(program, port)
}
