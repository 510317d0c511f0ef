// Checks the built server on a real socket. It runs in an empty folder, with the program's path in
// PROGRAM and a free port in PORT.
import exec
import io
import net
import settings
import tasks

fn ask(socket: net.Socket, request: Str) -> Text {
  if Udp.write(socket, request.pad_end(400)) is not :sent { panic("the request wasn't sent") }
  var reply = List<u8>()
  received = tasks.limit_waits(30s, () => Udp.receive(socket, edit reply, 65_536))
  if received is not :ok(_, _) { panic("there was no reply") }
  reply.utf8_lossy()
}

fn main() {
  program = Env.get("PROGRAM") else panic("PROGRAM isn't set")
  port = settings.port("PORT") else panic("PORT isn't set")
  io.save(
    "clinics.json",
    `{ "valid_until": "2027-03-01T00:00", "areas": [], "services": [], "clinics": [] }`,
  )
  command =
    exec.any_program(program, ["--listen", "127.0.0.1:{port}", "--directory", "clinics.json"])
  :started(server) = exec.start(command, exec.Start { output: :pipe, error: :inherit })
    else panic("the server didn't start")
  if Exec.stream(server, :output)?.next() is none { panic("the server didn't start") }

  :ok(socket) = Udp.connect("127.0.0.1", port) else panic("there's no socket")
  if ask(socket, "FIND 1 coast nurse now") != "ERROR 1 unknown-area\n" { panic("wrong reply") }

  if exec.stop(server, :term, 10s) is not :exited(0) { panic("the server didn't stop cleanly") }
}
