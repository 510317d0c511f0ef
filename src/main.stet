// referral --listen HOST:PORT --directory FILE
//
// A UDP server that tells hotline counselors which clinics can help a caller, and when.
import cli
import io
import net
import serving
import tasks
import ./live { Live }
import ./local_time { LocalTime }
import ./protocol
import ./requests
import ./sizes

// Nothing is saved, only `serve` reads datagrams, and only `handle_datagram` sends them.
claim never uses files except [files.read]
claim never uses Udp.reply except [handle_datagram]
claim never uses Udp.receive except [serve]
claim never uses Udp.send
claim never uses Udp.write

data Options is cli.Cli {
  listen: net.Address,  // where consoles send their requests
  directory: cli.File,  // the JSON file of clinics and schedules
}

data Datagram { sender: net.Peer, bytes: List<u8> }

fn next_datagram(socket: net.Socket) -> tasks.Next<Datagram> {
  claim if result is :ok(datagram) {
    last Udp.receive returned :ok(_, sender) and sender == datagram.sender
  }

  // What arrives is passed on as it is, so a reply's size is judged by the real request's.
  claim every Udp.receive(_, received, _) returned outcome {
    if outcome is :ok(_, _) { result is :ok(datagram) and datagram.bytes == received }
  }

  var bytes = List<u8>()
  match Udp.receive(socket, edit bytes, sizes.max_request_size) {
    :ok(_, sender) => :ok(Datagram { sender, bytes })
    :refused | :timed_out => :not_yet
    :closed | :canceled | :malformed => :done
  }
}

fn handle_datagram(socket: net.Socket, datagram: Datagram) {
  // What's sent is this request's answer, by the current directory and clock, and only to its
  // sender.
  claim before Udp.reply(_, receiver, bytes) {
    receiver == datagram.sender
      and bytes.size <= 3 * datagram.bytes.size
      and last Live.current returned edition
      and last Clock.now returned moment
      and LocalTime.rounded_up(moment) is some(local)
      and protocol.is_right_reply(edition, local, datagram.bytes, bytes)
  }

  claim Udp.reply.calls.size == Int(requests.is_request(datagram.bytes.utf8_lossy().word_list()))

  now = LocalTime.rounded_up(Clock.now()) else panic("the clock is between 1970 and 9999")
  reply = protocol.answer(Live.current(), now, datagram.bytes) else return
  _ = Udp.reply(socket, datagram.sender, reply)  // If it's lost, the console asks again.
}

// Returns true if it was canceled, and false if the socket failed. Requests are seen only in here,
// where there's no port that could log or keep one.
fn serve(socket: net.Socket) -> Bool uses tasks, Clock.now, Live.current, Udp.receive, Udp.reply {
  tasks.workers<Datagram>(
    limits: tasks.request_limits,
    () => next_datagram(socket),
    datagram => handle_datagram(socket, datagram),
  )
  tasks.is_canceled()
}

// The exit code is 2 for a bad option or directory, and 1 for any other failure.
fn main() -> u8 {
  options = cli.read<Options>("referral") catch e { return cli.report(e) }
  file = options.directory.path()
  loaded = live.load(file) catch e { return io.report(2, "referral: {e}") }

  _serving = serving.begin()
  socket = net.listen_udp(options.listen.host, options.listen.port)
  Console.line("listening on {options.listen}")
  with Live = take loaded {
    was_told_to_stop = tasks.cancel_when(
      () => tasks.cancel_when(() => serve(socket), () => live.follow(file)),
      () => { _ = Signal.wait_for_term() },
    )
    if was_told_to_stop { 0 } else { io.report(1, "referral: the socket failed") }
  }
}
