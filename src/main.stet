// spelling --listen HOST:PORT --vocabulary FILE
//
// A UDP server that suggests better spellings for search phrases. README.md has the protocol.
import cli
import io
import net
import serving
import tasks
import ./protocol
import ./vocabulary { Vocabulary }

data Options is cli.Cli {
  listen: net.Address,   // where requests arrive, which should be on a private network
  vocabulary: cli.File,  // lines of `WORD COUNT` and `WORD WORD COUNT`
}

fn load(options: Options) -> Vocabulary {
  loaded = vocabulary.parse(io.read_text(options.vocabulary.path()))
  Log.line("read {loaded.entries.size} words, and skipped {loaded.skipped_lines} lines")
  loaded
}

data Datagram { sender: net.Peer, bytes: List<u8> }

fn next_datagram(socket: net.Socket) -> tasks.Next<Datagram> {
  var bytes = List<u8>()
  match Udp.receive(socket, edit bytes, protocol.max_datagram_bytes) {
    :ok(_, sender) => :ok(Datagram { sender, bytes })
    :refused | :timed_out => :not_yet
    :closed | :canceled | :malformed => :done
  }
}

fn handle_datagram(socket: net.Socket, datagram: Datagram) {
  reply = match protocol.read(datagram.bytes) {
    :request(request) => protocol.write_reply(request.id)
    :invalid(refusal) => protocol.write_refusal(refusal)
    :noise => return
  }

  // Any datagram can be lost, so the client has to cope if this one isn't sent.
  _ = Udp.reply(socket, datagram.sender, reply)
}

// Gives each datagram a task of its own, so that a panic ends only that request. Returns true if it
// was canceled, and false if the socket failed.
fn serve(socket: net.Socket) -> Bool {
  tasks.workers<Datagram>(
    limits: tasks.request_limits,
    () => next_datagram(socket),
    datagram => handle_datagram(socket, datagram),
  )
  tasks.is_canceled()
}

fn main() -> u8 {
  options = cli.read<Options>("spelling") catch e { return cli.report(e) }
  _vocabulary = load(options) catch e {
    return match e {
      io.Error(reason) => io.report(2, "spelling: {reason}")
      vocabulary.FileError(reason) => io.report(2, "spelling: in the vocabulary, {reason}")
    }
  }

  _serving = serving.begin()
  socket = net.listen_udp(options.listen.host, options.listen.port) catch e {
    return io.report(1, "spelling: {e}")
  }

  Console.line("listening on {options.listen}")
  was_told_to_stop = tasks.cancel_when(() => serve(socket), () => { _ = Signal.wait_for_term() })
  if was_told_to_stop { 0 } else { io.report(1, "spelling: the socket failed") }
}
