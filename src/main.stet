// spelling --listen HOST:PORT --vocabulary FILE [--protected FILE] [--max-work STEPS]
//
// A UDP server that suggests better spellings for search phrases. README.md has the protocol.
import cli
import cores
import io
import net
import serving
import tasks
import ./codes
import ./protocol { Refusal, Request, Work }
import ./speller { Speller }
import ./vocabulary

// Only this function replies, and package.stet allows no other way to send, so its claims cover
// every datagram that leaves.
claim never uses Udp.reply except [Service.handle_datagram]

// A search box has moved on by now, so an overloaded server gives up on a request this old.
const max_delay = 1s

data Options is cli.Cli {
  listen: net.Address,       // where requests arrive, which should be on a private network
  vocabulary: cli.File,      // lines of `WORD COUNT` and `WORD WORD COUNT`
  protected: cli.File?,      // product codes that are never altered, one on each line
  max_work: Work = 500_000,  // the most steps that one request may take
}

type Service { speller: Speller, max_work: Work }

fn load(options: Options) -> Service {
  known = vocabulary.parse(io.read_text(options.vocabulary.path()))
  Log.line("read {known.entries.size} words, and skipped {known.skipped_lines} lines")
  listed = if options.protected is some(file) { io.read_text(file.path()) } else { "" }
  Service { speller: Speller(known, codes.parse(listed)), max_work: options.max_work }
}

// The search runs on another thread, so that this one can go on receiving.
fn Service.answer(self, request: Request) -> Text {
  // The search is for what was asked, and no request can raise the operator's limit.
  claim before Speller.suggest(_, text, limit, steps, is_typing) {
    text == request.phrase
      and limit == request.limit
      and is_typing == request.typing
      and steps == min(request.max_work else @max_work, @max_work)
  }

  // The reply is the search's answer, untouched, unless it's a refusal.
  claim before protocol.write_reply(id, sent) {
    id == request.id and any Speller.suggest returned found { found == sent }
  }

  claim protocol.write_reply returned result or protocol.write_refusal returned result

  max_work = min(request.max_work else @max_work, @max_work)
  answer = tasks.limit_waits(max_delay, () => {
    cores.compute(() => @speller.suggest(request.phrase, request.limit, max_work, request.typing))
  })

  if answer is some(found) { return protocol.write_reply(request.id, found) }
  protocol.write_refusal(Refusal {
    id: request.id,
    error: :busy,
    message: "the server is overloaded",
  })
}

data Datagram { sender: net.Peer, bytes: List<u8> }

fn next_datagram(socket: net.Socket) -> tasks.Next<Datagram> {
  var bytes = List<u8>()
  match Udp.receive(socket, edit bytes, protocol.max_datagram_bytes) {
    :ok(_, sender) => :ok(Datagram { sender, bytes })
    :refused | :timed_out => :not_yet
    :closed | :canceled | :malformed => :done
  }
}

fn Service.handle_datagram(self, socket: net.Socket, datagram: Datagram) {
  // A datagram gets one reply at most, which goes to its sender, and noise gets none.
  claim Udp.reply.calls.size <= 1
  claim before Udp.reply(_, receiver, _) {
    receiver == datagram.sender and any protocol.read(bytes) returned incoming {
      bytes == datagram.bytes and incoming is not :noise
    }
  }

  // A request is answered, and its reply is that answer.
  claim protocol.read returned :noise or Udp.reply called
  claim before Udp.reply(_, _, sent) {
    any protocol.read returned incoming {
      incoming is :invalid(_)
        or any Service.answer(_, request) returned reply {
          incoming == :request(request) and reply.bytes == sent
        }
    }
  }

  reply = match protocol.read(datagram.bytes) {
    :request(request) => @answer(request)
    :invalid(refusal) => protocol.write_refusal(refusal)
    :noise => return
  }

  // Any datagram can be lost, so the client has to cope if this one isn't sent.
  _ = Udp.reply(socket, datagram.sender, reply)
}

// Gives each datagram a task of its own, so that a panic ends only that request. Returns true if it
// was canceled, and false if the socket failed.
fn Service.serve(self, socket: net.Socket) -> Bool {
  tasks.workers<Datagram>(
    limits: tasks.request_limits,
    () => next_datagram(socket),
    datagram => @handle_datagram(socket, datagram),
  )
  tasks.is_canceled()
}

fn main() -> u8 {
  options = cli.read<Options>("spelling", reject_repeats: true) catch e { return cli.report(e) }
  service = load(options) catch e {
    return match e {
      io.Error(reason) => io.report(2, "spelling: {reason}")
      vocabulary.FileError(reason) => io.report(2, "spelling: in the vocabulary, {reason}")
      codes.FileError(reason) => io.report(2, "spelling: in the codes, {reason}")
    }
  }

  _serving = serving.begin()
  socket = net.listen_udp(options.listen.host, options.listen.port) catch e {
    return io.report(1, "spelling: {e}")
  }

  Console.line("listening on {options.listen}")
  was_told_to_stop =
    tasks.cancel_when(() => service.serve(socket), () => { _ = Signal.wait_for_term() })
  if was_told_to_stop { 0 } else { io.report(1, "spelling: the socket failed") }
}
