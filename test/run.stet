// Runs the built server on real sockets, with a large vocabulary and catalog, the longest phrases,
// a flood and first keystrokes. It starts in an empty folder, with the program's path in PROGRAM
// and a free port in PORT.
import exec
import io
import json
import net
import random
import settings
import tasks

const word_count = 300_000
const pair_count = 1_000_000
const code_count = 100_000

// Random words of few letters are far more crowded than a language's, which makes the search work
// hard. "x" and "y" are so common that "xy" is a little better split.
fn write_vocabulary() {
  var rng = random.new(1)
  var words = List<Text>()
  var file = "keyboard 5000\nwireless 5000\nx 9000000\ny 9000000\nxy 100\n"
  for _ in 0..word_count {
    var word = ""
    for _ in 0..3 + rng.below(8) { word.push_char(Char(u8('a' + rng.below(12)))) }
    file.add("{word} {1 + rng.below(100)}\n")
    words.push(word)
  }

  for _ in 0..pair_count {
    file.add("{words[rng.below(word_count)]} {words[rng.below(word_count)]} {1 + rng.below(10)}\n")
  }

  io.save("counts.txt", file)
}

// The codes have every length, and a row of z's is the beginning of each but never a whole one,
// which is the hardest case for finding them.
fn write_codes() {
  var file = "KEYBAORD-7\n"
  for number in 1..code_count { file.add("{"Z".repeat(number % 250)}Q{number}\n") }
  io.save("codes.txt", file)
}

fn letter(index: Int) -> Char { Char(u8('a' + index % 26)) }

// A fifth of the words begin with "s", and those all tie, by themselves and after "the". The other
// pairs follow the hundreds of words that are one typo from "with", and each has its own best few.
// Five words are as long as a finished word may be, and a commoner one wouldn't fit in a reply.
// The same goes for the words with "ΐ" once they're in capitals, which make it three times as long.
fn write_typing_vocabulary() {
  var file = "the 90000000\nx 900000000\ny 900000000\nxy 100\n"
  for i in 0..5 { file.add("{"ж".repeat(999)}a{letter(i)} 1000\n") }
  file.add("{"ж".repeat(40_000)} 2000\n")
  for i in 0..5 {
    file.add("яя{"ΐ".repeat(332)}aaa{letter(i)} 1000\n")
    file.add("яя{"ΐ".repeat(990)}{letter(i)} 2000\n")
  }

  var s_words = List<Text>()
  for i in 0..word_count {
    first = if i % 5 == 0 { 's' } else { letter(i % 17) }
    word = "{first}{letter(i / 17_576)}{letter(i / 676)}{letter(i / 26)}{letter(i)}ing"
    file.add("{word} 100\n")
    if first == 's' { s_words.push(word) }
  }

  var near = Set<Text>()
  for at in 0..=4 {
    for i in 0..26 {
      near.add("{"with"[..at]}{letter(i)}{"with"[at..]}")
      near.add("{"with"[..at]}{letter(i)}{"with"[min(at + 1, 4)..]}")
    }
  }

  firsts = near.keys()
  for word in firsts { file.add("{word} 20000\n") }
  for word in s_words { file.add("the {word} 2000\n") }
  for i in 0..2_000_000 - s_words.size {
    (first, nth) = (i % firsts.size, i / firsts.size)
    second = s_words[(first * 251 + nth * 7) % s_words.size]
    file.add("{firsts[first]} {second} {if nth < 5 { 9000 - nth } else { 1 }}\n")
  }

  io.save("counts.txt", file)
}

// Sigmas in capitals spell a thousand words at once, and the codes are every way of spacing ten
// letters.
fn write_ambiguous_files() {
  var counts = "", codes = ""
  for choice in 0..1024 {
    for bit in 0..10 {
      is_set = ((choice >> bit) & 1) == 1
      counts.add(if is_set { "σ" } else { "ς" })
      codes.add(if is_set { "Z " } else { "Z" })
    }

    counts.add(" 1\n")
    codes.add("\n")
  }

  io.save("counts.txt", counts)
  io.save("codes.txt", codes)
}

fn send(socket: net.Socket, phrase: Str, limit: Int, is_typing: Bool = false) {
  request =
    json.object().put("phrase", phrase).put("limit", limit).put("typing", is_typing).finish()
  if Udp.write(socket, request) is not :sent { panic("the request wasn't sent") }
}

fn receive(socket: net.Socket, timeout: Duration) -> json.Doc? {
  var bytes = List<u8>()
  :ok(_, _) =
    tasks.limit_waits(timeout, () => Udp.receive(socket, edit bytes, 65_507)) else return none
  json.parse(bytes)
}

fn ask(socket: net.Socket, phrase: Str, is_typing: Bool = false) -> json.Doc {
  start = Clock.monotonic()
  send(socket, phrase, 5, is_typing)
  reply = receive(socket, 10s) else panic("no reply came")
  Console.print(
    "{reply.at("work").int()} steps and {reply.json().size} bytes in {Clock.monotonic() - start}"
  )
  if reply.at("work").int() > 500_000 { panic("the search went over its limit") }
  reply
}

fn first_phrase(reply: json.Doc) -> Text { reply.at("suggestions").item(0).at("phrase").text() }

fn check_phrases(socket: net.Socket) {
  ordinary = ask(socket, "wirless key board")
  if first_phrase(ordinary) != "wireless keyboard" or not ordinary.at("complete").bool() {
    panic("an ordinary phrase wasn't corrected")
  }

  // Five suggestions with as many edits as a phrase can have make about the largest reply.
  largest = ask(socket, "xy\u{1}".repeat(85))
  if first_phrase(largest) != "x y\u{1}".repeat(85)
      or not largest.at("suggestions").item(4).has_value() {
    panic("the largest reply isn't whole")
  }

  crowded = ask(socket, "keybaord " + hard_phrase().first_bytes(247))
  if crowded.at("complete").bool() or not first_phrase(crowded).starts_with("keyboard ") {
    panic("the hardest phrase should reach the limit, with its first word corrected")
  }
}

fn check_codes(socket: net.Socket) {
  if first_phrase(ask(socket, "wirless key baord 7")) != "wireless key baord 7" {
    panic("a code wasn't kept")
  }

  // With no steps for the search, the time is that of finding the codes, which is about 1 ms. The
  // best of several tries leaves out a busy machine's delays.
  for phrase in [
    "z".repeat(256),
    "z ".repeat(128),
    "z\u{200b}".repeat(64),
    "z".repeat(249) + "q99999",
  ] {
    request = json.object().put("phrase", phrase).put("max_work", 0).finish()
    var fastest = 10s
    for _ in 0..20 {
      start = Clock.monotonic()
      if Udp.write(socket, request) is not :sent { panic("the request wasn't sent") }
      if receive(socket, 10s) is none { panic("no reply came") }
      fastest = min(fastest, Clock.monotonic() - start)
    }

    Console.print("the codes were looked for in {fastest}")
    if fastest > 10ms { panic("a large catalog slows a request down") }
  }
}

fn hard_phrase() -> Text { "abcdefghijklkjih".repeat(16) }

// Sends many seconds of work at once. The server has to shed it, and not make later requests wait.
fn check_flood(socket: net.Socket) {
  var answered = 0, refused = 0
  for _ in 0..3000 {
    send(socket, hard_phrase(), 1)
    _ = tasks.sleep(100us)
  }

  start = Clock.monotonic()
  while receive(socket, 2s) is some(reply) {
    if reply.at("error").as_text() == "busy" { refused += 1 } else { answered += 1 }
    if Clock.monotonic() - start > 5s { panic("the server is still working through the flood") }
  }

  Console.print("of the replies to the flood, {answered} were answers and {refused} said busy")
  if answered == 0 { panic("the flood stopped all work") }
  if first_phrase(ask(socket, "keybaord")) != "keyboard" { panic("the server didn't recover") }
}

fn check_typing(socket: net.Socket) {
  for phrase in ["s"[..], "the s", "with s", "with saab", "S", "THE S", "WITH SAAB"] {
    reply = ask(socket, phrase, is_typing: true)
    if not reply.at("complete").bool() or not reply.at("suggestions").item(4).has_value() {
      panic("the first keystrokes didn't get a complete reply")
    }
  }

  if first_phrase(ask(socket, "the s", is_typing: true)) != "the saaaaing" {
    panic("the tie didn't go to the first word")
  }

  if first_phrase(ask(socket, "The SA", is_typing: true)) != "The SAAAAING" {
    panic("the capitals weren't kept")
  }

  for phrase in ["xy\u{1}".repeat(84) + "ж", "XY\u{1}".repeat(84) + "ЯЯ"] {
    largest = ask(socket, phrase, is_typing: true)
    if largest.at("suggestions").list(found => found.at("rest").has_value()) != [true; 5] {
      panic("the largest reply isn't whole")
    }
  }

  _ = ask(socket, "with ".repeat(50) + "saaxai", is_typing: true)
  _ = ask(socket, "WITH ".repeat(50) + "SAAXAI", is_typing: true)
}

fn check_ambiguous(socket: net.Socket) {
  for phrase in ["Σ".repeat(10), "z\u{200b}".repeat(64)] {
    reply = ask(socket, phrase)
    if reply.at("suggestions").item(0).has_value() or not reply.at("complete").bool() {
      panic("a listed word or code wasn't left alone")
    }
  }

  for phrase in ["Σ".repeat(128), "{"Σ".repeat(10)} ".repeat(12)] {
    if ask(socket, phrase, is_typing: true).at("complete").bool() {
      panic("so many meanings should reach the limit")
    }
  }
}

// Runs the server on the files that have been written.
fn with_server<E>(check: fn(net.Socket) fails E) {
  program = Env.get("PROGRAM") else panic("PROGRAM isn't set")
  port = settings.port("PORT") else panic("PORT isn't set")
  start = Clock.monotonic()
  command = exec.any_program(program, [
    "--listen",
    "127.0.0.1:{port}",
    "--vocabulary",
    "counts.txt",
    "--protected",
    "codes.txt",
  ])
  :started(server) = exec.start(command, exec.Start { output: :pipe, error: :inherit })
    else panic("the server didn't start")
  if Exec.stream(server, :output)?.next() is none { panic("the server didn't start") }
  Console.print("the files were loaded in {Clock.monotonic() - start}")
  if Clock.monotonic() - start > 30s { panic("the files should load in seconds") }

  :ok(socket) = Udp.connect("127.0.0.1", port) else panic("there's no socket")
  check(socket)
  if exec.stop(server, :term, 10s) is not :exited(0) { panic("the server didn't stop cleanly") }
}

fn main() {
  write_vocabulary()
  write_codes()
  with_server(socket => {
    check_phrases(socket)
    check_codes(socket)
    check_flood(socket)
  })

  write_typing_vocabulary()
  with_server(check_typing)

  write_ambiguous_files()
  with_server(check_ambiguous)
}
