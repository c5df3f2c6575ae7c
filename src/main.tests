// These tests run the real main on a simulated network and clock.
import server/scenarios { checkpoint, run_command, send_sigterm, udp_connect_to, write_bytes }

with scenarios

const counts = "the 9000\nred 500\nshoes 300\nshows 400\nlaptop 200\nred shoes 100\n"

fn with_server(scenario: fn()) {
  scenarios.run(
    main,
    settings: ["--listen", "127.0.0.1:8090", "--vocabulary", "counts.txt"],
    files: [("counts.txt", counts)],
    scenario,
  )
}

// Sends a datagram, and returns the reply, which is empty if none came.
fn send(datagram: [u8], client: Str = "backend") -> Text {
  udp_connect_to(client, 8090)
  write_bytes(client, datagram, 2s).bytes().utf8_lossy()
}

test "a reply has its request's id, if there was one" {
  with_server(() => {
    expect send(`{"id":"a7","phrase":"red shoes"}`) == `{"id":"a7","suggestions":[]}`
    expect send(`{"phrase":""}`) == `{"suggestions":[]}`
  })
}

test "a bad request is told what's wrong" {
  with_server(() => {
    expect send(`{"id":"a7","phrase":3}`)
      == `{"id":"a7","error":"bad_request","message":"\"phrase\": must be a string"}`
    expect send(`{"id":7,"phrase":"red"}`)
      == `{"error":"bad_request","message":"\"id\": must be a string"}`
    expect send(`{"phrase":"red","limt":2}`)
      == `{"error":"bad_request","message":"\"limt\": isn't allowed here"}`
    expect send("\{\"phrase\":\"{"é".repeat(129)}\"}")
      == `{"error":"bad_request","message":"\"phrase\": must be at most 256 bytes"}`
  })
}

test "what isn't a request gets no reply, and that includes the server's own replies" {
  with_server(() => {
    expect send(each("red shoes", "[]", `"phrase"`, `{"phrase":"red"`)) == ""
    expect send([0, 1, 0xff]) == ""
    expect send(send(`{"phrase":"red"}`)) == ""
    expect send(send(`{"phrase":null}`)) == ""
  })
}

test "the server stops cleanly when it's told to" {
  with_server(() => {
    since = checkpoint()
    send_sigterm()
    expect since.exit_codes() == [0]
  })
}

test "the server doesn't start without a good vocabulary" {
  scenarios.run(main, autostart: false, files: [("bad.txt", "red 5\nshoes\n")], () => {
    bad = run_command("--listen 127.0.0.1:8090 --vocabulary bad.txt")
    expect bad.exit_code == 2 and bad.stderr.contains("in the vocabulary, line 2 should be")
    missing = run_command("--listen 127.0.0.1:8090 --vocabulary missing.txt")
    expect missing.exit_code == 2 and missing.stderr.contains("missing.txt")
  })
}
