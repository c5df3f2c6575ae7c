// These tests run the real main on a simulated network and clock.
import json
import tasks
import server/scenarios { checkpoint, run_command, send_sigterm, udp_connect_to, write_bytes }
import ./setup { Setup }

with scenarios

const small_shop = Setup {
  counts: "the 9000\nred 500\nshoes 300\nshows 400\nlaptop 200\nred shoes 100\n",
  codes: "SHOOS\n",
}

fn with_server(files: Setup = small_shop, options: [Text] = [], scenario: fn()) {
  scenarios.run(
    main,
    settings: [
      "--listen",
      "127.0.0.1:8090",
      "--vocabulary",
      "counts.txt",
      "--protected",
      "codes.txt",
    ] + options,
    files: [("counts.txt", files.counts), ("codes.txt", files.codes)],
    scenario,
  )
}

// Sends a datagram, and returns the reply, which is empty if none came.
fn send(datagram: [u8], client: Str = "backend") -> Text {
  udp_connect_to(client, 8090)
  write_bytes(client, datagram, 2s).bytes().utf8_lossy()
}

fn phrases(reply: Str) -> List<Text> {
  json.parse(reply).at("suggestions").list(found => found.at("phrase").text())
}

test "the README's example gets the reply that it shows" {
  with_server(files: Setup {}, () => {
    expect send(`{"id":"7","phrase":"KAYAX runningshoxs 42","limit":1}`)
      == [
        `{"id":"7","suggestions":[{"phrase":"KAYAX running shoes 42","cost":766,`,
        `"edits":[{"start":6,"end":18,"text":"running shoes"}],`,
        `"marks":[{"start":6,"end":19}]}],"complete":true,"work":819}`,
      ].join("")
  })
}

test "a reply has the request's id, and ranked phrases with their edits and marks" {
  with_server(() => {
    expect send(`{"id":"a7","phrase":"Red shoxs, lap top"}`).starts_with(
      [
        `{"id":"a7","suggestions":[`,
        `{"phrase":"Red shoes, laptop","cost":874,`,
        `"edits":[{"start":4,"end":9,"text":"shoes"},{"start":11,"end":18,"text":"laptop"}],`,
        `"marks":[{"start":4,"end":9},{"start":11,"end":17}]},`,
        `{"phrase":"Red shows, laptop","cost":945,`,
      ].join("")
    )
    expect send(`{"phrase":""}`) == `{"suggestions":[],"complete":true,"work":0}`
    expect phrases(send(`{"phrase":"shoxs"}`)) == ["shows", "shoes"]
    expect phrases(send(`{"phrase":"shoxs","limit":1}`)) == ["shows"]
  })
}

test "a finished word's suggestion has its rest, and no other has that member" {
  with_server(() => {
    expect send(`{"phrase":"red shoe","limit":1,"typing":true}`).starts_with(
      [
        `{"suggestions":[{"phrase":"red shoes","cost":252,`,
        `"edits":[{"start":4,"end":8,"text":"shoes"}],"marks":[{"start":4,"end":9}],`,
        `"rest":{"start":8,"end":9}}],"complete":true,`,
      ].join("")
    )

    corrected = send(`{"phrase":"laptopp","typing":true}`)
    expect phrases(corrected) == ["laptop"] and not corrected.contains("rest")
  })
}

test "a reply has the capitals that were typed" {
  with_server(() => {
    expect send(`{"phrase":"Rde SHOE","limit":1,"typing":true}`).starts_with(
      [
        `{"suggestions":[{"phrase":"Red SHOES","cost":552,`,
        `"edits":[{"start":0,"end":3,"text":"Red"},{"start":4,"end":8,"text":"SHOES"}],`,
        `"marks":[{"start":0,"end":3},{"start":4,"end":9}],"rest":{"start":8,"end":9}}],`,
      ].join("")
    )
  })
}

test "a request that isn't typing gets no finished word, and spends no work on one" {
  with_server(() => {
    typing = each("", `,"typing":false`)
    expect send("\{\"phrase\":\"red sh\"{typing}}")
      == `{"suggestions":[],"complete":true,"work":104}`
    expect send("\{\"phrase\":\"rde shoe\",\"limit\":1{typing}}")
      == [
        `{"suggestions":[{"phrase":"red shoes","cost":802,`,
        `"edits":[{"start":0,"end":3,"text":"red"},{"start":4,"end":8,"text":"shoes"}],`,
        `"marks":[{"start":0,"end":3},{"start":4,"end":9}]}],"complete":true,"work":309}`,
      ].join("")
  })
}

test "typing has to be true or false" {
  with_server(() => {
    expect send("\{\"phrase\":\"red sh\",\"typing\":{each("1", `"yes"`, `"true"`)}}")
      == `{"error":"bad_request","message":"\"typing\": must be true or false"}`
    expect send(`{"phrase":"red sh","typing":null}`)
      == `{"error":"bad_request","message":"\"typing\": is null"}`
  })
}

test "the operator's codes and all numbers are kept" {
  with_server(() => {
    expect phrases(send(`{"phrase":"rde shoos shoes2"}`)) == ["red shoos shoes2"]
  })
}

test "a request can lower the work limit but not raise it, and is told when it's reached" {
  with_server(options: ["--max-work", "300"], () => {
    expect json.parse(send(`{"phrase":"rde"}`)).at("complete").bool()
    expect send(`{"phrase":"rde","max_work":0}`) == `{"suggestions":[],"complete":false,"work":0}`

    reply = json.parse(send(`{"phrase":"the rde shoxs the lapttop the rde","max_work":100000}`))
    expect not reply.at("complete").bool() and reply.at("work").int() <= 300
  })
}

test "clients that ask at once each get their own answer" {
  with_server(() => {
    typed = ["rde", "lap top", "teh"]
    replies = simulate(only: [], () => {
      tasks.map_index(3, i => send("\{\"phrase\":\"{typed[i]}\"}", "client-{i}"))
    })

    expect replies.flat_map(reply => phrases(reply)) == ["red", "laptop", "the"]
  })
}

test "a bad request is told what's wrong" {
  with_server(() => {
    expect send(`{"id":"a7","phrase":3}`)
      == `{"id":"a7","error":"bad_request","message":"\"phrase\": must be a string"}`
    expect send(`{"id":7,"phrase":"red"}`)
      == `{"error":"bad_request","message":"\"id\": must be a string"}`
    expect send(`{"phrase":"red","limt":2}`)
      == `{"error":"bad_request","message":"\"limt\": isn't allowed here. Did you mean limit?"}`
    expect send("\{\"phrase\":\"{"é".repeat(129)}\"}")
      == `{"error":"bad_request","message":"\"phrase\": must be at most 256 bytes"}`
    expect send(`{"phrase":"red","limit":6}`)
      == `{"error":"bad_request","message":"\"limit\": must be 1 to 5"}`
  })
}

test "an id and a work limit are accepted up to their bounds, and refused past them" {
  with_server(files: Setup { codes: "" }, () => {
    id = "x".repeat(64)
    reply = send("\{\"id\":\"{id}\",\"phrase\":\"red\"}")
    expect phrases(reply) == [] and json.parse(reply).at("id").text() == id
    expect json.parse(reply).at("complete").bool()
    expect send("\{\"id\":\"{id}x\",\"phrase\":\"red\"}")
      == `{"error":"bad_request","message":"\"id\": must be at most 64 bytes"}`

    expect send(`{"phrase":"red","max_work":100000000}`)
      .starts_with(`{"suggestions":[],"complete":true,`)
    expect send("\{\"phrase\":\"red\",\"max_work\":{each(-1, 100_000_001)}}")
      == `{"error":"bad_request","message":"\"max_work\": must be 0 to 100000000"}`
  })
}

test "what isn't a request gets no reply, and that includes the server's own replies" {
  with_server(() => {
    expect send(each("red shoes", "[]", `"phrase"`, `{"phrase":"red"`)) == ""
    expect send([0, 1, 0xff]) == ""
    expect send(send(`{"phrase":"red"}`)) == ""
    expect send(send(`{"phrase":null}`)) == ""
  })
}

test "whatever arrives, the server goes on, and its reply to that starts no exchange" (
  bytes: List<u8>,
  phrase: Text,
  id: protocol.Id,
) {
  with_server(() => {
    request = json.object().put("id", id).put("phrase", phrase).finish()
    reply = send(request)
    expect json.parse(reply).at("id").text() == id
    expect send(reply) == ""
    _ = send(bytes)
    expect phrases(send(`{"phrase":"rde"}`)) == ["red"]
  })
}

test "a request that runs out of time is told that the server is busy" {
  service = Service { speller: small_shop.speller(), max_work: 1000 }
  expect tasks.limit_waits(0s, () => service.answer(Request { id: "a7", phrase: "rde" }))
    == `{"id":"a7","error":"busy","message":"the server is overloaded"}`
}

test "the server stops cleanly when it's told to" {
  with_server(() => {
    since = checkpoint()
    send_sigterm()
    expect since.exit_codes() == [0]
  })
}

test "the server doesn't start without good files" {
  scenarios.run(
    main,
    autostart: false,
    files: [("bad.txt", "red 5\nshoes\n"), ("good.txt", small_shop.counts)],
    () => {
      bad = run_command("--listen 127.0.0.1:8090 --vocabulary bad.txt")
      expect bad.exit_code == 2 and bad.stderr.contains("in the vocabulary, line 2 should be")
      missing = run_command("--listen 127.0.0.1:8090 --vocabulary missing.txt")
      expect missing.exit_code == 2 and missing.stderr.contains("missing.txt")
      no_codes = run_command("--listen 127.0.0.1:8090 --vocabulary good.txt --protected codes.txt")
      expect no_codes.exit_code == 2 and no_codes.stderr.contains("codes.txt")
    },
  )
}

test "the server doesn't start with codes that aren't on lines of their own" {
  listed = each("KAYAX\rSHOOS\r", "KAYAX,SHOOS,".repeat(100))
  scenarios.run(
    main,
    autostart: false,
    files: [("counts.txt", small_shop.counts), ("codes.txt", "RX PRO\n{listed}")],
    () => {
      ended = run_command("--listen 127.0.0.1:8090 --vocabulary counts.txt --protected codes.txt")
      expect ended.exit_code == 2 and ended.stderr.contains("in the codes, line 2 should be")
    },
  )
}

test "the server doesn't start if an option is given twice" {
  (option, value) = each(
    ("--protected", " more.txt"),
    ("--protected", "=codes.txt"),
    ("--vocabulary", " counts.txt"),
    ("--listen", " 127.0.0.1:8091"),
    ("--max-work", " 9"),
  )
  scenarios.run(
    main,
    autostart: false,
    files: [("counts.txt", small_shop.counts), ("codes.txt", "KAYAX\n"), ("more.txt", "TOPP\n")],
    () => {
      once = "--listen 127.0.0.1:8090 --vocabulary counts.txt --protected codes.txt --max-work 7"
      ended = run_command("{once} {option}{value}")
      expect ended.exit_code == 2 and ended.stdout.is_empty()
      expect ended.stderr.lines()[0].contains(option)
    },
  )
}

test "the server doesn't start with a work limit that's too high" {
  scenarios.run(main, autostart: false, files: [("counts.txt", setup.sample_counts)], () => {
    ended = run_command("--listen 127.0.0.1:8090 --vocabulary counts.txt --max-work 100000001")
    expect ended.exit_code == 2 and ended.stderr.lines()[0].contains("--max-work")
  })
}

test "a second copy doesn't start on the same port, and the first goes on" {
  with_server(files: Setup { codes: "" }, () => {
    second = run_command("--listen 127.0.0.1:8090 --vocabulary counts.txt")
    expect second.exit_code == 1 and second.stdout.is_empty()
    expect send(`{"phrase":"rde"}`).starts_with(
      [
        `{"suggestions":[{"phrase":"red","cost":511,"edits":[{"start":0,"end":3,"text":"red"}],`,
        `"marks":[{"start":0,"end":3}]}],"complete":true,`,
      ].join("")
    )
  })
}
