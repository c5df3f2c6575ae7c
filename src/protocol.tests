test "any datagram can be read, and no refusal is taken for a request" (
  bytes: List<u8>,
  name: Text,
  value: json.Sample,
) {
  _ = read(bytes)
  member = "{json.quote(name)}:{value.tree().json()}"
  for datagram in ["\{\"phrase\":\"red\",{member}}", "\{\"phrase\":{value.tree().json()}}"] {
    if read(datagram) is :invalid(refusal) { expect read(write_refusal(refusal)) is :noise }
  }
}

test "the refusal of the largest datagram is small" {
  datagram = "\{\"phrase\":\"\",\"{"x".repeat(max_datagram_bytes - 18)}\":1}"
  expect datagram.size == max_datagram_bytes
  expect read(datagram) is :invalid(refusal) and write_refusal(refusal).size < 2000
}

expect read("[".repeat(max_datagram_bytes)) is :noise
