const tag: Tag = 0xff

fn read_all(bytes: [u8]) -> List<Arrival> {
  var reader = Reader()
  reader.feed(bytes, tag)
}

fn intact(packet: Packet) -> Arrival { Arrival { packet, is_intact: true } }

const sample = Packet { kind: :data_down, number: 7, body: copy "hello".bytes }

expect sample.encode(tag) == ":307hello2F4E48D4:\r\n"

test "a packet reads back, however the line splits it" (kind: Kind, number: u8, bytes: List<u8>) {
  body = bytes.filter(byte => not is_framing(byte) and not (kind.is_folded and byte == 0))
  packet = Packet { kind, number, body }
  var reader = Reader(), arrivals = List<Arrival>()
  for piece in packet.encode(tag).chunks(each(1, 5, 2000)) {
    arrivals.append(reader.feed(piece, tag))
  }

  if packet.body.size + overhead <= max_length {
    expect arrivals == [intact(packet)]
  } else {
    expect arrivals.map(arrival => arrival.is_intact) == [false]
  }
}

test "a folded packet has only short lines, and doesn't need their endings" {
  packet = Packet { kind: :request, number: 0, body: List.filled(each(0..100), u8('5')) }
  lines = packet.encode(tag)
  expect lines.replace("\r", "").split('\n').all(line => line.size <= min_length)
  expect read_all(lines.replace("\r\n", each("", "\n", "\r", "\r\r\n"))) == [intact(packet)]
}

test "NULs after line endings change nothing, even around a packet that has lost a byte" {
  var lines = concat([
    "\r\n",
    Packet { kind: each(Kind.all), number: 0, body: List.filled(60, u8('5')) }.encode(tag),
  ])
  _ = lines.remove(each(0..lines.size))
  padded = lines.replace("\r", "\r\0").replace("\n", "\n\0\0")
  expect read_all(padded) == read_all(lines)
}

test "banners and prompts are passed over" {
  noisy = concat(["Connected to port 3\r\nlogin: ", sample.encode(tag), "> "])
  expect read_all(noisy) == [intact(sample)]
}

test "a changed or swallowed byte is caught" {
  var line = sample.encode(tag)
  at = each(1..line.size - 3)
  if each(true, false) { line[at] ^= u8(1) << each(0..8) } else { _ = line.remove(at) }
  expect not read_all(line).any(arrival => arrival.is_intact)
}

test "a cut line is known to be damaged as soon as it ends" {
  expect read_all(":307hel\r\n")
    == [Arrival { packet: Packet { ..sample, body: copy "hel".bytes }, is_intact: false }]
}

test "an endless line doesn't hide the next packet" {
  arrivals = read_all(concat([":300", "x".repeat(5000), sample.encode(tag)]))
  expect arrivals.map(arrival => arrival.is_intact) == [false, true]
}

test "a line that lost only its closing mark was still cut" {
  line = sample.encode(tag)
  expect read_all(line[..line.size - 3] + "\r\n".bytes).map(arrival => arrival.is_intact) == [false]
}

test "a packet is only intact under its own tag, unless it's a greeting" (kind: Kind, other: Tag) {
  lines = Packet { ..sample, kind }.encode(other)
  expect read_all(lines).map(arrival => arrival.is_intact)
    == [other == tag or kind is :greeting | :greeting_reply]
}

test "until the tag is known, only a greeting is intact" (kind: Kind, other: Tag) {
  var reader = Reader()
  lines = Packet { ..sample, kind }.encode(other) + ":307hello:\r\n".bytes
  expect reader.feed(lines, none).map(arrival => arrival.is_intact)
    == [kind is :greeting | :greeting_reply, false]
}

test "a packet from a build that had no tags is never intact" (any_tag: Tag) {
  var reader = Reader()
  expect reader.feed(":307hello2F4E482B:\r\n", any_tag).map(arrival => arrival.is_intact) == [false]
}

test "two different packets with another tag are leftovers, unlike damaged or repeated ones" {
  sent = [(u8(1), 5), (2, 5), (2, 5), (3, 6), (4, 6)]
  lines = sent.flat_map(((number, other)) => Packet { ..sample, number }.encode(u32(other)))
  expect read_all(lines).map(arrival => arrival.is_leftover) == [false, true, false, false, true]
  expect not read_all(lines.replace("hello", "helo")).any(arrival => arrival.is_leftover)
}
