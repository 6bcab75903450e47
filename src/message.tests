import ./cheapest

test "a request reads back" (request: Request) {
  expect decode_request(request.encode()) == request
}

test "a reply reads back" (reply: Reply) { expect decode_reply(reply.encode()) == reply }

test "whatever is accepted has only that one spelling" (opcode: u8, rest: List<u8>) {
  body = to_digits([opcode % 17] + rest)
  if decode_request(body) is some(request) { expect request.encode() == body }
  if decode_reply(body) is some(reply) { expect reply.encode() == body }
}

// A quoting is too particular to be generated.
test "a plan reads back" (lane: Lane, file: List<u8>) {
  quoting = cheapest.choose(lane.unsafe, cheapest.count(file))
  request = Request.plan(Plan { quoting, length: lane.length })
  expect decode_request(request.encode()) == request
}

// Other callers are written from PROTOCOL.md, so the layouts mustn't drift.
expect Request.read(0x1234, 59).encode() == "0C00001234003B"
expect Reply.put(Summary { size: 5, check: 0xdeadbeef }, "a").encode() == "0700000005DEADBEEF61"

expect Request.hash(0x1234).encode() == "0D00001234"
expect Request.start(0x1234).encode() == "0E00001234"
expect Request.skipped.encode() == "0F"
expect Request.recall.encode() == "10" and Reply.recalled([0x1b]).encode() == "0B1B"
expect Reply.is_link.encode() == "0C"

expect Reply.prefix(inbox.prefix_of("abc")).encode()
  == "0900000003BA7816BF8F01CFEA414140DE5DAE2223B00361A396177A9CB410FF61F20015AD"

expect Reply.get("a", none).encode() == "0561"

expect Reply.get("a", inbox.prefix_of("abc")).encode()
  == "0A00000003BA7816BF8F01CFEA414140DE5DAE2223B00361A396177A9CB410FF61F20015AD61"

expect Request.hello(0x1234).encode() == "0100001234"

expect Reply.hello(Hello {
  version: 1,
  avoided: Unsafe.of([0, 9]) else panic("controls"),
  challenge: 0x1234,
  tag: 0x5678,
}).encode() == "01010102{"00".repeat(30)}0000123400005678"
