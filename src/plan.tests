import ./cheapest
import ./lane { Unsafe }

test "a data packet reads back" (
  unsafe: Unsafe,
  length: Length,
  room: Room,
  file: List<u8>,
  at: u16,
) {
  plan = Plan { quoting: cheapest.choose(unsafe, cheapest.count(file)), length }
  (body, chunk) = plan.pack(file, at % (file.size + 1), room)
  expect plan.unpack(body) == chunk
}

expect "{Report { size: 1000, extra: 15, packets: 2, resent: 3, renegotiations: 1 }}"
  == "1,000 bytes in 2 packets, quoting added 15 (1.5%), 3 resent, 1 renegotiation"
