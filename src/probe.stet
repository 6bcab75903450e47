// Learns what passes in one direction by sending test patterns. Each pattern is a run of one byte
// in a packet of its own, so a byte that erases its neighbors is the one that gets the blame.
import random
import server/listener { Connection }
import ./alphabet
import ./flow { rules_out_a_hang, xoff, xon }
import ./lane { Direction, Lane, Unsafe, can_be_unsafe }
import ./link { Link }
import ./message { Patterns }
import ./noise { Noise }
import ./packet { BodySize, Length, max_length, min_length }
import ./suspects { Trial }

// Noise can spoil any pattern, so one only counts as failed if it fails at least this many times.
const tries = 3

// Some bytes only do harm in a run, such as a modem's "+++".
const run_length = 3

// A trial ends at whichever of these comes first. Noise alone convicts in five of a million.
const failures_to_convict = 24       // of the suspect's runs
const failures_to_acquit = 3         // of the digit's
const min_clean_runs_to_acquit = 16  // of the suspect's, in a row

// If only a few bytes can test the top bit, they're repeated, or noise could fail them all.
const min_top_bit_patterns = 16

const top_bit = 0x80

// Some pattern has been seen to get through with its top bit set.
spec fn has_kept_top_bit() -> Bool {
  any send(_, _, _, patterns) returned heard {
    any byte in patterns.bytes { byte >= 128 and heard.has(byte) }
  }
}

// None of the bytes is unsafe, and the line can't make an unsafe one of them by clearing the top
// bit.
spec fn can_be_risked(bytes: [u8], unsafe: Unsafe) -> Bool {
  every byte in bytes {
    not unsafe.has(byte) and (not unsafe.has(byte % 128) or has_kept_top_bit())
  }
}

// What was unsafe still is, and so is each of its twins unless the line keeps the top bit.
spec fn covers(found: Unsafe, known: Unsafe) -> Bool {
  found.includes(known)
    and (has_kept_top_bit() or every byte: u8 {
      if known.has(byte % 128) { found.has(byte) }
    })
}

// Nor is a risk taken with the XON, or its twin, that goes after these patterns.
spec fn can_risk_restart(patterns: Patterns, known: Unsafe, at_first: Unsafe) -> Bool {
  not flow.can_pause(patterns.bytes) or can_be_risked(flow.restart(known), at_first)
}

spec fn keeps_to(patterns: Patterns, wanted: [u8]) -> Bool {
  every byte in patterns.bytes { wanted.has(byte) }
}

pub fn survey(
  edit link: Link,
  edit connection: Connection,
  direction: Direction,
  take avoided: Unsafe,
) -> Lane {
  claim before send(_, _, way, patterns, known) {
    way == direction and can_be_risked(patterns.bytes, old avoided) and known.includes(old avoided)
  }

  claim if succeeds {
    covers(result.unsafe, old avoided) and rules_out_a_hang(result.unsafe)
  }

  claim before send(_, _, _, patterns, known) { can_risk_restart(patterns, known, old avoided) }
  claim before send(_, _, _, patterns) { not ((old avoided).has(xon) and patterns.bytes.has(xoff)) }

  var unsafe = flow.rule_out(avoided)
  find_unsafe(edit link, edit connection, direction, edit unsafe)
  Lane { length: find_length(edit link, edit connection, direction, unsafe), unsafe }
}

// Looks again at a line that has begun to fail. The line never earns back trust that it has lost.
pub fn review(
  edit link: Link,
  edit connection: Connection,
  direction: Direction,
  take lane: Lane,
) -> Lane {
  claim before send(_, _, way, patterns, known) {
    way == direction
      and can_be_risked(patterns.bytes, (old lane).unsafe)
      and known.includes((old lane).unsafe)
  }

  claim before send(_, _, _, patterns, known) {
    if rules_out_a_hang((old lane).unsafe) { can_risk_restart(patterns, known, (old lane).unsafe) }
  }

  claim if succeeds {
    covers(result.unsafe, (old lane).unsafe) and result.length <= (old lane).length
  }

  claim if succeeds and rules_out_a_hang((old lane).unsafe) { rules_out_a_hang(result.unsafe) }

  find_unsafe(edit link, edit connection, direction, edit lane.unsafe)
  if not passes(edit link, edit connection, direction, lane.length, lane.unsafe) {
    lane.length = min(lane.length, find_length(edit link, edit connection, direction, lane.unsafe))
  }

  lane
}

// Tells a failing byte from noise, by sending runs of it and runs of a digit. They go in random
// order, so that no noise, however regular, can keep to one of the two.
pub fn convicts(
  edit link: Link,
  edit connection: Connection,
  direction: Direction,
  trial: Trial,
  length: BodySize,
  unsafe: Unsafe,
) -> Bool {
  claim before send(_, _, way, patterns, known) {
    way == direction
      and identical(known, unsafe)
      and every byte in patterns.bytes { byte == trial.byte or byte == '0' }
  }

  // The more that a byte has cost, the longer it's worth waiting for it to fail again.
  clean_runs_to_acquit = min_clean_runs_to_acquit + trial.failures / 4

  var rng = random.new(u64(trial.failures))
  var suspect_failures = 0, digit_failures = 0, clean_runs = 0
  while digit_failures < failures_to_acquit and clean_runs < clean_runs_to_acquit {
    byte: u8 = if rng.below(2) == 0 { trial.byte } else { '0' }
    patterns = Patterns { run_length: length, bytes: [byte] }
    has_passed = send(edit link, edit connection, direction, patterns, unsafe).has(byte)
    if byte != trial.byte {
      if not has_passed { digit_failures += 1 }
    } else if has_passed {
      clean_runs += 1
    } else {
      suspect_failures += 1
      clean_runs = 0
      if suspect_failures == failures_to_convict { return true }
    }
  }

  false
}

// Tries each byte that isn't already known to be unsafe.
fn find_unsafe(
  edit link: Link,
  edit connection: Connection,
  direction: Direction,
  edit unsafe: Unsafe,
) {
  claim unsafe.includes(old unsafe)
  claim if rules_out_a_hang(old unsafe) { rules_out_a_hang(unsafe) }
  claim before send(_, _, way, patterns, known) {
    way == direction and can_be_risked(patterns.bytes, old unsafe) and known.includes(old unsafe)
  }

  claim if succeeds { covers(unsafe, old unsafe) }

  twins = alphabet.bytes_where(byte => is_twin(unsafe, byte) and not unsafe.has(byte))
  if not twins.is_empty() and not keeps_top_bit(edit link, edit connection, direction, unsafe) {
    unsafe = flow.rule_out(unsafe, twins)
  }

  left = alphabet.bytes_where(byte => can_be_unsafe(byte) and not unsafe.has(byte))
  failing = always_failing(edit link, edit connection, direction, left, unsafe)
  unsafe = flow.rule_out(unsafe, failing)
}

// Returns those of the bytes that fail every try, in enough tries to rule out noise.
fn always_failing(
  edit link: Link,
  edit connection: Connection,
  direction: Direction,
  bytes: [u8],
  unsafe: Unsafe,
) -> List<u8> {
  claim before send(_, _, way, patterns, known) {
    way == direction and identical(known, unsafe) and every byte in patterns.bytes {
      bytes.has(byte) or (byte < top_bit and not unsafe.has(byte))
    }
  }

  claim if succeeds {
    every byte in result { bytes.has(byte) }
  }

  var suspects = failing_in_batches(edit link, edit connection, direction, bytes, unsafe)
  failed_at_first = suspects.size
  for _ in 1..tries {
    suspects = failing_in_batches(edit link, edit connection, direction, suspects, unsafe)
  }

  suspects = failing_alone(edit link, edit connection, direction, suspects, unsafe)

  // More tries would slow down every call on a 7-bit line, so they wait for a sign of noise.
  if suspects.size == failed_at_first and link.failures == 0 { return suspects }

  digits = alphabet.bytes_where(alphabet.is_digit)
  var noise = Noise()
  while not suspects.is_empty() and noise.is_an_excuse() {
    noise.note_round(
      digits.size,
      failing_in_batches(edit link, edit connection, direction, digits, unsafe).size,
    )
    suspects = failing_in_batches(edit link, edit connection, direction, suspects, unsafe)
    suspects = failing_alone(edit link, edit connection, direction, suspects, unsafe)
  }

  suspects
}

// Tries each of the bytes once, and returns those that failed.
fn failing_in_batches(
  edit link: Link,
  edit connection: Connection,
  direction: Direction,
  bytes: [u8],
  unsafe: Unsafe,
) -> List<u8> {
  claim before send(_, _, way, patterns, known) {
    way == direction and keeps_to(patterns, bytes) and identical(known, unsafe)
  }

  claim if succeeds {
    every byte in result { bytes.has(byte) }
  }

  var failed = List<u8>()
  for batch in alphabet.all_bytes.chunks(message.max_patterns) {
    patterns = patterns_for(batch, bytes)
    if patterns.bytes.is_empty() { continue }
    heard = send(edit link, edit connection, direction, patterns, unsafe)
    failed.append(batch.filter(byte => bytes.has(byte) and not heard.has(byte)))
  }

  failed
}

// From high to low, so that XON's pattern follows XOFF's, and a batch needs no XON of its own.
fn patterns_for(batch: [u8], wanted: [u8]) -> Patterns {
  claim keeps_to(result, wanted)

  Patterns { run_length, bytes: batch.reversed().filter(byte => wanted.has(byte)) }
}

// Returns the bytes, less those that pass a try alone. Ctrl-C and its kind flush a terminal's
// queue, and with it the other patterns in their batch.
fn failing_alone(
  edit link: Link,
  edit connection: Connection,
  direction: Direction,
  bytes: [u8],
  unsafe: Unsafe,
) -> List<u8> {
  claim before send(_, _, way, patterns, known) {
    way == direction and keeps_to(patterns, bytes) and identical(known, unsafe)
  }

  claim if succeeds {
    every byte in result { bytes.has(byte) }
  }

  // If no high byte passes, that's the line's doing, and trying each would only slow the call.
  is_seven_bit = alphabet.all_bytes[top_bit..].all(byte => bytes.has(byte) or unsafe.has(byte))

  var failed = List<u8>()
  for byte in bytes {
    if byte < top_bit or not is_seven_bit {
      heard = send(edit link, edit connection, direction, patterns_for([byte], bytes), unsafe)
      if heard.has(byte) { continue }
    }

    failed.push(byte)
  }

  failed
}

// A line that clears the top bit turns a twin into an unsafe byte.
fn is_twin(unsafe: Unsafe, byte: u8) -> Bool { byte >= top_bit and unsafe.has(byte - top_bit) }

// Returns true as soon as a byte gets through with its top bit set. It tries no twin.
fn keeps_top_bit(
  edit link: Link,
  edit connection: Connection,
  direction: Direction,
  unsafe: Unsafe,
) -> Bool {
  claim before send(_, _, way, patterns, known) {
    way == direction
      and identical(known, unsafe)
      and every byte in patterns.bytes { not unsafe.has(byte) and not unsafe.has(byte % 128) }
  }

  claim if succeeds and result { has_kept_top_bit() }

  harmless = alphabet.bytes_where(
    byte => byte >= top_bit and not unsafe.has(byte) and not is_twin(unsafe, byte)
  )
  if harmless.is_empty() { return false }
  for _ in 0..min_top_bit_patterns.ceil_div(harmless.size) {
    for batch in alphabet.all_bytes.chunks(message.max_patterns) {
      patterns = patterns_for(batch, harmless)
      if patterns.bytes.is_empty() { continue }
      heard = send(edit link, edit connection, direction, patterns, unsafe)
      if patterns.bytes.any(byte => byte >= top_bit and heard.has(byte)) { return true }
    }
  }

  false
}

// Doubles the length until a packet doesn't pass, and then closes in on the limit.
fn find_length(
  edit link: Link,
  edit connection: Connection,
  direction: Direction,
  unsafe: Unsafe,
) -> Length {
  var passed = min_length, failed = max_length + 1
  while passed + 1 < failed {
    length = if failed > max_length { min(2 * passed, max_length) } else { (passed + failed) / 2 }
    (began, earlier_failures) = (Clock.monotonic(), link.failures)
    if not passes(edit link, edit connection, direction, length, unsafe) {
      failed = length
      continue
    }

    passed = length

    // On a slow line, a packet of twice this length would come too close to the timeout.
    if link.failures == earlier_failures and Clock.monotonic() - began > link.timeout / 4 { break }
  }

  passed
}

fn passes(
  edit link: Link,
  edit connection: Connection,
  direction: Direction,
  length: Length,
  unsafe: Unsafe,
) -> Bool {
  patterns = Patterns { run_length: length - packet.overhead, bytes: ['0'] }
  for _ in 0..tries {
    if send(edit link, edit connection, direction, patterns, unsafe).has('0') { return true }
  }

  false
}

// Returns the bytes whose patterns got through.
fn send(
  edit link: Link,
  edit connection: Connection,
  direction: Direction,
  patterns: Patterns,
  unsafe: Unsafe,
) -> List<u8> {
  claim before Link.probe_down(_, _, sent, known) {
    direction is :down and sent == patterns and identical(known, unsafe)
  }

  claim before Link.probe_up(_, _, sent) { direction is :up and sent == patterns }
  claim if succeeds {
    Link.probe_down returned result or Link.probe_up returned result
  }

  match direction {
    :down => link.probe_down(edit connection, patterns, unsafe)
    :up => link.probe_up(edit connection, patterns)
  }
}
