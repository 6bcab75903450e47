// Bytes that a gateway swallows beside a certain neighbor.
import server/scenarios
import ../alphabet
import ../lane { Direction }
import ../testing/calls { expect_no_blame, move_file, move_pieces }
import ../testing/gateway { Channel, NoisePeriod }
import ../testing/samples { Suspect, letters, unsafe_of, with_xoff }
import ../testing/server { with_server }

with scenarios

test "a byte that's swallowed before a certain neighbor gets quoted" {
  (start, pair) = each(("\u{1b}[32m", (u8(0x1b), u8('['))), ("cd ~.", (u8('~'), u8('.'))))
  direction = each(Direction.all)
  move_file(
    direction,
    List.filled(1000, concat([start, letters(94), "\n"])).join([]),
    call => { call.channel(direction).swallowed_before = pair },
    (_, report, plan) => {
      expect report.packets < 2000 and report.renegotiations >= 1
      expect plan.quoting.unsafe == unsafe_of([pair.0])
    },
  )
}

type Neighbor = u8 where not alphabet.is_framing(it)
type Gap = Int where 0 <= it <= 3000

// The gateway swallows the byte on one side of the neighbor.
data Grudge { byte: Suspect, neighbor: Neighbor, is_before: Bool } where byte != neighbor

fn Grudge.pair(self) -> (u8, u8) {
  if @is_before { (@byte, @neighbor) } else { (@neighbor, @byte) }
}

fn Grudge.channel(self) -> Channel {
  if @is_before {
    Channel { swallowed_before: @pair() }
  } else {
    Channel { swallowed_pair: @pair() }
  }
}

fn Grudge.line(self, gap: Gap) -> List<u8> { [@pair().0, @pair().1] + letters(gap) }

test "any byte that keeps being lost beside any neighbor is quoted, and no other is" (
  direction: Direction,
  grudge: Grudge,
  gap: Gap,
  noise: NoisePeriod?,
) {
  // After the first pair, packets hold one byte until 16 are clean, so the file has to outlast
  // that.
  move_file(
    direction,
    List.filled(12 + 3000 / (gap + 2), grudge.line(gap)).join([]),
    call => {
      call.channel(direction) = Channel { ..grudge.channel(), noise: noise.map(odds => Int(odds)) }
    },
    (_, _, plan) => expect plan.quoting.unsafe == unsafe_of(with_xoff([grudge.byte])),
  )
}

test "a lost byte is quoted even if its lines would keep step with packets that halve and double" {
  (direction, (length, at)) = (each(Direction.all), each((56, 28), (140, 138), (1500, 750)))
  line = concat([letters(at), "\u{1b}[", letters(length - at - 2)])
  move_file(
    direction,
    List.filled(20, line).join([]),
    call => { call.channel(direction).swallowed_before = (0x1b, '[') },
    (_, _, plan) => expect "{plan.quoting.unsafe}" == "1b",
  )
}

test "a byte that's lost just once in each file of a call is quoted" (
  direction: Direction,
  grudge: Grudge,
) {
  with_server(() => {
    plan = move_pieces(direction, grudge.channel(), List.filled(4, grudge.line(0)))
    expect plan.quoting.unsafe == unsafe_of(with_xoff([grudge.byte]))
  })
}

test "the second byte of an escape sequence is quoted if it's lost to the byte after it" {
  direction = each(Direction.all)
  move_file(
    direction,
    List.filled(12, "\rx".bytes + letters(100)).join([]),  // CR is sent as 00 02.
    call => { call.channel(direction).swallowed_before = (0x02, 'x') },
    (_, _, plan) => expect "{plan.quoting.unsafe}" == "02",
  )
}

test "a byte that's lost after an offset's last digit is quoted, since no packet can part the two" {
  direction = each(Direction.all)
  move_file(
    direction,
    "~hello",
    call => { call.channel(direction).swallowed_pair = ('0', '~') },
    (_, _, plan) => expect "{plan.quoting.unsafe}" == "7e",
  )
}

// The first burst brings the packets down to their shortest, and the second never ends.
test "noise that keeps to one place in the packets gets no byte blamed" {
  (direction, column) = (each(Direction.all), each(12..16))
  expect_no_blame(direction, List.filled(3000, u8('x')), call => {
    for (until, is_spoiled) in [(27, true), (70, false)] {
      call.channel(direction).spoils_data_at = if is_spoiled { column } else { none }
      call.run_until_data(until)
    }

    call.channel(direction).spoils_data_at = column
  })
}
