// Telling a failing byte from noise, when that byte fills much of a file.
import random
import server/scenarios
import ../lane { Direction }
import ../packet
import ../testing/calls { move_file, move_pieces, sent_since_renegotiating }
import ../testing/gateway { Channel, NoisePeriod }
import ../testing/samples { Suspect, all_ten_times, random_bytes, unsafe_of, with_xoff }
import ../testing/server { with_server }

with scenarios

fn firmware(padding: u8) -> List<u8> { all_ten_times() + List.filled(100_000, padding) }

test "padding that keeps failing gets quoted" {
  (direction, padding, period) = each((Direction.down, u8(0xff), 50), (Direction.up, u8(0), 300))
  move_file(
    direction,
    firmware(padding),
    call => {
      call.channel(direction) = Channel { swallows_every: period, counts_only: padding }
    },
    (_, report, plan) => {
      expect plan.quoting.unsafe == unsafe_of([padding])
      expect report.packets < 500 and report.resent < 200
    },
  )
}

test "padding isn't blamed for losses that take no notice of a byte's value" {
  move_file(
    :down,
    firmware(0xff),
    call => { call.down.swallows_every = 700 },
    (_, report, plan) => expect plan.quoting.unsafe.size() == 0 and report.extra == 40,
  )
}

test "a file of one byte gets it quoted if it fails seldom, amid noise, or only in long runs" {
  direction = each(Direction.all)
  channel = each(
    Channel { swallows_every: 10_000, counts_only: 0xff },
    Channel { swallows_every: 50, counts_only: 0xff, noise: 5000 },
    Channel { swallows_every: 50, counts_only: 0xff, counts_each_line: true },
  )

  move_file(
    direction,
    List.filled(100_000, u8(0xff)),
    call => { call.channel(direction) = copy channel },
    (call, report, plan) => {
      expect plan.quoting.unsafe == unsafe_of([0xff]) and report.resent < 200

      // The noise goes on to put its escape on trial, and that mustn't bring it back.
      expect not sent_since_renegotiating(call, direction).any(one => one.body.has(0xff))
    },
  )
}

test "trials add little to a transfer that only suffers from noise, in either direction" {
  (direction, noisy) = (each(Direction.all), each(Direction.all))
  move_file(
    direction,
    List.filled(1_000_000, u8(0xff)),
    call => {
      call.run_until_data(1)
      call.channel(noisy).noise = if noisy == direction { 10_000 } else { 300 }
    },
    (call, report, plan) => {
      expect plan.quoting.unsafe.size() == 0 and report.resent > 50
      sent = if direction is :down { call.down.offered.size } else { call.up.offered.size }
      expect sent < (report.packets + report.resent) * packet.max_length * 5 / 4
    },
  )
}

type Percent = Int where 2 <= it <= 100
type FaultPeriod = Int where 2 <= it <= 100

// The byte makes up about this share of the file, and is scattered through it or all at its end.
data Mix { byte: Suspect, percent: Percent, is_scattered: Bool }

fn Mix.file(self, size: Size) -> List<u8> {
  var rng = random.new(2), file = random_bytes(size)
  for at in size - size * @percent / 100..size { file[at] = @byte }

  if @is_scattered { rng.shuffle(edit file) }
  file
}

test "a byte that keeps failing while the others pass is quoted, however common it is" (
  direction: Direction,
  mix: Mix,
  period: FaultPeriod,
) {
  // The file has enough of the byte for it to fail 40 times.
  move_file(
    direction,
    mix.file(40 * period * 100 / mix.percent),
    call => {
      call.channel(direction) = Channel { swallows_every: period, counts_only: mix.byte }
    },
    (_, _, plan) => expect plan.quoting.unsafe == unsafe_of(with_xoff([mix.byte])),
  )
}

type FileCount = Int where 10 <= it <= 60

test "a byte that keeps failing is quoted, however many files the same bytes are divided among" (
  direction: Direction,
  mix: Mix,
  period: FaultPeriod,
  files: FileCount,
) {
  whole = mix.file(40 * period * 100 / mix.percent)
  pieces = whole.chunks(whole.size.ceil_div(files)).map(piece => copy piece)
  with_server(() => {
    plan = move_pieces(direction, Channel { swallows_every: period, counts_only: mix.byte }, pieces)
    expect "{plan.quoting.unsafe}" == "{unsafe_of(with_xoff([mix.byte]))}"
  })
}

test "losses that fall on all values alike get no byte quoted, however common it is" (
  direction: Direction,
  mix: Mix,
  period: NoisePeriod,
) {
  move_file(
    direction,
    mix.file(20 * period),
    call => {
      call.run_until_data(1)
      call.channel(direction).swallows_every = period
    },
    (_, _, plan) => expect plan.quoting.unsafe.size() == 0,
  )
}
