// Compares each sweep's offset with a slow model that keeps every packet, whatever is pushed.

import ../sweeps { Builder }
import ../src/readings { Angle }
import ../src/settings { Settings }
import ../src/sweep { Sweep }
import ../src/wire { Fields }

// Times are a few microseconds apart, so that they often meet a limit exactly.
type Short = Int where 0 <= it <= 20
type Long = Int where 1 <= it <= 200
type Burst = Int where 1 <= it <= 8
type Steps = List<Step> where it.size <= 30

type Stamp = late(Short) | unchanged | missing | extreme(Extreme)

table Extreme | time: Int {
  negative    | -1
  first       | 0
  last        | 1 << 62
  too_large   | (1 << 62) + 1
}

type Step =
  | packets(Burst, Stamp)
  | silence(Long)
  | turn_to(Angle)
  | sensor_back(Long)
  | sensor_far_ahead
  | clock_back(Long)
  | wheels
  | flush

type Call = bytes(Fields, Int?) | wheels(Int) | flush

// Turns the steps into calls. Readings are a microsecond apart, and a revolution is 2.5 packets.
fn calls_for(steps: [Step]) -> List<Call> {
  var calls = List<Call>(), sensor = 500, now = 1000, arrived = 0, angle = 0
  for step in steps {
    match step {
      :packets(count, stamp) => for _ in 0..count {
        sensor = min(sensor, (1 << 62) - 15)
        (first_angle, last_angle) = (u16(angle), u16((angle + 13_500) % 36_000))
        fields = Fields { time: u64(sensor), interval: 1, first_angle, last_angle }
        sensor += 16
        now += 16
        angle = (angle + 14_400) % 36_000
        if stamp is :late(by_micros) { arrived = max(arrived, now + by_micros) }
        calls.push(:bytes(fields, match stamp {
          :late(_) | :unchanged => arrived
          :missing => none
          :extreme(extreme) => extreme.time
        }))
      }
      :silence(length) => {
        sensor += length
        now += length
      }
      :turn_to(next) => angle = next
      :sensor_back(length) => sensor = max(sensor - length, 0)
      :sensor_far_ahead => sensor = (1 << 62) - 200
      :clock_back(length) => {
        now = max(now - length, 0)
        arrived = now
      }
      :wheels => calls.push(:wheels(now))
      :flush => calls.push(:flush)
    }
  }

  calls + [:flush]
}

// Returns the sweeps that come out after each call.
fn run(calls: [Call], settings: Settings) -> List<List<Sweep>> {
  var builder = Builder(settings), taken = List<List<Sweep>>()
  for call in calls {
    match call {
      :bytes(fields, none) => builder.push_bytes(fields.bytes())
      :bytes(fields, some(time)) => if settings.sensor_has_own_clock and not 0 <= time <= 1 << 62 {
        expect builder.push_bytes_at(fields.bytes(), time) fails :out_of_range
      } else {
        builder.push_bytes_at(fields.bytes(), time)
      }
      :wheels(time) => builder.push_wheels(time, 0, 0) catch :repeated {}
      :flush => builder.flush()
    }

    taken.push(builder.take_sweeps())
  }

  taken
}

// `restarts` is how many times any time had gone back by then.
data Sent { first_reading: Int, last_reading: Int, arrival: Int?, restarts: Int }

fn packets_sent(calls: [Call], max_lag: Int) -> List<Sent> {
  var sent = List<Sent>(), restarts = 0, reading = 0, arrived = 0, wheel = 0, doubt_ends = -1
  for call in calls {
    if call is :wheels(time) {
      if time < wheel {
        restarts += 1
        doubt_ends = time + max_lag
      }

      wheel = time
    }

    :bytes(fields, stamp) = call else continue
    var arrival: Int? = none
    if stamp is some(time) and 0 <= time <= 1 << 62 {
      if time < arrived { restarts += 1 }
      arrived = time
      if wheel > doubt_ends { arrival = time }
    }

    first_reading = Int(fields.time)
    if first_reading < reading { restarts += 1 }
    reading = first_reading + 15
    sent.push(Sent { first_reading, last_reading: reading, arrival, restarts })
  }

  sent
}

// The confirmed offset of a sweep whose own packets are those from `first` to `last`.
fn model_offset(sent: [Sent], first: Int, last: Int, settings: Settings) -> Int? {
  var counted = List<(Int, i128)>()
  last_arrival = try sent[last].arrival
  for i, packet in sent[..last + 1] {
    if i >= first and packet.arrival is none { return none }
    arrival = packet.arrival else continue
    is_recent =
      packet.restarts == sent[last].restarts and last_arrival - arrival <= settings.clock_window
    if i >= first or is_recent {
      counted.push(
        (packet.last_reading, i128(arrival) - settings.fixed_delay - packet.last_reading)
      )
    }
  }

  offset = try counted.map(((_, lead)) => lead).min()
  agreeing = counted.filter(((_, lead)) => lead - offset <= settings.clock_tolerance)
  span = i128(agreeing[agreeing.size - 1].0) - agreeing[0].0
  if 2 * span >= settings.clock_window { Int(offset) } else { none }
}

data Limits { delay: Short, tolerance: Short, window: Long, lag: Long, sweep_time: Long }

fn Limits.settings(self, sensor_has_own_clock: Bool) -> Settings {
  Settings {
    ..Settings(1.0, 200.0),
    max_sweep_time: @sweep_time,
    max_lag: @lag,
    sensor_has_own_clock,
    fixed_delay: @delay,
    clock_tolerance: @tolerance,
    clock_window: @window,
  }
}

test "every reading comes out once, in a sweep with the offset that the model gives" (
  limits: Limits,
  steps: Steps,
) {
  (calls, settings) = (calls_for(steps), limits.settings(true))
  sent = packets_sent(calls, settings.max_lag)
  var seen = 0
  for sweep in run(calls, settings).join([]) {
    (first, last) = (seen / 16, (seen + sweep.readings.size - 1) / 16)
    offset = sweep.clock_offset.map(micros => Int(micros))
    expect offset == model_offset(sent, first, last, settings)
    expect (sweep.correction == :uncorrected(:clock_unknown)) == (offset is none)
    expect sent[first].restarts == sent[last].restarts

    for reading in sweep.readings {
      packet = sent[seen / 16]
      expect reading.time == packet.first_reading + seen % 16
      if offset is some(micros) {
        expect packet.arrival is some(time) and reading.time + micros <= time - limits.delay
      }

      seen += 1
    }
  }

  expect seen == 16 * sent.size
}

test "with a shared clock, arrival times and their settings change nothing" (
  limits: Limits,
  steps: Steps,
) {
  calls = calls_for(steps)
  untimed =
    calls.map(call => if call is :bytes(fields, _) { Call.bytes(fields, none) } else { call })
  plain = Settings {
    ..Settings(1.0, 200.0),
    max_sweep_time: limits.sweep_time,
    max_lag: limits.lag,
  }

  taken = run(calls, limits.settings(false))
  expect taken == run(untimed, plain)
  expect taken.join([]).all(sweep => sweep.clock_offset == 0)
}
