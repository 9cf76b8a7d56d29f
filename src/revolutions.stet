// Cuts the stream of readings into revolutions.

import ./packets { SpinRate }
import ./readings { Interval, Micros, Reading, half_turn }

// The readings of one sweep, before any correction.
pub type Revolution { pub readonly readings: List<Reading> }
  claim @readings.size > 0
  claim is_in_order(@readings)

pub fn Revolution.start_time(self) -> Micros { @readings[0].time }
pub fn Revolution.end_time(self) -> Micros { @readings[@readings.size - 1].time }

pub type Splitter {
  pub readonly max_sweep_time: Interval,
  // The readings of the revolution that's under way.
  pub readonly open: List<Reading> = [],
}
  claim is_in_order(@open)
  claim every reading in @open { reading.time - @open[0].time <= @max_sweep_time }

pub fn Splitter.new(max_sweep_time: Interval) -> Splitter { Splitter { max_sweep_time } }

// Returns whether this reading begins a new revolution. If so, call `finish` before `add`.
pub fn Splitter.is_ended_by(self, reading: Reading, spin_rate: SpinRate) -> Bool {
  claim result or @can_take(reading)

  previous = @open.last() else return false
  if reading.time - @open[0].time > @max_sweep_time { return true }

  // This is none if the clock stood still or went back.
  elapsed = Interval.of(reading.time - previous.time) else return true

  // The angle alone won't do. It can jitter backward, and after lost packets it can be higher than
  // before though zero was passed. So it's compared with where the sensor should have got to.
  expected_angle = previous.angle + spin_rate * elapsed / 1_000_000
  reading.angle < expected_angle - half_turn
}

pub fn Splitter.add(edit self, reading: Reading) {
  proved require @can_take(reading)
  claim @open == old @open + [reading]
  claim reading.time - @open[0].time <= @max_sweep_time and @max_sweep_time == old @max_sweep_time

  @open.push(reading)
}

// Ends the revolution that's under way, if there is one.
pub fn Splitter.finish(edit self) -> Revolution? {
  claim @open.is_empty() and @max_sweep_time == old @max_sweep_time
  claim if result is some(finished) { finished.readings == old @open } else { old @open.is_empty() }

  if @open.is_empty() { return none }
  Revolution { readings: replace(edit @open, []) }
}

// The reading may join the revolution that's under way.
pub spec fn Splitter.can_take(self, reading: Reading) -> Bool {
  previous = @open.last() else return true
  previous.time < reading.time
    // A sensor that stalls can't hold back its readings, or fill the memory with them.
    and reading.time - @open[0].time <= @max_sweep_time
    // A revolution never runs on past zero.
    and reading.angle >= previous.angle - half_turn
}

spec fn is_in_order(readings: [Reading]) -> Bool {
  every i in 0..readings.size, j in i + 1..readings.size { readings[i].time < readings[j].time }
}
