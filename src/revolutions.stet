// Cuts the stream of readings into revolutions.

import ./packets { SpinRate }
import ./readings { Interval, Micros, Reading, half_turn }

// The readings of one sweep, before any correction.
pub type Revolution { pub readonly readings: List<Reading> }
  claim @readings.size > 0
  claim is_in_order(@readings)

pub fn Revolution.start_time(self) -> Micros { @readings[0].time }
pub fn Revolution.end_time(self) -> Micros { @readings[@readings.size - 1].time }

pub type Splitter {
  pub readonly max_sweep_time: Interval,
  // The readings of the revolution that's under way.
  pub readonly open: List<Reading> = [],
}
  claim is_in_order(@open)
  claim every reading in @open { reading.time - @open[0].time <= @max_sweep_time }

pub fn Splitter.new(max_sweep_time: Interval) -> Splitter { Splitter { max_sweep_time } }

// If this reading begins a new revolution, returns the one before it.
pub fn Splitter.add(edit self, reading: Reading, spin_rate: SpinRate) -> Revolution? {
  claim match result {
    some(finished) => finished.readings == old @open and @open == [reading]
    none => @open == old @open + [reading]
  }

  // A sensor that stalls can't hold back its readings, or fill the memory with them.
  claim reading.time - @open[0].time <= @max_sweep_time and @max_sweep_time == old @max_sweep_time

  // A revolution never runs on past zero.
  claim if (old @open).last() is some(previous) and reading.angle < previous.angle - half_turn {
    result is not none
  }

  finished = if @is_ended_by(reading, spin_rate) { @finish() } else { none }
  @open.push(reading)
  finished
}

// Ends the revolution that's under way, if there is one.
pub fn Splitter.finish(edit self) -> Revolution? {
  claim @open.is_empty() and @max_sweep_time == old @max_sweep_time
  claim if result is some(finished) { finished.readings == old @open } else { old @open.is_empty() }

  if @open.is_empty() { return none }
  Revolution { readings: replace(edit @open, []) }
}

fn Splitter.is_ended_by(self, reading: Reading, spin_rate: SpinRate) -> Bool {
  previous = @open.last() else return false
  if reading.time - @open[0].time > @max_sweep_time { return true }

  // This is none if the clock stood still or went back.
  elapsed = Interval.of(reading.time - previous.time) else return true

  // The angle alone won't do. It can jitter backward, and after lost packets it can be higher than
  // before though zero was passed. So it's compared with where the sensor should have got to.
  expected_angle = previous.angle + spin_rate * elapsed / 1_000_000
  reading.angle < expected_angle - half_turn
}

spec fn is_in_order(readings: [Reading]) -> Bool {
  every i in 0..readings.size, j in i + 1..readings.size { readings[i].time < readings[j].time }
}
