// Keeps the recent wheel positions, and decides whether they cover a stretch of time.

import ./readings { Micros }
import ./settings { Settings }

// The two encoders' running counts, which go up as the robot moves forward.
pub data WheelSample { time: Micros, left: i32, right: i32 }

// Why the wheel data doesn't cover a sweep.
pub type Uncovered =
  // There's no sample at or before the sweep's first reading.
  | wheels_start_late
  // There's no sample at or after its last reading.
  | wheels_end_early
  // Two samples are more than max_wheel_gap apart.
  | wheel_gap
  // A count changed faster than max_wheel_speed allows.
  | wheel_jump

pub type WheelLog { pub readonly samples: List<WheelSample> = [] }
  claim is_in_order(@samples)

pub fn WheelLog.new() -> WheelLog { WheelLog {} }

pub fn WheelLog.latest_time(self) -> Micros? { @samples.last()?.time }

pub fn WheelLog.add(edit self, sample: WheelSample) {
  proved require if @latest_time() is some(latest) { latest < sample.time }
  claim @samples == old @samples + [sample]

  @samples.push(sample)
}

// Drops the samples that no sweep needs if it starts at `time` or later.
pub fn WheelLog.forget_before(edit self, time: Int) {
  claim every sample in @samples { (old @samples).has(sample) }

  needed = @samples.partition_point(sample => sample.time <= time) - 1
  if needed > 0 { @samples.remove_range(0, needed) }
}

// Drops the samples at or before `time`.
pub fn WheelLog.forget_through(edit self, time: Micros) {
  @samples.remove_range(0, @samples.partition_point(sample => sample.time <= time))
}

// Returns the samples from the last one at or before `start` to the first one at or after `end`.
pub fn WheelLog.covering(self, start: Micros, end: Micros, settings: Settings) -> [WheelSample]
    fails Uncovered {
  proved require start <= end

  claim if succeeds {
    result.size > 0
      and is_in_order(result)
      and result[0].time <= start
      and end <= result[result.size - 1].time
  }

  claim if succeeds {
    every time in start..=end { is_covered(@samples, time, settings.max_wheel_gap) }
  }

  first = @samples.find_last_where(sample => sample.time <= start) else fail :wheels_start_late
  last = @samples.find_where(sample => sample.time >= end) else fail :wheels_end_early
  for i in first..last {
    invariant every time in start..=@samples[i].time {
      is_covered(@samples, time, settings.max_wheel_gap)
    }

    (from, to) = (@samples[i], @samples[i + 1])
    if to.time - from.time > settings.max_wheel_gap { fail :wheel_gap }
    if is_jump(from, to, settings) { fail :wheel_jump }
  }

  @samples[first..last + 1]
}

// Returns how far the left and right wheels rolled. A 32-bit counter may wrap around.
pub fn rolled(from: WheelSample, to: WheelSample, settings: Settings) -> (F64, F64) {
  scale = settings.millimeters_per_tick
  (F64(to.left -% from.left) * scale, F64(to.right -% from.right) * scale)
}

fn is_jump(from: WheelSample, to: WheelSample, settings: Settings) -> Bool {
  (left, right) = rolled(from, to, settings)
  seconds = F64(to.time - from.time) / 1e6

  // A count can move by one tick in any time, however short.
  max(left.abs(), right.abs()) > settings.max_wheel_speed * seconds + settings.millimeters_per_tick
}

pub spec fn is_in_order(samples: [WheelSample]) -> Bool {
  every i in 0..samples.size, j in i + 1..samples.size { samples[i].time < samples[j].time }
}

// The wheels were sampled at or shortly before this time, and at or shortly after it.
pub spec fn is_covered(samples: [WheelSample], time: Int, max_gap: Int) -> Bool {
  any before in samples, after in samples {
    before.time <= time <= after.time and after.time - before.time <= max_gap
  }
}
