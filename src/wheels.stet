// Keeps the recent wheel positions, and decides whether they cover a stretch of time.

import ./readings { Micros }
import ./settings { Settings }
import ./sweep { Uncovered }

// The two encoders' running counts, which go up as the robot moves forward.
pub data WheelSample { time: Micros, left: i32, right: i32 }

pub type WheelLog { pub readonly samples: List<WheelSample> = [] }
  claim is_in_order(@samples)

pub fn WheelLog.new() -> WheelLog { WheelLog {} }

pub fn WheelLog.latest_time(self) -> Micros? { @samples.last()?.time }

pub fn WheelLog.add(edit self, sample: WheelSample) {
  proved require if @latest_time() is some(latest) { latest < sample.time }
  claim @samples == old @samples + [sample]

  @samples.push(sample)
}

// Drops the samples that no sweep needs if it starts at `time` or later.
pub fn WheelLog.forget_before(edit self, time: Int) {
  claim is_end_of(@samples, old @samples)

  needed = @count_through(time) - 1
  if needed > 0 { @samples.remove_range(0, needed) }
}

// Returns whether `forget_before(time)` would drop the first sample of a sweep from `start`.
pub fn WheelLog.would_lose(self, start: Int, time: Int) -> Bool {
  0 < @count_through(start) < @count_through(time)
}

fn WheelLog.count_through(self, time: Int) -> Size {
  @samples.partition_point(sample => sample.time <= time)
}

// Drops the samples at or before `time`.
pub fn WheelLog.forget_through(edit self, time: Micros) {
  @samples.remove_range(0, @count_through(time))
}

// Returns the samples from the last one at or before `start` to the first one at or after `end`.
pub fn WheelLog.covering(self, start: Int, end: Int, settings: Settings) -> [WheelSample]
    fails Uncovered {
  proved require start <= end

  claim succeeds == is_covered(@samples, start, end, settings)
  claim if succeeds {
    spans(result, start, end, settings)
      and is_in_order(result)
      and any i in 0..@samples.size, j in i..@samples.size { result == @samples[i..j + 1] }
  }

  first = @samples.find_last_where(sample => sample.time <= start) else fail :wheels_start_late
  last = @samples.find_where(sample => sample.time >= end) else fail :wheels_end_early
  for i in first..last {
    invariant every j in first..i { can_follow(@samples[j], @samples[j + 1], settings) }

    (from, to) = (@samples[i], @samples[i + 1])
    if to.time - from.time > settings.max_wheel_gap { fail :wheel_gap }
    if is_jump(from, to, settings) { fail :wheel_jump }
  }

  @samples[first..last + 1]
}

// Returns how far the left and right wheels rolled. A 32-bit counter may wrap around.
pub fn rolled(from: WheelSample, to: WheelSample, settings: Settings) -> (F64, F64) {
  scale = settings.millimeters_per_tick
  (F64(to.left -% from.left) * scale, F64(to.right -% from.right) * scale)
}

fn is_jump(from: WheelSample, to: WheelSample, settings: Settings) -> Bool {
  (left, right) = rolled(from, to, settings)
  seconds = F64(to.time - from.time) / 1e6

  // A count can move by one tick in any time, however short.
  max(left.abs(), right.abs()) > settings.max_wheel_speed * seconds + settings.millimeters_per_tick
}

pub spec fn is_in_order(samples: [WheelSample]) -> Bool {
  every i in 0..samples.size, j in i + 1..samples.size { samples[i].time < samples[j].time }
}

// Some of these samples, one after another, span the time from `start` to `end`.
pub spec fn is_covered(samples: [WheelSample], start: Int, end: Int, settings: Settings) -> Bool {
  any first in 0..samples.size, last in first..samples.size {
    spans(samples[first..last + 1], start, end, settings)
  }
}

// These samples follow the wheels all the way from `start` to `end`, with no gap and no jump.
pub spec fn spans(samples: [WheelSample], start: Int, end: Int, settings: Settings) -> Bool {
  samples.size > 0
    and samples[0].time <= start
    and end <= samples[samples.size - 1].time
    and every i in 1..samples.size { can_follow(samples[i - 1], samples[i], settings) }
}

spec fn can_follow(from: WheelSample, to: WheelSample, settings: Settings) -> Bool {
  tick = settings.millimeters_per_tick
  reach = settings.max_wheel_speed * (F64(to.time - from.time) / 1e6) + tick

  0 < to.time - from.time <= settings.max_wheel_gap
    and (F64(to.left -% from.left) * tick).abs() <= reach
    and (F64(to.right -% from.right) * tick).abs() <= reach
}

// `part` is what's left of `whole` once some of its first items have been dropped.
pub spec fn is_end_of<T: Exact>(part: [T], whole: [T]) -> Bool {
  part.size <= whole.size and part == whole[whole.size - part.size..]
}
