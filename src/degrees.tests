// Makes sweeps for the tests without a builder, from a reading at each whole degree.

import ./correction { make_sweep }
import ./readings { Distance, Micros, Reading }
import ./revolutions { Revolution, Splitter }
import ./settings { Settings }
import ./sweep { Sweep }
import ./wheels { WheelLog, WheelSample }

// A revolution with a reading at each degree, 100 microseconds apart.
pub fn revolution(distance_at: fn(Int) -> Int?) -> Revolution {
  var splitter = Splitter.new(1_000_000)
  for degree in 0..360 {
    distance = distance_at(degree).map(mm => Distance(mm))
    splitter.add(Reading { time: degree * 100, angle: degree * 100, distance })
  }

  splitter.finish() else panic("there are readings")
}

// Wheels that roll this many ticks by `end`, which by default is the revolution's last reading.
pub fn rolling(left: i32, right: i32, end: Micros = 35_900) -> WheelLog {
  require end > 0

  var log = WheelLog.new()
  log.add(WheelSample { time: 0, left: 0, right: 0 })
  log.add(WheelSample { time: end, left, right })
  log
}

pub fn shared_clock_sweep(readings: Revolution, log: WheelLog, settings: Settings) -> Sweep {
  make_sweep(readings, log, settings, 0)
}
