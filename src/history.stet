// All that a builder has been given, cut at each restart of the clock. Only claims read this, so
// none of it is stored. It's worked out from the calls alone, and not from the builder's own state.
//
// Each export claims what it adds here. A `claim every method` would be shorter, but the C header
// lists those as not proved.

import ./correction { Sweep }
import ./placement { is_corrected_from }
import ./readings { Micros, Reading }
import ./settings { Settings }
import ./wheels { WheelSample }

// What arrived over a stretch in which neither stream's time went back. It leaves out what may have
// been on its way at a restart, which is all that one stream sent before the other had run on from
// there for more than `max_lag`.
pub spec data Run { readings: List<Reading> = [], samples: List<WheelSample> = [] }

pub spec data History {
  settings: Settings,
  past: List<Run> = [],
  run: Run = Run {},
  sensor_time: Micros? = none,
  wheel_time: Micros? = none,
  // The time to which each stream last went back.
  sensor_restart: Micros? = none,
  wheel_restart: Micros? = none,
}

pub spec fn History.with_reading(self, reading: Reading) -> History {
  goes_back = @sensor_time is some(latest) and reading.time < latest
  next = if goes_back { History { ..@restarted(), sensor_restart: reading.time } } else { self }
  kept = if @is_soon_after(@wheel_restart, @wheel_time) { [] } else { [reading] }
  run = Run { ..next.run, readings: next.run.readings + kept }
  History { ..next, run, sensor_time: reading.time }
}

pub spec fn History.with_readings(self, readings: [Reading]) -> History {
  last = readings.last() else return self
  @with_readings(readings[..readings.size - 1]).with_reading(last)
}

pub spec fn History.with_sample(self, sample: WheelSample) -> History {
  goes_back = @wheel_time is some(latest) and sample.time < latest
  next = if goes_back { History { ..@restarted(), wheel_restart: sample.time } } else { self }
  kept = if @is_soon_after(@sensor_restart, @sensor_time) { [] } else { [sample] }
  run = Run { ..next.run, samples: next.run.samples + kept }
  History { ..next, run, wheel_time: sample.time }
}

spec fn History.is_soon_after(self, restart: Micros?, now: Micros?) -> Bool {
  restart is some(from) and now is some(to) and to - from <= @settings.max_lag
}

spec fn History.restarted(self) -> History { History { ..self, past: @past + [@run], run: Run {} } }

// A corrected sweep's readings, and the wheel samples that it was corrected with, came in one run.
pub spec fn History.bears_out(self, sweep: Sweep) -> Bool {
  sweep.correction is :uncorrected(_)
    or @run.corrects(sweep, @settings)
    or any run in @past { run.corrects(sweep, @settings) }
}

pub spec fn Run.corrects(self, sweep: Sweep, settings: Settings) -> Bool {
  @has_all(sweep.readings) and is_corrected_from(sweep, @samples, settings)
}

spec fn Run.has_all(self, readings: [Reading]) -> Bool {
  every reading in readings { @readings.has(reading) }
}

// It has each of the readings that's later than `time`, or all of them if that's none.
pub spec fn Run.has_all_after(self, time: Micros?, readings: [Reading]) -> Bool {
  every reading in readings {
    @readings.has(reading) or (time is some(t) and reading.time <= t)
  }
}

pub proof fn readings_add_up(history: History, first: [Reading], second: [Reading]) {
  claim identical(
    history.with_readings(first).with_readings(second),
    history.with_readings(first + second),
  )

  if second.size > 0 { readings_add_up(history, first, second[..second.size - 1]) }
}
