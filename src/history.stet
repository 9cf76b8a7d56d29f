// All that a builder has been given, cut at each restart of the clock. Only claims read this, so
// none of it is stored. It's worked out from the calls alone, and not from the builder's own state.
//
// Each export claims what it adds here. A `claim every method` would be shorter, but the C header
// lists those as not proved.

import ./correction { Sweep }
import ./placement { is_corrected_from }
import ./readings { Micros, Reading }
import ./settings { Settings }
import ./wheels { WheelSample }

// What arrived over a stretch in which neither stream's time went back.
pub spec data Run { readings: List<Reading> = [], samples: List<WheelSample> = [] }

pub spec data History {
  settings: Settings,
  past: List<Run> = [],
  run: Run = Run {},
  sensor_time: Micros? = none,
  wheel_time: Micros? = none,
}

pub spec fn History.with_reading(self, reading: Reading) -> History {
  next = if @sensor_time is some(latest) and reading.time < latest { @restarted() } else { self }
  run = Run { ..next.run, readings: next.run.readings + [reading] }
  History { ..next, run, sensor_time: reading.time }
}

pub spec fn History.with_readings(self, readings: [Reading]) -> History {
  last = readings.last() else return self
  @with_readings(readings[..readings.size - 1]).with_reading(last)
}

pub spec fn History.with_sample(self, sample: WheelSample) -> History {
  next = if @wheel_time is some(latest) and sample.time < latest { @restarted() } else { self }
  run = Run { ..next.run, samples: next.run.samples + [sample] }
  History { ..next, run, wheel_time: sample.time }
}

spec fn History.restarted(self) -> History { History { ..self, past: @past + [@run], run: Run {} } }

// A corrected sweep's readings, and the wheel samples that it was corrected with, came in one run.
pub spec fn History.bears_out(self, sweep: Sweep) -> Bool {
  sweep.correction is :uncorrected(_)
    or @run.corrects(sweep, @settings)
    or any run in @past { run.corrects(sweep, @settings) }
}

pub spec fn Run.corrects(self, sweep: Sweep, settings: Settings) -> Bool {
  @has_all(sweep.readings) and is_corrected_from(sweep, @samples, settings)
}

pub spec fn Run.has_all(self, readings: [Reading]) -> Bool {
  every reading in readings { @readings.has(reading) }
}

pub proof fn readings_add_up(history: History, first: [Reading], second: [Reading]) {
  claim identical(
    history.with_readings(first).with_readings(second),
    history.with_readings(first + second),
  )

  if second.size > 0 { readings_add_up(history, first, second[..second.size - 1]) }
}
