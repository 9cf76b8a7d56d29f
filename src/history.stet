// All that a builder has been given, cut at each restart of the wheels' clock. Only claims read
// this, so none of it is stored. It's worked out from the calls alone, and not from the builder's
// own state.
//
// Each export claims what it adds here. A `claim every method` would be shorter, but the C header
// lists those as not proved.

import ./offsets { Arrival, is_agreed_by }
import ./packets { Packet }
import ./placement { is_corrected_from }
import ./readings { ClockOffset, Micros, Reading }
import ./settings { Settings }
import ./sweep { Sweep }
import ./wheels { WheelSample }

// What arrived over a stretch in which neither stream's time went back. It leaves out what may have
// been on its way at a restart, which is all that one stream sent before the other had run on from
// there for more than `max_lag`.
pub spec data Run {
  samples: List<WheelSample> = [],
  // The sensor's stream, if the clock is shared.
  readings: List<Reading> = [],
  // If it has its own, the packets that had an arrival time, and each of their readings.
  packets: List<Arrival> = [],
  delivered: List<Delivered> = [],
}

pub spec data Delivered { reading: Reading, packet: Arrival }

pub spec data History {
  settings: Settings,
  past: List<Run> = [],
  run: Run = Run {},
  sensor_time: Micros? = none,
  wheel_time: Micros? = none,
  // The time to which each stream last went back.
  sensor_restart: Micros? = none,
  wheel_restart: Micros? = none,
}

pub spec fn History.with_packets_at(self, found: [Packet], time: Int) -> History {
  if not @settings.sensor_has_own_clock or time < 0 or time > 1 << 62 {
    return @with_packets(found, none)
  }

  kept: Micros? = if @is_soon_after(@wheel_restart, @wheel_time) { none } else { time }
  @with_sensor_time(time).with_packets(found, kept)
}

pub spec fn History.with_packets(self, found: [Packet], time: Micros?) -> History {
  last = found.last() else return self
  @with_packets(found[..found.size - 1], time).with_packet(last, time)
}

pub spec fn History.with_packet(self, packet: Packet, arrival_time: Micros?) -> History {
  time = arrival_time else return @with_readings(packet.readings, none)
  last_reading = packet.readings[packet.readings.size - 1].time
  @with_readings(packet.readings, Arrival { time, last_reading })
}

pub spec fn History.with_readings(self, readings: [Reading], arrival: Arrival?) -> History {
  last = readings.last() else return self
  @with_readings(readings[..readings.size - 1], arrival).with_reading(last, arrival)
}

pub spec fn History.with_reading(self, reading: Reading, arrival: Arrival?) -> History {
  if @settings.sensor_has_own_clock {
    packet = arrival else return self
    delivered = @run.delivered + [Delivered { reading, packet }]
    return History { ..self, run: Run { ..@run, packets: @run.packets + [packet], delivered } }
  }

  next = @with_sensor_time(reading.time)
  kept = if @is_soon_after(@wheel_restart, @wheel_time) { [] } else { [reading] }
  History { ..next, run: Run { ..next.run, readings: next.run.readings + kept } }
}

pub spec fn History.with_sensor_time(self, time: Micros) -> History {
  goes_back = @sensor_time is some(latest) and time < latest
  next = if goes_back { History { ..@restarted(), sensor_restart: time } } else { self }
  History { ..next, sensor_time: time }
}

pub spec fn History.with_sample(self, sample: WheelSample) -> History {
  goes_back = @wheel_time is some(latest) and sample.time < latest
  next = if goes_back { History { ..@restarted(), wheel_restart: sample.time } } else { self }
  kept = if @is_soon_after(@sensor_restart, @sensor_time) { [] } else { [sample] }
  run = Run { ..next.run, samples: next.run.samples + kept }
  History { ..next, run, wheel_time: sample.time }
}

spec fn History.is_soon_after(self, restart: Micros?, now: Micros?) -> Bool {
  restart is some(from) and now is some(to) and to - from <= @settings.max_lag
}

spec fn History.restarted(self) -> History { History { ..self, past: @past + [@run], run: Run {} } }

// A corrected sweep's readings, and the wheel samples that it was corrected with, came in one run.
// So did the packets that gave it its offset.
pub spec fn History.bears_out(self, sweep: Sweep) -> Bool {
  @run.bears_out(sweep, @settings) or any run in @past { run.bears_out(sweep, @settings) }
}

pub spec fn Run.bears_out(self, sweep: Sweep, settings: Settings) -> Bool {
  @supports(sweep.clock_offset, sweep.readings, settings)
    and if sweep.correction is :corrected {
      sweep.clock_offset is not none
        and (settings.sensor_has_own_clock or @has_all(sweep.readings))
        and is_corrected_from(sweep, @samples, settings)
    }
}

// An offset is confirmed, and puts no reading later than its packet's arrival less the fixed delay.
pub spec fn Run.supports(
  self,
  clock_offset: ClockOffset?,
  readings: [Reading],
  settings: Settings,
) -> Bool {
  if not settings.sensor_has_own_clock { return clock_offset == 0 }
  offset = clock_offset else return true
  is_agreed_by(offset, @packets, settings) and every reading in readings {
    any each in @delivered {
      each.reading == reading and reading.time + offset <= each.packet.time - settings.fixed_delay
    }
  }
}

// Each of the readings came in one of these packets.
pub spec fn Run.came_in(self, readings: [Reading], packets: [Arrival]) -> Bool {
  every reading in readings {
    any each in @delivered {
      each.reading == reading
        and packets.has(each.packet)
        and reading.time <= each.packet.last_reading
    }
  }
}

spec fn Run.has_all(self, readings: [Reading]) -> Bool {
  every reading in readings { @readings.has(reading) }
}

// It has each of the readings that's later than `time`, or all of them if that's none.
pub spec fn Run.has_all_after(self, time: Micros?, readings: [Reading]) -> Bool {
  every reading in readings {
    @readings.has(reading) or (time is some(t) and reading.time <= t)
  }
}
