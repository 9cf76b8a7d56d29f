// Assembles a spinning rangefinder's packets into sweeps, and straightens the smear that the
// robot's own motion leaves in them. The caller keeps the serial ports, and pushes what it reads.

must only panic explicitly

import ./src/clock { SensorClock }
import ./src/correction { make_sweep }
import ./src/decoder { Decoder, LineCounts, leftover, packets_in }
import ./src/history { History }
import ./src/honesty { is_honest }
import ./src/offsets { Arrival }
import ./src/packets { Packet, SpinRate }
import ./src/placement { older_samples_change_nothing }
import ./src/readings { ClockOffset, Micros, Reading }
import ./src/revolutions { Revolution, Splitter }
import ./src/settings { Settings }
import ./src/sweep { Sweep }
import ./src/timeline { Stream, Timeline }
import ./src/wheels { WheelLog, WheelSample, is_end_of }

pub type BadWheelTime = out_of_range | repeated
pub type BadArrivalTime = | out_of_range

// A revolution that has ended, and its offset if that was confirmed.
data Finished { revolution: Revolution, offset: ClockOffset? }

// A reading moves from `splitter` to `waiting` when its revolution ends, and from there to `ready`
// when the wheel data has caught up with it, or has been given up on.
pub type Builder {
  settings: Settings,
  decoder: Decoder = Decoder.new(),
  splitter: Splitter,
  waiting: List<Finished> = [],
  ready: List<Sweep> = [],
  wheels: WheelLog = WheelLog.new(),
  // How far each stream has got on the wheels' clock, and when that last restarted.
  timeline: Timeline,
  sensor_clock: SensorClock,
  // The settings, readings, arrival times and wheel samples that were given. Only claims read it.
  history: ProofOnly<History>,
}
  // What a caller relies on. Each sweep that's ready is short enough, says no more than its
  // readings do, and is only corrected if what was pushed bears that out. The other claims are what
  // it takes to prove these.
  claim every sweep in @ready {
    sweep.end_time - sweep.start_time <= @settings.max_sweep_time
  }
  claim every sweep in @ready { is_honest(sweep, @settings.max_angle_gap) }
  claim every sweep in @ready { @history.bears_out(sweep) }

  // A waiting revolution is already short enough, and any offset that it has is a sound one.
  claim every finished in @waiting {
    finished.revolution.end_time() - finished.revolution.start_time() <= @settings.max_sweep_time
  }
  claim every finished in @waiting {
    @history.run.supports(finished.offset, finished.revolution.readings, @settings)
  }

  // Every part has the same settings.
  claim identical(@settings, @history.settings)
  claim @splitter.max_sweep_time == @settings.max_sweep_time
  claim @timeline.max_lag == @settings.max_lag
  claim @sensor_clock.follows(@settings)

  // The timeline has seen the same times and restarts as the history.
  claim @timeline.sensor_time == @history.sensor_time
  claim @timeline.wheel_time == @history.wheel_time
  claim @timeline.sensor_restart == @history.sensor_restart
  claim @timeline.wheel_restart == @history.wheel_restart

  // The wheel samples are the latest ones, and none can be from before the last restart.
  claim if @timeline.doubts(:wheels) { @wheels.samples.is_empty() }
  claim @wheels.samples.is_empty() or @wheels.latest_time() == @timeline.wheel_time
  claim is_end_of(@wheels.samples, @history.run.samples)

  // With a shared clock, each reading that's open or waiting is from after the last restart, or
  // else the timeline has it down as doubtful.
  claim if @sensor_clock is :shared {
    @history.run.has_all_after(@timeline.doubtful_until, @splitter.open)
  }
  claim if @sensor_clock is :shared {
    every finished in @waiting {
      @history.run.has_all_after(@timeline.doubtful_until, finished.revolution.readings)
    }
  }

  // With its own clock, the packets that count arrived after the last restart. They include the
  // packet of each open reading, unless one had no arrival time.
  claim if @sensor_clock is :own(finder) {
    (every packet in finder.earlier { @history.run.packets.has(packet) })
      and (every packet in finder.current { @history.run.packets.has(packet) })
      and (finder.current.is_empty() or not @splitter.open.is_empty())
      and (finder.lacks_arrival or @history.run.came_in(@splitter.open, finder.current))
  }

// The readings that have arrived and haven't been handed over, oldest first.
spec fn Builder.held(self) -> [Reading] {
  readings_of(@ready) + @waiting.flat_map(finished => finished.revolution.readings) + @splitter.open
}

// The oldest revolution that's waiting has a reason to.
spec fn Builder.is_prompt(self) -> Bool {
  if @waiting.first() is some(oldest) { @has_to_wait(oldest) } else { true }
}

// It has an offset, the wheels haven't reached its end, and the sensor's stream has gone on for no
// more than `max_lag`.
spec fn Builder.has_to_wait(self, finished: Finished) -> Bool {
  offset = finished.offset else return false
  end = finished.revolution.readings[finished.revolution.readings.size - 1].time + offset
  (every sample in @wheels.samples { sample.time < end })
    and if @timeline.sensor_time is some(now) { now <= end + @settings.max_lag }
}

spec fn readings_of(sweeps: [Sweep]) -> [Reading] { sweeps.flat_map(sweep => sweep.readings) }
spec fn readings_in(found: [Packet]) -> [Reading] { found.flat_map(packet => packet.readings) }

export fn Builder.new(settings: Settings) -> Builder {
  claim result.held().is_empty() and result.decoder.unread.is_empty()
  claim identical(result.history, History { settings })

  Builder {
    settings,
    splitter: Splitter.new(settings.max_sweep_time),
    timeline: Timeline.new(settings.max_lag),
    sensor_clock: SensorClock.new(settings),
    history: proof_only(History { settings }),
  }
}

// Takes the next bytes from the sensor. They may begin and end anywhere in a packet. If the sensor
// has its own clock, use `push_bytes_at`, since a sweep can't be corrected without arrival times.
export fn Builder.push_bytes(edit self, bytes: [u8]) {
  spec input = old @decoder.unread + bytes
  claim @held() == (old self).held() + readings_in(packets_in(input))
  claim identical(@history, (old @history).with_packets(packets_in(input), none))
  claim @decoder.unread == leftover(input)
  claim if (old self).is_prompt() { @is_prompt() }

  @add_bytes(bytes, none)
}

// Takes the next bytes from the sensor, and when they arrived, in microseconds on the wheels'
// clock. A time that's negative or over 2^62 is reported, and the bytes are still read, as if they
// had none. If the clock is shared, the time is ignored.
export fn Builder.push_bytes_at(edit self, bytes: [u8], arrival_time: Int) fails BadArrivalTime {
  spec input = old @decoder.unread + bytes
  claim @held() == (old self).held() + readings_in(packets_in(input))
  claim @decoder.unread == leftover(input)
  claim if (old self).is_prompt() { @is_prompt() }
  claim identical(@history, (old @history).with_packets_at(packets_in(input), arrival_time))
  claim fails == (@settings.sensor_has_own_clock and (arrival_time < 0 or arrival_time > 1 << 62))

  match @sensor_clock.check_arrival(arrival_time) {
    :ignored => @add_bytes(bytes, none)
    :out_of_range => {
      @add_bytes(bytes, none)
      fail :out_of_range
    }
    :valid(time) => {
      @hear_sensor_time(time)

      // A time that may be from before the wheels' restart mustn't set a later sweep's offset.
      @add_bytes(bytes, if @timeline.doubts(:sensor) { none } else { time })
      @release_due()
    }
  }
}

// Takes the encoders' running counts at `time`, in microseconds. That's on the sensor's clock,
// unless it has its own. A time that's negative, over 2^62 or the same as the last one is refused,
// and changes nothing.
export fn Builder.push_wheels(edit self, time: Int, left: i32, right: i32) fails BadWheelTime {
  claim @held() == (old self).held() and @decoder.unread == old @decoder.unread
  claim fails == (time < 0 or time > 1 << 62 or old @timeline.wheel_time == time)
  claim if fails { identical(self, old self) } else { @is_prompt() }
  claim if succeeds {
    identical(@history, (old @history).with_sample(WheelSample { time, left, right }))
  }

  sample = WheelSample { time: Micros.of(time) else fail :out_of_range, left, right }
  if @timeline.wheel_time == sample.time { fail :repeated }

  @notice_wheel_clock_restart(:wheels, sample.time)
  @timeline.hear(:wheels, sample.time)
  @history = proof_only(@history.with_sample(sample))
  if not @timeline.doubts(:wheels) { @wheels.add(sample) }
  @release_due()
  @forget_samples_before(time - @settings.max_sweep_time - @settings.max_lag)
}

// Hands over the sweeps that are ready, oldest first. They're kept until you call this.
export fn Builder.take_sweeps(edit self) -> List<Sweep> {
  claim readings_of(result) + @held() == (old self).held()
  claim @ready.is_empty() and @decoder.unread == old @decoder.unread
  claim if (old self).is_prompt() { @is_prompt() }
  claim every sweep in result {
    sweep.end_time - sweep.start_time <= @settings.max_sweep_time
  }

  claim every sweep in result { is_honest(sweep, @settings.max_angle_gap) }
  claim every sweep in result { @history.bears_out(sweep) }
  claim identical(@history, old @history)

  replace(edit @ready, [])
}

// Makes every reading so far ready, without waiting for its revolution to end or for more wheel
// data. Call it when the sensor stops or goes quiet. You can go on pushing afterward.
export fn Builder.flush(edit self) {
  claim readings_of(@ready) == (old self).held() and @held() == (old self).held()
  claim @decoder.unread == old @decoder.unread
  claim identical(@history, old @history)
  claim @waiting.is_empty() and @splitter.open.is_empty()

  @end_revolution()
  @release(@waiting.size)
}

export fn Builder.line_counts(self) -> LineCounts { @decoder.counts }

fn Builder.add_bytes(edit self, bytes: [u8], arrival_time: Micros?) {
  spec input = old @decoder.unread + bytes
  claim @held() == (old self).held() + readings_in(packets_in(input))
  claim identical(@history, (old @history).with_packets(packets_in(input), arrival_time))
  claim @decoder.unread == leftover(input)
  claim if (old self).is_prompt() { @is_prompt() }

  found = @decoder.push(bytes)
  for at, packet in found {
    // Every reading of the packets so far is held, once and in order.
    invariant @held() == (old self).held() + readings_in(found[..at])

    // The history has the packets so far.
    invariant identical(@history, (old @history).with_packets(found[..at], arrival_time))

    @add_packet(packet, arrival_time)
  }
}

fn Builder.add_packet(edit self, packet: Packet, arrival_time: Micros?) {
  claim @held() == (old self).held() + packet.readings and @decoder.unread == old @decoder.unread
  claim identical(@history, (old @history).with_packet(packet, arrival_time))
  claim @is_prompt()

  arrival = arrival_time.map(time => Arrival { time, last_reading: packet.end_time() })
  for reading in packet.readings { @add_reading(reading, packet.spin_rate, arrival) }

  @release_due()
}

fn Builder.add_reading(edit self, reading: Reading, spin_rate: SpinRate, arrival: Arrival?) {
  proved require if arrival is some(packet) { reading.time <= packet.last_reading }
  claim @held() == (old self).held() + [reading] and @decoder.unread == old @decoder.unread
  claim identical(@history, (old @history).with_reading(reading, arrival))

  if @sensor_clock.shared_time(reading) is some(time) { @hear_sensor_time(time) }
  if @splitter.is_ended_by(reading, spin_rate) { @end_revolution() }

  @splitter.add(reading)
  @sensor_clock.hear(reading.time, arrival)
  @history = proof_only(@history.with_reading(reading, arrival))
}

// The revolution that's under way, if there is one, gets its offset and starts to wait.
fn Builder.end_revolution(edit self) {
  claim @held() == (old self).held() and @decoder.unread == old @decoder.unread
  claim identical(@history, old @history)
  claim @splitter.open.is_empty()

  revolution = @splitter.finish() else return
  @waiting.push(Finished { revolution, offset: @sensor_clock.end_sweep() })
}

// Takes how far the sensor's stream has got, on the wheels' clock.
fn Builder.hear_sensor_time(edit self, time: Micros) {
  claim @held() == (old self).held() and @decoder.unread == old @decoder.unread
  claim identical(@history, (old @history).with_sensor_time(time))

  @notice_wheel_clock_restart(:sensor, time)
  @timeline.hear(:sensor, time)
  @history = proof_only(@history.with_sensor_time(time))
}

// If either stream's time goes back, the wheels' clock has restarted, and a time no longer means
// what it did. So every reading so far is settled with the samples and arrival times so far, and
// nothing later is corrected with them.
fn Builder.notice_wheel_clock_restart(edit self, stream: Stream, time: Micros) {
  spec has_restarted = (old @timeline).goes_back(stream, time)
  claim @held() == (old self).held() and @decoder.unread == old @decoder.unread
  claim identical(@history, old @history)
  claim if has_restarted {
    @wheels.samples.is_empty() and @waiting.is_empty() and @splitter.open.is_empty()
  } else {
    identical(self, old self)
  }

  claim if has_restarted and @sensor_clock is :own(finder) { finder.earlier.is_empty() }

  if not @timeline.goes_back(stream, time) { return }
  @flush()
  @wheels = WheelLog.new()
  @sensor_clock.forget_earlier()
}

// A sweep that began that long ago has run out of time, though a quiet sensor sends no reading to
// end it. So it's settled here, while its samples are still kept.
fn Builder.forget_samples_before(edit self, time: Int) {
  claim @held() == (old self).held() and @decoder.unread == old @decoder.unread
  claim identical(@history, old @history)
  claim if (old self).is_prompt() { @is_prompt() }

  if @splitter.open.first() is some(first) and @sensor_clock.estimate() is some(offset) {
    if @wheels.would_lose(first.time + offset, time) { @flush() }
  }

  @wheels.forget_before(time)
}

fn Builder.release_due(edit self) {
  claim @held() == (old self).held() and @decoder.unread == old @decoder.unread
  claim identical(@history, old @history)
  claim @is_prompt()

  // No revolution is given up on early.
  claim every finished in (old @waiting)[..old @waiting.size - @waiting.size] {
    not (old self).has_to_wait(finished)
  }

  @release(@waiting.find_where(finished => not @is_due(finished)) else @waiting.size)
}

fn Builder.is_due(self, finished: Finished) -> Bool {
  offset = finished.offset else return true
  end = finished.revolution.end_time() + offset
  have_wheels_caught_up = @wheels.latest_time() is some(latest) and latest >= end
  have_wheels_caught_up or (@timeline.sensor_time is some(now) and now - @settings.max_lag > end)
}

// Makes sweeps of the oldest `count` revolutions that are waiting.
fn Builder.release(edit self, count: Size) {
  proved require count <= @waiting.size
  claim @held() == (old self).held() and @waiting == (old @waiting)[count..]
  claim is_end_of(@wheels.samples, old @wheels.samples)
  claim identical(self, Builder { ..old self, waiting: @waiting, ready: @ready, wheels: @wheels })

  // This leaves no sample from which a doubtful reading could be corrected.
  if @timeline.doubtful_until is some(time) { @wheels.forget_through(time) }

  released = @waiting[..count].map(
    finished => make_sweep(finished.revolution, @wheels, @settings, finished.offset)
  )
  proof flat_map_same(
    released,
    sweep => sweep.readings,
    @waiting[..count],
    finished => finished.revolution.readings,
  )
  prove every sweep in released { @history.bears_out(sweep) } by {
    older_samples_change_nothing(sweep, @wheels.samples, @history.run.samples, @settings)
  }

  @ready.append(released)
  @waiting.remove_range(0, count)
}
