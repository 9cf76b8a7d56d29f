// All that depends on whether the sensor shares the wheels' clock or has its own.
//
// If it's shared, each reading's own time says how far the sensor's stream has got. Arrival times
// are ignored, and every sweep's offset is 0.
//
// If it has its own, only arrival times are on the wheels' clock. So they say how far the stream
// has got, and an OffsetFinder works out each sweep's offset from them.

import ./offsets { Arrival, OffsetFinder }
import ./readings { ClockOffset, Micros, Reading }
import ./settings { Settings }

pub type SensorClock = shared | own(OffsetFinder)
pub type ArrivalTime = ignored | out_of_range | valid(Micros)

pub fn SensorClock.new(settings: Settings) -> SensorClock {
  if settings.sensor_has_own_clock { :own(OffsetFinder.new(settings)) } else { :shared }
}

pub fn SensorClock.check_arrival(self, time: Int) -> ArrivalTime {
  match self {
    :shared => :ignored
    :own(_) => if Micros.of(time) is some(valid) { :valid(valid) } else { :out_of_range }
  }
}

// Returns the reading's time on the wheels' clock, if the reading alone gives that.
pub fn SensorClock.shared_time(self, reading: Reading) -> Micros? {
  match self {
    :shared => reading.time
    :own(_) => none
  }
}

// Takes the time of the next reading in the sweep that's under way, and its packet's arrival.
pub fn SensorClock.hear(edit self, time: Micros, arrival: Arrival?) {
  if edit self is :own(finder) { finder.hear(time, arrival) }
}

pub fn SensorClock.forget_earlier(edit self) {
  if edit self is :own(finder) { finder.forget_earlier() }
}

// Returns the offset so far of the sweep that's under way, whether or not it's confirmed.
pub fn SensorClock.estimate(self) -> ClockOffset? {
  match self {
    :shared => 0
    :own(finder) => finder.estimate()
  }
}

// Ends the sweep that's under way, and returns its offset if that's confirmed.
pub fn SensorClock.end_sweep(edit self) -> ClockOffset? {
  claim if old self is :shared { result == 0 and self is :shared }

  match edit self {
    :shared => 0
    :own(finder) => finder.end_sweep()
  }
}

// It's the clock that these settings ask for.
pub spec fn SensorClock.follows(self, settings: Settings) -> Bool {
  match self {
    :shared => not settings.sensor_has_own_clock
    :own(finder) => settings.sensor_has_own_clock and identical(finder.settings, settings)
  }
}
