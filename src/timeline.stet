// Follows the wheels' clock through its restarts. The sensor's stream is timed by its readings if
// it shares that clock, and by its arrival times if it has its own.
//
// A restart shows as a stream's time going back. The other stream may be up to `max_lag` behind, so
// for that long what it sends can still be from before the restart. Nothing that it sends can end
// the doubt sooner, since even its own step back may be from an earlier restart.

import ./readings { Interval, Micros }

// The two sources of data that a caller pushes.
pub type Stream = sensor | wheels

pub type Timeline {
  pub readonly max_lag: Interval,
  pub readonly sensor_time: Micros? = none,
  pub readonly wheel_time: Micros? = none,
  // The time to which each stream last went back.
  pub readonly sensor_restart: Micros? = none,
  pub readonly wheel_restart: Micros? = none,
  // The time of the latest reading that may be from before the wheels' last restart.
  pub readonly doubtful_until: Micros? = none,
}
  claim @sensor_restart is none or @sensor_time is not none
  claim if @doubtful_until is some(time) { @sensor_time is some(latest) and time <= latest }

pub fn Timeline.new(max_lag: Interval) -> Timeline { Timeline { max_lag } }

pub fn Timeline.goes_back(self, stream: Stream, time: Micros) -> Bool {
  @latest(stream) is some(latest) and time < latest
}

// Returns whether what this stream sends now may be from before a restart that the other has shown.
pub fn Timeline.doubts(self, stream: Stream) -> Bool {
  (restart, latest) = match stream {
    :sensor => (@wheel_restart, @wheel_time)
    :wheels => (@sensor_restart, @sensor_time)
  }

  restart is some(from) and latest is some(to) and to - from <= @max_lag
}

// Takes the time of a stream's next reading, arrival or sample.
pub fn Timeline.hear(edit self, stream: Stream, time: Micros) {
  goes_back = @goes_back(stream, time)
  if goes_back { @doubtful_until = none }

  match stream {
    :sensor => {
      if goes_back { @sensor_restart = time }
      if @doubts(:sensor) { @doubtful_until = time }
      @sensor_time = time
    }
    :wheels => {
      if goes_back { @wheel_restart = time }
      @wheel_time = time
    }
  }
}

fn Timeline.latest(self, stream: Stream) -> Micros? {
  match stream {
    :sensor => @sensor_time
    :wheels => @wheel_time
  }
}
