// Follows the clock that the sensor and the wheels share, through its restarts.
//
// A restart shows as a stream's time going back. The other stream may be up to `max_lag` behind, so
// for a while what it sends can still be from before the restart.

import ./readings { Interval, Micros }

pub type Stream = sensor | wheels

// One stream's time went back from `old_time` to `new_time`.
data Restart { seen_by: Stream, old_time: Micros, new_time: Micros }

pub type Timeline {
  pub readonly max_lag: Interval,
  pub readonly sensor_time: Micros? = none,
  pub readonly wheel_time: Micros? = none,
  // The latest restart, until the other stream is known to be past it.
  pending: Restart? = none,
  // The time of the latest reading or wheel sample that may be from before the latest restart.
  pub readonly doubtful_until: Micros? = none,
}

pub fn Timeline.new(max_lag: Interval) -> Timeline { Timeline { max_lag } }

pub fn Timeline.goes_back(self, stream: Stream, time: Micros) -> Bool {
  @latest(stream) is some(latest) and time < latest
}

// Takes the time of a stream's next reading or sample.
pub fn Timeline.hear(edit self, stream: Stream, time: Micros) {
  if @latest(stream) is some(old_time) and time < old_time {
    is_catching_up = @pending is some(restart) and restart.seen_by != stream
    @pending = if is_catching_up {
      none
    } else {
      Restart { seen_by: stream, old_time, new_time: time }
    }

    @doubtful_until = none
  } else if @pending is some(restart) {
    if restart.is_past(stream, time, @max_lag) {
      @pending = none
    } else if stream != restart.seen_by {
      @doubtful_until = time
    }
  }

  match stream {
    :sensor => @sensor_time = time
    :wheels => @wheel_time = time
  }
}

fn Timeline.latest(self, stream: Stream) -> Micros? {
  match stream {
    :sensor => @sensor_time
    :wheels => @wheel_time
  }
}

// Returns whether this time shows that nothing from before the restart can still arrive. Either the
// new clock has run for longer than the lag, or the other stream is too early to be on the old one.
fn Restart.is_past(self, stream: Stream, time: Micros, max_lag: Interval) -> Bool {
  if stream == @seen_by { time - @new_time > max_lag } else { @old_time - time > max_lag }
}
