// Works out from the wheels where the sensor was at each of a revolution's readings.

import ./readings { ClockOffset, Micros, to_radians }
import ./revolutions { Revolution }
import ./settings { Settings }
import ./wheels { WheelSample, is_in_order }

// A place in millimeters, and a heading in radians. The heading isn't wrapped, so it counts turns.
pub data Pose { x: F64 = 0.0, y: F64 = 0.0, heading: F64 = 0.0 }

// Returns the sensor's pose at each reading, as seen from its pose at the last one.
pub fn sensor_poses(
  revolution: Revolution,
  samples: [WheelSample],
  settings: Settings,
  offset: ClockOffset,
) -> List<Pose> {
  proved require samples.size > 0 and is_in_order(samples)
  proved require samples[0].time <= revolution.start_time() + offset
  proved require revolution.end_time() + offset <= samples[samples.size - 1].time
  claim result.size == revolution.readings.size
  claim every i, reading in revolution.readings {
    identical(
      result[i],
      pose_at(reading.time + offset, revolution.end_time() + offset, samples, settings),
    )
  }

  mount = Pose {
    x: settings.sensor_forward,
    y: settings.sensor_left,
    heading: to_radians(settings.sensor_heading),
  }

  // Each sweep starts afresh from its first sample, so rounding can't build up over a long run.
  var poses = List<Pose>(), at = 0, robot_at_sample = Pose {}
  for i, reading in revolution.readings {
    invariant identical(robot_at_sample, robot_after(samples, at, settings))
    invariant every j in 0..i {
      identical(poses[j], sensor_at(revolution.readings[j].time + offset, samples, settings))
    }

    time = reading.time + offset
    while at + 1 < samples.size and samples[at + 1].time <= time {
      invariant 0 <= at < samples.size and samples[at].time <= time
      invariant identical(robot_at_sample, robot_after(samples, at, settings))

      next = samples[at + 1]
      robot_at_sample = robot_at_sample.then(driven(samples[at], next, next.time, settings))
      at += 1
    }

    since_sample = match samples.get(at + 1) {
      some(next) => driven(samples[at], next, time, settings)
      none => Pose {}
    }

    poses.push(robot_at_sample.then(since_sample).then(mount))
  }

  final = poses[poses.size - 1]
  poses.map(pose => pose.seen_from(final))
}

// Returns how the robot moved between `from` and `time`, if each wheel kept a steady speed until
// `to`. That path is an arc, and this follows its chord.
fn driven(from: WheelSample, to: WheelSample, time: Micros, settings: Settings) -> Pose {
  (left, right) = wheels.rolled(from, to, settings)
  fraction = F64(time - from.time) / F64(to.time - from.time)
  arc = fraction * (left + right) / 2.0
  turn = fraction * (right - left) / settings.track_width

  chord_heading = turn / 2.0
  chord = if chord_heading == 0.0 { arc } else { arc * chord_heading.sin() / chord_heading }
  Pose { x: chord * chord_heading.cos(), y: chord * chord_heading.sin(), heading: turn }
}

// Returns the pose that's reached by making this move from `self`.
fn Pose.then(self, move: Pose) -> Pose {
  (sin, cos) = (@heading.sin(), @heading.cos())
  Pose {
    x: @x + move.x * cos - move.y * sin,
    y: @y + move.x * sin + move.y * cos,
    heading: @heading + move.heading,
  }
}

fn Pose.seen_from(self, viewer: Pose) -> Pose {
  Pose { heading: -viewer.heading }.then(Pose { ..self, x: @x - viewer.x, y: @y - viewer.y })
}

// Where the sensor was at `time`, as seen from where it was at `end`.
pub spec fn pose_at(time: Int, end: Int, samples: [WheelSample], settings: Settings) -> Pose {
  opaque
  sensor_at(time, samples, settings).seen_from(sensor_at(end, samples, settings))
}

// Where the sensor was at `time`, as seen from where the robot was at the first sample.
spec fn sensor_at(time: Int, samples: [WheelSample], settings: Settings) -> Pose {
  at = samples.find_last_where(sample => sample.time <= time) else return Pose {}
  since = if at + 1 < samples.size {
    driven(samples[at], samples[at + 1], time, settings)
  } else {
    Pose {}
  }

  heading = (F64(settings.sensor_heading) / 100.0).to_radians()
  mount = Pose { x: settings.sensor_forward, y: settings.sensor_left, heading }
  robot_after(samples, at, settings).then(since).then(mount)
}

spec fn robot_after(samples: [WheelSample], steps: Int, settings: Settings) -> Pose {
  if steps <= 0 or steps >= samples.size { return Pose {} }
  (from, to) = (samples[steps - 1], samples[steps])
  robot_after(samples, steps - 1, settings).then(driven(from, to, to.time, settings))
}
