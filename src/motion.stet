// Works out from the wheels where the sensor was at each of a revolution's readings.

import ./readings { Micros, to_radians }
import ./revolutions { Revolution }
import ./settings { Settings }
import ./wheels { WheelSample }

// A place in millimeters, and a heading in radians. The heading isn't wrapped, so it counts turns.
pub data Pose { x: F64 = 0.0, y: F64 = 0.0, heading: F64 = 0.0 }

// Returns the sensor's pose at each reading, as seen from its pose at the last one.
pub fn sensor_poses(
  revolution: Revolution,
  samples: [WheelSample],
  settings: Settings,
) -> List<Pose> {
  proved require samples.size > 0
  proved require samples[0].time <= revolution.start_time()
  proved require revolution.end_time() <= samples[samples.size - 1].time
  claim result.size == revolution.readings.size

  mount = Pose {
    x: settings.sensor_forward,
    y: settings.sensor_left,
    heading: to_radians(settings.sensor_heading),
  }

  // Each sweep starts afresh from its first sample, so rounding can't build up over a long run.
  var poses = List<Pose>(), at = 0, robot_at_sample = Pose {}
  for reading in revolution.readings {
    while at + 1 < samples.size and samples[at + 1].time <= reading.time {
      next = samples[at + 1]
      robot_at_sample = robot_at_sample.then(driven(samples[at], next, next.time, settings))
      at += 1
    }

    since_sample = match samples.get(at + 1) {
      some(next) => driven(samples[at], next, reading.time, settings)
      none => Pose {}
    }

    poses.push(robot_at_sample.then(since_sample).then(mount))
  }

  final = poses[poses.size - 1]
  poses.map(pose => pose.seen_from(final))
}

// Returns how the robot moved between `from` and `time`, if each wheel kept a steady speed until
// `to`. That path is an arc, and this follows its chord.
fn driven(from: WheelSample, to: WheelSample, time: Micros, settings: Settings) -> Pose {
  (left, right) = wheels.rolled(from, to, settings)
  fraction = F64(time - from.time) / F64(to.time - from.time)
  arc = fraction * (left + right) / 2.0
  turn = fraction * (right - left) / settings.track_width

  chord_heading = turn / 2.0
  chord = if chord_heading == 0.0 { arc } else { arc * chord_heading.sin() / chord_heading }
  Pose { x: chord * chord_heading.cos(), y: chord * chord_heading.sin(), heading: turn }
}

// Returns the pose that's reached by making this move from `self`.
fn Pose.then(self, move: Pose) -> Pose {
  (sin, cos) = (@heading.sin(), @heading.cos())
  Pose {
    x: @x + move.x * cos - move.y * sin,
    y: @y + move.x * sin + move.y * cos,
    heading: @heading + move.heading,
  }
}

fn Pose.seen_from(self, viewer: Pose) -> Pose {
  Pose { heading: -viewer.heading }.then(Pose { ..self, x: @x - viewer.x, y: @y - viewer.y })
}
