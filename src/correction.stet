// Turns a revolution into a finished sweep.

import ./blind { blind_sectors }
import ./honesty { has_points_for_echoes, is_as_reported, is_honest }
import ./motion { Pose, pose_at, sensor_poses }
import ./placement { beam_of, has_echo_of, is_corrected_from, is_echo_of, is_seen_from }
import ./rays { Ray, moved_ray, reported_ray }
import ./readings { Angle, ClockOffset, Distance, Reading, full_turn, to_radians }
import ./revolutions { Revolution }
import ./settings { Settings }
import ./sweep { Point, Sweep, Uncovered }
import ./wheels { WheelLog, is_covered }

// The sweep is corrected if it has an offset and the wheel samples cover it.
pub fn make_sweep(
  revolution: Revolution,
  log: WheelLog,
  settings: Settings,
  clock_offset: ClockOffset?,
) -> Sweep {
  claim result.readings == revolution.readings and result.clock_offset == clock_offset

  claim (result.correction is :corrected)
    == (clock_offset is some(offset)
      and is_covered(log.samples, result.start_time + offset, result.end_time + offset, settings))

  claim if result.correction is :corrected { is_corrected_from(result, log.samples, settings) }
  claim is_honest(result, settings.max_angle_gap)

  offset = clock_offset else return reported_sweep(revolution, none, :clock_unknown, settings)
  (start, end) = (revolution.start_time() + offset, revolution.end_time() + offset)
  samples = log.covering(start, end, settings) catch reason {
    return reported_sweep(revolution, offset, reason, settings)
  }

  poses = sensor_poses(revolution, samples, settings, offset)
  sweep = moved_sweep(revolution, offset, poses, settings)
  prove identical(
    poses,
    revolution.readings.map(reading => pose_at(reading.time + offset, end, samples, settings)),
  )
  sweep
}

// An uncorrected sweep, with everything just where the sensor reported it.
fn reported_sweep(
  revolution: Revolution,
  clock_offset: ClockOffset?,
  reason: Uncovered,
  settings: Settings,
) -> Sweep {
  claim result.readings == revolution.readings and result.clock_offset == clock_offset
  claim result.correction == :uncorrected(reason)
  claim is_honest(result, settings.max_angle_gap)

  readings = revolution.readings
  Sweep {
    start_time: revolution.start_time(),
    end_time: revolution.end_time(),
    correction: :uncorrected(reason),
    readings,
    points: reported_points(readings),
    blind: blind_sectors(readings.map(reported_ray), settings.max_angle_gap),
    clock_offset,
  }
}

fn reported_points(readings: [Reading]) -> List<Point> {
  claim has_points_for_echoes(result, readings)
  claim every point in result { is_as_reported(point, readings[point.reading]) }
  claim every reading in readings {
    reading.distance is none or has_point_at(result, reading.angle)
  }

  var points = List<Point>()
  for i, reading in readings {
    invariant every point in points { is_as_reported(point, readings[point.reading]) }

    if reading.distance is some(distance) {
      points.push(reported_point(i, reading.angle, distance))
    }
  }

  points
}

fn reported_point(reading: Size, angle: Angle, distance: Distance) -> Point {
  (direction, length) = (to_radians(angle), F64(distance))
  Point {
    x: length * direction.cos(),
    y: length * direction.sin(),
    angle,
    distance: length,
    reading,
  }
}

// A corrected sweep. `poses` has where the sensor was at each reading, from its final position.
fn moved_sweep(
  revolution: Revolution,
  clock_offset: ClockOffset,
  poses: [Pose],
  settings: Settings,
) -> Sweep {
  proved require poses.size == revolution.readings.size
  claim result.readings == revolution.readings and result.clock_offset == clock_offset
  claim result.correction == :corrected and is_seen_from(result, poses, settings.min_range)
  claim is_honest(result, settings.max_angle_gap)

  readings = revolution.readings
  rays = List.filled_by(readings.size, i => moved_ray(readings[i], poses[i], settings.min_range))
  Sweep {
    start_time: revolution.start_time(),
    end_time: revolution.end_time(),
    correction: :corrected,
    readings,
    points: moved_points(readings, poses, rays),
    blind: blind_sectors(rays, settings.max_angle_gap),
    clock_offset,
  }
}

fn moved_points(readings: [Reading], poses: [Pose], rays: [Ray]) -> List<Point> {
  proved require poses.size == readings.size and rays.size == readings.size
  proved require every i, ray in rays {
    has_echo_of(ray, beam_of(readings[i], poses[i]), readings[i].distance)
  }

  claim has_points_for_echoes(result, readings)
  claim every point in result {
    is_echo_of(point, readings[point.reading], poses[point.reading])
  }

  claim every ray in rays {
    if ray.echo is some(echo) { has_point_at(result, echo) }
  }

  var points = List<Point>()
  for i, reading in readings {
    invariant has_points_for_echoes(points, readings[..i])
    invariant every point in points {
      is_echo_of(point, readings[point.reading], poses[point.reading])
    }

    invariant every ray in rays[..i] {
      if ray.echo is some(echo) { has_point_at(points, echo) }
    }

    if reading.distance is some(distance) and rays[i].echo is some(bearing) {
      points.push(moved_point(i, reading.angle, distance, poses[i], bearing))
    }
  }

  points
}

// Returns where an echo that was heard at `pose` lies. `bearing` is the same echo's, from its ray.
fn moved_point(reading: Size, angle: Angle, distance: Distance, pose: Pose, bearing: Int) -> Point {
  direction = to_radians(angle) + pose.heading
  x = pose.x + F64(distance) * direction.cos()
  y = pose.y + F64(distance) * direction.sin()
  Point { x, y, angle: bearing.floor_mod(full_turn), distance: x.hypot(y), reading }
}

spec fn has_point_at(points: [Point], bearing: Int) -> Bool {
  any point in points { point.angle == bearing.floor_mod(full_turn) }
}
