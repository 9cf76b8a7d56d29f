// Turns a revolution into a finished sweep.

import ./blind { blind_sectors }
import ./honesty { has_points_for_echoes, is_as_reported, is_honest }
import ./motion { Pose, pose_at, sensor_poses }
import ./placement { beam_of, is_corrected_from, is_echo_of, is_ray_of, is_seen_from }
import ./rays { Ray, moved_ray, reported_ray }
import ./readings { Angle, ClockOffset, Distance, full_turn, to_radians }
import ./revolutions { Revolution }
import ./settings { Settings }
import ./sweep { Correction, Point, Sweep }
import ./wheels { Uncovered, WheelLog, is_covered }

pub fn make_sweep(
  revolution: Revolution,
  log: WheelLog,
  settings: Settings,
  clock_offset: ClockOffset? = 0,
) -> Sweep {
  claim result.readings == revolution.readings and result.clock_offset == clock_offset

  claim (result.correction is :corrected)
    == (clock_offset is some(offset)
      and is_covered(log.samples, result.start_time + offset, result.end_time + offset, settings))

  claim if result.correction is :corrected { is_corrected_from(result, log.samples, settings) }
  claim is_honest(result, settings.max_angle_gap)

  readings = revolution.readings
  offset = clock_offset else return as_reported(revolution, none, :clock_unknown, settings)
  (start, end) = (revolution.start_time() + offset, revolution.end_time() + offset)
  samples = log.covering(start, end, settings) catch reason {
    return as_reported(revolution, offset, reason, settings)
  }

  poses = sensor_poses(revolution, samples, settings, offset)
  rays = List.filled_by(readings.size, i => moved_ray(readings[i], poses[i], settings.min_range))
  sweep = assemble(revolution, offset, :corrected, poses, rays, settings)
  prove identical(
    poses,
    readings.map(reading => pose_at(reading.time + offset, end, samples, settings)),
  )
  sweep
}

fn as_reported(
  revolution: Revolution,
  clock_offset: ClockOffset?,
  reason: Uncovered,
  settings: Settings,
) -> Sweep {
  rays = revolution.readings.map(reported_ray)
  assemble(revolution, clock_offset, :uncorrected(reason), [], rays, settings)
}

fn assemble(
  revolution: Revolution,
  clock_offset: ClockOffset?,
  correction: Correction,
  poses: [Pose],
  rays: [Ray],
  settings: Settings,
) -> Sweep {
  proved require rays.size == revolution.readings.size
  proved require if correction is :corrected {
    poses.size == rays.size and every i, ray in rays {
      is_ray_of(
        ray,
        beam_of(revolution.readings[i], poses[i]),
        revolution.readings[i].distance,
        settings.min_range,
      )
    }
  }

  proved require every i, ray in rays {
    (ray.echo is none) == (revolution.readings[i].distance is none)
  }

  proved require if correction is :uncorrected(_) {
    every i, ray in rays { ray == reported_ray(revolution.readings[i]) }
  }

  claim result.readings == revolution.readings and result.correction == correction
  claim result.clock_offset == clock_offset
  claim if correction is :corrected { is_seen_from(result, poses, settings.min_range) }
  claim is_honest(result, settings.max_angle_gap)

  var points = List<Point>()
  for i, reading in revolution.readings {
    invariant has_points_for_echoes(points, revolution.readings[..i])
    invariant every point in points {
      match correction {
        :corrected => is_echo_of(point, revolution.readings[point.reading], poses[point.reading])
        :uncorrected(_) => is_as_reported(point, revolution.readings[point.reading])
      }
    }

    invariant every ray in rays[..i] {
      if ray.echo is some(echo) {
        any point in points { point.angle == echo.floor_mod(full_turn) }
      }
    }

    if reading.distance is some(distance) and rays[i].echo is some(bearing) {
      points.push(match correction {
        :corrected => moved_point(i, reading.angle, distance, poses[i], bearing)
        :uncorrected(_) => reported_point(i, reading.angle, distance)
      })
    }
  }

  Sweep {
    start_time: revolution.start_time(),
    end_time: revolution.end_time(),
    correction,
    readings: revolution.readings,
    points,
    blind: blind_sectors(rays, settings.max_angle_gap),
    clock_offset,
  }
}

fn reported_point(reading: Size, angle: Angle, distance: Distance) -> Point {
  (direction, length) = (to_radians(angle), F64(distance))
  Point {
    x: length * direction.cos(),
    y: length * direction.sin(),
    angle,
    distance: length,
    reading,
  }
}

// Returns where an echo that was heard at `pose` lies. `bearing` is the same echo's, from its ray.
fn moved_point(reading: Size, angle: Angle, distance: Distance, pose: Pose, bearing: Int) -> Point {
  direction = to_radians(angle) + pose.heading
  x = pose.x + F64(distance) * direction.cos()
  y = pose.y + F64(distance) * direction.sin()
  Point { x, y, angle: bearing.floor_mod(full_turn), distance: x.hypot(y), reading }
}
