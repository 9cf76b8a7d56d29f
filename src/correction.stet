// Turns a revolution into a finished sweep.

import ./blind { Passed, Ray, RayBearing, blind_sectors }
import ./motion { Pose, pose_at, sensor_poses }
import ./placement {
  beam_of, is_corrected_from, is_corrected_with, is_echo_of, is_ray_of, is_seen_from,
}
import ./readings { Angle, ClockOffset, Distance, Micros, Reading, full_turn, to_radians }
import ./revolutions { Revolution }
import ./sectors { Sector, covers, is_in_range, is_in_sectors, separation }
import ./settings { Settings }
import ./wheels { Uncovered, WheelLog, is_covered }

// An uncorrected sweep's points and blind sectors are just where the sensor reported them.
pub type Correction = uncorrected(Uncovered) | corrected

// An echo, in millimeters from the sensor. x is toward its zero mark, and y is to the left of that.
pub data Point {
  x: F64,
  y: F64,
  // The same place, as a direction and a distance.
  angle: Angle,
  distance: F64,
  // The index of the reading that it came from.
  reading: Size,
}

// One revolution. If it's corrected, it's as seen from where the sensor was at `end_time`.
pub data Sweep {
  // These are on the sensor's clock, as the readings' times are.
  start_time: Micros,
  end_time: Micros,
  correction: Correction,
  // Every reading, with or without an echo, as the sensor reported it.
  readings: List<Reading>,
  // One point for each reading that has an echo, in the same order.
  points: List<Point>,
  // The directions about which nothing is known, in rising order. Never treat them as open.
  blind: List<Sector>,
  // Add this to the sweep's times to put them on the wheels' clock. It's none unless it was
  // confirmed, and always 0 if the clock is shared.
  clock_offset: ClockOffset?,
}

// How far a range of directions is clear, in millimeters from the sensor.
pub type Clearance = unknown | clear_to(F64)

// Returns whether nothing is known in this direction. It may be negative, or over a full turn.
export fn Sweep.is_blind(self, angle: Int) -> Bool {
  claim result == covers(@blind, angle)

  is_in_sectors(@blind, angle)
}

// Returns the distance to the nearest point that's at most `spread` to either side of `direction`.
// It's unknown if there's no such point, or if any direction in that range is blind. Both numbers
// are in hundredths of a degree, as the points' angles are, and may have any value.
export fn Sweep.clearance(self, direction: Int, spread: Int) -> Clearance {
  claim never panics

  // The distance is a point's own, and no point in the range is nearer.
  claim if result is :clear_to(distance) { is_nearest(distance, @points, direction, spread) }

  // It's only unknown with cause, and is never clear through a blind direction.
  claim (result is :unknown)
    == (not has_point_in(@points, direction, spread) or any angle in 0..full_turn {
      is_in_range(angle, direction, spread) and covers(@blind, angle)
    })

  // The robot is never sent along a beam that something swallowed. For a corrected sweep, that
  // follows from the claim above and `is_seen_from`.
  claim if @correction is :uncorrected(_) and hides_missing_echoes(self) {
    every reading in @readings {
      if reading.distance is none and is_in_range(reading.angle, direction, spread) {
        result is :unknown
      }
    }
  }

  center = direction.floor_mod(full_turn)
  if @blind.any(sector => sector.is_near(center, spread)) { return :unknown }

  var nearest: F64? = none
  for at, point in @points {
    invariant match nearest {
      some(distance) => is_nearest(distance, @points[..at], direction, spread)
      none => not has_point_in(@points[..at], direction, spread)
    }

    is_nearer = if nearest is some(distance) { point.distance < distance } else { true }
    if is_nearer and separation(point.angle, center) <= spread { nearest = point.distance }
  }

  :clear_to(nearest else return :unknown)
}

pub fn Sweep.of(
  revolution: Revolution,
  log: WheelLog,
  settings: Settings,
  clock_offset: ClockOffset? = 0,
) -> Sweep {
  claim result.readings == revolution.readings and result.clock_offset == clock_offset

  claim (result.correction is :corrected)
    == (clock_offset is some(offset)
      and is_covered(log.samples, result.start_time + offset, result.end_time + offset, settings))

  claim if result.correction is :corrected { is_corrected_from(result, log.samples, settings) }
  claim is_honest(result, settings.max_angle_gap)

  readings = revolution.readings
  offset = clock_offset else return as_reported(revolution, none, :clock_unknown, settings)
  (start, end) = (revolution.start_time() + offset, revolution.end_time() + offset)
  samples = log.covering(start, end, settings) catch reason {
    return as_reported(revolution, offset, reason, settings)
  }

  poses = sensor_poses(revolution, samples, settings, offset)
  rays = List.filled_by(readings.size, i => moved_ray(readings[i], poses[i], settings.min_range))
  sweep = assemble(revolution, offset, :corrected, poses, rays, settings)
  prove identical(
    poses,
    readings.map(reading => pose_at(reading.time + offset, end, samples, settings)),
  )
  sweep
}

fn as_reported(
  revolution: Revolution,
  clock_offset: ClockOffset?,
  reason: Uncovered,
  settings: Settings,
) -> Sweep {
  rays = revolution.readings.map(reported_ray)
  assemble(revolution, clock_offset, :uncorrected(reason), [], rays, settings)
}

fn assemble(
  revolution: Revolution,
  clock_offset: ClockOffset?,
  correction: Correction,
  poses: [Pose],
  rays: [Ray],
  settings: Settings,
) -> Sweep {
  proved require rays.size == revolution.readings.size
  proved require if correction is :corrected {
    poses.size == rays.size and every i, ray in rays {
      is_ray_of(
        ray,
        beam_of(revolution.readings[i], poses[i]),
        revolution.readings[i].distance,
        settings.min_range,
      )
    }
  }

  proved require every i, ray in rays {
    (ray.echo is none) == (revolution.readings[i].distance is none)
  }

  proved require if correction is :uncorrected(_) {
    every i, ray in rays { ray == reported_ray(revolution.readings[i]) }
  }

  claim result.readings == revolution.readings and result.correction == correction
  claim result.clock_offset == clock_offset
  claim if correction is :corrected { is_seen_from(result, poses, settings.min_range) }
  claim is_honest(result, settings.max_angle_gap)

  var points = List<Point>()
  for i, reading in revolution.readings {
    invariant has_points_for_echoes(points, revolution.readings[..i])
    invariant every point in points {
      match correction {
        :corrected => is_echo_of(point, revolution.readings[point.reading], poses[point.reading])
        :uncorrected(_) => is_as_reported(point, revolution.readings[point.reading])
      }
    }

    invariant every ray in rays[..i] {
      if ray.echo is some(echo) {
        any point in points { point.angle == echo.floor_mod(full_turn) }
      }
    }

    if reading.distance is some(distance) and rays[i].echo is some(bearing) {
      points.push(match correction {
        :corrected => moved_point(i, reading.angle, distance, poses[i], bearing)
        :uncorrected(_) => reported_point(i, reading.angle, distance)
      })
    }
  }

  Sweep {
    start_time: revolution.start_time(),
    end_time: revolution.end_time(),
    correction,
    readings: revolution.readings,
    points,
    blind: blind_sectors(rays, settings.max_angle_gap),
    clock_offset,
  }
}

fn reported_point(reading: Size, angle: Angle, distance: Distance) -> Point {
  (direction, length) = (to_radians(angle), F64(distance))
  Point {
    x: length * direction.cos(),
    y: length * direction.sin(),
    angle,
    distance: length,
    reading,
  }
}

// Returns where an echo that was heard at `pose` lies. `bearing` is the same echo's, from its ray.
fn moved_point(reading: Size, angle: Angle, distance: Distance, pose: Pose, bearing: Int) -> Point {
  direction = to_radians(angle) + pose.heading
  x = pose.x + F64(distance) * direction.cos()
  y = pose.y + F64(distance) * direction.sin()
  Point { x, y, angle: bearing.floor_mod(full_turn), distance: x.hypot(y), reading }
}

fn reported_ray(reading: Reading) -> Ray {
  angle = reading.angle
  Ray {
    time: reading.time,
    near: angle,
    far: angle,
    echo: if reading.distance is none { none } else { angle },
  }
}

// Returns how a beam that was fired from `pose` looks from the origin.
fn moved_ray(reading: Reading, pose: Pose, min_range: F64) -> Ray {
  claim is_ray_of(result, beam_of(reading, pose), reading.distance, min_range)

  // Where the beam began, measured along it and to its left.
  direction = to_radians(reading.angle) + pose.heading
  along = pose.x * direction.cos() + pose.y * direction.sin()
  beside = pose.y * direction.cos() - pose.x * direction.sin()

  // The beam's near end is where it leaves the circle of `min_range` about the origin. If the
  // sensor has moved further than that, the circle is widened to reach where it was, so that the
  // near ends of neighboring beams stay close. `passed` has what that leaves out.
  near_along = max(min_range * min_range - beside * beside, along * along).sqrt()

  crossing = max(min_range * min_range - beside * beside, 0.0).sqrt()
  passed = if along < -crossing {
    Passed {
      start: to_bearing(direction + beside.atan2(along)),
      entry: to_bearing(direction + beside.atan2(-crossing)),
      exit: to_bearing(direction + beside.atan2(crossing)),
    }
  } else {
    none
  }

  Ray {
    time: reading.time,
    near: to_bearing(direction + beside.atan2(near_along)),
    far: to_bearing(direction),
    echo: reading.distance.map(
      distance => to_bearing(direction + beside.atan2(along + F64(distance)))
    ),
    passed,
  }
}

fn to_bearing(radians: F64) -> RayBearing {
  (radians.to_degrees() * 100.0).round().to_int(-(1 << 60), 1 << 60)
    else panic("the settings' ranges limit how far a robot can turn in one sweep")
}

spec fn has_point_in(points: [Point], direction: Int, spread: Int) -> Bool {
  any point in points { is_in_range(point.angle, direction, spread) }
}

spec fn is_nearest(distance: F64, points: [Point], direction: Int, spread: Int) -> Bool {
  (any point in points {
    is_in_range(point.angle, direction, spread) and identical(point.distance, distance)
  })
    and not any point in points {
      is_in_range(point.angle, direction, spread) and point.distance < distance
    }
}

// A missing echo isn't passed off as open space.
pub spec fn is_honest(sweep: Sweep, max_gap: Int) -> Bool {
  has_true_times(sweep)
    and has_points_for_echoes(sweep.points, sweep.readings)
    and leaves_uncorrected_points_alone(sweep)
    and hides_missing_echoes(sweep)
    and is_open_only_by_points(sweep, max_gap)
}

spec fn has_true_times(sweep: Sweep) -> Bool {
  sweep.readings.first()?.time == sweep.start_time
    and sweep.readings.last()?.time == sweep.end_time
    and every reading in sweep.readings { sweep.start_time <= reading.time <= sweep.end_time }
}

// Each reading with an echo has just one point, in the same order, and no other reading has any.
spec fn has_points_for_echoes(points: [Point], readings: [Reading]) -> Bool {
  points.size == readings.count(reading => reading.distance is not none)
    and (every point in points { readings.get(point.reading)?.distance is not none })
    and every i in 0..points.size, j in i + 1..points.size { points[i].reading < points[j].reading }
}

spec fn leaves_uncorrected_points_alone(sweep: Sweep) -> Bool {
  sweep.correction is :corrected or every point in sweep.points {
    sweep.readings.get(point.reading) is some(reading) and is_as_reported(point, reading)
  }
}

spec fn is_as_reported(point: Point, reading: Reading) -> Bool {
  direction = (F64(reading.angle) / 100.0).to_radians()
  reading.distance is some(distance)
    and point.angle == reading.angle
    and point.distance == F64(distance)
    and identical(point.x, F64(distance) * direction.cos())
    and identical(point.y, F64(distance) * direction.sin())
}

spec fn hides_missing_echoes(sweep: Sweep) -> Bool {
  every reading in sweep.readings {
    if reading.distance is none {
      if sweep.correction is :corrected {
        sweep.blind.size > 0
      } else {
        covers(sweep.blind, reading.angle)
      }
    }
  }
}

spec fn is_open_only_by_points(sweep: Sweep, max_gap: Int) -> Bool {
  every angle in 0..full_turn {
    covers(sweep.blind, angle)
      or any point in sweep.points { (angle - point.angle).floor_mod(full_turn) <= max_gap }
  }
}
