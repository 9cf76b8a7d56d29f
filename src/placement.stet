// Says where a corrected sweep's points and swallowed beams belong. Only claims read this.
//
// The formulas are written out again on purpose, so that a slip in correction.stet or rays.stet
// can't change them.

import ./motion { Pose, pose_at }
import ./rays { Ray }
import ./readings { Distance, Reading, full_turn }
import ./sectors { Sector, covers }
import ./settings { Settings }
import ./sweep { Point, Sweep }
import ./wheels { WheelSample, is_end_of, spans }

// Some of these samples, one after another, cover the sweep and account for its correction.
pub spec fn is_corrected_from(sweep: Sweep, samples: [WheelSample], settings: Settings) -> Bool {
  any first in 0..samples.size, last in first..samples.size {
    is_corrected_with(sweep, samples[first..last + 1], settings)
  }
}

pub spec fn is_corrected_with(sweep: Sweep, samples: [WheelSample], settings: Settings) -> Bool {
  opaque
  offset = sweep.clock_offset else return false
  (start, end) = (sweep.start_time + offset, sweep.end_time + offset)
  poses = sweep.readings.map(reading => pose_at(reading.time + offset, end, samples, settings))
  spans(samples, start, end, settings) and is_seen_from(sweep, poses, settings.min_range)
}

// Each reading was taken at its pose in `poses`, and is shown as it looks from the origin.
pub spec fn is_seen_from(sweep: Sweep, poses: [Pose], min_range: F64) -> Bool {
  poses.size == sweep.readings.size
    and (every point in sweep.points {
      sweep.readings.get(point.reading) is some(reading)
        and is_echo_of(point, reading, poses[point.reading])
    })
    and every i, reading in sweep.readings {
      if reading.distance is none {
        hides_beam(sweep.blind, beam_of(reading, poses[i]), min_range)
      }
    }
}

// A beam's direction in radians, and where it began, measured along it and to its left.
pub spec data Beam { direction: F64, along: F64, beside: F64 }

pub spec fn beam_of(reading: Reading, pose: Pose) -> Beam {
  direction = (F64(reading.angle) / 100.0).to_radians() + pose.heading
  (sin, cos) = (direction.sin(), direction.cos())
  Beam { direction, along: pose.x * cos + pose.y * sin, beside: pose.y * cos - pose.x * sin }
}

pub spec fn is_echo_of(point: Point, reading: Reading, pose: Pose) -> Bool {
  beam = beam_of(reading, pose)
  reading.distance is some(distance)
    and identical(point.x, pose.x + F64(distance) * beam.direction.cos())
    and identical(point.y, pose.y + F64(distance) * beam.direction.sin())
    and identical(point.distance, point.x.hypot(point.y))
    and beam.bearing_at(beam.along + F64(distance)) is some(bearing)
    and point.angle == bearing.floor_mod(full_turn)
}

// All of the beam is blind that's outside the circle of `min_range`. Its far end appears in its own
// direction. If it began behind the circle, that's what comes before the circle and what's after.
spec fn hides_beam(blind: [Sector], beam: Beam, min_range: F64) -> Bool {
  crossing = beam.crossing(min_range)
  hides(blind, beam.near_end(min_range), rounded(beam.direction))
    and if beam.along < -crossing {
      hides(blind, beam.bearing_at(beam.along), beam.bearing_at(-crossing))
        and hides(blind, beam.bearing_at(crossing), rounded(beam.direction))
    }
}

spec fn hides(blind: [Sector], one_end: Int?, other_end: Int?) -> Bool {
  one_end is some(a)
    and other_end is some(b)
    and every bearing in min(a, b)..=max(a, b) { covers(blind, bearing) }
}

pub spec fn is_ray_of(ray: Ray, beam: Beam, distance: Distance?, min_range: F64) -> Bool {
  beam.near_end(min_range) == Int(ray.near)
    and rounded(beam.direction) == Int(ray.far)
    and has_echo_of(ray, beam, distance)
    and if beam.along < -beam.crossing(min_range) {
      ray.passed is some(passed)
        and beam.bearing_at(beam.along) == Int(passed.start)
        and beam.bearing_at(-beam.crossing(min_range)) == Int(passed.entry)
        and beam.bearing_at(beam.crossing(min_range)) == Int(passed.exit)
    }
}

pub spec fn has_echo_of(ray: Ray, beam: Beam, distance: Distance?) -> Bool {
  match distance {
    some(mm) => ray.echo is some(echo) and beam.bearing_at(beam.along + F64(mm)) == Int(echo)
    none => ray.echo is none
  }
}

// The bearing at which the beam is `min_range` from the origin, or as far as its start if that's
// more.
spec fn Beam.near_end(self, min_range: F64) -> Int? {
  @bearing_at(max(min_range * min_range - @beside * @beside, @along * @along).sqrt())
}

// The beam's line is inside the circle of `min_range` for this far each side of its nearest point.
spec fn Beam.crossing(self, min_range: F64) -> F64 {
  max(min_range * min_range - @beside * @beside, 0.0).sqrt()
}

spec fn Beam.bearing_at(self, along: F64) -> Int? { rounded(@direction + @beside.atan2(along)) }

spec fn rounded(radians: F64) -> Int? {
  (radians.to_degrees() * 100.0).round().to_int(-(1 << 60), 1 << 60)
}

pub proof fn older_samples_change_nothing(
  sweep: Sweep,
  part: [WheelSample],
  whole: [WheelSample],
  settings: Settings,
) {
  require is_end_of(part, whole)
  claim if is_corrected_from(sweep, part, settings) { is_corrected_from(sweep, whole, settings) }

  spec dropped = whole.size - part.size
  prove every first in 0..part.size, last in first..part.size {
    if is_corrected_with(sweep, part[first..last + 1], settings) {
      is_corrected_from(sweep, whole, settings)
    }
  } by {
    prove part[first..last + 1] == whole[dropped + first..dropped + last + 1]
  }
}
