// Says how far the way is clear in a range of directions.

part of sweep

// How far a range of directions is clear, in millimeters from the sensor.
pub type Clearance = unknown | clear_to(F64)

// Returns the distance to the nearest point that's at most `spread` to either side of `direction`.
// It's unknown if there's no such point, or if any direction in that range is blind. Both numbers
// are in hundredths of a degree, as the points' angles are, and may have any value.
export fn Sweep.clearance(self, direction: Int, spread: Int) -> Clearance {
  claim never panics

  // The distance is a point's own, and no point in the range is nearer.
  claim if result is :clear_to(distance) { is_nearest(distance, @points, direction, spread) }

  // It's only unknown with cause, and is never clear through a blind direction.
  claim (result is :unknown)
    == (not has_point_in(@points, direction, spread) or any angle in 0..full_turn {
      is_in_range(angle, direction, spread) and covers(@blind, angle)
    })

  // The robot is never sent along a beam that something swallowed. For a corrected sweep, that
  // follows from the claim above and `is_seen_from`.
  claim if @correction is :uncorrected(_) and is_blind_at_missing_echoes(self) {
    every reading in @readings {
      if reading.distance is none and is_in_range(reading.angle, direction, spread) {
        result is :unknown
      }
    }
  }

  center = direction.floor_mod(full_turn)
  if @blind.any(sector => sector.is_near(center, spread)) { return :unknown }

  var nearest: F64? = none
  for at, point in @points {
    invariant match nearest {
      some(distance) => is_nearest(distance, @points[..at], direction, spread)
      none => not has_point_in(@points[..at], direction, spread)
    }

    is_nearer = if nearest is some(distance) { point.distance < distance } else { true }
    if is_nearer and separation(point.angle, center) <= spread { nearest = point.distance }
  }

  :clear_to(nearest else return :unknown)
}

spec fn has_point_in(points: [Point], direction: Int, spread: Int) -> Bool {
  any point in points { is_in_range(point.angle, direction, spread) }
}

spec fn is_nearest(distance: F64, points: [Point], direction: Int, spread: Int) -> Bool {
  (any point in points {
    is_in_range(point.angle, direction, spread) and identical(point.distance, distance)
  })
    and not any point in points {
      is_in_range(point.angle, direction, spread) and point.distance < distance
    }
}
