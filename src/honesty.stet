// Says what's true of every sweep, whatever the wheels did. Only claims read this.

import ./readings { Reading, full_turn }
import ./sectors { covers }
import ./sweep { Point, Sweep }

// Five rules, which together keep a sweep from saying more than its readings do:
// 1. Its start and end are the times of its first and last readings.
// 2. It has a point for each echo, and no others.
// 3. If it's uncorrected, each point is where its reading says.
// 4. If it's uncorrected, each missing echo's own angle is blind.
// 5. A direction is only left open if there's a point beside it.
//
// For a corrected sweep, `is_seen_from` in placement.stet takes the place of 3 and 4.
pub spec fn is_honest(sweep: Sweep, max_gap: Int) -> Bool {
  has_true_times(sweep)
    and has_points_for_echoes(sweep.points, sweep.readings)
    and (sweep.correction is :corrected or leaves_points_alone(sweep))
    and (sweep.correction is :corrected or is_blind_at_missing_echoes(sweep))
    and is_open_only_by_points(sweep, max_gap)
}

spec fn has_true_times(sweep: Sweep) -> Bool {
  sweep.readings.first()?.time == sweep.start_time
    and sweep.readings.last()?.time == sweep.end_time
    and every reading in sweep.readings { sweep.start_time <= reading.time <= sweep.end_time }
}

// Each reading with an echo has just one point, in the same order, and no other reading has any.
pub spec fn has_points_for_echoes(points: [Point], readings: [Reading]) -> Bool {
  points.size == readings.count(reading => reading.distance is not none)
    and (every point in points { readings.get(point.reading)?.distance is not none })
    and every i in 0..points.size, j in i + 1..points.size { points[i].reading < points[j].reading }
}

spec fn leaves_points_alone(sweep: Sweep) -> Bool {
  every point in sweep.points {
    sweep.readings.get(point.reading) is some(reading) and is_as_reported(point, reading)
  }
}

pub spec fn is_as_reported(point: Point, reading: Reading) -> Bool {
  direction = (F64(reading.angle) / 100.0).to_radians()
  reading.distance is some(distance)
    and point.angle == reading.angle
    and point.distance == F64(distance)
    and identical(point.x, F64(distance) * direction.cos())
    and identical(point.y, F64(distance) * direction.sin())
}

pub spec fn is_blind_at_missing_echoes(sweep: Sweep) -> Bool {
  every reading in sweep.readings {
    if reading.distance is none { covers(sweep.blind, reading.angle) }
  }
}

spec fn is_open_only_by_points(sweep: Sweep, max_gap: Int) -> Bool {
  every angle in 0..full_turn {
    covers(sweep.blind, angle)
      or any point in sweep.points { (angle - point.angle).floor_mod(full_turn) <= max_gap }
  }
}
